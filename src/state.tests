// Compares the State with a plain model of the spec, which counts down second by second.
import random
import sha256
import system { FakeDisk }
import ./manifest { File, Piece }
import ./piece_files { PieceFiles }

with Fs, Disk, FileInfo, FileControl = FakeDisk.new()

const roster: List<TeamName> = ["ann", "bob", "cy"]
const deadline_second = 8
const grace_seconds = 6
const turn_seconds = 3

type Team = Int where 0 <= it < 3
type Content = u8 where it < 4  // Each piece is one byte.
type Seconds = Int where 1 <= it <= 4
type FileContents = List<Content> where 1 <= it.size <= 3
type Files = List<FileContents> where 1 <= it.size <= 3

type StallSeconds = Int where 1 <= it <= 9
type SlotCount = Int where 1 <= it <= 3

// Which of a team's requests a step is for. Even its latest may have ended.
type Which = latest | replaced

type Excuse = wifi | laptop
type NewDeadline = Int where 6 <= it <= 16  // in seconds
type Gift = to_team(Team, Seconds) | to_all(Seconds) | new_deadline(NewDeadline)

type Step =
  | pass(Seconds)
  | register(Team, Files)
  | ask(Team)
  | begin_save(Team)
  | deliver(Team, Which, Content)
  | disconnect(Team, Which)
  | stall_for(StallSeconds)
  | set_clock_back(Seconds)
  | fail_to_save(Team)
  | mend_storage
  | begin_shutdown  // It goes on until the next restart.
  | restart_after(Seconds, SlotCount)
  | order(Gift, Excuse)
  | set_slots(SlotCount)

// ## The model

data ModelTeam {
  lists: List<Files> = [],
  delivered: List<u8> = [],
  seconds_left: Int = deadline_second + grace_seconds,
  turn_left: Int = 0,
  turn_cost: Int = 0,  // This turn's seconds since the last outage.
  is_saving: Bool = false,
  is_overdue: Bool = false,  // Its turn only goes on because its piece is being saved.
  requests: Int = 0,
  is_closed: Bool = false,
  waited: Int = 0,
  repaid: Int = 0,
  orders: List<Int> = [],  // The numbers of those that it sees.
}

data Model {
  slots: Int,  // The latest number that was asked for.
  teams: List<ModelTeam> = List.filled(3, ModelTeam {}),
  queue: List<Int> = [],
  second: Int = 0,
  deadline: Int = deadline_second,
  orders: List<(Gift, Excuse)> = [],
  is_storage_down: Bool = false,
  is_stopping: Bool = false,
}

fn Model.pass_second(edit self, is_down: Bool) {
  is_outage = is_down or @is_stopping
  is_repaid = (is_outage or @is_storage_down) and @second >= @deadline
  for i in 0..3 {
    if @queue.has(i) {
      @teams[i].waited += 1
    } else if is_repaid and not @teams[i].is_closed {
      @teams[i].repaid += 1
    } else {
      @teams[i].seconds_left -= 1
    }

    if @teams[i].turn_left == 1 and @teams[i].is_saving {
      @teams[i].is_overdue = true
    } else if @teams[i].turn_left > 0 {
      @teams[i].turn_left -= 1
    }

    if not is_outage { @teams[i].turn_cost += 1 }
  }

  @second += 1
}

// Before the deadline, a server that's stopped gives nobody anything, even if they were queued.
fn Model.pass_stopped_second(edit self) {
  if @second >= @deadline { return @pass_second(is_down: true) }
  for edit team in @teams { team.seconds_left -= 1 }

  @second += 1
}

fn Model.begin_outage(edit self) {
  for edit team in @teams {
    if team.turn_left == 0 { continue }
    team.seconds_left += team.turn_cost
    team.repaid += team.turn_cost
    team.turn_cost = 0
  }
}

fn Model.sender_count(self) -> Int { @teams.count(team => team.turn_left > 0) }

fn Model.grant_turns(edit self) {
  while not @queue.is_empty() and @sender_count() < @slots {
    edit team = @teams[@queue.remove(0)]
    team.turn_left = turn_seconds
    team.is_saving = false
    team.is_overdue = false
    team.turn_cost = 0
  }
}

fn Model.close_teams(edit self) {
  for edit team in @teams {
    if team.seconds_left <= 0 and team.turn_left == 0 { team.is_closed = true }
  }
}

fn Model.disconnect(edit self, team: Team) {
  @queue.retain(other => other != team)
  @teams[team].turn_left = 0
}

fn Model.apply(edit self, step: Step) -> Text {
  match step {
    :pass(seconds) => for _ in 0..seconds {
      @pass_second(is_down: false)
      @grant_turns()
      @close_teams()
    }
    :register(team, list) => {
      if @teams[team].lists.last() != list {
        if @second >= @deadline { return "late" }
        @teams[team].lists.push(list)
      }

      return "{@teams[team].lists.size}"
    }
    :ask(team) => {
      if @teams[team].seconds_left <= 0 { return "grace_over" }
      @teams[team].turn_left = 0
      @teams[team].requests += 1
      if not @queue.has(team) { @queue.push(team) }
    }
    :begin_save(team) => @teams[team].is_saving = true
    :deliver(team, which, content) => {
      if @teams[team].requests <= Int(which) { return "no request" }
      if @teams[team].is_closed { return "grace_over" }
      if not @teams[team].has_listed(content) { return "unlisted" }
      @teams[team].delivered.push(content)
      if which is :latest { @disconnect(team) }
    }
    :disconnect(team, which) => {
      if @teams[team].requests <= Int(which) { return "no request" }
      if which is :latest { @disconnect(team) }
    }
    :stall_for(seconds) => {
      after_deadline = List.filled_by(seconds, i => @second + i).count(it => it >= @deadline)
      if after_deadline > 5 { @begin_outage() }
      for _ in 0..seconds { @pass_second(is_down: after_deadline > 5) }
    }
    :set_clock_back(_) => {}
    :fail_to_save(team) => {
      @is_storage_down = true
      edit sender = @teams[team]
      if sender.turn_left > 0 {
        sender.seconds_left += sender.turn_cost
        sender.repaid += sender.turn_cost
      }
    }
    :mend_storage => @is_storage_down = false
    :begin_shutdown => {
      @begin_outage()
      @is_stopping = true
    }
    :restart_after(seconds, slots) => {
      @begin_outage()
      for _ in 0..seconds { @pass_stopped_second() }
      for team in 0..3 { @disconnect(team) }
      for edit team in @teams {
        while not team.is_closed and 0 < team.seconds_left < min(60, grace_seconds) {
          team.seconds_left += 1
          team.repaid += 1
        }
      }

      @slots = slots
      @is_stopping = false
    }
    :order(gift, excuse) => return @order(gift, excuse)
    :set_slots(slots) => {
      @slots = slots
      if @sender_count() > slots { return "not yet" }
    }
  }

  "ok"
}

fn Model.order(edit self, gift: Gift, excuse: Excuse) -> Text {
  if @orders.find((gift, excuse)) is some(index) { return "{index + 1}" }
  var reached: List<Int> = [0, 1, 2]
  gain: Int = match gift {
    :to_team(_, seconds) | :to_all(seconds) => {
      if gift is :to_team(team, _) { reached = [team] }
      reached.retain(team => not @teams[team].is_closed)
      if reached.is_empty() { return "grace_over" }
      seconds
    }
    :new_deadline(second) => {
      if @second >= @deadline { return "late" }
      if second <= @deadline { return "bad" }
      second - replace(edit @deadline, second)
    }
  }

  @orders.push((gift, excuse))
  for team in reached {
    @teams[team].seconds_left += gain
    @teams[team].orders.push(@orders.size)
  }

  "{@orders.size}"
}

fn ModelTeam.has_listed(self, content: Content) -> Bool {
  @lists.any(list => list.any(file => file.has(content)))
}

fn ModelTeam.missing(self, list: Files) -> List<Content> {
  var missing = List<Content>()
  for file in list {
    for content in file {
      if not @delivered.has(content) and not missing.has(content) { missing.push(content) }
    }
  }

  missing
}

fn ModelTeam.official(self) -> Int {
  var official = 0
  for i, list in @lists {
    if @missing(list).is_empty() { official = i + 1 }
  }

  official
}

// ## The real State

fn piece_of(content: Content) -> Piece { Piece { size: 1, digest: sha256.sha256([content]) } }

fn manifest_of(list: Files) -> Manifest {
  files = List.filled_by(list.size, i => File { name: "file-{i}", pieces: list[i].map(piece_of) })
  Manifest { files }
}

// The State, and what a running server keeps beside it.
type Server {
  files: PieceFiles,
  state: State = State {},
  tickets: List<List<Ticket>> = [[], [], []],  // Each team's, with the latest first.
  saving: List<Ticket> = [],
  is_stopping: Bool = false,
}

fn Server.new(slots: SlotCount) -> Server {
  var server = Server { files: PieceFiles.open("data", roster) }
  server.restart_after(0s, slots)
  server
}

fn Server.restart_after(edit self, gap: Duration, slots: SlotCount) {
  first = Schedule { deadline: Moment.from_seconds(deadline_second), grace: grace_seconds * 1s }
  @state.start(
    @state.schedule else first,
    Capacity { slots, turn: turn_seconds * 1s },
    roster,
    @state.turns.now() + gap,
  )
  @is_stopping = false
}

fn Server.tick_after(edit self, gap: Duration) {
  // Here a turn is on disk as soon as it's granted.
  spent = @state.turns.turn_tickets().keys().filter(ticket => not @saving.has(ticket))
  @state.turns.advance(@state.turns.now() + gap, @is_stopping, spent)
}

fn Server.apply(edit self, step: Step) -> Text {
  match step {
    :pass(seconds) => for _ in 0..seconds { @tick_after(1s) }
    :register(team, list) => {
      number = @state.register(roster[team], manifest_of(list), quota: 1) else return "late"
      return "{number}"
    }
    :ask(team) => @tickets[team].insert(0, @state.turns.ask(roster[team]))
    :begin_save(team) => {
      place = @state.turns.standing(roster[team]).place
      if place is :sending(_, ticket) { @saving.push(ticket) }
    }
    :deliver(team, which, content) => {
      ticket = @tickets[team].get(Int(which)) else return "no request"
      @state.finish_turn(@files.save(roster[team], piece_of(content), [content]), ticket)
    }
    :disconnect(team, which) => {
      ticket = @tickets[team].get(Int(which)) else return "no request"
      @state.turns.release(Request { team: roster[team], ticket })
    }
    :stall_for(seconds) => @tick_after(seconds * 1s)
    :set_clock_back(seconds) => @tick_after(seconds * -1s)
    :fail_to_save(team) => @state.turns.mark_storage_down(roster[team])
    :mend_storage => @state.turns.mark_storage_up()
    :begin_shutdown => @is_stopping = true
    :restart_after(seconds, slots) => @restart_after(seconds * 1s, slots)
    :order(gift, excuse) => return "{@state.give_order("org", instruction_of(gift, excuse.name))}"
    :set_slots(slots) => if not @state.turns.set_slots(slots) { return "not yet" }
  }

  "ok"
}

fn instruction_of(gift: Gift, reason: Str) -> Instruction {
  action: orders.Action = match gift {
    :to_team(team, seconds) => :extend(:team(roster[team]), seconds)
    :to_all(seconds) => :extend(:all_open, seconds)
    :new_deadline(second) => :postpone(Moment.from_seconds(second))
  }

  Instruction { action, reason }
}

// ## Comparing them

fn expect_agreement(state: State, model: Model) {
  now = state.turns.now()
  expect now == Moment.from_seconds(model.second)
  expect state.deadline() == Moment.from_seconds(model.deadline)
  log = state.orders.lines()
  expect log.size == model.orders.size
  expect state.turns.capacity.slots == max(model.slots, model.sender_count())
  expect state.turns.lowering_to
    == if model.sender_count() > model.slots { some(model.slots) } else { none }

  // The timekeeper has to tick for as long as anyone's grace could run, or anyone waits.
  needs_ticks = not model.queue.is_empty()
    or (model.second >= model.deadline and model.teams.any(team => not team.is_closed))
  is_overdue = model.teams.any(team => team.turn_left > 0 and team.is_overdue)
  expect state.turns.is_due(now) == (needs_ticks or is_overdue)

  for i, team in model.teams {
    standing = state.turns.standing(roster[i])
    expect standing.time_left(now) == team.seconds_left * 1s
    expect standing.time_queued + standing.current_wait(now) == team.waited * 1s
    expect standing.time_repaid == team.repaid * 1s
    expect state.orders.lines_for(roster[i]) == team.orders.map(number => log[number - 1])
    match standing.place {
      :away => expect not team.is_closed and team.turn_left == 0 and not model.queue.has(i)
      :queued(_, first, _) => expect model.queue.find(i) == state.turns.position(first) - 1
      :sending(_, _) => expect team.turn_left > 0
      :closed => expect team.is_closed
    }

    expect_same_entries(state.submissions, roster[i], team)
    verdict = state.verdict(roster[i])
    expect (verdict.official else 0) == team.official()
    can_change =
      model.second < model.deadline or (not team.is_closed and team.official() < team.lists.size)
    expect verdict.is_final != can_change
  }
}

fn expect_same_entries(submissions: Submissions, name: TeamName, team: ModelTeam) {
  entries = submissions.history(name).entries
  expect entries.size == team.lists.size
  for i, list in team.lists {
    missing = team.missing(list)
    expect submissions.manifest(name, i + 1) == manifest_of(list)
    expect submissions.missing_pieces(name, i + 1) == missing.map(piece_of)
    expect entries[i].pieces == ModelTeam {}.missing(list).size
    expect missing.size == if entries[i].progress is :missing(count) { count } else { 0 }
  }
}

fn compare(slots: SlotCount, steps: [Step]) {
  var server = Server(slots), model = Model { slots }
  for step in steps {
    before = copy server.state
    answer = server.apply(step) catch Rejection(reason) {
      server.state = copy before
      reason.name
    }

    // A free slot is filled at once, but a grace is only closed by the next tick.
    expect answer == model.apply(step)
    model.grant_turns()
    for i, team in model.teams {
      expect (server.state.turns.standing(roster[i]).place is :sending(_, _))
        == (team.turn_left > 0)
    }

    server.tick_after(0s)
    model.close_teams()
    expect_agreement(server.state, model)

    var tx = saved_state.fake_tx("", server.state.turns.now())
    saved_state.run_rules(before, server.state, edit tx)
    expect tx.broken_rule is none
  }
}

// The steps are repeated, so that even a short run goes past the deadline and the grace.
test "the State agrees with the model, and keeps its rules" (slots: SlotCount, steps: List<Step>) {
  round = steps.first_items(25)
  compare(slots, round + round + round)
}

// Generated steps are mostly failures, which seldom leave anyone queued. These are mostly requests.
fn draw_busy_step(edit rng: random.Rng) -> Step {
  team = rng.below(3)
  which = if rng.chance(0.2) { Which.replaced } else { :latest }
  match rng.below(114) {
    0..=29 => :ask(team)
    30..=33 => :begin_save(team)
    34..=49 => :deliver(team, which, u8(rng.below(4)))
    50..=64 => :register(team, draw_files(edit rng))
    65..=79 => :pass(1)
    80..=83 => :disconnect(team, which)
    84..=87 => :stall_for(1 + rng.below(9))
    88..=90 => :fail_to_save(team)
    91..=95 => :mend_storage
    96 => :set_clock_back(1 + rng.below(4))
    97 => :begin_shutdown
    98..=99 => :restart_after(1 + rng.below(4), 1 + rng.below(3))
    100..=102 => :order(:to_team(team, 1 + rng.below(4)), :laptop)
    103 => :order(:to_all(1 + rng.below(4)), :wifi)
    104..=105 => :order(:new_deadline(6 + rng.below(11)), :wifi)
    else => :set_slots(1 + rng.below(3))
  }
}

fn draw_files(edit rng: random.Rng) -> Files {
  var files = List<FileContents>()
  for _ in 0..=rng.below(3) {
    size = 1 + rng.below(3)
    files.push(List.filled_by(size, _ => u8(rng.below(4))))
  }

  files
}

test "the State agrees with the model when failures meet a busy queue" (seed: u64) {
  var rng = random.new(seed)
  steps = List.filled_by(120, _ => draw_busy_step(edit rng))
  compare(1 + rng.below(2), steps)
}

test "a team whose last turn ends while pieces can't be saved is repaid only until then" {
  compare(1, [:pass(4), :pass(4), :pass(4), :ask(1), :pass(2), :fail_to_save(0), :pass(2)])
}

test "a piece that's saved after its team was closed can't change the verdict" {
  var server = Server(slots: 1)
  for step in [Step.register(0, [[1]]), :ask(0), :pass(4), :pass(4), :pass(4), :pass(4)] {
    _ = server.apply(step)
  }

  edit state = server.state
  saved = server.files.save("ann", piece_of(1), [1])
  expect state.finish_turn(saved, Ticket(1)) fails Rejection.grace_over

  // The store's rules would also stop it.
  var after = copy state, tx = saved_state.fake_tx("", state.turns.now())
  after.submissions.accept(saved, state.turns.now())
  saved_state.run_rules(state, after, edit tx)
  expect tx.broken_rule is not none
}

test "a first start adds nothing, and a restart tops up only a grace that hasn't run out" {
  schedule = Schedule { deadline: Moment.epoch(), grace: 10m }
  capacity = Capacity { slots: 1, turn: 1m }
  (left, topped_up) = each((-1ms, -1ms), (0s, 0s), (1ms, 1m), (59.999s, 1m), (60.001s, 60.001s))
  now = schedule.deadline + 10m - left
  var state = State {}
  state.start(schedule, capacity, roster, now)
  expect state.turns.standing("ann").time_left(now) == left

  // The minute is by the event's clock, even if the machine's has been set back.
  state.start(schedule, capacity, roster, now - each(0s, 5m))
  expect state.turns.standing("ann").time_left(now) == topped_up
  expect state.turns.standing("ann").time_repaid == topped_up - left
}

test "a team whose last turn has just ended can't be extended, though no tick has closed it yet" {
  var server = Server(slots: 1)
  for step in [Step.pass(4), :pass(4), :pass(4), :ask(0), :pass(2), :disconnect(0, :latest)] {
    _ = server.apply(step)
  }

  expect server.state.turns.standing("ann").place is :away
  gift = each(Gift.to_team(0, 4), :to_all(4))
  expect server.apply(:order(gift, :wifi)) fails Rejection.grace_over
}

test "an event may have 1,000 orders, and then refuses only what it would have accepted" {
  var server = Server(slots: 1)
  edit state = server.state
  for n in 1..=1_000 {
    expect state.give_order("org", instruction_of(:to_all(1), "{n}")) == n
  }

  expect state.give_order("org", instruction_of(:to_all(1), "7")) == 7
  expect state.give_order("org", instruction_of(:new_deadline(6), "x")) fails Rejection.bad
  gift = each(Gift.to_all(1), :new_deadline(16))
  expect state.give_order("org", instruction_of(gift, "x")) fails Rejection.quota
}

test "the rules refuse a schedule that no timely order has set" {
  before = Server(slots: 1).state
  var after = copy before, tx = saved_state.fake_tx("", before.turns.now())
  _ = after.give_order("org", instruction_of(:new_deadline(16), "x"))
  match each(0..3) {
    0 => after.orders = Orders()
    1 => after.turns.advance(before.deadline(), is_down: false, spent: [])
    else => after.schedule = Schedule { deadline: after.deadline(), grace: 1h }
  }

  saved_state.run_rules(before, after, edit tx)
  expect tx.broken_rule is some(rule) and "{rule.text()}".contains("schedule")
}
