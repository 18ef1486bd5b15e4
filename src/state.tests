// Compares the State with a plain model of the spec, which counts down second by second.
import sha256
import system { FakeDisk }
import ./manifest { File, Piece }
import ./piece_files { PieceFiles }

with Fs, Disk, FileInfo, FileControl = FakeDisk.new()

const roster: List<TeamName> = ["ann", "bob", "cy"]
const deadline_second = 8
const grace_seconds = 6
const turn_seconds = 3

type Team = Int where 0 <= it < 3
type Content = u8 where it < 4  // Each piece is one byte.
type Seconds = Int where 1 <= it <= 4
type FileContents = List<Content> where 1 <= it.size <= 3
type Files = List<FileContents> where 1 <= it.size <= 3

type Step =
  | pass(Seconds)
  | crash_for(Seconds)
  | register(Team, Files)
  | ask(Team)
  | deliver(Team, Content)
  | disconnect(Team)

// ## The model

data ModelTeam {
  lists: List<Files> = [],
  delivered: List<u8> = [],
  seconds_left: Int = deadline_second + grace_seconds,
  turn_left: Int = 0,
  is_closed: Bool = false,
}

data Model { slots: Int, teams: List<ModelTeam>, queue: List<Int> = [], second: Int = 0 }

fn Model.pass_second(edit self, is_down: Bool) {
  for i in 0..3 {
    is_free = @queue.has(i) or (is_down and @second >= deadline_second)
    if not is_free { @teams[i].seconds_left -= 1 }
    if @teams[i].turn_left > 0 { @teams[i].turn_left -= 1 }
  }

  @second += 1
}

fn Model.grant_turns(edit self) {
  while not @queue.is_empty() and @teams.count(team => team.turn_left > 0) < @slots {
    @teams[@queue.remove(0)].turn_left = turn_seconds
  }
}

fn Model.close_teams(edit self) {
  for edit team in @teams {
    if team.seconds_left <= 0 and team.turn_left == 0 { team.is_closed = true }
  }
}

fn Model.disconnect(edit self, team: Team) {
  @queue.retain(other => other != team)
  @teams[team].turn_left = 0
}

fn Model.apply(edit self, step: Step) -> Text {
  match step {
    :pass(seconds) => for _ in 0..seconds {
      @pass_second(is_down: false)
      @grant_turns()
    }
    :crash_for(seconds) => {
      for _ in 0..seconds { @pass_second(is_down: true) }
      for team in 0..3 { @disconnect(team) }
    }
    :register(team, list) => {
      if @teams[team].lists.last() != list {
        if @second >= deadline_second { return "late" }
        @teams[team].lists.push(list)
      }

      return "{@teams[team].lists.size}"
    }
    :ask(team) => {
      if @teams[team].seconds_left <= 0 { return "grace_over" }
      @teams[team].turn_left = 0
      if not @queue.has(team) { @queue.push(team) }
    }
    :deliver(team, content) => {
      if @teams[team].turn_left == 0 { return "no turn" }
      if not @teams[team].has_listed(content) { return "unlisted" }
      @teams[team].delivered.push(content)
      @disconnect(team)
    }
    :disconnect(team) => @disconnect(team)
  }

  "ok"
}

fn ModelTeam.has_listed(self, content: Content) -> Bool {
  @lists.any(list => list.any(file => file.has(content)))
}

fn ModelTeam.missing(self, list: Files) -> List<Content> {
  var missing = List<Content>()
  for file in list {
    for content in file {
      if not @delivered.has(content) and not missing.has(content) { missing.push(content) }
    }
  }

  missing
}

fn ModelTeam.official(self) -> Int {
  var official = 0
  for i, list in @lists {
    if @missing(list).is_empty() { official = i + 1 }
  }

  official
}

// ## The real State

fn piece_of(content: Content) -> Piece { Piece { size: 1, digest: sha256.sha256([content]) } }

fn manifest_of(list: Files) -> Manifest {
  files = List.filled_by(list.size, i => File { name: "file-{i}", pieces: list[i].map(piece_of) })
  Manifest { files }
}

fn State.restart(edit self, capacity: Capacity, time: Moment) {
  schedule = Schedule { deadline: Moment.from_seconds(deadline_second), grace: grace_seconds * 1s }
  @start(schedule, capacity, roster, time)
}

fn State.apply(edit self, files: PieceFiles, step: Step) -> Text {
  match step {
    :pass(seconds) => for _ in 0..seconds { @turns.advance(@turns.now() + 1s) }
    :crash_for(seconds) => @restart(@turns.capacity, @turns.now() + seconds * 1s)
    :register(team, list) => {
      number = @register(roster[team], manifest_of(list)) else return "late"
      return "{number}"
    }
    :ask(team) => _ = @turns.ask(roster[team])
    :deliver(team, content) => {
      :sending(_, ticket) = @turns.standing(roster[team]).place else return "no turn"
      @finish_turn(files.save(roster[team], piece_of(content), [content]), ticket)
    }
    :disconnect(team) => {
      if @turns.standing(roster[team]).ticket() is some(ticket) {
        @turns.release(roster[team], ticket)
      }
    }
  }

  "ok"
}

fn expect_agreement(state: State, model: Model) {
  for i, team in model.teams {
    standing = state.turns.standing(roster[i])
    expect standing.time_left(state.turns.now()) == team.seconds_left * 1s or team.is_closed
    match standing.place {
      :away => expect not team.is_closed and team.turn_left == 0 and not model.queue.has(i)
      :queued(_, first, _) => expect model.queue.find(i) == state.turns.position(first) - 1
      :sending(_, _) => expect team.turn_left > 0
      :closed => expect team.is_closed
    }

    expect_same_entries(state.submissions, roster[i], team)
    verdict = state.verdict(roster[i])
    expect (verdict.official else 0) == team.official()
    can_change =
      model.second < deadline_second or (not team.is_closed and team.official() < team.lists.size)
    expect verdict.is_final != can_change
  }
}

fn expect_same_entries(submissions: Submissions, name: TeamName, team: ModelTeam) {
  entries = submissions.history(name).entries
  expect entries.size == team.lists.size
  for i, list in team.lists {
    missing = team.missing(list)
    expect submissions.manifest(name, i + 1) == manifest_of(list)
    expect submissions.missing_pieces(name, i + 1) == missing.map(piece_of)
    expect entries[i].pieces == ModelTeam {}.missing(list).size
    expect missing.size == if entries[i].progress is :missing(count) { count } else { 0 }
  }
}

// The steps are repeated, so that even a short run goes past the deadline and the grace.
test "the State agrees with the model, and keeps its rules" (
  has_two_slots: Bool,
  steps: List<Step>,
) {
  slots = if has_two_slots { 2 } else { 1 }
  files = PieceFiles.open("data", roster)
  var model = Model { slots, teams: List.filled(3, ModelTeam {}) }, state = State {}
  state.restart(Capacity { slots, turn: turn_seconds * 1s }, Moment.epoch())
  for _ in 0..3 {
    for step in steps.first_items(25) {
      before = copy state
      answer = state.apply(files, step) catch Rejection(reason) {
        state = copy before
        reason.name
      }

      state.turns.advance(state.turns.now())
      expect answer == model.apply(step)
      model.grant_turns()
      model.close_teams()
      expect_agreement(state, model)

      var tx = saved_state.fake_tx("", state.turns.now())
      saved_state.run_rules(before, state, edit tx)
      expect tx.broken_rule is none
    }
  }
}

test "a piece that's saved after its team was closed can't change the verdict" {
  var state = State {}
  files = PieceFiles.open("data", roster)
  state.restart(Capacity { slots: 1, turn: 1s }, Moment.epoch())
  for step in [Step.register(0, [[1]]), :ask(0), :pass(4), :pass(4), :pass(4), :pass(4)] {
    _ = state.apply(files, step)
  }

  saved = files.save("ann", piece_of(1), [1])
  expect state.finish_turn(saved, Ticket(1)) fails Rejection.grace_over

  // The store's rules would also stop it.
  var after = copy state, tx = saved_state.fake_tx("", state.turns.now())
  after.submissions.accept(saved, state.turns.now())
  saved_state.run_rules(state, after, edit tx)
  expect tx.broken_rule is not none
}
