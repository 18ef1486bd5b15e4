// The stored data, and the rules that every change to it has to follow.
part state_spec

import error
import server/listener
import server/rules
import server/saved_state
import server/store
import ./accounts { TeamName }
import ./history { EntryNumber }
import ./deadline_gate
import ./manifest { Manifest, Piece }
import ./orders { Instruction, Order, OrderNumber, Orders }
import ./piece_files { Saved }
import ./rejection { Rejection }
import ./schedule { Capacity, Quota, Schedule }
import ./standing { Request, Ticket }
import ./store_health
import ./submissions { Submissions }
import ./turn_timer
import ./turns { Turns }
import ./unsettled
import ./verdict { Verdict }

const time_to_reconnect = 1m
const max_postponement = 24h

pub type State {
  pub readonly schedule: Schedule? = none,  // It's set at the first start.
  pub submissions: Submissions = Submissions(),
  pub turns: Turns = Turns(),
  pub readonly orders: Orders = Orders(),
}

pub State is store.Tables

pub const database = saved_state.Database<State>.new()

pub State is saved_state.Stored {
  // This runs after every change, and nothing is saved if a rule is broken.
  fn rules(before: State, after: State, edit tx: saved_state.Tx) {
    schedule_is_kept = after.keeps_schedule(before)
    tx.guard_rule("only a timely order changes the schedule", schedule_is_kept)

    after.submissions.guard_rules(before.submissions, edit tx)
    after.turns.guard_rules(before.turns, edit tx)
    after.orders.guard_rules(before.orders, edit tx)

    finals_are_kept = after.submissions.all_changed_teams(before.submissions, team => {
      not before.verdict(team).is_final or after.verdict(team) == before.verdict(team)
    })

    tx.guard_rule("a final verdict never changes", finals_are_kept)

    // Any other change to the schedule isn't saved, so it needs no proof.
    if not tx.skips_proof and schedule_is_kept {
      proved require if before.is_valid() { after.is_valid() }
      proved require if before.graces_add_up() { after.graces_add_up() }
      proved require if before.is_valid() and before.graces_add_up() { after.may_follow(before) }
    }
  }
}

// The grace never changes. The deadline moves only later, before it has passed, and on the record.
fn State.keeps_schedule(self, before: State) -> Bool {
  was = before.schedule else return true
  schedule = @schedule else return false
  schedule == was
    or (schedule.grace == was.grace
      and @turns.now() < was.deadline < schedule.deadline
      and @orders.next_action(before.orders) == :postpone(schedule.deadline))
}

// Brings a draft of the State up to the present, runs `apply` on it, and waits until the edits are
// on disk. If it fails, they're discarded.
pub fn change<T: Copy + Owned, E: Copy + Owned>(
  errand: deadline_gate.Errand = :other,
  apply: pure fn(edit State) -> T fails E uses nothing,
) -> T {
  // A change happens at the time that it was asked for, however long it waits for the store.
  claim before saved_state.Database.change(_, _, _) { read_clock returned _ }
  claim before State.catch_up(_, time, _, _, _) { read_clock returned time }
  claim read_clock.calls.size <= 1

  time = read_clock()
  saved_time = database.state().turns.now()

  // Nobody can connect during a shutdown, or get a turn while the store fails.
  is_down = listener.is_draining() or store_health.has_failed_since(saved_time)
  spent = turn_timer.spent_turns(time - database.state().turns.capacity.turn)
  withdrawals = unsettled.withdrawals()
  _pass = deadline_gate.enter(errand, () => time < database.state().deadline())

  outcome = database.change(rules.no_caller(), (state, tx) => {
    // Otherwise a tick, which adds no data, could use up grace while every request is refused.
    tx.allow_when_full()
    state.catch_up(time, saved_time, is_down, spent)
    state.turns.release_all(withdrawals)
    apply(edit state)
  }) catch error.Error(failure) {
    store_health.note_failure(database.state().turns.now())
    fail failure
  }

  unsettled.settle(withdrawals)
  outcome
}

// Returns the machine's time, in the whole milliseconds that are saved.
fn read_clock() -> Moment {
  claim last Clock.now returned time and result == Moment.from_ms(time.ms())

  Moment.from_ms(Clock.now().ms())
}

// This has to be the first change of each run.
pub fn start(schedule: Schedule, capacity: Capacity, roster: [TeamName]) {
  database.change(rules.no_caller(), (state, tx) => state.start(schedule, capacity, roster, tx.now))
}

pub fn State.start(
  edit self,
  schedule: Schedule,
  capacity: Capacity,
  roster: [TeamName],
  time: Moment,
) {
  // **A restart** leaves a minute, or the whole grace if that's less, to each team that had any
  // grace left when the server was last working.
  claim every team: TeamName {
    if old @schedule is not none and (old self).has_grace_past_deadline(team, schedule.deadline) {
      @turns.standing_of(team) is some(standing)
        and standing.place is :away
        and standing.grace_ends >= time + min(1m, schedule.grace)
    }
  }

  is_restart = @schedule is not none
  @schedule = schedule
  @turns.restart(schedule.deadline, capacity, time)
  spec restarted = @turns
  for team in roster {
    invariant if (old self).is_valid() and (old @schedule is none or old @schedule == schedule) {
      @is_valid()
    }

    invariant if (old self).graces_add_up()
        and (old @schedule is none or old @schedule == schedule) {
      @graces_add_up()
    }

    invariant @turns.now() == restarted.now()
    invariant every other: TeamName {
      restarted.standing_of(other) is none
        or @turns.standing_of(other) == restarted.standing_of(other)
    }

    @submissions.enroll(team, schedule.deadline)
    @turns.enroll(team, schedule.deadline + schedule.grace)
  }

  if is_restart {
    @turns.top_up_everyone(min(time_to_reconnect, schedule.grace))
  }
}

// Moves the event's clock on to `time`, when the disk had it at `saved_time`.
//
// While its last move isn't on disk, it goes no further than the deadline. So if the disk stalls,
// no grace runs, and the first change afterward sees the whole stall.
fn State.catch_up(edit self, time: Moment, saved_time: Moment, is_down: Bool, spent: [Ticket]) {
  // The event's clock reaches the deadline with the first request that isn't before it.
  claim @is_before_deadline() == ((old self).is_before_deadline() and time < @deadline())

  reached = if @turns.now() == saved_time { time } else { min(time, @deadline()) }
  @turns.advance(reached, is_down, spent)
}

// Returns the entry's number, or none if it's too late.
pub fn State.register(edit self, team: TeamName, manifest: Manifest, quota: Quota) -> EntryNumber? {
  // A list that's confirmed is the team's latest entry.
  claim if succeeds and result is some(number) {
    number == @submissions.entry_count(team) and @submissions.list_of(team, number) == manifest
  }

  // **A timely list** within the quotas is confirmed, and so is a repeat of the latest at any time.
  claim if (old self).is_valid()
      and (old self).is_before_deadline()
      and (old @submissions).has_room_for(team, manifest, quota) {
    succeeds and result is not none
  }

  claim if (old @submissions).is_latest(team, manifest) {
    succeeds and result is not none and identical(self, old self)
  }

  @submissions.register(team, manifest, @turns.now(), quota)
}

// The piece counts even if a newer request has ended its turn, unless the team has since been
// closed.
pub fn State.finish_turn(edit self, saved: Saved, ticket: Ticket) {
  // **A listed piece** is stored unless its team is closed, and counts for each entry that lacked
  // it.
  claim if (old self).is_valid() {
    succeeds
      == ((old @submissions).has_listed(saved.team, saved.piece)
        and not (old self).is_closed(saved.team))
  }

  claim if succeeds and (old self).is_valid() {
    @submissions.has_stored(saved.team, saved.piece) and every number: EntryNumber {
      if (old @submissions).lacks(saved.team, number, saved.piece) {
        @submissions.marked_missing(saved.team, number)
          == (old @submissions).marked_missing(saved.team, number) - 1
      }
    }
  }

  // The rest are for `State.rules`.
  claim @schedule == old @schedule and @turns.keeps_clock_and_grace(old @turns)
  claim @submissions.keeps_all_of(old @submissions)
  claim if (old self).is_valid() { @is_valid() and @stores_only_listed_pieces(old self) }
  claim every team: TeamName {
    every number: EntryNumber {
      identical(@submissions.list_of(team, number), (old @submissions).list_of(team, number))
    }
  }

  if @turns.standing(saved.team).place is :closed { fail Rejection.grace_over }
  @submissions.accept(saved, @turns.now())
  @turns.release(Request { team: saved.team, ticket })
}

// Carries out an instruction and records it, unless it's a repeat. Returns its order's number.
pub fn State.give_order(edit self, organizer: Str, instruction: Instruction) -> OrderNumber {
  // **A confirmed order** is on the record, and a repeat is confirmed without changing anything.
  claim if succeeds { @orders.order_of(result)?.instruction == instruction }
  claim if (old @orders).has(instruction) { succeeds and identical(self, old self) }

  // **An extension** moves the end of grace for just those it names that aren't closed.
  claim if succeeds
      and not (old @orders).has(instruction)
      and instruction.action is :extend(target, seconds) {
    @schedule == old @schedule and every team: TeamName {
      extra = if (old @turns).can_extend(team, target) { seconds * 1s } else { 0s }
      @turns.has_extended(old @turns, team, extra)
    }
  }

  // **A postponement** moves every grace as far as it moves the deadline.
  claim if succeeds
      and not (old @orders).has(instruction)
      and instruction.action is :postpone(deadline) {
    @deadline() == deadline and every team: TeamName {
      @turns.has_extended(old @turns, team, deadline - (old self).deadline())
    }
  }

  // The rest are for `State.rules`.
  claim if succeeds { @keeps_schedule(old self) }
  claim if succeeds and (old self).is_valid() { @is_valid() }
  claim if succeeds and (old self).graces_add_up() { @graces_add_up() and @may_follow(old self) }

  if @orders.find(instruction) is some(earlier) { return earlier }
  var order = Order { instruction, given: @turns.now(), organizer, deadline_was: @deadline() }
  match instruction.action {
    :extend(target, seconds) => order.extended = @turns.extend(target, seconds * 1s)
    :postpone(deadline) => @postpone(deadline)
  }

  @orders.add(order)
}

fn State.postpone(edit self, deadline: Moment) {
  schedule = @schedule else panic("the event is started before anyone can connect")
  if @turns.now() >= schedule.deadline { fail Rejection.late }
  delay = deadline - schedule.deadline
  if not 0s < delay <= max_postponement { fail Rejection.bad }

  @schedule = Schedule { ..schedule, deadline }
  @submissions.postpone(deadline)
  @turns.postpone(delay)
}

pub fn State.verdict(self, team: TeamName) -> Verdict {
  Verdict(@submissions.history(team), @turns.standing(team), @turns.now())
}

pub fn State.deadline(self) -> Moment {
  @schedule?.deadline else panic("the event is started before anyone can connect")
}
