// The queue for turns to send a piece, and the event's clock, which ends turns and graces.
part turns_spec

import server/saved_state
import server/store
import ./accounts { TeamName }
import ./orders { Target }
import ./rejection { Rejection }
import ./schedule { Capacity, Slots }
import ./standing { Standing, Ticket }

data ByPlace {
  queued: store.Index<Ticket>,   // in the order that they asked
  sending: store.Index<Moment>,  // by when the turn began
  away: store.Index<Moment>,     // by when the grace ends
}

ByPlace is store.Indexes<TeamName, Standing> {
  fn add_keys(edit self, _team: TeamName, standing: Standing) {
    match standing.place {
      :queued(_, first, _) => @queued.add(first)
      :sending(since, _) => @sending.add(since)
      :away => @away.add(standing.grace_ends)
      :closed => {}
    }
  }
}

data Counters {
  now: Moment = Moment.epoch(),
  tickets: Int = 0,
  is_storage_down: Bool = false,
  last_outage_end: Moment = Moment.epoch(),  // Turns have been repaid up to here.
}

// While anyone's grace is running, or anyone is queued, the time is saved every second. After the
// deadline, a gap longer than this means that the server wasn't working.
pub const max_gap = 5s

pub type Turns {
  deadline: Moment = Moment.epoch(),
  pub readonly capacity: Capacity = Capacity { slots: 1, turn: 1m },
  // A lower number of slots, which isn't in force yet because more teams than that are sending.
  pub readonly lowering_to: Slots? = none,
  standings: store.Table<TeamName, Standing, store.InMemory, ByPlace> = store.Table(),
  // This has one row. As a plain field, it would wake every waiting connection at every change.
  counters: store.Table<Int, Counters> = store.Table(),
}

pub Turns is store.Tables

pub fn Turns.new() -> Turns { Turns {} }

pub fn Turns.guard_rules(self, before: Turns, edit tx: saved_state.Tx) {
  tx.guard_rule("the clock never goes back", @now() >= before.now())
  tx.guard_rule("no more teams send than there are slots", @sending_count() <= @capacity.slots)

  is_filled = @sending_count() >= @capacity.slots or @next_in_line(1).is_empty()
  tx.guard_rule("nobody waits while a slot is free", is_filled)

  stays_closed = @standings.all_old_rows(before.standings, it => it.place is not :closed)
  tx.guard_rule("a grace that's over stays over", stays_closed)
}

// The time of the latest change. Every edit happens at this time, so call `advance` first.
pub fn Turns.now(self) -> Moment { @current_counters().now }

// What to tell a client that the time is, when the machine's clock says `time`.
pub fn Turns.shown_time(self, time: Moment) -> Moment { max(time, @now()) }

fn Turns.current_counters(self) -> Counters { @counters.get(0) else Counters {} }

pub fn Turns.standing(self, team: TeamName) -> Standing {
  @standings.get(team) else panic("every team is enrolled at startup")
}

fn Turns.update<E>(edit self, team: TeamName, make_edit: fn(edit Standing) fails E) {
  var standing = @standing(team)
  make_edit(edit standing)
  @standings.put(team, standing)
}

// ## Starting

pub fn Turns.enroll(edit self, team: TeamName, grace_ends: Moment) {
  if not @standings.has(team) { @standings.insert(team, Standing(grace_ends)) }
}

// Empties the queue and ends every turn, since their connections ended with the last run.
pub fn Turns.restart(edit self, deadline: Moment, capacity: Capacity, time: Moment) {
  claim @now() == max(time, (old self).now()) and @keeps_sums(old self)
  claim @keeps_grace_over_stop(old self, deadline)

  // However long the server was stopped, a team that had grace left still has some.
  claim every team: TeamName {
    if (old self).standing_of(team) is some(was)
        and was.has_grace_left((old self).now(), deadline) {
      @standing_of(team) is some(standing)
        and standing.place is :away
        and standing.grace_ends >= @now() + 1us
    }
  }

  // **A stop** gives nobody the part of it that's before the deadline.
  claim every team: TeamName {
    if (old self).standing_of(team) is some(was) {
      @standing_of(team) is some(standing)
        and standing.is_made_up(was, (old self).now(), time - max((old self).now(), deadline))
    }
  }

  @deadline = deadline
  lost = @grace_used_by(time)
  @repay_turns(time)
  @repay_everyone(lost)

  // A wait goes on only for the part of the stop that's after the deadline.
  _ = @set_clock(@now() + lost)
  @dismiss(@standings.all_by(it => it.queued).keys())
  prove every team: TeamName { @first_ticket(team) is none }
  @dismiss(@standings.all_by(it => it.sending).keys())
  prove every team: TeamName { @ticket_of(team) is none }

  _ = @set_clock(time)
  @capacity = capacity
  @lowering_to = none
}

// ## Time

// If the machine's clock is set back, this one stands still, so what has ended stays ended.
fn Turns.set_clock(edit self, time: Moment) -> Moment {
  now = max(time, @now())
  @counters.put(0, Counters { ..@current_counters(), now })
  now
}

// Moves the clock on, and ends the turns and the graces that have run out. `is_down` says that the
// server hasn't been working, however briefly. Only a turn whose ticket is in `spent` can run out.
pub fn Turns.advance(edit self, time: Moment, is_down: Bool = false, spent: [Ticket] = []) {
  // However long a team waits, it leaves the queue only for its turn.
  claim every team: TeamName {
    if (old self).first_ticket(team) is not none { @ticket_of(team) == (old self).ticket_of(team) }
  }

  // No other request ends, so a team isn't skipped, or closed while its piece is being saved.
  claim every team: TeamName {
    if (old self).ticket_of(team) is some(ticket) and not spent.has(ticket) {
      @ticket_of(team) == ticket
    }
  }

  claim @now() == max(time, (old self).now()) and @keeps_grace(old self) and @keeps_sums(old self)

  gap = @grace_used_by(time)
  is_outage = gap > max_gap or is_down
  if is_outage { @repay_turns(time) }
  if is_outage or @is_storage_down() { @repay_everyone(gap) }

  now = @set_clock(time)
  @dismiss(@overdue_senders(now).filter(team => @holds_any(team, spent)))
  @end_graces()
  @grant_turns()
}

// Ends these teams' requests.
fn Turns.dismiss(edit self, teams: [TeamName]) {
  claim every team: TeamName {
    teams.has(team) or @standing_of(team) == (old self).standing_of(team)
  }

  claim every team: TeamName {
    if teams.has(team) and (old self).standing_of(team) is some(was) {
      @standing_of(team) is some(standing)
        and standing.place == (if was.place is :closed { :closed } else { :away })
        and standing.grace_ends == was.grace_ends + was.current_wait(@now())
    }
  }

  claim @now() == (old self).now() and @keeps_grace(old self) and @keeps_sums(old self)

  now = @now()
  for team in teams { @update(team, it => it.leave(now)) }
}

fn Turns.end_graces(edit self) {
  claim every team: TeamName { @ticket_of(team) == (old self).ticket_of(team) }
  claim @now() == (old self).now() and @keeps_grace(old self) and @keeps_sums(old self)

  now = @now()
  for team in @standings.all_by(it => it.away).through(now).keys() {
    @update(team, it => it.close_if_out_of_time(now))
  }
}

// Returns whether a turn has run out, anyone's grace may be running, or a stop would lose a wait.
pub fn Turns.is_due(self, now: Moment) -> Bool {
  if not @next_in_line(1).is_empty() { return true }
  if now < @deadline { return not @overdue_senders(now).is_empty() }
  @sending_count() > 0 or @standings.all_by(it => it.away).count() > 0
}

fn Turns.overdue_senders(self, now: Moment) -> List<TeamName> {
  @standings.all_by(it => it.sending).through(now - @capacity.turn).keys()
}

// Returns the tickets of the teams that are sending.
pub fn Turns.turn_tickets(self) -> Set<Ticket> {
  Set.of(@standings.all_by(it => it.sending).keys().filter_map(team => @standing(team).ticket()))
}

fn Turns.holds_any(self, team: TeamName, tickets: [Ticket]) -> Bool {
  @standing(team).ticket() is some(ticket) and tickets.has(ticket)
}

// ## Outages

// Returns how much grace would be used up between the latest change and `time`.
fn Turns.grace_used_by(self, time: Moment) -> Duration { max(time - max(@now(), @deadline), 0s) }

fn Turns.repay_everyone(edit self, lost: Duration) {
  claim @only_adds_grace(old self) and @keeps_sums(old self)
  claim every team: TeamName {
    if (old self).standing_of(team) is some(was) {
      @standing_of(team) is some(standing) and standing.is_repaid(was, lost)
    }
  }

  teams = @standings.all().keys()
  for done, team in teams {
    invariant every other: TeamName {
      if (old self).standing_of(other) is some(was) {
        @standing_of(other) is some(standing)
          and if teams[..done].has(other) { standing.is_repaid(was, lost) } else { standing == was }
      }
    }

    @update(team, it => it.repay(lost))
  }
}

// Leaves at least `least` to each team that has some time left, and isn't queued or closed.
pub fn Turns.top_up_everyone(edit self, least: Duration) {
  claim @only_adds_grace(old self) and @keeps_sums(old self)
  claim every team: TeamName {
    if (old self).standing_of(team) is some(was)
        and was.place is :away
        and was.grace_ends > @now() {
      @standing_of(team) is some(standing) and standing.grace_ends >= @now() + least
    }
  }

  now = @now()
  for team in @standings.all().keys() { @update(team, it => it.top_up(least, now)) }
}

// An outage may have cost each sender its piece.
fn Turns.repay_turns(edit self, outage_end: Moment) {
  claim @only_adds_grace(old self) and @keeps_sums(old self) and @repays_only_turns(old self)

  teams = @standings.all().keys()
  for done, team in teams {
    invariant every other: TeamName {
      teams[..done].has(other) or @standing_of(other) == (old self).standing_of(other)
    }

    @repay_turn(team)
  }

  @counters.put(0, Counters { ..@current_counters(), last_outage_end: max(outage_end, @now()) })
}

// Gives back the time that a team's turn has taken so far, if it has one.
fn Turns.repay_turn(edit self, team: TeamName) {
  :sending(since, _) = @standing(team).place else return
  lost = @now() - max(since, @current_counters().last_outage_end)
  @update(team, it => it.repay(lost))
}

pub fn Turns.is_storage_down(self) -> Bool { @current_counters().is_storage_down }

// Notes that a piece couldn't be saved. Its sender gets the turn's time back, and nobody's grace
// runs until `mark_storage_up`.
pub fn Turns.mark_storage_down(edit self, team: TeamName) {
  claim @now() == (old self).now() and @keeps_grace(old self) and @keeps_sums(old self)

  @repay_turn(team)
  @counters.put(0, Counters { ..@current_counters(), is_storage_down: true })
}

pub fn Turns.mark_storage_up(edit self) {
  @counters.put(0, Counters { ..@current_counters(), is_storage_down: false })
}

// ## Orders

// Returns the teams that it reached. Each keeps its place or its turn.
pub fn Turns.extend(edit self, target: Target, extra: Duration) -> Set<TeamName> {
  claim succeeds == any team: TeamName { (old self).can_extend(team, target) }
  claim @now() == (old self).now()
  claim if succeeds {
    every team: TeamName {
      result.has(team) == (old self).can_extend(team, target)
        and @has_extended(old self, team, if result.has(team) { extra } else { 0s })
    }
  }

  if target is :team(team) and not @standings.has(team) { fail Rejection.missing }
  var reached = Set<TeamName>()
  teams = @standings.all().keys()
  for done, team in teams {
    invariant @now() == (old self).now()
    invariant every other: TeamName {
      reached.has(other) == (teams[..done].has(other) and (old self).can_extend(other, target))
    }

    invariant every other: TeamName {
      @has_extended(old self, other, if reached.has(other) { extra } else { 0s })
    }

    prove not teams[..done].has(team)
    if not target.covers(team) or @standing(team).is_out_of_time(@now()) { continue }
    @update(team, it => it.extend(extra))
    reached.add(team)
  }

  if reached.is_empty() { fail Rejection.grace_over }
  reached
}

// Moves the deadline later, and every grace with it.
pub fn Turns.postpone(edit self, delay: Duration) {
  claim @now() == (old self).now()
  claim every team: TeamName { @has_extended(old self, team, delay) }

  @deadline += delay
  teams = @standings.all().keys()
  for done, team in teams {
    invariant every other: TeamName {
      @has_extended(old self, other, if teams[..done].has(other) { delay } else { 0s })
    }

    prove not teams[..done].has(team)
    @update(team, it => it.extend(delay))
  }
}

// ## Slots

// Returns whether the number is in force yet. A slot that's in use isn't taken away until its turn
// has ended.
pub fn Turns.set_slots(edit self, slots: Slots) -> Bool {
  // It's in force at once, unless more teams than that are sending.
  claim result == ((old self).sending_count() <= slots)
  claim if result {
    @capacity.slots == slots and @lowering_to is none
  } else {
    @lowering_to == slots
  }

  // **A change of slots** cuts no turn short, and costs nobody their place or their credit.
  claim @only_begins_turns(old self) and @serves_in_order(old self)
  claim @now() == (old self).now() and @keeps_grace(old self) and @keeps_sums(old self)

  @move_slots_toward(slots)
  @grant_turns()
  @lowering_to is none
}

fn Turns.move_slots_toward(edit self, slots: Slots) {
  @capacity.slots = max(slots, @sending_count())
  @lowering_to = if slots < @capacity.slots { slots } else { none }
}

// ## The queue

// Puts a team in the queue, which it leaves at once if there's a free slot.
pub fn Turns.ask(edit self, team: TeamName) -> Ticket fails Rejection {
  // A team that has time left is never refused.
  claim (old self).standing_of(team) is some(was)
    and succeeds == (was.place is not :closed and was.time_left(@now()) > 0s)
  claim if succeeds { @ticket_of(team) == result }
  claim every other: TeamName {
    other == team or @ticket_of(other) == (old self).ticket_of(other)
  }

  claim @now() == (old self).now() and @keeps_grace(old self) and @keeps_sums(old self)

  var counters = @current_counters()
  counters.tickets += 1
  ticket = Ticket(counters.tickets)
  @update(team, it => it.ask(ticket, counters.now))
  @counters.put(0, counters)
  @grant_turns()
  ticket
}

// Ends a request, unless it has been replaced or has already ended.
pub fn Turns.release(edit self, team: TeamName, ticket: Ticket) {
  claim every other: TeamName {
    held = (old self).ticket_of(other)
    @ticket_of(other) == if other == team and held == ticket { none } else { held }
  }

  claim @now() == (old self).now() and @keeps_grace(old self) and @keeps_sums(old self)

  if @standing(team).ticket() != ticket { return }
  now = @now()
  @update(team, it => it.leave(now))
  @grant_turns()
}

pub fn Turns.release_all(edit self, requests: [(TeamName, Ticket)]) {
  claim @now() == (old self).now() and @keeps_grace(old self) and @keeps_sums(old self)

  for (team, ticket) in requests { @release(team, ticket) }
}

// Returns whether a team would get its turn at once, even if all of `askers` came before it, and
// the slots were first set to any of `resizes`.
pub fn Turns.has_slot_for(self, team: TeamName, askers: [TeamName], resizes: [Slots]) -> Bool {
  var rivals = Set.of(askers)
  rivals.extend(@standings.all_by(it => it.sending).keys())
  rivals.extend(@standings.all_by(it => it.queued).keys())
  taken = rivals.count(rival => rival != team)
  taken < (@lowering_to else @capacity.slots) and resizes.all(slots => taken < slots)
}

fn Turns.grant_turns(edit self) {
  claim every team: TeamName { @ticket_of(team) == (old self).ticket_of(team) }
  claim @only_begins_turns(old self) and @serves_in_order(old self)
  claim @now() == (old self).now() and @keeps_grace(old self) and @keeps_sums(old self)

  if @lowering_to is some(slots) { @move_slots_toward(slots) }
  now = @now()
  chosen = @next_in_line(@capacity.slots - @sending_count())
  for done, team in chosen {
    invariant every other: TeamName {
      @first_ticket(other)
        == if chosen[..done].has(other) { none } else { (old self).first_ticket(other) }
    }

    @update(team, it => it.begin_turn(now))
  }
}

fn Turns.next_in_line(self, count: Int) -> List<TeamName> {
  claim every team in result {
    every other: TeamName {
      if not result.has(other) and @first_ticket(other) is some(waiting) {
        @first_ticket(team) is some(first) and first <= waiting
      }
    }
  }

  @standings.all_by(it => it.queued).limit(count).keys()
}

fn Turns.sending_count(self) -> Size { @standings.all_by(it => it.sending).count() }

// Returns where the team that joined with this ticket is in the queue, counting from 1.
pub fn Turns.position(self, first: Ticket) -> Size {
  @standings.all_by(it => it.queued).through(first).count()
}
