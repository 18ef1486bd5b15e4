// The event's clock, which ends turns and graces.
part of turns

// While anyone's grace is running, or anyone is queued, the time is saved every second. After the
// deadline, a gap longer than this means that the server wasn't working.
pub const max_gap = 5s

// The time of the latest change. Every edit happens at this time, so call `advance` first.
pub fn Turns.now(self) -> Moment { @event_state().now }

// What to tell a client that the time is, when the machine's clock says `time`.
pub fn Turns.shown_time(self, time: Moment) -> Moment { max(time, @now()) }

// If the machine's clock is set back, this one stands still, so what has ended stays ended.
fn Turns.set_clock(edit self, time: Moment) {
  @set_event_state(EventState { ..@event_state(), now: max(time, @now()) })
}

// Moves the clock on, and ends the turns and the graces that have run out. `is_down` says that the
// server hasn't been working, however briefly. `spent` has the tickets of the turns that have had
// their whole time since they reached the disk.
pub fn Turns.advance(edit self, time: Moment, is_down: Bool, spent: [Ticket]) {
  // However long a team waits, it leaves the queue only for its turn.
  claim every team: TeamName {
    if (old self).first_ticket(team) is not none { @ticket_of(team) == (old self).ticket_of(team) }
  }

  // No other request ends, so a team isn't skipped, or closed while its piece is being saved.
  claim every team: TeamName {
    if (old self).ticket_of(team) is some(ticket) and not spent.has(ticket) {
      @ticket_of(team) == ticket
    }
  }

  claim @now() == max(time, (old self).now()) and @keeps_grace(old self) and @keeps_sums(old self)

  gap = @grace_used_by(time)
  is_outage = gap > max_gap or is_down
  if is_outage { @repay_turns(time) }
  if is_outage or @is_storage_down() { @repay_everyone(gap) }

  @set_clock(time)
  @dismiss(@senders_out_of_time(spent))
  @end_graces()
  @grant_turns()
}

// Empties the queue and ends every turn, since their connections ended with the last run.
pub fn Turns.restart(edit self, deadline: Moment, capacity: Capacity, time: Moment) {
  claim @now() == max(time, (old self).now()) and @keeps_sums(old self)
  claim @keeps_grace_over_stop(old self, deadline)

  // However long the server was stopped, a team that had grace left still has some.
  claim every team: TeamName {
    if (old self).standing_of(team) is some(was)
        and was.has_grace_past_deadline((old self).now(), deadline) {
      @standing_of(team) is some(standing)
        and standing.place is :away
        and standing.grace_ends >= @now() + 1us
    }
  }

  // **A stop** gives nobody the part of it that's before the deadline.
  claim every team: TeamName {
    if (old self).standing_of(team) is some(was) {
      @standing_of(team) is some(standing)
        and standing.is_made_up(was, (old self).now(), time - max((old self).now(), deadline))
    }
  }

  @deadline = deadline
  lost = @grace_used_by(time)
  @repay_turns(time)
  @repay_everyone(lost)

  // A wait goes on only for the part of the stop that's after the deadline.
  @set_clock(@now() + lost)
  @dismiss(@standings.all_by(it => it.queued).keys())
  prove every team: TeamName { @first_ticket(team) is none }
  @dismiss(@standings.all_by(it => it.sending).keys())
  prove every team: TeamName { @ticket_of(team) is none }

  @set_clock(time)
  @capacity = capacity
  @lowering_to = none
}

fn Turns.end_graces(edit self) {
  claim every team: TeamName { @ticket_of(team) == (old self).ticket_of(team) }
  claim @keeps_clock_and_grace(old self)

  now = @now()
  for team in @standings.all_by(it => it.away).through(now).keys() {
    @update(team, it => it.close_if_out_of_time(now))
  }
}

// Returns whether a turn has run out, anyone's grace may be running, or a stop would lose a wait.
pub fn Turns.is_due(self, now: Moment) -> Bool {
  if not @next_in_line(1).is_empty() { return true }
  if now < @deadline { return not @overdue_senders(now).is_empty() }
  @sending_count() > 0 or @standings.all_by(it => it.away).count() > 0
}

// A turn has to have run out by two clocks, since either can be ahead of the other.
// - The event's clock counts from when it was granted. That alone would end a turn that a stalled
//   disk had kept from its team, or whose piece was being saved.
// - `spent` counts from when it reached the disk, by the machine's clock. That alone would end one
//   while the event's clock is held back, and so before the stall that holds it has been repaid.
fn Turns.senders_out_of_time(self, spent: [Ticket]) -> List<TeamName> {
  overdue = @overdue_senders(@now())
  overdue.filter(team => @standing(team).ticket() is some(ticket) and spent.has(ticket))
}

// Returns the teams that were granted their turn at least a turn's length before `now`.
fn Turns.overdue_senders(self, now: Moment) -> List<TeamName> {
  @standings.all_by(it => it.sending).through(now - @capacity.turn).keys()
}
