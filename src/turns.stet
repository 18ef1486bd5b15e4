// Every team's standing, and the event's clock. This file has what's saved and the rules that are
// checked at every change. Each part in turns/ has one kind of change to it.
part turns/clock, turns/queue, turns/slots, turns/repayments, turns/extra_time, turns_spec

import server/saved_state
import server/store
import ./accounts { TeamName }
import ./orders { Target }
import ./rejection { Rejection }
import ./schedule { Capacity, Slots }
import ./standing { Request, Standing, Ticket }

data ByPlace {
  queued: store.Index<Ticket>,   // in the order that they asked
  sending: store.Index<Moment>,  // by when the turn began
  away: store.Index<Moment>,     // by when the grace ends
}

ByPlace is store.Indexes<TeamName, Standing> {
  fn add_keys(edit self, _team: TeamName, standing: Standing) {
    match standing.place {
      :queued(_, first, _) => @queued.add(first)
      :sending(since, _) => @sending.add(since)
      :away => @away.add(standing.grace_ends)
      :closed => {}
    }
  }
}

// What's kept of the event as a whole, and not of one team. Data folders have it all in one row.
data EventState {
  now: Moment = Moment.epoch(),  // The event's clock.
  tickets: Int = 0,  // How many have been given out.
  is_storage_down: Bool = false,  // Whether pieces can't be saved, so that no grace runs.
  last_outage_end: Moment = Moment.epoch(),  // Turns have been repaid up to here.
}

pub type Turns {
  deadline: Moment = Moment.epoch(),
  pub readonly capacity: Capacity = Capacity { slots: 1, turn: 1m },
  // A lower number of slots, which isn't in force yet because more teams than that are sending.
  pub readonly lowering_to: Slots? = none,
  standings: store.Table<TeamName, Standing, store.InMemory, ByPlace> = store.Table(),
  // This has one row. As a plain field, it would wake every waiting connection at every change.
  event_row: store.Table<Int, EventState> = store.Table(),
}

pub Turns is store.Tables { event_row as "counters" }

pub fn Turns.new() -> Turns { Turns {} }

pub fn Turns.guard_rules(self, before: Turns, edit tx: saved_state.Tx) {
  tx.guard_rule("the clock never goes back", @now() >= before.now())
  tx.guard_rule("no more teams send than there are slots", @sending_count() <= @capacity.slots)

  is_filled = @sending_count() >= @capacity.slots or @next_in_line(1).is_empty()
  tx.guard_rule("nobody waits while a slot is free", is_filled)

  stays_closed = @standings.all_old_rows(before.standings, it => it.place is not :closed)
  tx.guard_rule("a grace that's over stays over", stays_closed)
}

fn Turns.event_state(self) -> EventState { @event_row.get(0) else EventState {} }

fn Turns.set_event_state(edit self, event: EventState) { @event_row.put(0, event) }

pub fn Turns.standing(self, team: TeamName) -> Standing {
  @standings.get(team) else panic("every team is enrolled at startup")
}

fn Turns.update<E>(edit self, team: TeamName, make_edit: fn(edit Standing) fails E) {
  var standing = @standing(team)
  make_edit(edit standing)
  @standings.put(team, standing)
}

pub fn Turns.enroll(edit self, team: TeamName, grace_ends: Moment) {
  if not @standings.has(team) { @standings.insert(team, Standing(grace_ends)) }
}
