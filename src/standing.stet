// One team's place in the queue, and its grace. They're kept together because the only way out of
// the queue has to give back the time that was spent there.
part standing_spec

import server/store
import ./accounts { TeamName }
import ./rejection { Rejection }

// Each request for a turn has its own ticket, so a stale connection can't act for a newer one.
pub type Ticket = distinct Int

// A request for a turn, from when it's queued until its turn ends.
pub data Request { team: TeamName, ticket: Ticket }

pub type Place =
  | away  // It has asked for nothing, and its grace is running.
  // Its grace is paused. `first` sets its place.
  | queued(since: Moment, first: Ticket, ticket: Ticket)
  | sending(since: Moment, ticket: Ticket)  // It has a turn, and its grace is running.
  | closed                                  // Its grace is over, for good.

pub type Standing {
  pub readonly place: Place = :away,
  pub readonly grace_ends: Moment,          // This leaves out a wait that's still going on.
  pub readonly time_queued: Duration = 0s,  // So does this.
  pub readonly time_repaid: Duration = 0s,  // What was added for the server's failures.
}

pub Standing is store.Row

pub fn Standing.new(grace_ends: Moment) -> Standing { Standing { grace_ends } }

// How long the team can go on asking for turns, if it's never queued again.
pub fn Standing.time_left(self, now: Moment) -> Duration {
  // **Waiting is free.** However long a team is queued, it has the time that it came with.
  claim if @place is :queued(since, _, _) { result == @grace_ends - since }
  claim if @place is not :queued(_, _, _) { result == @grace_ends - now }

  @grace_ends - now + @current_wait(now)
}

pub fn Standing.current_wait(self, now: Moment) -> Duration {
  if @place is :queued(since, _, _) { now - since } else { 0s }
}

pub fn Standing.ticket(self) -> Ticket? {
  match @place {
    :queued(_, _, ticket) | :sending(_, ticket) => ticket
    :away | :closed => none
  }
}

// Asks for a turn. This replaces any earlier request, whose connection may have died unnoticed. A
// team that was queued keeps its place, and one that had a turn goes to the back.
pub fn Standing.ask(edit self, ticket: Ticket, now: Moment) {
  claim succeeds == (old @place is not :closed and (old self).time_left(now) > 0s)
  claim if succeeds { @place is :queued(_, _, held) and held == ticket } else { self == old self }
  claim @time_left(now) == (old self).time_left(now)
  claim if old @place is :queued(_, was, _) { @place is :queued(_, first, _) and first == was }

  if @place is :closed or @time_left(now) <= 0s { fail Rejection.grace_over }
  @place = match @place {
    :queued(since, first, _) => :queued(since, first, ticket)
    else => :queued(now, ticket, ticket)
  }
}

pub fn Standing.begin_turn(edit self, now: Moment) {
  claim @place is :sending(since, ticket) and since == now and ticket == (old self).ticket()
  claim keeps_time(old self, self, now)

  :queued(_, _, ticket) = @place else panic("only a queued team gets a turn")
  @move_to(:sending(now, ticket), now)
}

// Leaves the queue or ends the turn, if the team has either.
pub fn Standing.leave(edit self, now: Moment) {
  claim @place == if old @place is :closed { :closed } else { :away }
  claim keeps_time(old self, self, now)

  if @place is not :closed { @move_to(:away, now) }
}

// Gives back time that the server's failure took. A queued team's grace was already paused.
pub fn Standing.repay(edit self, lost: Duration) {
  require lost >= 0s
  claim @place == old @place
  claim @grace_ends
    == if @place is :away | :sending(_, _) { old @grace_ends + lost } else { old @grace_ends }

  if @place is :queued(_, _, _) | :closed { return }
  @grace_ends += lost
  @time_repaid += lost
}

// Repays enough for a team that has some time left to have `least`.
pub fn Standing.top_up(edit self, least: Duration, now: Moment) {
  left = @time_left(now)
  if 0s < left < least { @repay(least - left) }
}

// Adds time that organizers gave, which is neither a wait nor a repayment.
pub fn Standing.extend(edit self, extra: Duration) { @grace_ends += extra }

// Whether the team is closed, or is about to be marked so. A team that asked in time gets its whole
// turn, so it isn't closed until that's over.
pub fn Standing.is_out_of_time(self, now: Moment) -> Bool {
  @place is :closed or (@place is :away and @time_left(now) <= 0s)
}

pub fn Standing.close_if_out_of_time(edit self, now: Moment) {
  claim @place == if old @place is :away and old @grace_ends <= now { :closed } else { old @place }
  claim @grace_ends == old @grace_ends

  if @is_out_of_time(now) { @place = :closed }
}

fn Standing.move_to(edit self, place: Place, now: Moment) {
  wait = @current_wait(now)
  @grace_ends += wait
  @time_queued += wait
  @place = place
}
