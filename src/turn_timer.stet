// Times each turn from when it's on disk. A team can't be told of its turn any sooner, however long
// ago that was granted, and the store itself can't know when that was.
import ./standing { Ticket }
import ./unsettled

shared port TurnTimer = Starts { start, forget_all_but, spent_turns }
default TurnTimer = Starts {}

type Starts { seen: Map<Ticket, Moment> = Map() }  // When each turn was first seen to be on disk.

// Starts timing a turn that's on disk, unless that has been done.
pub fn start(ticket: Ticket) { TurnTimer.start(ticket, Clock.now()) }

pub fn forget_all_but(tickets: Set<Ticket>) { TurnTimer.forget_all_but(tickets) }

// Returns the tickets of the turns that were on disk by `cutoff`, and whose pieces haven't arrived.
pub fn spent_turns(cutoff: Moment) -> List<Ticket> {
  TurnTimer.spent_turns(cutoff, unsettled.turns_with_pieces())
}

fn Starts.start(edit self, ticket: Ticket, now: Moment) {
  if not @seen.has(ticket) { @seen[ticket] = now }
}

fn Starts.forget_all_but(edit self, tickets: Set<Ticket>) {
  @seen.retain((ticket, _) => tickets.has(ticket))
}

fn Starts.spent_turns(self, cutoff: Moment, saving: Set<Ticket>) -> List<Ticket> {
  // A turn doesn't run out before it has had its time on disk, or while its piece is being saved.
  claim every ticket in result {
    @seen.get(ticket) is some(seen) and seen <= cutoff and not saving.has(ticket)
  }

  var spent = List<Ticket>()
  for ticket, seen in @seen {
    if seen <= cutoff and not saving.has(ticket) { spent.push(ticket) }
  }

  spent
}
