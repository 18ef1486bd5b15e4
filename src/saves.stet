// What the event's clock has to know about the server's saving, which can't itself wait for the
// disk.
import ./standing { Ticket }

shared port Saves = Board {
  note_turn,
  note_turns,
  begin,
  end,
  spent_turns,
  note_failure,
  has_failed_since,
}

default Saves = Board {}

type Board {
  turns: Map<Ticket, Moment> = Map(),  // When each turn was first seen to be on disk.
  saving: Set<Ticket> = Set(),
  failed_after: Moment? = none,  // The event's saved time when a change last failed.
}

// Starts timing a turn that's on disk, unless that has been done. A team can't be told of its turn
// any sooner, however long ago it was granted.
pub fn note_turn(ticket: Ticket) { Saves.note_turn(ticket, Clock.now()) }

// The same for all the turns that are on disk. Any others are forgotten.
pub fn note_turns(tickets: Set<Ticket>) { Saves.note_turns(tickets, Clock.now()) }

// A piece that has arrived, and is on its way to the disk. Its turn can't run out meanwhile.
pub unique type Saving { ticket: Ticket } cleanup Saves.end(ticket)

pub fn begin(ticket: Ticket) -> Saving { Saves.begin(ticket) }

// Returns the tickets of the turns that were on disk by `cutoff`, and whose pieces haven't arrived.
pub fn spent_turns(cutoff: Moment) -> List<Ticket> { Saves.spent_turns(cutoff) }

// Notes that the store has failed, while it had the event's clock at `saved_time`.
pub fn note_failure(saved_time: Moment) { Saves.note_failure(saved_time) }

pub fn has_failed_since(saved_time: Moment) -> Bool { Saves.has_failed_since(saved_time) }

fn Board.note_turn(edit self, ticket: Ticket, now: Moment) {
  if not @turns.has(ticket) { @turns[ticket] = now }
}

fn Board.note_turns(edit self, tickets: Set<Ticket>, now: Moment) {
  @turns.retain((ticket, _) => tickets.has(ticket))
  for ticket in tickets { @note_turn(ticket, now) }
}

fn Board.begin(edit self, ticket: Ticket) -> Saving {
  @saving.add(ticket)
  Saving { ticket }
}

fn Board.end(edit self, ticket: Ticket) { @saving.swap_remove(ticket) }

fn Board.spent_turns(self, cutoff: Moment) -> List<Ticket> {
  // A turn doesn't run out before it has had its time on disk, or while its piece is being saved.
  claim every ticket in result {
    @turns.get(ticket) is some(seen) and seen <= cutoff and not @saving.has(ticket)
  }

  var spent = List<Ticket>()
  for ticket, seen in @turns {
    if seen <= cutoff and not @saving.has(ticket) { spent.push(ticket) }
  }

  spent
}

fn Board.note_failure(edit self, saved_time: Moment) { @failed_after = saved_time }

fn Board.has_failed_since(self, saved_time: Moment) -> Bool { @failed_after == saved_time }
