// What the event's clock has to know about the server's saving, which can't itself wait for the
// disk.
import ./standing { Ticket }

shared port Saves = Board { begin, end, tickets, note_failure, has_failed_since }
default Saves = Board {}

type Board {
  saving: Set<Ticket> = Set(),
  failed_after: Moment? = none,  // The event's saved time when a change last failed.
}

// A piece that has arrived, and is on its way to the disk. Its turn can't run out meanwhile.
pub unique type Saving { ticket: Ticket } cleanup Saves.end(ticket)

pub fn begin(ticket: Ticket) -> Saving { Saves.begin(ticket) }

// Returns the tickets of the turns whose pieces are being saved.
pub fn tickets() -> List<Ticket> { Saves.tickets() }

// Notes that the store has failed, while it had the event's clock at `saved_time`.
pub fn note_failure(saved_time: Moment) { Saves.note_failure(saved_time) }

pub fn has_failed_since(saved_time: Moment) -> Bool { Saves.has_failed_since(saved_time) }

fn Board.begin(edit self, ticket: Ticket) -> Saving {
  @saving.add(ticket)
  Saving { ticket }
}

fn Board.end(edit self, ticket: Ticket) { @saving.swap_remove(ticket) }

fn Board.tickets(self) -> List<Ticket> { @saving.keys() }

fn Board.note_failure(edit self, saved_time: Moment) { @failed_after = saved_time }

fn Board.has_failed_since(self, saved_time: Moment) -> Bool { @failed_after == saved_time }
