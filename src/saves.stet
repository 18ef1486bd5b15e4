// What the event's clock has to know about the server's saving, which can't itself wait for the
// disk.
import ./standing { Ticket }

shared port Saves = Board { begin, end, tickets }
default Saves = Board {}

type Board { saving: Set<Ticket> = Set() }

// A piece that has arrived, and is on its way to the disk. Its turn can't run out meanwhile.
pub unique type Saving { ticket: Ticket } cleanup Saves.end(ticket)

pub fn begin(ticket: Ticket) -> Saving { Saves.begin(ticket) }

// Returns the tickets of the turns whose pieces are being saved.
pub fn tickets() -> List<Ticket> { Saves.tickets() }

fn Board.begin(edit self, ticket: Ticket) -> Saving {
  @saving.add(ticket)
  Saving { ticket }
}

fn Board.end(edit self, ticket: Ticket) { @saving.swap_remove(ticket) }

fn Board.tickets(self) -> List<Ticket> { @saving.keys() }
