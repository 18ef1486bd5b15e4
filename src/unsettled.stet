// What the saved queue doesn't show yet: the work that's on its way to the disk, and the requests
// that have been withdrawn.
import tasks
import ./accounts { TeamName }
import ./schedule { Slots }
import ./standing { Request, Ticket }

const withdrew = tasks.Notify.new()

shared port Unsettled = Moves {
  begin,
  end,
  askers,
  resizes,
  turns_with_pieces,
  withdraw,
  withdrawals,
  settle,
}

default Unsettled = Moves {}

type Moves { underway: List<Work> = [], withdrawn: List<Request> = [] }

pub type Work =
  | ask(TeamName)  // A request for a turn.
  | resize(Slots)  // A number of slots.
  | piece(Ticket)  // The piece that has arrived in this turn.

// Work counts as on its way to the disk until this is dropped.
pub unique type Underway { work: Work } cleanup Unsettled.end(work)

pub fn begin(work: Work) -> Underway { Unsettled.begin(work) }

pub fn askers() -> List<TeamName> { Unsettled.askers() }

pub fn resizes() -> List<Slots> { Unsettled.resizes() }

pub fn turns_with_pieces() -> Set<Ticket> { Unsettled.turns_with_pieces() }

// Ends a request without waiting for the disk. Every later change begins by releasing it, until one
// has been saved.
pub fn withdraw(request: Request) { Unsettled.withdraw(request) }

pub fn withdrawals() -> List<Request> { Unsettled.withdrawals() }

// Forgets these withdrawals, which have been saved.
pub fn settle(saved: [Request]) { Unsettled.settle(saved) }

// Returns false if the task is canceled first.
pub fn wait_for_withdrawal() -> Bool { withdrew.wait_until(() => not withdrawals().is_empty()) }

fn Moves.begin(edit self, work: Work) -> Underway {
  @underway.push(work)
  Underway { work }
}

fn Moves.end(edit self, work: Work) {
  if @underway.find(work) is some(at) { _ = @underway.swap_remove(at) }
}

fn Moves.askers(self) -> List<TeamName> {
  @underway.filter_map(work => if work is :ask(team) { some(copy team) } else { none })
}

fn Moves.resizes(self) -> List<Slots> {
  @underway.filter_map(work => if work is :resize(slots) { some(slots) } else { none })
}

fn Moves.turns_with_pieces(self) -> Set<Ticket> {
  Set.of(@underway.filter_map(work => if work is :piece(ticket) { some(ticket) } else { none }))
}

fn Moves.withdraw(edit self, request: Request) {
  @withdrawn.push(request)
  withdrew.wake_all()
}

fn Moves.withdrawals(self) -> List<Request> { @withdrawn }

fn Moves.settle(edit self, saved: [Request]) {
  @withdrawn.retain(request => not saved.has(request))
}
