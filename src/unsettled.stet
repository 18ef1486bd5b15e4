// The comings and goings, and the changes of slots, that the saved queue doesn't show yet.
import tasks
import ./accounts { TeamName }
import ./schedule { Slots }
import ./standing { Request }

const withdrew = tasks.Notify.new()

shared port Unsettled = Moves {
  begin_ask,
  end_ask,
  askers,
  begin_resize,
  end_resize,
  resizes,
  withdraw,
  withdrawals,
  settle,
}

default Unsettled = Moves {}

type Moves {
  asking: List<TeamName> = [],
  resizing: List<Slots> = [],
  withdrawn: List<Request> = [],
}

// A request for a turn that's on its way to the disk.
pub unique type Asking { team: TeamName } cleanup Unsettled.end_ask(team)

pub fn begin_ask(team: TeamName) -> Asking { Unsettled.begin_ask(team) }

pub fn askers() -> List<TeamName> { Unsettled.askers() }

// A number of slots that's on its way to the disk.
pub unique type Resizing { slots: Slots } cleanup Unsettled.end_resize(slots)

pub fn begin_resize(slots: Slots) -> Resizing { Unsettled.begin_resize(slots) }

pub fn resizes() -> List<Slots> { Unsettled.resizes() }

// Ends a request without waiting for the disk. Every later change begins by releasing it, until one
// has been saved.
pub fn withdraw(request: Request) { Unsettled.withdraw(request) }

pub fn withdrawals() -> List<Request> { Unsettled.withdrawals() }

// Forgets these withdrawals, which have been saved.
pub fn settle(saved: [Request]) { Unsettled.settle(saved) }

// Returns false if the task is canceled first.
pub fn wait_for_withdrawal() -> Bool { withdrew.wait_until(() => not withdrawals().is_empty()) }

fn Moves.begin_ask(edit self, team: TeamName) -> Asking {
  @asking.push(team)
  Asking { team }
}

fn Moves.end_ask(edit self, team: TeamName) {
  if @asking.find(team) is some(at) { _ = @asking.swap_remove(at) }
}

fn Moves.askers(self) -> List<TeamName> { @asking }

fn Moves.begin_resize(edit self, slots: Slots) -> Resizing {
  @resizing.push(slots)
  Resizing { slots }
}

fn Moves.end_resize(edit self, slots: Slots) {
  if @resizing.find(slots) is some(at) { _ = @resizing.swap_remove(at) }
}

fn Moves.resizes(self) -> List<Slots> { @resizing }

fn Moves.withdraw(edit self, request: Request) {
  @withdrawn.push(request)
  withdrew.wake_all()
}

fn Moves.withdrawals(self) -> List<Request> { @withdrawn }

fn Moves.settle(edit self, saved: [Request]) {
  @withdrawn.retain(request => not saved.has(request))
}
