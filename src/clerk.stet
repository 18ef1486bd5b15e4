// Asks the store for a connection's turns, from a task of its own. So a PUT can end, and the next
// request be read, before the disk has answered.
import error
import tasks
import ./accounts { TeamName }
import ./hold { Hold }
import ./rejection { Rejection }
import ./standing { Request }
import ./state
import ./unsettled

// A request that was queued at first may have its turn by the time that it's saved.
pub data Admission { request: Request, was_queued: Bool }

pub type Answer = admitted(Admission) | refused(Rejection) | failed(error.Error)

// Each connection provides its own.
pub shared port Clerk = Tray { key, ask, answer, walk_away, take_asker, deliver }

pub type Tray {
  changed: tasks.Notify,
  asker: TeamName? = none,   // The team, until the clerk takes its request to the store.
  is_awaited: Bool = false,  // Whether a PUT still wants the answer to the one that it took last.
  delivered: Answer? = none,
}

pub fn Tray.new() -> Tray { Tray { changed: tasks.Notify.new() } }

// Asks for a turn, and returns once that's saved. Meanwhile it runs `watch`, with a key that's
// woken when `is_answered` becomes true. If `watch` fails, so does this, and the request is
// withdrawn.
pub fn ask<E>(team: TeamName, watch: fn(tasks.Notify) fails E) -> Admission {
  Clerk.ask(team)
  _ = tasks.yield_now()  // A clerk that's free takes it now, whatever has arrived behind it.
  watch(Clerk.key()) catch e {
    if Clerk.walk_away() is some(unwanted) { discard(team, unwanted) }
    fail e
  }

  :ok(answer) = Clerk.key().wait_for_item(() => Clerk.answer())
    else fail error.other("it was canceled while it asked for a turn")
  match answer {
    :admitted(admission) => admission
    :refused(reason) => fail reason
    :failed(failure) => fail failure
  }
}

pub fn is_answered() -> Bool { Clerk.answer() is not none }

fn discard(team: TeamName, answer: Answer) {
  match answer {
    :admitted(admission) => Hold(admission.request).withdraw()
    :refused(_) => {}
    :failed(failure) => Log.line("can't queue {team}: {failure}")
  }
}

// Run this beside the connection, until that ends.
pub fn run() {
  while Clerk.key().wait_for_item(() => Clerk.take_asker()) is :ok(team) {
    // A request that was cut short could be saved with nobody to withdraw it.
    answer = tasks.uncanceled(forever, () => ask_store(team))
    if not Clerk.deliver(answer) { discard(team, answer) }
  }
}

fn ask_store(team: TeamName) -> Answer {
  _asking = unsettled.begin(:ask(team))
  admission = state.change(state => {
    request = Request { team, ticket: state.turns.ask(team) }
    Admission { request, was_queued: state.turns.standing(team).place is :queued(_, _, _) }
  }) catch e {
    return match e {
      Rejection(reason) => :refused(reason)
      error.Error(failure) => :failed(failure)
    }
  }

  :admitted(admission)
}

fn Tray.key(self) -> tasks.Notify { @changed }

fn Tray.ask(edit self, team: TeamName) {
  @asker = team
  @delivered = none
  @changed.wake_all()
}

fn Tray.answer(self) -> Answer? { @delivered }

// Returns the answer, if it has already come.
fn Tray.walk_away(edit self) -> Answer? {
  @asker = none
  @is_awaited = false
  @delivered.take()
}

fn Tray.take_asker(edit self) -> TeamName? {
  @is_awaited = @asker is not none
  @asker.take()
}

// Returns false if nobody wants the answer any more.
fn Tray.deliver(edit self, answer: Answer) -> Bool {
  if @is_awaited { @delivered = answer }
  @changed.wake_all()
  @is_awaited
}
