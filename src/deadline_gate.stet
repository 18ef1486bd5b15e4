// Keeps a list or a postponement that was read in time from being made late by the server's work.
import error
import semaphore
import tasks

const pause = 1ms
const moved = tasks.Notify.new()

pub shared port Pace = semaphore.Semaphore  // It has one permit.

shared port Waiting = Passes { add, remove, is_empty, last_id, has_postponement_through }
default Waiting = Passes {}

// What a change is for. The first two count only if they're timely.
pub type Errand = list | postponement | other

type Passes { added: Int = 0, ids: Set<Int> = Set(), postponements: Set<Int> = Set() }

// A list or a postponement that may be timely, and has yet to be saved or refused.
pub unique type Pass { id: Int } cleanup Waiting.remove(id)

fn Passes.add(edit self, errand: Errand) -> Pass {
  @added += 1
  @ids.add(@added)
  if errand is :postponement { @postponements.add(@added) }
  Pass { id: @added }
}

fn Passes.remove(edit self, id: Int) {
  @ids.swap_remove(id)
  was_postponement = @postponements.swap_remove(id)
  if was_postponement or @ids.is_empty() { moved.wake_all() }
}

fn Passes.is_empty(self) -> Bool { @ids.is_empty() }

fn Passes.last_id(self) -> Int { @added }

fn Passes.has_postponement_through(self, last: Int) -> Bool { @postponements.any(id => id <= last) }

// Returns once a change may go to the store, which takes them in any order. Until the result is
// dropped, none that could pass the deadline is let through. `is_timely` says whether this one was
// asked for before the deadline that's saved.
pub fn enter(errand: Errand, is_timely: nonblocking fn() -> Bool) -> Pass? {
  last_ahead = Waiting.last_id()
  pass = if errand is :other { none } else { Waiting.add(errand) }

  // A postponement that's ahead of it may yet make it timely.
  wait_until(() => is_timely() or not Waiting.has_postponement_through(last_ahead))

  if not is_timely() {
    _ = take pass
    wait_until(() => Waiting.is_empty())
    return none
  }

  // A long list takes milliseconds of the store's work, so without a pause before each, others that
  // had arrived would lie unread until it was too late.
  if errand is :list {
    _ = semaphore.with_permit(Pace, () => tasks.sleep(pause)) catch _ { fail canceled() }
  }

  pass
}

// Returns whether the deadline may be about to move.
pub fn has_postponement() -> Bool { Waiting.has_postponement_through(Waiting.last_id()) }

fn wait_until(test: nonblocking fn() -> Bool) {
  if not moved.wait_until(test) { fail canceled() }
}

fn canceled() -> error.Error { error.other("it was canceled while it waited behind a list") }
