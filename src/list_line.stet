// Keeps a list that was read in time from being made late by the server's other work.
import error
import semaphore
import tasks

const pause = 1ms
const none_left = tasks.Notify.new()

pub shared port Pace = semaphore.Semaphore  // It has one permit.

shared port Waiting = Places { add, remove, is_empty }
default Waiting = Places {}

type Places { added: Int = 0, ids: Set<Int> = Set() }

// A timely list that has yet to be saved or refused.
pub unique type Place { id: Int } cleanup Waiting.remove(id)

fn Places.add(edit self) -> Place {
  @added += 1
  @ids.add(@added)
  Place { id: @added }
}

fn Places.remove(edit self, id: Int) {
  @ids.swap_remove(id)
  if @ids.is_empty() { none_left.wake_all() }
}

fn Places.is_empty(self) -> Bool { @ids.is_empty() }

// Returns once a list may go to the store. A long one takes milliseconds of work there, so without
// a pause before each, others that had arrived would lie unread until it was too late.
pub fn join() -> Place {
  place = Waiting.add()
  _ = semaphore.with_permit(Pace, () => tasks.sleep(pause)) catch _ { fail canceled() }
  place
}

// The store takes changes in any order, so call this before one that may pass the deadline.
pub fn wait_until_empty() {
  if not none_left.wait_until(() => Waiting.is_empty()) { fail canceled() }
}

fn canceled() -> error.Error { error.other("it was canceled while it waited behind a list") }
