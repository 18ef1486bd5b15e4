// The SLOTS command, which changes how many teams may send at once.
import error
import server/listener
import ./rejection { Rejection }
import ./schedule { Slots }
import ./state { database }
import ./unsettled

// Returns once the number is saved and in force, which may take until some turns have ended.
pub fn set(edit connection: listener.Connection, slots: Slots) {
  is_in_force = save(slots)
  if is_in_force { return }

  connection.flush()
  loop {
    news = database.watch(state => state.turns.lowering_to != slots)
    if database.state().turns.capacity.slots == slots { return }
    if database.state().turns.lowering_to != slots { fail Rejection.replaced }
    if not news.key.wait_until(() => news.is_due()) {
      fail error.other("it was canceled while it waited for turns to end")
    }
  }
}

fn save(slots: Slots) -> Bool {
  _resizing = unsettled.begin(:resize(slots))
  state.change(state => state.turns.set_slots(slots))
}
