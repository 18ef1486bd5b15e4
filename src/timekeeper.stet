// Ends turns and graces on time, even if no client is making changes.
import tasks
import ./state { database }

const interval = 1s

pub fn run() {
  while tasks.sleep(interval) is :woke {
    if not database.state().turns.is_due(Clock.now()) { continue }

    // Every change begins by advancing the clock.
    state.change(_ => {}) catch e { Log.line("can't save the time: {e}") }
  }
}
