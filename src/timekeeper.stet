// Ends turns and graces on time, even if no client is making changes. The times that it saves also
// show when the server was last working.
import tasks
import ./piece_files { PieceFiles }
import ./state { database }
import ./turn_timer
import ./unsettled

const interval = 1s

pub fn run(files: PieceFiles) { _ = tasks.all(() => keep_time(files), save_withdrawals) }

fn save_withdrawals() {
  while unsettled.wait_for_withdrawal() {
    state.change(_ => {}) catch e {
      Log.line("can't save that a team has left the queue: {e}")
      if tasks.sleep(interval) is not :woke { return }
    }
  }
}

fn keep_time(files: PieceFiles) {
  while tasks.sleep(interval) is :woke {
    tick(files) catch e { Log.line("can't save the time: {e}") }
  }
}

fn tick(files: PieceFiles) {
  tickets = database.state().turns.turn_tickets()
  turn_timer.forget_all_but(tickets)

  // A connection that can't be written to never gets as far as timing its own turn.
  for ticket in tickets { turn_timer.start(ticket) }

  if database.state().turns.is_storage_down() and files.has_room() {
    state.change(state => state.turns.mark_storage_up())
  } else if database.state().turns.is_due(Clock.now()) {
    state.change(_ => {})  // Every change begins by advancing the clock.
  }
}
