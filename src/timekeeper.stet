// Ends turns and graces on time, even if no client is making changes. The times that it saves also
// show when the server was last working.
import tasks
import ./piece_files { PieceFiles }
import ./state { database }

const interval = 1s

pub fn run(files: PieceFiles) {
  while tasks.sleep(interval) is :woke {
    tick(files) catch e { Log.line("can't save the time: {e}") }
  }
}

fn tick(files: PieceFiles) {
  if database.state().turns.is_storage_down() and files.has_room() {
    state.change(state => state.turns.mark_storage_up())
  } else if database.state().turns.is_due(Clock.now()) {
    state.change(_ => {})  // Every change begins by advancing the clock.
  }
}
