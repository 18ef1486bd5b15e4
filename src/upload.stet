// The PUT command, which waits for a turn and then takes one piece.
import tasks
import server/listener
import server/saved_state
import ./accounts { TeamName }
import ./manifest { Piece }
import ./piece_files { PieceFiles, Saved }
import ./rejection { Rejection }
import ./saves
import ./standing { Place, Ticket }
import ./state { database }
import ./submissions { Submissions }
import ./turns

const reminder_interval = 5s  // How often a queued client is told its position.
const max_silence = 30s       // A sender that's silent for this long loses its turn.
const retry_interval = 100ms

// However the command ends, even in a panic, this gives up the team's place or its turn.
unique type Request { team: TeamName, ticket: Ticket } cleanup release(team, ticket)

fn release(team: TeamName, ticket: Ticket) {
  // If this isn't saved, the turn still ends when its time is up.
  state.change(state => state.turns.release(team, ticket)) catch e {
    Log.line("can't end {team}'s turn: {e}")
  }
}

// A piece that has arrived. If the server loses it, even in a panic, this repays the team's turn.
unique type Unsaved { team: TeamName } cleanup repay_failed_save(team)

// The store may be failing too. If it fails for longer than this tries, that's repaid as an outage.
fn repay_failed_save(team: TeamName) {
  give_up = Clock.monotonic() + turns.max_gap
  loop {
    state.change(state => state.turns.mark_storage_down(team)) catch e {
      if Clock.monotonic() <= give_up and tasks.sleep(retry_interval) is :woke { continue }
      Log.line("can't repay {team}'s turn: {e}")
    }

    return
  }
}

// Returns once the piece is stored.
pub fn put(edit connection: listener.Connection, files: PieceFiles, team: TeamName, piece: Piece) {
  // A piece is confirmed only if it was already stored, or once its bytes and then its row are
  // saved.
  claim if succeeds {
    Submissions.needs(_, team, piece) returned false
      or any record(saved, _) returned _ { saved.team == team and saved.piece == piece }
  }

  if not database.state().submissions.needs(team, piece) { return }
  ticket = state.change(state => state.turns.ask(team))
  request = Request { team, ticket }
  wait_for_turn(edit connection, request)
  connection.send("GO\n")
  bytes = read_piece(edit connection, request, piece.size)

  _saving = saves.begin(ticket)
  unsaved = Unsaved { team }
  record(files.save(team, piece, bytes), ticket) catch Rejection(reason) {
    unsaved.cancel_cleanup()  // A refusal isn't a failure of the server's.
    fail reason
  }

  unsaved.cancel_cleanup()
  request.cancel_cleanup()
}

fn record(saved: Saved, ticket: Ticket) {
  claim if succeeds { saved_state.Database.change returned _ }

  state.change(state => state.finish_turn(saved, ticket))
}

fn wait_for_turn(edit connection: listener.Connection, request: Request) {
  loop {
    news = request.watch()
    match request.place() else fail Rejection.replaced {
      :queued(_, first, _) => {
        connection.send("WAIT {database.state().turns.position(first)}\n")
        connection.flush()
      }
      else => return
    }

    if connection.wait_for(news.key, reminder_interval, () => news.is_due()) is :peer_closed {
      fail listener.EndReason.closed
    }
  }
}

fn read_piece(edit connection: listener.Connection, request: Request, size: Int) -> List<u8> {
  var bytes = List<u8>()
  while bytes.size < size {
    news = request.watch()
    if request.place() is none { fail Rejection.turn_over }
    match connection.wait_for_input_or(news.key, max_silence, () => news.is_due()) {
      :input => bytes.append(connection.read_some(size - bytes.size))
      :condition_met => {}
      :timed_out => fail Rejection.turn_over
    }
  }

  bytes
}

// Returns none once the request has ended or been replaced.
fn Request.place(self) -> Place? {
  standing = database.state().turns.standing(@team)
  if standing.ticket() == @ticket { standing.place } else { none }
}

// Becomes due when the team's place changes. Call it before `place`, so that no change is missed.
fn Request.watch(self) -> saved_state.Watch {
  place = database.state().turns.standing(@team).place
  database.watch(state => state.turns.standing(@team).place != place)
}
