// The PUT command, which waits for a turn and then takes one piece.
import tasks
import server/listener
import server/saved_state
import ./accounts { TeamName }
import ./clerk { Admission }
import ./list_line
import ./manifest { Piece }
import ./piece_files { PieceFiles, Saved }
import ./rejection { Rejection }
import ./sessions
import ./standing { Place, Request, Ticket }
import ./state { database }
import ./submissions { Submissions }
import ./turn_timer
import ./turns
import ./unsettled

const reminder_interval = 5s  // How often a queued client is told its position.
const max_silence = 30s       // A sender that's silent for this long loses its turn.
const retry_interval = 100ms

// However the command ends, even in a panic, this gives up the team's place or its turn.
unique type Hold { request: Request } cleanup release(request)

fn release(request: Request) {
  state.change(state => state.turns.release(request)) catch e {
    Log.line("can't end {request.team}'s turn yet: {e}")
    unsettled.withdraw(request)
  }
}

// A piece that has arrived. If the server loses it, even in a panic, this repays the team's turn.
unique type Unsaved { team: TeamName } cleanup repay_failed_save(team)

// The store may be failing too. If it fails for longer than this tries, that's repaid as an outage.
fn repay_failed_save(team: TeamName) {
  give_up = Clock.monotonic() + turns.max_gap
  loop {
    state.change(state => state.turns.mark_storage_down(team)) catch e {
      if Clock.monotonic() <= give_up and tasks.sleep(retry_interval) is :woke { continue }
      Log.line("can't repay {team}'s turn: {e}")
    }

    return
  }
}

// Returns once the piece is stored.
pub fn put(edit connection: listener.Connection, files: PieceFiles, team: TeamName, piece: Piece) {
  // A piece is confirmed only if it was already stored, or once its bytes and then its row are
  // saved.
  claim if succeeds {
    Submissions.needs(_, team, piece) returned false
      or any record(saved, _) returned _ { saved.team == team and saved.piece == piece }
  }

  // Whatever arrives meanwhile counts as a use of the connection.
  claim never uses listener.Connection.wait_for_input_or except [sessions.wait_for_input_or]

  if not database.state().submissions.needs(team, piece) { return }
  Admission { request, was_queued } = ask_for_turn(edit connection, team)
  hold = Hold { request }
  if not wait_for_turn(edit connection, request, was_queued) {
    // A list may be next, so this can't wait for the disk as the cleanup would.
    unsettled.withdraw(request)
    hold.cancel_cleanup()
    fail Rejection.replaced
  }

  turn_timer.start(request.ticket)
  connection.send("GO\n")
  bytes = read_piece(edit connection, request, piece.size)

  _saving = unsettled.begin(:piece(request.ticket))
  unsaved = Unsaved { team }
  record(files.save(team, piece, bytes), request.ticket) catch Rejection(reason) {
    unsaved.cancel_cleanup()  // A refusal isn't a failure of the server's.
    fail reason
  }

  unsaved.cancel_cleanup()
  hold.cancel_cleanup()
}

fn record(saved: Saved, ticket: Ticket) {
  claim if succeeds { saved_state.Database.change returned _ }

  state.change(state => state.finish_turn(saved, ticket))
}

// Only the store can say whether a request is queued, and a list that waited to hear could be late.
// So until the deadline, one that isn't sure of a slot is taken to be queued from the start.
fn ask_for_turn(edit connection: listener.Connection, team: TeamName) -> Admission {
  clerk.ask(team, key => {
    // A client that has only stopped sending still gets its answer.
    _ = sessions.wait_for_input_or(
      edit connection,
      team,
      key,
      forever,
      clerk.is_answered,
    ) catch :closed {
      return
    }

    may_be_timely = Clock.now() < database.state().deadline() or list_line.has_postponement()
    if clerk.is_answered() or not may_be_timely { return }
    if not database.state().turns.has_slot_for(team, unsettled.askers(), unsettled.resizes()) {
      fail Rejection.replaced
    }
  })
}

// Returns false if a newer PUT takes the request's place first, or if it was queued and anything
// has arrived behind it. It fails if the client stops reading until its whole turn has gone by.
fn wait_for_turn(edit connection: listener.Connection, request: Request, was_queued: Bool) -> Bool {
  loop {
    news = watch_place(request)
    match place_of(request) {
      some(:queued(_, first, _)) => {
        connection.send("WAIT {database.state().turns.position(first)}\n")
        connection.flush()
      }
      some(_) => return not (was_queued and has_input(edit connection, request.team, news.key))
      none => {
        has_newer = database.state().turns.standing(request.team).ticket() is not none
        if has_newer or has_input(edit connection, request.team, news.key) { return false }
        fail Rejection.turn_over
      }
    }

    if wait_for_input(edit connection, request.team, news, reminder_interval) is :input {
      return false
    }
  }
}

// This includes what has reached the machine, but hasn't been read yet.
fn has_input(edit connection: listener.Connection, team: TeamName, key: tasks.Notify) -> Bool {
  sessions.wait_for_input_or(edit connection, team, key, 0s, () => false) is :input
}

fn read_piece(edit connection: listener.Connection, request: Request, size: Int) -> List<u8> {
  var bytes = List<u8>()
  while bytes.size < size {
    news = watch_place(request)
    if place_of(request) is none { fail Rejection.turn_over }
    match wait_for_input(edit connection, request.team, news, max_silence) {
      :input => bytes.append(connection.read_some(size - bytes.size))
      :condition_met => {}
      :timed_out => fail Rejection.turn_over
    }
  }

  bytes
}

// Returns none once the request has ended or been replaced.
fn place_of(request: Request) -> Place? {
  standing = database.state().turns.standing(request.team)
  if standing.ticket() == request.ticket { standing.place } else { none }
}

// Becomes due when the team's place changes. Call it before `place_of`, so that no change is
// missed.
fn watch_place(request: Request) -> saved_state.Watch {
  place = database.state().turns.standing(request.team).place
  database.watch(state => state.turns.standing(request.team).place != place)
}

// Waits for input, or until `news` is due.
fn wait_for_input(
  edit connection: listener.Connection,
  team: TeamName,
  news: saved_state.Watch,
  timeout: Duration,
) -> listener.InputWaitResult {
  sessions.wait_for_input_or(edit connection, team, news.key, timeout, () => news.is_due())
}
