// The PUT command, which waits for a turn and then takes one piece.
import tasks
import server/listener
import server/saved_state
import ./accounts { TeamName }
import ./clerk { Admission }
import ./hold { Hold }
import ./deadline_gate
import ./manifest { Piece }
import ./piece_files { PieceFiles, Saved }
import ./rejection { Rejection }
import ./sessions
import ./standing { Place, Request, Ticket }
import ./state { database }
import ./submissions { Submissions }
import ./turn_timer
import ./turns
import ./unsettled

const reminder_interval = 5s  // How often a queued client is told its position.
const max_silence = 30s       // A sender that's silent for this long loses its turn.
const retry_interval = 100ms

// Returns once the piece is stored.
pub fn put(edit connection: listener.Connection, files: PieceFiles, team: TeamName, piece: Piece) {
  // A piece is confirmed only if it was already stored, or once its bytes and then its row are
  // saved.
  claim if succeeds {
    Submissions.needs(_, team, piece) returned false
      or any record(saved, _) returned _ { saved.team == team and saved.piece == piece }
  }

  // Whatever arrives meanwhile counts as a use of the connection.
  claim never uses listener.Connection.wait_for_input_or except [sessions.wait_for_input_or]

  if not database.state().submissions.needs(team, piece) { return }
  Admission { request, was_queued } = ask_for_turn(edit connection, team)
  hold = Hold(request)  // From here, any failure gives up the team's place or its turn.
  match wait_for_turn(edit connection, request, was_queued) {
    :granted => {}
    :missed => fail Rejection.turn_over
    :replaced => {
      hold.withdraw()  // A list may be next, so this can't wait for the disk.
      fail Rejection.replaced
    }
  }

  turn_timer.start(request.ticket)
  connection.send("GO\n")
  bytes = read_piece(edit connection, request, piece.size)
  store_piece(files, team, piece, bytes, request.ticket)
  hold.finish()
}

// ## Waiting for the turn and the bytes

// Only the store can say whether a request is queued, and a list that waited to hear could be late.
// So until the deadline, one that isn't sure of a slot is taken to be queued from the start.
fn ask_for_turn(edit connection: listener.Connection, team: TeamName) -> Admission {
  clerk.ask(team, key => {
    // A client that has only stopped sending still gets its answer.
    _ = sessions.wait_for_input_or(
      edit connection,
      team,
      :unconsumed,
      key,
      forever,
      clerk.is_answered,
    ) catch :closed {
      return
    }

    may_be_timely = Clock.now() < database.state().deadline() or deadline_gate.has_postponement()
    if clerk.is_answered() or not may_be_timely { return }
    if not database.state().turns.has_slot_for(team, unsettled.askers(), unsettled.resizes()) {
      fail Rejection.replaced
    }
  })
}

type WaitOutcome =
  | granted
  | replaced  // A newer PUT took its place, or it was queued and something has arrived behind it.
  | missed    // The client stopped reading until its whole turn had gone by.

fn wait_for_turn(
  edit connection: listener.Connection,
  request: Request,
  was_queued: Bool,
) -> WaitOutcome {
  team = request.team
  loop {
    news = watch_place(request)
    match place_of(request) {
      some(:queued(_, first, _)) => {
        connection.send("WAIT {database.state().turns.position(first)}\n")
        connection.flush()
      }
      some(_) => {
        is_interrupted = was_queued and sessions.has_input(edit connection, team, :unconsumed)
        return if is_interrupted { :replaced } else { :granted }
      }
      none => {
        has_newer = database.state().turns.standing(team).ticket() is not none
        is_replaced = has_newer or sessions.has_input(edit connection, team, :unconsumed)
        return if is_replaced { :replaced } else { :missed }
      }
    }

    if wait_for_input(edit connection, team, news, reminder_interval) is :input { return :replaced }
  }
}

fn read_piece(edit connection: listener.Connection, request: Request, size: Int) -> List<u8> {
  var bytes = List<u8>()
  while bytes.size < size {
    news = watch_place(request)
    if place_of(request) is none { fail Rejection.turn_over }
    match wait_for_input(edit connection, request.team, news, max_silence) {
      :input => bytes.append(connection.read_some(size - bytes.size))
      :condition_met => {}
      :timed_out => fail Rejection.turn_over
    }
  }

  bytes
}

// Returns none once the request has ended or been replaced.
fn place_of(request: Request) -> Place? {
  standing = database.state().turns.standing(request.team)
  if standing.ticket() == request.ticket { standing.place } else { none }
}

// Becomes due when the team's place changes. Call it before `place_of`, so that no change is
// missed.
fn watch_place(request: Request) -> saved_state.Watch {
  place = database.state().turns.standing(request.team).place
  database.watch(state => state.turns.standing(request.team).place != place)
}

// Waits for input, or until `news` is due.
fn wait_for_input(
  edit connection: listener.Connection,
  team: TeamName,
  news: saved_state.Watch,
  timeout: Duration,
) -> listener.InputWaitResult {
  sessions.wait_for_input_or(
    edit connection,
    team,
    :unconsumed,
    news.key,
    timeout,
    () => news.is_due(),
  )
}

// ## Storing the piece

// Saves the bytes and then their row, which also ends the turn.
fn store_piece(files: PieceFiles, team: TeamName, piece: Piece, bytes: [u8], ticket: Ticket) {
  _saving = unsettled.begin(:piece(ticket))  // The turn can't run out meanwhile.
  unsaved = Unsaved { team }
  var refusal: Rejection? = none
  record(files.save(team, piece, bytes), ticket) catch Rejection(reason) { refusal = reason }

  unsaved.cancel_cleanup()  // Whether it was stored or refused, the server hasn't lost it.
  if refusal is some(reason) { fail reason }
}

fn record(saved: Saved, ticket: Ticket) {
  claim if succeeds { saved_state.Database.change returned _ }

  state.change(state => state.finish_turn(saved, ticket))
}

// A piece that has arrived. If the server loses it, even in a panic, this repays the team's turn.
unique type Unsaved { team: TeamName } cleanup repay_failed_save(team)

// The store may be failing too. If it fails for longer than this tries, that's repaid as an outage.
fn repay_failed_save(team: TeamName) {
  give_up = Clock.monotonic() + turns.max_gap
  loop {
    state.change(state => state.turns.mark_storage_down(team)) catch e {
      if Clock.monotonic() <= give_up and tasks.sleep(retry_interval) is :woke { continue }
      Log.line("can't repay {team}'s turn: {e}")
    }

    return
  }
}
