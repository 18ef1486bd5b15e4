// Handles one connection. A write gets its reply only once it's safely on disk, and a read sees
// only what's on disk.
import cores
import error
import io
import net
import tasks
import server/listener
import ./accounts { Accounts, Caller, TeamName }
import ./clerk
import ./deadline_gate { Errand }
import ./manifest { File }
import ./orders { Instruction, OrderNumber, Orders }
import ./piece_files { PieceFiles }
import ./protocol { OrganizerRequest, TeamRequest }
import ./rejection { Rejection }
import ./report
import ./schedule { Quota }
import ./sessions { Session }
import ./slot_changes
import ./state { State, database }
import ./submissions { Submissions }
import ./unsettled
import ./upload

const max_sign_in_line = 512

pub const options: listener.Options = listener.Options {
  idle_timeout: 10m,
  request_read_timeout: 5m,  // The network is expected to be very slow.
  shutdown_timeout: 4s,
  memory_per_connection: 256 << 10,  // Only the few that have a turn hold a piece.
  limits: tasks.Limits { cpu: :per_slice(10s), memory: 32 << 20 },
}

// What every connection is served with. It doesn't change while the server runs.
pub data Service { accounts: Accounts, files: PieceFiles, quota: Quota }

pub fn Service.handle_connection(self, edit connection: listener.Connection) {
  // A connection is only ever served as whoever signed in on it.
  claim before Service.serve_organizer(_, _, _, _) { Accounts.sign_in returned some(:organizer(_)) }
  claim before Service.serve_team(_, _, team, _) {
    any Accounts.sign_in(_, _, _) returned caller { caller is some(:team(name)) and name == team }
  }

  // Only an organizer gets the report, the pending teams, the log, or anyone's files.
  claim never uses report.summaries except [Service.serve_organizer]
  claim never uses report.pending except [Service.serve_organizer]
  claim never uses Orders.lines except [Service.serve_organizer]
  claim never uses PieceFiles.load except [Service.serve_organizer]

  // Only an organizer changes the slots.
  claim never uses slot_changes.set except [Service.serve_organizer]

  connection.mark_idle()
  caller = @accounts.sign_in(connection.socket, connection.read_line(max_sign_in_line))
    else return connection.send("ERR denied\n")
  session = Session.open(caller, connection) else fail listener.EndReason.full
  match caller {
    :team(name) => connection.send("OK {name}\n")
    :organizer(name) => connection.send("OK {name}\n")
  }

  with clerk.Clerk = clerk.Tray() {
    tasks.cancel_when(() => @serve_requests(edit connection, caller, session), clerk.run)
  }
}

fn Service.serve_requests(
  self,
  edit connection: listener.Connection,
  caller: Caller,
  session: Session,
) {
  loop {
    connection.mark_idle()  // A shutdown doesn't wait for a connection that is between requests.
    line = session.read_line(edit connection, protocol.max_line_size)
    @respond(edit connection, caller, line) catch e {
      match e {
        Rejection(reason) => {
          connection.send("ERR {reason.name}\n")
          if reason is :replaced { connection.flush() }  // The next reply may wait for the disk.

          // What follows may be another protocol or the rest of a piece, so it mustn't be run.
          if reason is :unknown | :turn_over { return }
        }
        error.Error(failure) => return send_down(edit connection, "{failure}")
        io.Error(failure) => return send_down(edit connection, "{failure}")
        listener.EndReason(reason) => fail reason
      }
    }
  }
}

fn Service.respond(self, edit connection: listener.Connection, caller: Caller, line: [u8]) {
  match caller {
    :team(team) => @serve_team(edit connection, team, protocol.parse_team_request(line))
    :organizer(name) =>
      @serve_organizer(edit connection, name, protocol.parse_organizer_request(line))
  }
}

fn Service.serve_team(
  self,
  edit connection: listener.Connection,
  team: TeamName,
  request: TeamRequest,
) {
  // A team acts and reads only as itself.
  claim before State.register(_, who, _, _) { who == team }
  claim before Submissions.missing_pieces(_, who, _) { who == team }
  claim before upload.put(_, _, who, _) { who == team }
  claim before report.explain(_, who, _, _) { who == team }

  // A list is judged by a clock that has been moved on for this request.
  claim before State.register(_, _, _, _) { State.catch_up called }

  match request {
    :time => send_time(edit connection)
    :register(manifest) => {
      number = state.change(errand: :list, state => state.register(team, manifest, @quota))
        else fail Rejection.late
      connection.send("OK {number}\n")
    }
    :missing(number) => {
      pieces = database.state().submissions.missing_pieces(team, number)
      send_listing(edit connection, pieces.map(piece => piece.text()))
    }
    :put(piece) => {
      upload.put(edit connection, @files, team, piece)
      connection.send("OK\n")
    }
    :status => send_explanation(edit connection, team)
  }
}

fn Service.serve_organizer(
  self,
  edit connection: listener.Connection,
  organizer: Str,
  request: OrganizerRequest,
) {
  match request {
    :time => send_time(edit connection)
    :report => send_listing(edit connection, report.summaries(database.state()))
    :pending => send_pending(edit connection)
    :explain(team) => send_explanation(edit connection, team)
    :fetch(team, number, name) => {
      file = database.state().submissions.complete_file(team, number, name)
      @send_file(edit connection, team, file)
    }
    :order(instruction) => {
      number = give_order(organizer, instruction)
      connection.send("OK {number}\n")
    }
    :log => {
      lines = database.state().orders.lines()
      send_listing(edit connection, lines)
    }
    :slots => {
      slots = database.state().turns.capacity.slots
      connection.send("OK {slots}\n")
    }
    :set_slots(slots) => {
      slot_changes.set(edit connection, slots)
      connection.send("OK {slots}\n")
    }
  }
}

fn give_order(organizer: Str, instruction: Instruction) -> OrderNumber {
  // A repeat of one that's saved is confirmed even while the store is failing.
  if database.state().orders.find(instruction) is some(earlier) { return earlier }

  // The parser can't refuse this, since an older version may have put it on the record.
  if instruction.has_unit() { fail Rejection.bad }
  errand = if instruction.action is :postpone(_) { Errand.postponement } else { :other }
  state.change(errand, state => state.give_order(organizer, instruction))
}

fn Service.send_file(self, edit connection: listener.Connection, team: TeamName, file: File) {
  connection.send("OK {file.size()}\n")
  for piece in file.pieces {
    // An ERR line would pass for part of the file, so the connection is reset instead.
    bytes = @files.load(team, piece) catch e {
      Log.line("can't send {team}'s {file.name}: {e}")
      fail listener.EndReason.aborted
    }

    connection.send(bytes)
  }
}

fn send_down(edit connection: listener.Connection, cause: LogLine) {
  Log.line("can't serve a request: {cause}")
  connection.send("ERR down\n")
}

fn send_time(edit connection: listener.Connection) {
  now = database.state().turns.shown_time(Clock.now())
  deadline = database.state().deadline()
  connection.send("OK {now} {deadline}\n")
}

fn send_explanation(edit connection: listener.Connection, team: TeamName) {
  lines = report.explain(database.state(), team, Clock.now(), unsettled.withdrawals())
  send_listing(edit connection, lines)
}

// This looks at every piece of each unfinished entry, and lists mustn't lie unread meanwhile.
fn send_pending(edit connection: listener.Connection) {
  lines = {
    (saved, now, withdrawals) = (database.state(), Clock.now(), unsettled.withdrawals())
    cores.compute(() => report.pending(saved, now, withdrawals))
      else fail error.other("it was canceled while it listed the pending teams")
  }

  send_listing(edit connection, lines)
}

fn send_listing(edit connection: listener.Connection, lines: [Text]) {
  var reply = "OK {lines.size}\n"
  for line in lines { reply.add("{line}\n") }

  connection.send(reply)
}

// The listener calls this whenever a connection ends, unless handle_connection returned normally.
pub fn send_goodbye(socket: net.Conn, reason: listener.EndReason) {
  match reason {
    :full => _ = Net.write(socket, "ERR busy\n")
    :too_long => _ = Net.write(socket, "ERR too_long\n")
    :draining | :idle | :stopped(_) | :closed | :aborted => {}
  }
}
