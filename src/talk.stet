// Handles one connection. A write gets its reply only once it's safely on disk, and a read sees
// only what's on disk.
import net
import tasks
import server/listener
import ./accounts { Accounts }
import ./rejection { Rejection }
import ./state { database }

const max_short_line = 512

pub const options: listener.Options = listener.Options {
  idle_timeout: 10m,
  request_read_timeout: 5m,  // The network is expected to be very slow.
  shutdown_timeout: 4s,
  limits: tasks.Limits { cpu: :per_slice(10s), memory: 32 << 20 },
}

pub fn handle_connection(edit connection: listener.Connection, accounts: Accounts) {
  connection.mark_idle()
  line = connection.read_line(max_short_line)
  caller = accounts.sign_in(connection.socket, line) else return reject(edit connection, :denied)
  match caller {
    :team(name) => connection.send("OK {name}\n")
    :organizer(name) => connection.send("OK {name}\n")
  }

  loop {
    connection.mark_idle()  // A shutdown doesn't wait for a connection that is between requests.
    if connection.read_line(max_short_line) != "TIME" { return reject(edit connection, :unknown) }
    connection.send("OK {Clock.now()} {database.state().deadline()}\n")
  }
}

fn reject(edit connection: listener.Connection, reason: Rejection) {
  connection.send("ERR {reason.name}\n")
}

// The listener calls this whenever a connection ends, unless handle_connection returned normally.
pub fn send_goodbye(socket: net.Conn, reason: listener.EndReason) {
  match reason {
    :full => _ = Net.write(socket, "ERR busy\n")
    :too_long => _ = Net.write(socket, "ERR too_long\n")
    :draining | :idle | :stopped(_) | :closed | :aborted => {}
  }
}
