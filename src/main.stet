// A server for a hackathon's submissions. README.md describes the protocol.
import cli
import net
import semaphore
import system
import tasks
import server/config
import server/listener
import server/saved_state
import ./accounts { Accounts }
import ./deadline_gate
import ./piece_files { PieceFiles }
import ./privacy
import ./schedule { Capacity, Grace, Quota, Schedule, Slots, TurnLength, max_quota }
import ./state { database }
import ./talk { Service }
import ./timekeeper

// Takes a hackathon's submissions. TEAMS and ORGANIZERS each hold name:token pairs, with commas
// between them.
data Options is cli.Cli {
  listen: net.Address,       // where clients connect
  deadline: Moment,          // when registration closes, such as 2027-03-01T17:00:00Z
  grace: Grace = 10m,        // how long each team may go on uploading, not counting its waits
  slots: Slots = 4,          // how many teams may send at once
  turn: TurnLength = 2m,     // how long a team may take to send one piece
  quota: Quota = max_quota,  // how many MiB of different pieces each team may list
  data: cli.File?,           // the folder that holds the submissions (data by default)
}

// The exit code is 2 for a bad setting, 3 if the data is in use, 4 if it's damaged, and 1 for any
// other failure.
fn main() {
  system.private_file_modes()  // so that this machine's other users can't read the submissions
  options = cli.read<Options>("deadline-rush")
  accounts = Accounts.from_env()
  data: Path = options.data?.path() else "data"
  with saved_state.Store = database.open_in(data, saved_state.Options {}),
      deadline_gate.Pace = semaphore.Semaphore.new(1) {
    database.upkeep().run(() => {
      schedule = current_schedule(Schedule { deadline: options.deadline, grace: options.grace })
      files = PieceFiles.open(data, accounts.roster)
      state.start(schedule, Capacity { slots: options.slots, turn: options.turn }, accounts.roster)
      run_listener(options.listen, Service { accounts, files, quota: options.quota })
    })
  }
}

// A restart may name any deadline that the event has had, and keeps the latest.
fn current_schedule(named: Schedule) -> Schedule {
  saved = database.state().schedule else return named
  is_known =
    named.deadline == saved.deadline or database.state().orders.any_given_under(named.deadline)
  if not is_known or named.grace != saved.grace {
    fail config.exit_error(
      2,
      "this data is for --deadline {saved.deadline} --grace {saved.grace}, which a restart can't change",
    )
  }

  saved
}

fn run_listener(address: net.Address, service: Service) {
  has_listened = listener.serve(
    address.host,
    address.port,
    talk.options,
    port => Console.line("listening on {address.line_with_port(port)}"),
    connection => service.handle_connection(edit connection),
    talk.send_goodbye,
    background: () => timekeeper.run(service.files),
  )
  if not has_listened { tasks.quit(1) }
}
