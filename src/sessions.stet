// Limits each team's connections, so that it can't fill the server or its line for the store.
//
// A team may have lost a connection without the server noticing. So its newer ones displace those
// that have been silent longest, and it's refused only if they're all being answered.
import net
import tasks
import server/listener { Connection, InputWaitResult }
import ./accounts { Caller, TeamName }

const max_kept = 8   // The rest are closed as soon as they wait for a line, or for the rest of one.
const max_open = 16  // This includes those that have yet to close.

const reordered = tasks.Notify.new()

pub shared port Sessions = Roll { open, mark_used, is_displaced, close }

pub type Roll {
  // Each team's sessions, with the one that had bytes most lately first.
  by_team: Map<TeamName, List<net.ConnKey>> = Map(),
}

default Sessions = Roll {}

// A connection that has signed in. An organizer's has no team, and is never displaced.
pub unique type Session { team: TeamName?, id: net.ConnKey } cleanup Sessions.close(team, id)

// Returns none if the caller's team has no room for another.
pub fn Session.open(caller: Caller, connection: Connection) -> Session? {
  id = connection.socket.key()
  :team(team) = caller else return Session { team: none, id }
  if not Sessions.open(team, id) { return none }
  Session { team, id }
}

// Waits for the next request. It fails with `:full` if the session is displaced first.
pub fn Session.read_line(self, edit connection: Connection, max_bytes: Int) -> List<u8> {
  team = @team else return connection.read_line(max_bytes)
  key = reordered.derive_from_text(team)

  // `read_line_or` shows nothing of a line until its end, and each part has to count as a use.
  var searched = 0
  while connection.buffered_size() <= max_bytes
      and not connection.buffered()[searched..].has('\n') {
    searched = connection.buffered_size()
    timeout = connection.idle_timeout
    match wait_for_input_or(edit connection, team, :new, key, timeout, () => @is_displaced()) {
      :input => {}
      :timed_out => fail listener.EndReason.idle
      :condition_met => if not has_input(edit connection, team, :new) {
        fail listener.EndReason.full
      }
    }
  }

  // The line is now whole or too long, so this only waits if the longest lacks just the LF of its
  // CR LF. It also lets other connections run between the lines of a burst.
  connection.read_line_or(max_bytes, key, () => @is_displaced()) else fail listener.EndReason.full
}

fn Session.is_displaced(self) -> Bool { @team is some(team) and Sessions.is_displaced(team, @id) }

// Which bytes a wait is for: any that haven't been consumed, or only those beyond what's buffered.
pub type Input = unconsumed | new

// Waits for input, until `test` is true or the time is up. Any bytes that arrive count as a use.
pub fn wait_for_input_or(
  edit connection: Connection,
  team: TeamName,
  input: Input,
  key: tasks.Notify,
  timeout: Duration,
  test: concurrent nonblocking fn() -> Bool,
) -> InputWaitResult {
  had = connection.buffered_size()
  outcome = match input {
    :unconsumed => connection.wait_for_input_or(key, timeout, test)
    :new => connection.wait_for_more_input_or(key, timeout, test)
  }

  if connection.buffered_size() > had { Sessions.mark_used(team, connection.socket.key()) }
  outcome
}

// This doesn't wait, but it sees bytes that have reached the machine and haven't been read yet.
pub fn has_input(edit connection: Connection, team: TeamName, input: Input) -> Bool {
  wait_for_input_or(edit connection, team, input, reordered, 0s, () => false) is :input
}

fn Roll.open(edit self, team: TeamName, id: net.ConnKey) -> Bool {
  if @by_team.get(team) is some(ids) and ids.size >= max_open { return false }
  @mark_used(team, id)
  true
}

fn Roll.mark_used(edit self, team: TeamName, id: net.ConnKey) {
  edit ids = @by_team.get_or_insert(team, [])
  if ids.first() == id { return }
  ids.retain(other => other != id)
  ids.insert(0, id)
  reordered.derive_from_text(team).wake_all()
}

fn Roll.is_displaced(self, team: TeamName, id: net.ConnKey) -> Bool {
  @by_team.get(team) is some(ids) and not ids.first_items(max_kept).has(id)
}

fn Roll.close(edit self, team: TeamName?, id: net.ConnKey) {
  if team is some(name) {
    @by_team.get_or_insert(name, []).retain(other => other != id)
  }
}
