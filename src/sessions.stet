// Limits each team's connections, so that it can't fill the server or its line for the store.
//
// A team may have lost a connection without the server noticing. So its newer ones displace those
// that have been silent longest, and it's refused only if they're all being answered.
import net
import tasks
import server/listener { Connection, InputWaitResult }
import ./accounts { Caller, TeamName }

const max_kept = 8   // The rest are closed as soon as they wait for a line, or for the rest of one.
const max_open = 16  // This includes those that have yet to close.

const reordered = tasks.Notify.new()

pub shared port Sessions = Roll { open, mark_used, is_displaced, close }

pub type Roll {
  // Each team's sessions, with the one that had bytes most lately first.
  by_team: Map<TeamName, List<net.ConnKey>> = Map(),
}

default Sessions = Roll {}

// A connection that has signed in. An organizer's has no team, and is never displaced.
pub unique type Session { team: TeamName?, id: net.ConnKey } cleanup Sessions.close(team, id)

// Returns none if the caller's team has no room for another.
pub fn Session.open(caller: Caller, connection: Connection) -> Session? {
  id = connection.socket.key()
  :team(team) = caller else return Session { team: none, id }
  if not Sessions.open(team, id) { return none }
  Session { team, id }
}

// Waits for the next request. It fails with `:full` if the session is displaced first.
pub fn Session.read_line(self, edit connection: Connection, max_bytes: Int) -> List<u8> {
  team = @team else return connection.read_line(max_bytes)
  key = reordered.derive_from_text(team)
  var searched = 0
  while connection.buffered_size() <= max_bytes
      and not connection.buffered()[searched..].has('\n') {
    searched = connection.buffered_size()
    match connection.wait_for_more_input_or(key, connection.idle_timeout, () => @is_displaced()) {
      :input => {}
      :timed_out => fail listener.EndReason.idle
      // It isn't silent if bytes have reached the machine, even if they haven't been read yet.
      :condition_met => if connection.wait_for_more_input_or(key, 0s, () => false) is not :input {
        fail listener.EndReason.full
      }
    }

    if connection.buffered_size() > searched { Sessions.mark_used(team, @id) }
  }

  connection.read_line_or(max_bytes, key, () => @is_displaced()) else fail listener.EndReason.full
}

fn Session.is_displaced(self) -> Bool { @team is some(team) and Sessions.is_displaced(team, @id) }

// Waits as `Connection.wait_for_input_or` does, and counts any bytes that arrive as a use.
pub fn wait_for_input_or(
  edit connection: Connection,
  team: TeamName,
  key: tasks.Notify,
  timeout: Duration,
  test: concurrent nonblocking fn() -> Bool,
) -> InputWaitResult {
  had = connection.buffered_size()
  outcome = connection.wait_for_input_or(key, timeout, test)
  if connection.buffered_size() > had { Sessions.mark_used(team, connection.socket.key()) }
  outcome
}

fn Roll.open(edit self, team: TeamName, id: net.ConnKey) -> Bool {
  if @by_team.get(team) is some(ids) and ids.size >= max_open { return false }
  @mark_used(team, id)
  true
}

fn Roll.mark_used(edit self, team: TeamName, id: net.ConnKey) {
  edit ids = @by_team.get_or_insert(team, [])
  if ids.first() == id { return }
  ids.retain(other => other != id)
  ids.insert(0, id)
  reordered.derive_from_text(team).wake_all()
}

fn Roll.is_displaced(self, team: TeamName, id: net.ConnKey) -> Bool {
  @by_team.get(team) is some(ids) and not ids.first_items(max_kept).has(id)
}

fn Roll.close(edit self, team: TeamName?, id: net.ConnKey) {
  if team is some(name) {
    @by_team.get_or_insert(name, []).retain(other => other != id)
  }
}
