// Limits each team's connections, so that it can't fill the server or its line for the store.
//
// A team may have lost a connection without the server noticing. So its newer ones displace those
// that it has used least lately, and it's refused only if they're all in the middle of a request.
import tasks
import server/listener
import ./accounts { Caller, TeamName }

const max_kept = 8   // The rest are closed as soon as they're between requests.
const max_open = 16  // This includes those that have yet to close.

const reordered = tasks.Notify.new()

pub shared port Sessions = Roll { open, mark_used, is_displaced, close }

pub type Roll {
  opened: Int = 0,
  by_team: Map<TeamName, List<Int>> = Map(),  // Each team's sessions, with the latest used first.
}

default Sessions = Roll {}

// A connection that has signed in. An organizer's has no team, and is never displaced.
pub unique type Session { team: TeamName?, id: Int } cleanup Sessions.close(team, id)

// Returns none if the caller's team has no room for another.
pub fn Session.open(caller: Caller) -> Session? {
  :team(team) = caller else return Session { team: none, id: 0 }
  Session { team, id: try Sessions.open(team) }
}

// Waits for the next request. It fails with `:full` if the session is displaced first.
pub fn Session.read_line(self, edit connection: listener.Connection, max_bytes: Int) -> List<u8> {
  team = @team else return connection.read_line(max_bytes)
  Sessions.mark_used(team, @id)
  key = reordered.derive_from_text(team)
  connection.read_line_or(max_bytes, key, () => Sessions.is_displaced(team, @id))
    else fail listener.EndReason.full
}

fn Roll.open(edit self, team: TeamName) -> Int? {
  edit ids = @by_team.get_or_insert(team, [])
  if ids.size >= max_open { return none }
  @opened += 1
  ids.push(@opened)
  @opened
}

fn Roll.mark_used(edit self, team: TeamName, id: Int) {
  edit ids = @by_team.get_or_insert(team, [])
  ids.retain(other => other != id)
  ids.insert(0, id)
  reordered.derive_from_text(team).wake_all()
}

fn Roll.is_displaced(self, team: TeamName, id: Int) -> Bool {
  @by_team.get(team) is some(ids) and not ids.first_items(max_kept).has(id)
}

fn Roll.close(edit self, team: TeamName?, id: Int) {
  if team is some(name) {
    @by_team.get_or_insert(name, []).retain(other => other != id)
  }
}
