// Who may connect. The operator gives each team and each organizer a token.
import net
import server/auth_throttle
import server/config

// A team's name is also a folder's, so it has just one case.
pub type TeamName = Text
  where 1 <= it.size <= 40 and it.bytes.all(c => c is 'a'..='z' | '0'..='9' | '-' | '_')

pub type Caller = team(TeamName) | organizer(Text)

pub type Accounts {
  pub readonly roster: List<TeamName>,
  teams: config.Tokens,
  organizers: config.Tokens,
}

pub fn Accounts.from_env() -> Accounts {
  teams = config.tokens_from_env("TEAMS")
  organizers = config.tokens_from_env("ORGANIZERS")
  if teams.overlaps(organizers) {
    fail config.exit_error(2, "a token is in both TEAMS and ORGANIZERS")
  }

  var roster = List<TeamName>()
  for name in teams.names() {
    team = TeamName.of(name)
      else fail config.exit_error(2, "the team name {name} isn't 1 to 40 of a-z, 0-9, - and _")
    roster.push(team)
  }

  Accounts { roster, teams, organizers }
}

// Returns whom a connection's first line signs in, if anyone.
pub fn Accounts.sign_in(self, socket: net.Conn, line: [u8]) -> Caller? {
  match (try line.utf8()).words().list() {
    ["TEAM", token] => {
      :valid(name) = auth_throttle.verify_token_text(socket, token, @teams) else return none
      :team(TeamName.of(name) else panic("the names were checked at startup"))
    }
    ["ORGANIZER", token] => {
      :valid(name) = auth_throttle.verify_token_text(socket, token, @organizers) else return none
      :organizer(name)
    }
    else => none
  }
}
