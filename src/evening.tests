// Helpers for scenes that go by the time of day. The deadline is at 17:00:00, grace is 10 minutes,
// and there's one slot.
import time
import server/scenarios { checkpoint, close, move_clock, wait }
import ./scenes { register, send, sign_in, with_server, without_fractions }

pub const teams: List<Text> = ["ann", "bob", "cat"]

// Starts the server, with a second organizer, at the time of day in `begins`.
pub fn with_event(flags: [Str] = [], begins: Str = "16:49:00", scene: fn()) {
  var settings: List<Str> = [
    "TEAMS=ann:ann-0123456789abcdef,bob:bob-0123456789abcdef,cat:cat-0123456789abcdef",
    "ORGANIZERS=org:org-0123456789abcdef,pat:pat-0123456789abcdef",
    "--deadline=2027-03-01T17:00:00Z",
    "--grace=10m",
  ]
  settings.extend(flags)
  with_server(settings, () => {
    move_clock(time_until(begins))
    scene()
  })
}

// Each team has registered the piece "one" as entry 1, and hasn't sent it.
pub fn with_entries(flags: [Str] = [], begins: Str = "16:49:00", scene: fn()) {
  with_event(flags, begins, () => {
    for team in teams {
      sign_in([team])
      expect register(team, ["one"]) == "OK 1"
      close(team)
    }

    scene()
  })
}

// Returns the full form of a time of day.
pub fn full(clock: Str) -> Text { "2027-03-01T{clock}Z" }

fn time_until(clock: Str) -> Duration {
  (time.parse(full(clock)) else panic("the time is valid")) - Moment.from_ms(checkpoint().at)
}

// Waits until this time of day.
pub fn at(clock: Str) {
  expect time_until(clock) >= 0s

  // A wait of over ten minutes moves the clock in jumps, which the server takes for stalls.
  while time_until(clock) > 0s { wait(min(time_until(clock), 10m)) }
}

// Sends a line as a team or as org, on a new connection. Times in the reply are cut to whole
// seconds of the day.
pub fn say(who: Str, line: Str) -> Text {
  connection = "{who}-once"
  sign_in([connection])
  reply = send(connection, line)
  close(connection)
  without_fractions(reply).replace("2027-03-01T", "").replace("Z", "")
}

pub fn grace_of(team: Str) -> Text { say(team, "STATUS").lines()[3] }
