// Helpers for scenes, which run the real main on a simulated network, disk and clock.
//
// Every scene is at the same event, unless its flags say otherwise. The deadline is at 17:00:00,
// grace is 10 minutes, and there's one slot. The teams are ann, bob and cat, and the organizers are
// org and pat.
import codec
import sha256
import time
import server/scenarios { checkpoint, close, move_clock, wait, write_bytes }
import ./main

// ## The event

pub const teams: List<Text> = ["ann", "bob", "cat"]
pub const deadline: Moment = parse_time(full("17:00:00"))

// Returns the flags that a server can't start without.
pub fn required_flags(deadline_at: Str = "17:00:00") -> List<Text> {
  ["--listen=127.0.0.1:8090", "--deadline={full(deadline_at)}"]
}

// Returns the value of TEAMS or ORGANIZERS that lets these names sign in.
pub fn tokens(names: [Text]) -> Text { names.map(name => "{name}:{token(name)}").join(",") }

fn token(name: Str) -> Text { "{name}-0123456789abcdef" }

// Starts the server, at the time of day in `begins`. A minute later the store has work of its own,
// which stalls the server if the disk is slow. So a scene that slows the disk at the deadline may
// have to begin at another time.
pub fn with_event(flags: [Str] = [], begins: Str = "16:59:00", scene: fn()) {
  var settings: List<Text> = ["TEAMS={tokens(teams)}", "ORGANIZERS={tokens(["org", "pat"])}"]
  settings.extend(required_flags())
  settings.push("--slots=1")
  for flag in flags { settings.push(flag) }

  scenarios.run(main.main, settings: settings.map(it => it[..]), () => {
    move_clock(parse_time(full(begins)) - now())
    scene()
  })
}

// The same, but each team is signed in, and has registered `pieces` as entry 1 and sent none.
pub fn with_entries(
  flags: [Str] = [],
  begins: Str = "16:59:00",
  roster: [Text] = teams,
  pieces: [Str] = ["one"],
  scene: fn(),
) {
  setting = "TEAMS={tokens(roster)}"
  with_event([setting[..]] + flags, begins, () => {
    for team in roster {
      sign_in([team])
      expect register(team, pieces) == "OK 1"
    }

    scene()
  })
}

// ## Time

// Returns the full form of a time of day.
pub fn full(clock: Str) -> Text { "2027-03-01T{clock}Z" }

fn parse_time(text: Str) -> Moment { time.parse(text) else panic("the time is valid") }

pub fn now() -> Moment { Moment.from_ms(checkpoint().at) }

// Waits until this time of day.
pub fn at(clock: Str) { wait_until(parse_time(full(clock))) }

pub fn wait_until(target: Moment) {
  expect target >= now()

  // A wait of over ten minutes moves the clock in jumps, which the server takes for stalls.
  while now() < target { wait(min(target - now(), 10m)) }
}

// Cuts a reply's times to whole seconds of the day, and its durations to whole seconds.
pub fn shorten(reply: Str) -> Text {
  without_fractions(reply).replace("2027-03-01T", "").replace("Z", "")
}

fn without_fractions(text: Str) -> Text {
  var kept = "", at = 0
  while at < text.size {
    if text[at] == '.' and text.get(at + 1) is some('0'..='9') {
      at = text.skip(at + 1, ascii_set("0123456789"))
    } else {
      kept.push_char(Char(text[at]))
      at += 1
    }
  }

  kept
}

// ## Connections

// Opens a connection for each name. The part before any dash says who signs in, so "ann-2" is a
// second connection of ann's.
pub fn sign_in(connections: [Str]) {
  for connection in connections {
    (name, _) = connection.cut('-')
    role = if name is "org" | "pat" { "ORGANIZER" } else { "TEAM" }
    expect send(connection, "{role} {token(name)}") == "OK {name}"
  }
}

// Replaces these connections, as after a restart or ten idle minutes.
pub fn reconnect(connections: [Str]) {
  for connection in connections { close(connection) }

  sign_in(connections)
}

// Sends a line on the named connection, which stays open, and returns what arrives.
pub fn send(connection: Str, line: Str) -> Text { send_bytes(connection, "{line}\n") }

pub fn send_bytes(connection: Str, bytes: [u8]) -> Text {
  write_bytes(connection, bytes, 10s).bytes().utf8_lossy().trim_end()
}

// Sends a line as a team or an organizer, on a new connection, and returns the shortened reply.
pub fn say(who: Str, line: Str) -> Text { shorten(send_once(who, line)) }

fn send_once(who: Str, line: Str) -> Text {
  connection = "{who}-once"
  sign_in([connection])
  reply = send(connection, line)
  close(connection)
  reply
}

// Returns the lines that aren't reminders of a team's position in the queue.
pub fn without_reminders(replies: [u8]) -> List<Text> {
  replies.utf8_lossy().lines().filter(line => not line.starts_with("WAIT")).map(line => copy line)
}

// Returns what has arrived, or else what comes next, without the reminders.
pub fn receive(connection: Str, patience: Duration = 10s) -> Text {
  without_reminders(write_bytes(connection, "", patience).bytes()).join("\n")
}

// The same, but it doesn't wait.
pub fn arrived(connection: Str) -> Text { receive(connection, patience: 1ms) }

// ## Requests

// Returns how the protocol names a piece that has these contents.
pub fn piece(contents: Str) -> Text { "{contents.size}:{codec.hex(sha256.sha256(contents))}" }

// Returns the request that lists one file, called demo, with a piece for each of these texts.
pub fn list_of(pieces: [Str]) -> Text {
  "REGISTER demo {pieces.map(contents => piece(contents)).join(" ")}"
}

pub fn register(connection: Str, pieces: [Str]) -> Text { send(connection, list_of(pieces)) }

// Asks to send a piece, and returns the first answer.
pub fn ask(connection: Str, contents: Str) -> Text { send(connection, "PUT {piece(contents)}") }

// Sends a piece if the server says GO at once. Returns its last answer.
pub fn put(connection: Str, contents: Str) -> Text {
  answer = ask(connection, contents)
  if answer.starts_with("GO") { send_bytes(connection, contents) } else { answer }
}

// ## Grace

fn grace_line(team: Str) -> Text { send_once(team, "STATUS").lines()[3] }

// Returns the line of a team's STATUS that's about its grace, shortened.
pub fn grace_of(team: Str) -> Text { shorten(grace_line(team)) }

// Returns exactly when that line says that the grace ends.
pub fn grace_end(team: Str) -> Moment {
  ["grace", _, "ends", end, ..] = grace_line(team).words().list() else panic("it has a grace")
  parse_time(end)
}

// With a grace of 60 seconds, ann asks with 10 left. So this turn is her last, unless she gets its
// time back.
pub fn begin_last_turn() {
  at("17:00:50")
  expect ask("ann", "one") == "GO"
  wait(20s)
}

// She has to have listed the pieces "one" and "two".
pub fn expect_turn_was_repaid(left: Duration = 10s) {
  sign_in(["ann-2"])
  expect put("ann-2", "one") == "OK"
  wait(left + 1s)
  expect put("ann-2", "two") == "ERR grace_over"
}
