// Helpers for scenes, which run the real main on a simulated network, disk and clock.
import codec
import sha256
import time
import server/scenarios { checkpoint, wait, write_bytes }
import ./main

// A scene starts just after 09:00.
pub const deadline = "2027-03-01T09:01:00.000Z"

// Starts the server with the teams ann, bob and cy, the organizer org, and one slot.
pub fn with_server(flags: [Str] = [], scene: fn()) {
  var settings: List<Str> = [
    "TEAMS=ann:ann-0123456789abcdef,bob:bob-0123456789abcdef,cy:cy-0123456789abcdef",
    "ORGANIZERS=org:org-0123456789abcdef",
    "--listen=127.0.0.1:8090",
    "--deadline=2027-03-01T09:01:00Z",
    "--grace=60s",
    "--slots=1",
  ]
  settings.extend(flags)
  scenarios.run(main.main, settings: settings, scene)
}

// Sends a line on the named connection, which stays open, and returns what arrives.
pub fn send(connection: Str, line: Str) -> Text { send_bytes(connection, "{line}\n") }

pub fn send_bytes(connection: Str, bytes: [u8]) -> Text {
  write_bytes(connection, bytes, 10s).bytes().utf8_lossy().trim_end()
}

// Returns what has arrived, or what comes next, without the reminders of a team's position.
pub fn receive(connection: Str) -> Text {
  send_bytes(connection, "").lines().filter(line => not line.starts_with("WAIT")).join("\n")
}

// The same, but it doesn't wait.
pub fn arrived(connection: Str) -> Text {
  text = write_bytes(connection, "", 1ms).bytes().utf8_lossy()
  text.lines().filter(line => not line.starts_with("WAIT")).join("\n")
}

// Opens a connection for each name. The part before any dash says who signs in, so "ann-2" is a
// second connection of ann's.
pub fn sign_in(connections: [Str]) {
  for connection in connections {
    (name, _) = connection.cut('-')
    role = if name == "org" { "ORGANIZER" } else { "TEAM" }
    expect send(connection, "{role} {name}-0123456789abcdef") == "OK {name}"
  }
}

// Returns how the protocol names a piece that has these contents.
pub fn piece(contents: Str) -> Text { "{contents.size}:{codec.hex(sha256.sha256(contents))}" }

// Registers one file, called demo, that has a piece for each of these texts.
pub fn register(connection: Str, pieces: [Str]) -> Text {
  send(connection, "REGISTER demo {pieces.map(contents => piece(contents)).join(" ")}")
}

// Waits until this long after the deadline.
pub fn wait_until(offset: Duration) {
  target = time.parse(deadline) else panic("the deadline is valid")
  remaining = target + offset - Moment.from_ms(checkpoint().at)
  expect remaining >= 0s
  wait(remaining)
}

// Asks to send a piece, and returns the first answer.
pub fn ask(connection: Str, contents: Str) -> Text { send(connection, "PUT {piece(contents)}") }

// Sends a piece if the server says GO at once. Returns its last answer.
pub fn put(connection: Str, contents: Str) -> Text {
  answer = ask(connection, contents)
  if answer.starts_with("GO") { send_bytes(connection, contents) } else { answer }
}

// Drops the fractions of a second from a reply's times.
pub fn without_fractions(text: Str) -> Text {
  var kept = "", at = 0
  while at < text.size {
    if text[at] == '.' and text.get(at + 1) is some('0'..='9') {
      at = text.skip(at + 1, ascii_set("0123456789"))
    } else {
      kept.push_char(Char(text[at]))
      at += 1
    }
  }

  kept
}
