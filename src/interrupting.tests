// Scenes in which something arrives behind a PUT. There's one slot, and grace is 10 minutes.
import tasks
import server/scenarios { set_disk_fault, wait, write_bytes, write_bytes_until }
import ./scenes {
  ask, piece, receive, register, send, send_bytes, sign_in, wait_until, with_server,
  without_fractions,
}

with scenarios

fn with_teams(scene: fn()) {
  with_server(["--grace=10m"], () => {
    for team in ["ann", "bob", "cy"] {
      sign_in([team])
      expect register(team, ["one"]) == "OK 1"
    }

    scene()
  })
}

fn new_list() -> Text { "REGISTER demo {piece("final")}\n" }

fn without_reminders(replies: [u8]) -> List<Text> {
  replies.utf8_lossy().lines().filter(line => not line.starts_with("WAIT")).map(line => copy line)
}

// Sends the bytes, and returns the lines that arrive up to `last`.
fn send_until(connection: Str, bytes: [u8], last: Str) -> List<Text> {
  reply = write_bytes_until(connection, bytes, 20s, it => it.bytes().ends_with("{last}\n"))
  without_reminders(reply.bytes())
}

test "a list that's sent behind a queued PUT ends it, and counts" {
  with_teams(() => {
    wait_until(-10.2s)
    expect ask("ann", "one") == "GO"
    wait_until(-10s)
    expect ask("bob", "one") == "WAIT 1"
    wait_until(-6.9s)
    expect send_bytes("bob", new_list()) == "ERR replaced\nOK 2"
    expect without_fractions(send("bob", "STATUS").lines()[3])
      == "grace open ends 2027-03-01T09:11:03Z waited 3s repaid 0s"

    expect send_bytes("ann", "one") == "OK"
    expect send_bytes("bob", "") == ""
  })
}

test "ending a PUT on a slow disk doesn't make the list behind it late" {
  with_teams(() => {
    wait_until(-20s)
    expect ask("ann", "one") == "GO"
    expect ask("bob", "one") == "WAIT 1"
    wait_until(-5s)
    set_disk_fault(:slow(3s))
    wait_until(-1s)
    expect send_until("bob", new_list(), "OK 2") == ["ERR replaced", "OK 2"]
    expect send("bob", "STATUS").contains("entry 2 registered 2027-03-01T09:00:59")
  })
}

test "half a line ends a queued PUT, and begins the next request" {
  with_teams(() => {
    expect ask("ann", "one") == "GO"
    expect ask("bob", "one") == "WAIT 1"
    expect ask("cy", "one") == "WAIT 2"
    expect send_bytes("bob", new_list()[..40]) == "ERR replaced"
    expect send_bytes("ann", "one") == "OK"
    expect receive("cy") == "GO"
    expect send_bytes("bob", new_list()[40..]) == "OK 2"
  })
}

table Sync  | length: Duration {
  quick     | 1ms
  slow      | 400ms
  very_slow | 3s
}

table Pause | length: Duration {
  no_pause  | 0s
  short     | 10ms
  long      | 500ms
}

type Chatter = time | status | missing | put
type Chatters = List<(Chatter, Pause)> where it.size <= 3
type Cut = Int where 0 <= it <= 80

// Sends each part and then pauses, without waiting for replies. Returns all of those that come.
fn send_parts(connection: Str, parts: [(Text, Pause)]) -> List<Text> {
  var unsent = "", replies = List<u8>()
  for (part, pause) in parts {
    unsent.add(part)
    if pause is :no_pause { continue }
    (reply, _) = tasks.all(() => write_bytes(connection, unsent, 1ms), () => wait(pause.length))
    replies.extend(reply.bytes())
    unsent.clear()
  }

  replies.extend(write_bytes(connection, unsent, 1ms).bytes())
  wait(12s)
  replies.extend(write_bytes(connection, "", 1ms).bytes())
  without_reminders(replies)
}

test "whatever is sent behind a queued PUT is answered, and is timely if it arrived in time" (
  sync: Sync,
  is_rivals_turn_saved: Bool,
  pauses: [Pause; 2],
  chatters: Chatters,
  cut: Cut,
) {
  put = "PUT {piece("one")}\n"
  var parts: List<(Text, Pause)> = [(put, pauses[0])]
  var expected: List<Text> = ["ERR replaced"]
  for (chatter, pause) in chatters {
    (request, reply) = match chatter {
      :time => ("TIME\n", "OK 2027-03-01T09:00:5")
      :status => ("STATUS\n", "OK 4\nbob none\ndeadline\ngrace open\nentry 1")
      :missing => ("MISSING 1\n", "OK 1\n3:")
      :put => (put[..], "ERR replaced")
    }

    parts.push((request, pause))
    for line in reply.lines() { expected.push(line) }
  }

  parts.push((new_list()[..cut], pauses[1]))
  parts.push((new_list()[cut..], :no_pause))
  expected.push("OK 2")

  with_teams(() => {
    wait_until(-10s)
    if is_rivals_turn_saved { expect ask("ann", "one") == "GO" }
    wait_until(-2.8s)
    set_disk_fault(:slow(sync.length))
    if not is_rivals_turn_saved { _ = write_bytes("ann", put, 10ms) }
    replies = send_parts("bob", parts)
    expect replies.size == expected.size
    for i, reply in replies { expect reply.starts_with(expected[i]) }

    // Bob has left the queue, whether or not the disk had him in it when he spoke.
    set_disk_fault(:ok)
    expect ask("cy", "one") == "WAIT 1"
    expect send_until("ann", "one", "OK").last() == "OK"
    expect receive("cy") == "GO"
  })
}
