// Scenes in which something arrives behind a PUT. There's one slot, and grace is 60 seconds.
import tasks
import server/scenarios { close, move_clock, set_disk_fault, wait, write_bytes, write_bytes_until }
import ./scenes {
  ask, piece, receive, register, send, send_bytes, sign_in, wait_until, with_server,
  without_fractions,
}

with scenarios

fn with_teams(flags: [Str] = [], scene: fn()) {
  with_server(flags, () => {
    for team in ["ann", "bob", "cy"] {
      sign_in([team])
      expect register(team, ["one"]) == "OK 1"
    }

    scene()
  })
}

fn new_list() -> Text { "REGISTER demo {piece("final")}\n" }

fn without_reminders(replies: [u8]) -> List<Text> {
  replies.utf8_lossy().lines().filter(line => not line.starts_with("WAIT")).map(line => copy line)
}

// Sends the bytes, and returns the lines that arrive up to `last`.
fn send_until(connection: Str, bytes: [u8], last: Str) -> List<Text> {
  reply = write_bytes_until(connection, bytes, 20s, it => it.bytes().ends_with("{last}\n"))
  without_reminders(reply.bytes())
}

test "a list that's sent behind a queued PUT ends it, and counts" {
  with_teams(["--grace=10m"], () => {
    wait_until(-10.2s)
    expect ask("ann", "one") == "GO"
    wait_until(-10s)
    expect ask("bob", "one") == "WAIT 1"
    wait_until(-6.9s)
    expect send_bytes("bob", new_list()) == "ERR replaced\nOK 2"
    expect without_fractions(send("bob", "STATUS").lines()[3])
      == "grace open ends 2027-03-01T09:11:03Z waited 3s repaid 0s"

    expect send_bytes("ann", "one") == "OK"
    expect send_bytes("bob", "") == ""
  })
}

test "ending a PUT on a slow disk doesn't make the list behind it late" {
  with_teams(() => {
    wait_until(-20s)
    expect ask("ann", "one") == "GO"
    expect ask("bob", "one") == "WAIT 1"
    wait_until(-5s)
    set_disk_fault(:slow(3s))
    wait_until(-1s)
    expect send_until("bob", new_list(), "OK 2") == ["ERR replaced", "OK 2"]
    expect send("bob", "STATUS").contains("entry 2 registered 2027-03-01T09:00:59")
  })
}

test "half a line ends a queued PUT, and begins the next request" {
  with_teams(() => {
    expect ask("ann", "one") == "GO"
    expect ask("bob", "one") == "WAIT 1"
    expect ask("cy", "one") == "WAIT 2"
    expect send_bytes("bob", new_list()[..40]) == "ERR replaced"
    expect send_bytes("ann", "one") == "OK"
    expect receive("cy") == "GO"
    expect send_bytes("bob", new_list()[40..]) == "OK 2"
  })
}

table Sync  | length: Duration {
  quick     | 1ms
  slow      | 400ms
  very_slow | 3s
}

table Pause | length: Duration {
  no_pause  | 0s
  short     | 10ms
  long      | 500ms
}

type Chatter = time | status | missing | put
type Chatters = List<(Chatter, Pause)> where it.size <= 3
type Cut = Int where 0 <= it <= 80

// Sends each part and then pauses, without waiting for replies. Returns all of those that come.
fn send_parts(connection: Str, parts: [(Text, Pause)]) -> List<Text> {
  var unsent = "", replies = List<u8>()
  for (part, pause) in parts {
    unsent.add(part)
    if pause is :no_pause { continue }
    (reply, _) = tasks.all(() => write_bytes(connection, unsent, 1ms), () => wait(pause.length))
    replies.extend(reply.bytes())
    unsent.clear()
  }

  replies.extend(write_bytes(connection, unsent, 1ms).bytes())
  wait(12s)
  replies.extend(write_bytes(connection, "", 1ms).bytes())
  without_reminders(replies)
}

test "whatever is sent behind a queued PUT is answered, and is timely if it arrived in time" (
  sync: Sync,
  is_rivals_turn_saved: Bool,
  pauses: [Pause; 2],
  chatters: Chatters,
  cut: Cut,
) {
  put = "PUT {piece("one")}\n"
  var parts: List<(Text, Pause)> = [(put, pauses[0])]
  var expected: List<Text> = ["ERR replaced"]
  for (chatter, pause) in chatters {
    (request, reply) = match chatter {
      :time => ("TIME\n", "OK 2027-03-01T09:00:5")
      :status => ("STATUS\n", "OK 4\nbob none\ndeadline\ngrace open\nentry 1")
      :missing => ("MISSING 1\n", "OK 1\n3:")
      :put => (put[..], "ERR replaced")
    }

    parts.push((request, pause))
    for line in reply.lines() { expected.push(line) }
  }

  parts.push((new_list()[..cut], pauses[1]))
  parts.push((new_list()[cut..], :no_pause))
  expected.push("OK 2")

  with_teams(() => {
    // A minute after it starts, the store has work of its own, which a slow disk drags out.
    move_clock(45s)
    wait_until(-10s)
    if is_rivals_turn_saved { expect ask("ann", "one") == "GO" }
    wait_until(-2.8s)
    set_disk_fault(:slow(sync.length))
    if not is_rivals_turn_saved { _ = write_bytes("ann", put, 10ms) }
    replies = send_parts("bob", parts)
    expect replies.size == expected.size
    for i, reply in replies { expect reply.starts_with(expected[i]) }

    // Bob has left the queue, whether or not the disk had him in it when he spoke.
    set_disk_fault(:ok)
    expect ask("cy", "one") == "WAIT 1"
    expect send_until("ann", "one", "OK").last() == "OK"
    expect receive("cy") == "GO"
  })
}

test "a PUT behind a queued PUT goes to the back, and the team keeps the credit for its wait" {
  with_teams(() => {
    wait_until(each(-30s, 59s))
    expect ask("ann", "one") == "GO"
    expect ask("bob", "one") == "WAIT 1"
    expect ask("cy", "one") == "WAIT 2"
    wait(3s)
    set_disk_fault(:slow(each(Sync.all).length))
    expect ask("bob", "one").starts_with("ERR replaced")
    wait(10s)
    set_disk_fault(:ok)
    wait(4s)
    for team in ["ann", "cy", "bob"] {
      if team != "ann" { expect receive(team) == "GO" }
      expect send_bytes(team, "one") == "OK"
    }
  })
}

test "a list that arrives while its PUT's turn is still being saved isn't taken for the piece" {
  with_teams(() => {
    expect ask("ann", "one") == "GO"
    expect ask("bob", "one") == "WAIT 1"
    expect ask("cy", "one") == "WAIT 2"
    set_disk_fault(:slow(1s))
    close("ann")
    wait(each(0ms, 500ms, 999ms))
    expect send_until("bob", new_list(), "OK 2") == ["ERR replaced", "OK 2"]
    expect receive("cy") == "GO"
  })
}

test "a PUT that another connection replaced doesn't hold up a list" {
  with_teams(() => {
    sign_in(["bob-2"])
    wait_until(-10s)
    expect ask("ann", "one") == "GO"
    expect ask("bob", "one") == "WAIT 1"
    wait_until(-4s)
    set_disk_fault(:slow(3s))
    expect ask("bob-2", "one") == "WAIT 1"
    expect send_until("bob", new_list(), "OK 2") == ["ERR replaced", "OK 2"]

    set_disk_fault(:ok)
    expect send_bytes("ann", "one") == "OK"
    expect receive("bob-2") == "GO"
  })
}

test "what follows a PUT that was never queued is the piece" {
  with_teams(() => {
    wait_until(each(-30s, 30s))
    set_disk_fault(:slow(each(1ms, 400ms)))
    expect send_until("bob", "PUT {piece("one")}\none", "OK") == ["GO", "OK"]
  })
}

test "after the deadline, a PUT with a request behind it is replaced, unless it's refused" {
  with_teams(() => {
    wait_until(55s)
    expect ask("ann", "one") == "GO"
    requests = "PUT {piece("one")}\n{new_list()}"
    expect send_until("bob", requests, "ERR late") == ["ERR replaced", "ERR late"]
    wait_until(61s)
    expect send_until("bob", requests, "ERR late") == ["ERR grace_over", "ERR late"]
  })
}

test "a team that hangs up before its PUT is saved leaves no place behind, and nobody is repaid" {
  with_teams(() => {
    expect ask("ann", "one") == "GO"
    set_disk_fault(:slow(8s))
    _ = write_bytes("bob", "PUT {piece("one")}\n{each("", "TIME\n")}", 100ms)
    close("bob")
    set_disk_fault(:ok)
    wait(10s)
    expect ask("cy", "one") == "WAIT 1"
    sign_in(["org"])
    expect send("org", "EXPLAIN ann").contains("repaid 0s")
  })
}

test "a PUT that ends while the store is failing still gives up its place" {
  with_teams(() => {
    expect ask("ann", "one") == "GO"
    expect ask("bob", "one") == "WAIT 1"
    set_disk_fault(:full)
    expect send_bytes("bob", "TI") == "ERR replaced"
    wait(3s)
    set_disk_fault(:ok)
    wait(5s)
    expect ask("cy", "one") == "WAIT 1"
  })
}

test "a PUT that another connection replaces before its turn is saved gets no GO" {
  with_teams(() => {
    sign_in(["bob-2"])
    set_disk_fault(:slow(1s))
    expect tasks.map(["bob", "bob-2"], it => ask(it, "one")).sorted() == ["ERR replaced", "GO"]
  })
}
