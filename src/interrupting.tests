// Scenes in which something arrives behind a PUT.
import tasks
import server/scenarios { close, set_disk_fault, wait, write_bytes, write_bytes_until }
import ./scenes {
  ask, at, grace_of, list_of, piece, receive, send, send_bytes, sign_in, with_entries,
  without_reminders,
}

with scenarios

const final_list = "{list_of(["final"])}\n"

// Sends the bytes, and returns the lines that arrive up to `last`.
fn send_until(connection: Str, bytes: [u8], last: Str) -> List<Text> {
  reply = write_bytes_until(connection, bytes, 20s, it => it.bytes().ends_with("{last}\n"))
  without_reminders(reply.bytes())
}

test "a list that's sent behind a queued PUT ends it, and counts" {
  with_entries(() => {
    at("16:59:49.8")
    expect ask("ann", "one") == "GO"
    at("16:59:50")
    expect ask("bob", "one") == "WAIT 1"
    at("16:59:53.1")
    expect send_bytes("bob", final_list) == "ERR replaced\nOK 2"
    expect grace_of("bob") == "grace open ends 17:10:03 waited 3s repaid 0s"

    expect send_bytes("ann", "one") == "OK"
    expect send_bytes("bob", "") == ""
  })
}

test "ending a PUT on a slow disk doesn't make the list behind it late" {
  with_entries(() => {
    at("16:59:40")
    expect ask("ann", "one") == "GO"
    expect ask("bob", "one") == "WAIT 1"
    at("16:59:55")
    set_disk_fault(:slow(3s))
    at("16:59:59")
    expect send_until("bob", final_list, "OK 2") == ["ERR replaced", "OK 2"]
    expect send("bob", "STATUS").contains("entry 2 registered 2027-03-01T16:59:59")
  })
}

test "half a line ends a queued PUT, and begins the next request" {
  with_entries(() => {
    expect ask("ann", "one") == "GO"
    expect ask("bob", "one") == "WAIT 1"
    expect ask("cat", "one") == "WAIT 2"
    expect send_bytes("bob", final_list[..40]) == "ERR replaced"
    expect send_bytes("ann", "one") == "OK"
    expect receive("cat") == "GO"
    expect send_bytes("bob", final_list[40..]) == "OK 2"
  })
}

table Sync  | length: Duration {
  quick     | 1ms
  slow      | 400ms
  very_slow | 3s
}

table Pause | length: Duration {
  no_pause  | 0s
  short     | 10ms
  long      | 500ms
}

type Chatter = time | status | missing | put
type Chatters = List<(Chatter, Pause)> where it.size <= 3
type Cut = Int where 0 <= it <= 80

// Sends each part and then pauses, without waiting for replies. Returns all of those that come.
fn send_parts(connection: Str, parts: [(Text, Pause)]) -> List<Text> {
  var unsent = "", replies = List<u8>()
  for (part, pause) in parts {
    unsent.add(part)
    if pause is :no_pause { continue }
    (reply, _) = tasks.all(() => write_bytes(connection, unsent, 1ms), () => wait(pause.length))
    replies.extend(reply.bytes())
    unsent.clear()
  }

  replies.extend(write_bytes(connection, unsent, 1ms).bytes())
  wait(12s)
  replies.extend(write_bytes(connection, "", 1ms).bytes())
  without_reminders(replies)
}

test "whatever is sent behind a queued PUT is answered, and is timely if it arrived in time" (
  sync: Sync,
  is_rivals_turn_saved: Bool,
  pauses: [Pause; 2],
  chatters: Chatters,
  cut: Cut,
) {
  put = "PUT {piece("one")}\n"
  var parts: List<(Text, Pause)> = [(put, pauses[0])]
  var expected: List<Text> = ["ERR replaced"]
  for (chatter, pause) in chatters {
    (request, reply) = match chatter {
      :time => ("TIME\n", "OK 2027-03-01T16:59:5")
      :status => ("STATUS\n", "OK 4\nbob none\ndeadline\ngrace open\nentry 1")
      :missing => ("MISSING 1\n", "OK 1\n3:")
      :put => (put[..], "ERR replaced")
    }

    parts.push((request, pause))
    for line in reply.lines() { expected.push(line) }
  }

  parts.push((final_list[..cut], pauses[1]))
  parts.push((final_list[cut..], :no_pause))
  expected.push("OK 2")

  with_entries(begins: "16:59:45", () => {
    at("16:59:50")
    if is_rivals_turn_saved { expect ask("ann", "one") == "GO" }
    at("16:59:57.2")
    set_disk_fault(:slow(sync.length))
    if not is_rivals_turn_saved { _ = write_bytes("ann", put, 10ms) }
    replies = send_parts("bob", parts)
    expect replies.size == expected.size
    for i, reply in replies { expect reply.starts_with(expected[i]) }

    // Bob has left the queue, whether or not the disk had him in it when he spoke.
    set_disk_fault(:ok)
    expect ask("cat", "one") == "WAIT 1"
    expect send_until("ann", "one", "OK").last() == "OK"
    expect receive("cat") == "GO"
  })
}

test "a PUT behind a queued PUT goes to the back, and the team keeps the credit for its wait" {
  with_entries(["--grace=60s"], () => {
    at(each("16:59:30", "17:00:59"))
    expect ask("ann", "one") == "GO"
    expect ask("bob", "one") == "WAIT 1"
    expect ask("cat", "one") == "WAIT 2"
    wait(3s)
    set_disk_fault(:slow(each(Sync.all).length))
    expect ask("bob", "one").starts_with("ERR replaced")
    wait(10s)
    set_disk_fault(:ok)
    wait(4s)
    for team in ["ann", "cat", "bob"] {
      if team != "ann" { expect receive(team) == "GO" }
      expect send_bytes(team, "one") == "OK"
    }
  })
}

test "a list that arrives while its PUT's turn is still being saved isn't taken for the piece" {
  with_entries(() => {
    expect ask("ann", "one") == "GO"
    expect ask("bob", "one") == "WAIT 1"
    expect ask("cat", "one") == "WAIT 2"
    set_disk_fault(:slow(1s))
    close("ann")
    wait(each(0ms, 500ms, 999ms))
    expect send_until("bob", final_list, "OK 2") == ["ERR replaced", "OK 2"]
    expect receive("cat") == "GO"
  })
}

test "a PUT that another connection replaced doesn't hold up a list" {
  with_entries(() => {
    sign_in(["bob-2"])
    at("16:59:50")
    expect ask("ann", "one") == "GO"
    expect ask("bob", "one") == "WAIT 1"
    at("16:59:56")
    set_disk_fault(:slow(3s))
    expect ask("bob-2", "one") == "WAIT 1"
    expect send_until("bob", final_list, "OK 2") == ["ERR replaced", "OK 2"]

    set_disk_fault(:ok)
    expect send_bytes("ann", "one") == "OK"
    expect receive("bob-2") == "GO"
  })
}

test "what follows a PUT that was never queued is the piece" {
  with_entries(() => {
    at(each("16:59:30", "17:00:30"))
    set_disk_fault(:slow(each(1ms, 400ms)))
    expect send_until("bob", "PUT {piece("one")}\none", "OK") == ["GO", "OK"]
  })
}

test "after the deadline, a PUT with a request behind it is replaced, unless it's refused" {
  with_entries(["--grace=60s"], () => {
    at("17:00:55")
    expect ask("ann", "one") == "GO"
    requests = "PUT {piece("one")}\n{final_list}"
    expect send_until("bob", requests, "ERR late") == ["ERR replaced", "ERR late"]
    at("17:01:01")
    expect send_until("bob", requests, "ERR late") == ["ERR grace_over", "ERR late"]
  })
}

test "a team that hangs up before its PUT is saved leaves no place behind, and nobody is repaid" {
  with_entries(() => {
    expect ask("ann", "one") == "GO"
    set_disk_fault(:slow(8s))
    _ = write_bytes("bob", "PUT {piece("one")}\n{each("", "TIME\n")}", 100ms)
    close("bob")
    set_disk_fault(:ok)
    wait(10s)
    expect ask("cat", "one") == "WAIT 1"
    sign_in(["org"])
    expect send("org", "EXPLAIN ann").contains("repaid 0s")
  })
}

test "a PUT that ends while the store is failing still gives up its place" {
  with_entries(() => {
    expect ask("ann", "one") == "GO"
    expect ask("bob", "one") == "WAIT 1"
    set_disk_fault(:full)
    expect send_bytes("bob", "TI") == "ERR replaced"
    wait(3s)
    set_disk_fault(:ok)
    wait(5s)
    expect ask("cat", "one") == "WAIT 1"
  })
}

test "a PUT that another connection replaces before its turn is saved gets no GO" {
  with_entries(() => {
    sign_in(["bob-2"])
    set_disk_fault(:slow(1s))
    expect tasks.map(["bob", "bob-2"], it => ask(it, "one")).sorted() == ["ERR replaced", "GO"]
  })
}
