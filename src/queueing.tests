// Scenes about turns and grace.
import tasks
import server/scenarios { close, move_clock, set_disk_fault, wait, write_bytes }
import ./scenes {
  ask, at, begin_last_turn, grace_of, put, receive, register, say, send_bytes, sign_in,
  with_entries,
}

with scenarios

const long_piece = "a piece that arrives slowly"
const pieces: List<Str> = ["one", "two", "three", long_piece]

// Sends the first bytes of the long piece, one every ten seconds.
fn trickle(connection: Str, count: Int) {
  for i in 0..count { expect send_bytes(connection, long_piece[i..i + 1]) == "" }
}

test "teams take turns in the order that they asked" {
  with_entries(pieces: pieces, () => {
    expect ask("ann", "one") == "GO"
    expect ask("cat", "one") == "WAIT 1"
    expect ask("bob", "one") == "WAIT 2"
    expect send_bytes("ann", "one") == "OK"
    expect ask("ann", "two") == "WAIT 2"
    for (team, contents) in [("cat", "one"), ("bob", "one"), ("ann", "two")] {
      expect receive(team) == "GO"
      expect send_bytes(team, contents) == "OK"
    }
  })
}

test "of teams that ask at once, only as many as there are slots may go" {
  with_entries(["--slots=2"], () => {
    answers = simulate(only: [], () => tasks.map(["ann", "bob", "cat"], team => ask(team, "one")))
    expect answers.sorted() == ["GO", "GO", "WAIT 1"]
  })
}

test "grace is extended by just the time spent queued" {
  with_entries(["--grace=60s"], pieces: pieces, () => {
    at("17:00:50")
    expect ask("ann", long_piece) == "GO"
    expect ask("bob", "one") == "WAIT 1"
    trickle("ann", 4)
    expect put("cat", "one") == "ERR grace_over"

    // Ann asked in time, so her piece counts. Bob has waited 40 seconds, and still has his 10.
    expect send_bytes("ann", long_piece[4..]) == "OK"
    expect put("ann", "one") == "ERR grace_over"
    expect receive("bob") == "GO"
    expect send_bytes("bob", "one") == "OK"
    at("17:01:39")
    expect put("bob", "two") == "OK"
    at("17:01:41")
    expect put("bob", "three") == "ERR grace_over"
  })
}

test "with no grace, only the teams that asked before the deadline may finish" {
  with_entries(["--grace=0s"], () => {
    at("16:59:58")
    expect ["ann", "bob"].map(team => ask(team, "one")) == ["GO", "WAIT 1"]
    at("17:00:01")
    expect ask("cat", "one") == "ERR grace_over"
    at("17:00:03")
    expect send_bytes("ann", "one") == "OK"
    expect receive("bob") == "GO"
    expect send_bytes("bob", "one") == "OK"
    verdicts = say("org", "REPORT").lines()[1..].map(line => line.words().list()[..3].join(" "))
    expect verdicts == ["ann 1 final", "bob 1 final", "cat none final"]
  })
}

test "a sender that's silent or too slow loses its turn" {
  with_entries(["--turn=45s"], pieces: pieces, () => {
    expect ask("ann", long_piece) == "GO"
    expect ask("bob", "one") == "WAIT 1"
    trickle("ann", each(2, 4))
    reply = write_bytes("ann", "", 21s)
    expect reply.bytes() == "ERR turn_over\n" and reply.is_closed()
    expect receive("bob") == "GO"
  })
}

test "a team that disconnects gives up its place or its turn" {
  with_entries(() => {
    expect ask("ann", "one") == "GO"
    expect ask("bob", "one") == "WAIT 1"
    expect ask("cat", "one") == "WAIT 2"
    close("bob")
    close("ann")
    wait(100ms)
    expect receive("cat") == "GO"
  })
}

test "a team that reconnects keeps its place, and never holds two" {
  with_entries(pieces: pieces, () => {
    sign_in(["ann-2", "bob-2"])
    expect ask("ann", "one") == "GO"
    expect ask("bob", "one") == "WAIT 1"
    expect ask("cat", "one") == "WAIT 2"
    expect ask("bob-2", "two") == "WAIT 1"
    expect receive("bob") == "ERR replaced"

    expect ask("ann-2", "two") == "WAIT 2"
    expect receive("ann") == "ERR turn_over"
    expect receive("bob-2") == "GO"
  })
}

test "a wait or a turn that's longer than the connection's timeouts costs a team nothing" {
  with_entries(["--grace=60s", "--turn=20m"], pieces: pieces, () => {
    at("17:00:58")
    expect ask("ann", long_piece) == "GO"
    expect ask("bob", "one") == "WAIT 1"
    for i in 0..long_piece.size - 1 {
      expect write_bytes("ann", long_piece[i..i + 1], 29s).bytes() == ""
    }

    expect send_bytes("ann", long_piece.last_bytes(1)) == "OK"
    expect receive("bob") == "GO"
    expect send_bytes("bob", "one") == "OK"
    expect put("bob", "two") == "OK"
  })
}

test "a queued team is told its position every five seconds" {
  with_entries(() => {
    expect ask("ann", "one") == "GO"
    expect ask("bob", "one") == "WAIT 1"
    expect ask("cat", "one") == "WAIT 2"
    wait(7s)
    close("bob")
    wait(9s)
    expect send_bytes("cat", "") == "WAIT 2\nWAIT 1\nWAIT 1"
  })
}

test "the explanation counts a wait that's still going on, even if the clock is set back" {
  with_entries(["--grace=60s"], () => {
    at("17:00:50")
    expect ask("ann", "one") == "GO"
    expect ask("bob", "one") == "WAIT 1"
    wait(20.3s)
    if each(true, false) {
      expect register("cat", ["this saves the time"]) == "ERR late"
      move_clock(-1h)
    }

    expect grace_of("bob") == "grace queued ends 17:01:20 waited 20s repaid 0s"
    expect grace_of("ann") == "grace sending ends 17:01:00 waited 0s repaid 0s"
    expect grace_of("cat") == "grace closed ends 17:01:00 waited 0s repaid 0s"
  })
}

test "a turn that a team wastes isn't repaid" {
  with_entries(["--grace=60s"], () => {
    begin_last_turn()
    match each(0..3) {
      0 => expect send_bytes("ann", "bad") == "ERR mismatch"
      1 => close("ann")
      else => wait(11s)
    }

    sign_in(["ann-2"])
    expect put("ann-2", "one") == "ERR grace_over"
  })
}

test "a team can't get its turn back by hanging up while its piece is being saved" {
  with_entries(["--grace=60s"], pieces: ["one", "two"], () => {
    begin_last_turn()
    set_disk_fault(:slow(300ms))
    _ = scenarios.write_bytes("ann", "one", 100ms)
    close("ann")
    wait(5s)

    sign_in(["ann-2"])
    expect ask("ann-2", "one") == "OK"
    expect ask("ann-2", "two") == "ERR grace_over"
  })
}
