// Scenes about turns and grace. There's one slot, and grace is 60 seconds.
import tasks
import server/scenarios { close, move_clock, wait, write_bytes }
import ./scenes {
  ask, put, receive, register, send, send_bytes, sign_in, wait_until, with_server,
  without_fractions,
}

with scenarios

const long_piece = "a piece that arrives slowly"

fn with_teams(flags: [Str] = [], scene: fn()) {
  with_server(flags, () => {
    for team in ["ann", "bob", "cy"] {
      sign_in([team])
      expect register(team, ["one", "two", "three", long_piece]) == "OK 1"
    }

    scene()
  })
}

// Sends the first bytes of the long piece, one every ten seconds.
fn trickle(connection: Str, count: Int) {
  for i in 0..count { expect send_bytes(connection, long_piece[i..i + 1]) == "" }
}

test "teams take turns in the order that they asked" {
  with_teams(() => {
    expect ask("ann", "one") == "GO"
    expect ask("cy", "one") == "WAIT 1"
    expect ask("bob", "one") == "WAIT 2"
    expect send_bytes("ann", "one") == "OK"
    expect ask("ann", "two") == "WAIT 2"
    for (team, contents) in [("cy", "one"), ("bob", "one"), ("ann", "two")] {
      expect receive(team) == "GO"
      expect send_bytes(team, contents) == "OK"
    }
  })
}

test "of teams that ask at once, only as many as there are slots may go" {
  with_teams(["--slots=2"], () => {
    answers = simulate(only: [], () => tasks.map(["ann", "bob", "cy"], team => ask(team, "one")))
    expect answers.sorted() == ["GO", "GO", "WAIT 1"]
  })
}

test "grace is extended by just the time spent queued" {
  with_teams(() => {
    wait_until(50s)
    expect ask("ann", long_piece) == "GO"
    expect ask("bob", "one") == "WAIT 1"
    trickle("ann", 4)
    expect put("cy", "one") == "ERR grace_over"

    // Ann asked in time, so her piece counts. Bob has waited 40 seconds, and still has his 10.
    expect send_bytes("ann", long_piece[4..]) == "OK"
    expect put("ann", "one") == "ERR grace_over"
    expect receive("bob") == "GO"
    expect send_bytes("bob", "one") == "OK"
    wait_until(99s)
    expect put("bob", "two") == "OK"
    wait_until(101s)
    expect put("bob", "three") == "ERR grace_over"
  })
}

test "a sender that's silent or too slow loses its turn" {
  with_teams(["--turn=45s"], () => {
    expect ask("ann", long_piece) == "GO"
    expect ask("bob", "one") == "WAIT 1"
    trickle("ann", each(2, 4))
    reply = write_bytes("ann", "", 21s)
    expect reply.bytes() == "ERR turn_over\n" and reply.is_closed()
    expect receive("bob") == "GO"
  })
}

test "a team that disconnects gives up its place or its turn" {
  with_teams(() => {
    expect ask("ann", "one") == "GO"
    expect ask("bob", "one") == "WAIT 1"
    expect ask("cy", "one") == "WAIT 2"
    close("bob")
    close("ann")
    wait(100ms)
    expect receive("cy") == "GO"
  })
}

test "a team that reconnects keeps its place, and never holds two" {
  with_teams(() => {
    sign_in(["ann-2", "bob-2"])
    expect ask("ann", "one") == "GO"
    expect ask("bob", "one") == "WAIT 1"
    expect ask("cy", "one") == "WAIT 2"
    expect ask("bob-2", "two") == "WAIT 1"
    expect receive("bob") == "ERR replaced"

    expect ask("ann-2", "two") == "WAIT 2"
    expect receive("ann") == "ERR turn_over"
    expect receive("bob-2") == "GO"
  })
}

test "a wait or a turn that's longer than the connection's timeouts costs a team nothing" {
  with_teams(["--turn=20m"], () => {
    wait_until(58s)
    expect ask("ann", long_piece) == "GO"
    expect ask("bob", "one") == "WAIT 1"
    for i in 0..long_piece.size - 1 {
      expect write_bytes("ann", long_piece[i..i + 1], 29s).bytes() == ""
    }

    expect send_bytes("ann", long_piece.last_bytes(1)) == "OK"
    expect receive("bob") == "GO"
    expect send_bytes("bob", "one") == "OK"
    expect put("bob", "two") == "OK"
  })
}

test "a queued team is told its position every five seconds" {
  with_teams(() => {
    expect ask("ann", "one") == "GO"
    expect ask("bob", "one") == "WAIT 1"
    expect ask("cy", "one") == "WAIT 2"
    wait(7s)
    close("bob")
    wait(9s)
    expect send_bytes("cy", "") == "WAIT 2\nWAIT 1\nWAIT 1"
  })
}

fn grace_of(team: Str) -> Text { without_fractions(send("org", "EXPLAIN {team}").lines()[3]) }

test "the explanation counts a wait that's still going on, even if the clock is set back" {
  with_teams(() => {
    sign_in(["org"])
    wait_until(50s)
    expect ask("ann", "one") == "GO"
    expect ask("bob", "one") == "WAIT 1"
    wait(20.3s)
    if each(true, false) {
      expect register("cy", ["this saves the time"]) == "ERR late"
      move_clock(-1h)
    }

    expect grace_of("bob") == "grace queued ends 2027-03-01T09:02:20Z waited 20s repaid 0s"
    expect grace_of("ann") == "grace sending ends 2027-03-01T09:02:00Z waited 0s repaid 0s"
    expect grace_of("cy") == "grace closed ends 2027-03-01T09:02:00Z waited 0s repaid 0s"
  })
}
