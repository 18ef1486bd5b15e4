// Scenes in which organizers change how many teams may send at once.
import tasks
import server/scenarios {
  close, kill, send_sigterm, set_disk_fault, start, wait, write_bytes, write_bytes_until,
}
import ./scenes {
  arrived, ask, at, grace_of, list_of, piece, reconnect, register, say, send, send_bytes, sign_in,
  teams, with_entries,
}

with scenarios

const roster: List<Text> = ["ann", "bob", "cat", "dan"]

test "the number of slots starts at --slots, however large that is" {
  slots = each(1, 5_000)
  with_entries(["--slots={slots}"], () => { expect say("org", "SLOTS") == "OK {slots}" })
}

test "a SLOTS that's malformed, out of range or from a team is refused" {
  with_entries(["--slots=2"], () => {
    for rest in ["0", "-1", "1001", "1.5", "many", "3 wifi is back", "+3", "9".repeat(30)] {
      expect say("org", "SLOTS {rest}") == "ERR bad"
    }

    sign_in(["org"])
    expect send_bytes("org", concat(["SLOTS 3", [0xa0], "\n"])) == "ERR bad"
    expect say("ann", "SLOTS") == "ERR unknown"
    expect say("bob", "SLOTS 3") == "ERR unknown"
    expect say("org", "SLOTS") == "OK 2"
    expect say("org", "SLOTS 1000") == "OK 1000"
  })
}

test "a change of slots can be repeated, and isn't an order" {
  with_entries(begins: "16:49:00", () => {
    at("16:50:00")
    status = say("ann", "STATUS")
    expect say("org", "SLOTS") == "OK 1"
    for line in ["SLOTS 3", "SLOTS 3", "SLOTS"] { expect say("org", line) == "OK 3" }

    expect say("org", "LOG") == "OK 0"
    expect say("ann", "STATUS") == status
    expect say("org", "EXTEND ann 60 slow laptop") == "OK 1"
  })
}

// Sends a line, and returns what arrives at once.
fn send_briefly(connection: Str, line: Str) -> Text {
  write_bytes(connection, "{line}\n", 100ms).bytes().utf8_lossy().trim_end()
}

// At 17:01:00 each team asks for a turn, and the first `slots` of them get one.
fn with_rush(slots: Int, scene: fn()) {
  with_entries(["--slots={slots}"], roster: roster, () => {
    at("17:00:50")
    sign_in(["org", "org-2"])
    at("17:01:00")
    for i, team in roster {
      expect ask(team, "one") == if i < slots { "GO" } else { "WAIT {i - slots + 1}" }
    }

    scene()
  })
}

test "new slots go at once to the front of the queue, with the credit for the wait" {
  with_rush(1, () => {
    at("17:01:17.5")
    _ = arrived("dan")
    expect send("org", "SLOTS 3") == "OK 3"
    for team in ["bob", "cat"] { expect arrived(team) == "GO" }

    expect grace_of("bob") == "grace sending ends 17:10:17 waited 17s repaid 0s"
    expect send_bytes("dan", "") == "WAIT 1"
    at("17:01:25.5")
    expect send_bytes("ann", "one") == "OK"
    expect arrived("dan") == "GO"
    expect grace_of("dan") == "grace sending ends 17:10:25 waited 25s repaid 0s"
  })
}

test "slots that aren't in use are taken away at once" {
  with_entries(["--slots=4"], () => {
    at("17:01:00")
    sign_in(["org"])
    expect ask("ann", "one") == "GO"
    at("17:01:05")
    expect send_briefly("org", "SLOTS 1") == "OK 1"
    at("17:01:10")
    expect ask("bob", "one") == "WAIT 1"
    at("17:01:20.1")
    expect send_bytes("ann", "one") == "OK"
    expect arrived("bob") == "GO"
    expect grace_of("bob") == "grace sending ends 17:10:10 waited 10s repaid 0s"
  })
}

test "new slots reach a team that asked in time, and reopen none that's closed" {
  with_entries(roster: roster, () => {
    at("17:09:50")
    reconnect(["ann", "bob", "cat"])
    sign_in(["org"])
    at("17:09:55")
    expect ask("ann", "one") == "GO"
    at("17:09:58")
    expect ask("bob", "one") == "WAIT 1"
    at("17:10:10.1")
    expect send("org", "SLOTS 4") == "OK 4"
    expect arrived("bob") == "GO"
    expect grace_of("bob") == "grace sending ends 17:10:12 waited 12s repaid 0s"
    expect ask("cat", "one") == "ERR grace_over"
    at("17:10:15")
    for team in ["ann", "bob"] { expect send_bytes(team, "one") == "OK" }

    verdicts = say("org", "REPORT").lines()[1..].map(line => line.words().list()[..3].join(" "))
    expect verdicts == ["ann 1 final", "bob 1 final", "cat none final", "dan none final"]
  })
}

test "a restart goes by --slots" {
  with_entries(["--slots=2"], begins: "16:49:00", () => {
    at("16:50:00")
    expect say("org", "SLOTS 3") == "OK 3"
    kill()
    at("16:51:00")
    start([])
    expect say("org", "SLOTS") == "OK 2"
    reconnect(["ann", "bob", "cat"])
    expect teams.map(team => ask(team, "one")) == ["GO", "GO", "WAIT 1"]
  })
}

// ## Fewer slots than there are senders

test "a lower number cuts no turn short, and is confirmed once no more teams than that send" {
  with_rush(3, () => {
    expect send_briefly("org", "SLOTS\nSLOTS 1\nSLOTS") == "OK 3"
    for (team, left) in [("bob", 3), ("ann", 2)] {
      expect arrived("org") == "" and say("org", "SLOTS") == "OK {left}"
      expect send_bytes(team, "one") == "OK"
    }

    expect arrived("org") == "OK 1\nOK 1"
    expect arrived("dan") == ""
    at("17:01:20.5")
    expect send_bytes("cat", "one") == "OK"
    expect arrived("dan") == "GO"
    expect grace_of("dan") == "grace sending ends 17:10:20 waited 20s repaid 0s"
  })
}

test "a SLOTS that's waiting gives way to another number, even the one in force" {
  with_rush(3, () => {
    expect send_briefly("org", "SLOTS 2") == ""
    (slots, reply) = each((1, ""), (3, "OK 3"), (4, "OK 4"))
    expect send_briefly("org-2", "SLOTS {slots}") == reply
    expect arrived("org") == "ERR replaced"
    expect send_bytes("ann", "one") == "OK"
    expect arrived("dan") == if slots == 1 { "" } else { "GO" }
    expect send("org", "SLOTS") == "OK {max(slots, 2)}"
  })
}

test "a restart forgets a lower number that was still waiting" {
  with_rush(3, () => {
    expect send_briefly("org", "SLOTS 1") == ""
    kill()
    start([])
    reconnect(["ann", "bob", "cat", "dan"])
    expect roster.map(team => ask(team, "one")) == ["GO", "GO", "GO", "WAIT 1"]
  })
}

test "a lower number comes into force even if its organizer hangs up, and a repeat waits too" {
  with_rush(2, () => {
    expect send_briefly("org", "SLOTS 1") == ""
    close("org")
    wait(5s)
    is_repeated = each(false, true)
    if is_repeated { expect send_briefly("org-2", "SLOTS 1") == "" }
    expect send_bytes("ann", "one") == "OK"
    expect arrived("org-2") == if is_repeated { "OK 1" } else { "" }
    expect arrived("cat") == "" and say("org", "SLOTS") == "OK 1"
  })
}

test "a lower number waits no longer than a turn, even one that outlasts the idle timeout" {
  with_entries(["--slots=2", "--turn=12m"], begins: "16:49:00", () => {
    contents = "x".repeat(100)
    sign_in(["org"])
    for team in ["ann", "bob"] {
      expect register(team, [contents]) == "OK 2"
      expect ask(team, contents) == "GO"
    }

    expect send_briefly("org", "SLOTS 1") == ""
    for _ in 0..35 {
      for team in ["ann", "bob"] { expect send_bytes(team, "x") == "" }
    }

    expect arrived("org") == ""
    wait(22s)
    expect arrived("ann") == "ERR turn_over" and arrived("org") == "OK 1"
  })
}

test "a SLOTS that's waiting doesn't hold up a shutdown" {
  with_rush(2, () => {
    expect send_briefly("org", "SLOTS 1") == ""
    since = scenarios.checkpoint()
    send_sigterm()
    expect since.exit_codes() == [0]
    expect scenarios.checkpoint().at - since.at <= 4_000
  })
}

// ## Races and failures

fn places() -> List<Text> { roster.map(team => copy grace_of(team).words().list()[1]) }

test "when organizers and teams act at once, a confirmed number is in force and is filled" {
  with_rush(3, () => {
    requests: List<(Str, Str)> = [
      ("org", "SLOTS 1\n"),
      ("org-2", "SLOTS 2\n"),
      ("ann", "one"),
      ("bob", "one"),
    ]
    replies = simulate(only: [], () => tasks.map(requests, ((who, bytes)) => {
      write_bytes(who, bytes, 1s).bytes().utf8_lossy()
    }))

    // Dan may have had a turn before either number arrived, so let cat's end too.
    expect replies[2..] == ["OK\n", "OK\n"]
    expect send_bytes("cat", "one") == "OK"
    answers = List.filled_by(2, i => "{replies[i].trim_end()}{arrived(requests[i].0)}")
    in_force = say("org", "SLOTS")
    expect answers.has(in_force)
    for i, answer in answers { expect answer == "OK {i + 1}" or answer == "ERR replaced" }

    expect places() == ["open", "open", "open", "sending"]
  })
}

test "whatever fails, a number that's sent again is in force once it's confirmed" {
  with_entries(begins: "16:49:00", roster: roster, () => {
    sign_in(["org"])
    _ = simulate(() => send("org", "SLOTS 3"))
    expect say("org", "SLOTS 3") == "OK 3"
    reconnect(["ann", "bob", "cat", "dan"])
    expect roster.map(team => ask(team, "one")) == ["GO", "GO", "GO", "WAIT 1"]
  })
}

// ## A list behind a PUT

// Just before the deadline, and on a slow disk, a PUT that's going to be queued has a list behind
// it.
fn expect_list_is_timely(connection: Str) {
  at("16:59:59")
  lines = "PUT {piece("one")}\n{list_of(["two"])}\n"
  reply = write_bytes_until(connection, lines, 20s, it => it.bytes().count(c => c == '\n') >= 2)
  expect reply.bytes() == "ERR replaced\nOK 2\n"
}

test "a list that's behind a PUT isn't made late while a lower number is being saved" {
  with_entries(["--slots=4"], begins: "16:58:00", () => {
    at("16:59:50")
    sign_in(["org"])
    expect ask("ann", "one") == "GO"
    at("16:59:58")
    set_disk_fault(:slow(3s))
    expect send_briefly("org", "SLOTS 1") == ""
    expect_list_is_timely("bob")
  })
}

test "a list that's behind a sender's new PUT isn't made late while a lower number waits" {
  with_entries(["--slots=2"], begins: "16:58:00", () => {
    at("16:59:50")
    sign_in(["bob-2", "org"])
    for team in ["ann", "bob"] { expect ask(team, "one") == "GO" }

    expect send_briefly("org", "SLOTS 1") == ""
    set_disk_fault(:slow(3s))
    expect_list_is_timely("bob-2")
  })
}

test "once a lower number has been overruled or has failed, a PUT finds a free slot again" {
  with_entries(["--slots=2"], () => {
    expect ask("ann", "one") == "GO"
    if each(true, false) {
      for slots in [1, 2] { expect say("org", "SLOTS {slots}") == "OK {slots}" }
    } else {
      set_disk_fault(:full)
      expect say("org", "SLOTS 1") == "ERR down"
      set_disk_fault(:ok)
      wait(5s)
    }

    expect say("org", "SLOTS") == "OK 2"
    expect send_bytes("bob", "PUT {piece("one")}\none") == "GO\nOK"
  })
}
