// Scenes in which organizers move the deadline.
import tasks
import server/scenarios {
  close, kill, run_command, send_sigterm, set_disk_fault, start, write_bytes, write_bytes_until,
}
import ./scenes {
  ask, at, full, grace_of, list_of, piece, put, reconnect, required_flags, say, send, sign_in,
  teams, tokens, with_entries,
}

with scenarios

fn postpone(clock: Str, reason: Str = "wifi down") -> Text { "POSTPONE {full(clock)} {reason}" }

// Bob waits 20 seconds, ann gets a minute, and the deadline moves to 17:30.
fn give_two_orders() {
  at("16:50:00")
  expect ask("ann", "one") == "GO"
  at("16:50:01")
  expect ask("bob", "one") == "WAIT 1"
  at("16:50:21.1")
  for team in ["bob", "ann"] { close(team) }

  at("16:58:00")
  expect say("org", "EXTEND ann 60 slow laptop") == "OK 1"
  at("16:59:00")
  expect say("org", postpone("17:30:00")) == "OK 2"
}

fn expect_both_orders_hold() {
  expect say("ann", "TIME").ends_with(" 17:30:00")
  expect say("ann", "STATUS").lines()[2] == "deadline 17:30:00"
  expect teams.map(team => grace_of(team)) == [
    "grace open ends 17:41:00 waited 0s repaid 0s",
    "grace open ends 17:40:20 waited 20s repaid 0s",
    "grace open ends 17:40:00 waited 0s repaid 0s",
  ]

  expect say("org", "LOG") == """
    OK 2
    order 1 16:58:00 org EXTEND ann 60 slow laptop
    order 2 16:59:00 org POSTPONE 17:30:00 wifi down
    """
}

test "a postponement moves every grace, and all rules go by the new deadline" {
  with_entries(begins: "16:49:00", () => {
    give_two_orders()
    expect_both_orders_hold()
    at("17:15:00")
    reconnect(["cat"])
    expect put("cat", "one") == "OK"
    expect say("org", "REPORT").lines()[3]
      == "cat 1 provisional Entry 1 is the latest timely one, and is complete."

    at("17:29:59")
    expect say("cat", list_of(["two"])) == "OK 2"
    at("17:30:00")
    for clock in ["18:00:00", "16:00:00"] {
      expect say("org", postpone(clock, "again")) == "ERR late"
    }

    expect say("org", postpone("17:30:00")) == "OK 2"
    expect say("org", "POSTPONE 2027-03-01T18:30:00.000+01:00 wifi down") == "OK 2"
    expect say("bob", list_of(["two"])) == "ERR late"
    expect_both_orders_hold()
  })
}

test "a restart accepts any deadline that the event has had, and keeps the latest" {
  with_entries(begins: "16:49:00", () => {
    give_two_orders()
    at("16:59:30")
    kill()
    at("17:20:00")
    start(["TEAMS={tokens(teams + ["dan"])}"] + required_flags(each("17:00:00", "17:30:00")))
    expect_both_orders_hold()
    expect say("dan", "STATUS").lines()[2..] == [
      "deadline 17:30:00",
      "grace open ends 17:40:00 waited 0s repaid 0s",
      "order 2 16:59:00 org POSTPONE 17:30:00 wifi down",
    ]

    expect say("org", postpone("18:00:00")) == "OK 3"
    send_sigterm()
    expect run_command(required_flags("17:45:00").join(" ")).exit_code == 2
    start(required_flags("17:30:00"))
    expect grace_of("dan") == "grace open ends 18:10:00 waited 0s repaid 0s"
  })
}

test "a postponement that's malformed, out of range or from a team is refused" {
  with_entries(begins: "16:49:00", () => {
    at("16:50:00")
    for line in [
      "POSTPONE",
      "POSTPONE 17:30:00 x",
      "POSTPONE 2027-03-02T17:00:01Z x",
      postpone("17:00:00"),
      postpone("16:55:00"),
      postpone("17:30:00", ""),
      postpone("17:30:00", "x".repeat(201)),
    ] {
      expect say("org", line) == "ERR bad"
    }

    expect say("bob", postpone("17:30:00")) == "ERR unknown"
    expect say("org", "LOG") == "OK 0"
    expect say("org", "POSTPONE 2027-03-02T17:00:00Z x") == "OK 1"
    expect say("org", "POSTPONE 2027-03-03T17:00:00Z x") == "OK 2"
  })
}

test "whatever fails, a confirmed postponement is kept, and one that's sent again counts once" {
  with_entries(begins: "16:49:00", () => {
    sign_in(["org"])
    reply = simulate(() => send("org", postpone("17:30:00")))
    expect reply != "OK 1" or say("ann", "TIME").ends_with(" 17:30:00")
    expect say("org", postpone("17:30:00")) == "OK 1"
    expect grace_of("bob") == "grace open ends 17:40:00 waited 0s repaid 0s"
  })
}

// ## On a slow disk

// Signs these connections in, and returns at 16:59:55, from when each sync takes 3 seconds.
fn slow_down(connections: [Str]) {
  at("16:59:50")
  sign_in(connections)
  at("16:59:55")
  set_disk_fault(:slow(3s))
}

// Sends each line on its connection at its time of day, and returns the replies.
fn send_at(requests: [(Str, Str, Text)]) -> List<Text> {
  tasks.map(requests, ((clock, connection, line)) => {
    at(clock)
    copy write_bytes(connection, "{line}\n", 1m).bytes().utf8_lossy().trim_end()
  })
}

test "saving a postponement makes no list late, and no verdict final" {
  with_entries(begins: "16:58:00", () => {
    expect put("cat", "one") == "OK"
    slow_down(["org"])
    (replies, _) = tasks.all(
      () => send_at([
        ("16:59:59", "org", postpone("17:30:00")),
        ("17:00:01", "bob", list_of(["two"])),
      ]),
      () => for _ in 0..100 { expect_nothing_is_settled() },
    )

    expect replies == ["OK 1", "OK 2"]
    at("17:29:59")
    expect_nothing_is_settled()
  })
}

fn expect_nothing_is_settled() {
  report = say("org", "REPORT")
  expect report.count("provisional") == 3 and not report.contains("too late")
}

test "a postponement that's refused leaves the list that waited for it late" {
  with_entries(begins: "16:58:00", () => {
    slow_down(["org"])
    expect send_at([
      ("16:59:58.5", "ann", list_of(["two"])),
      ("16:59:59", "org", "POSTPONE 2027-03-03T17:00:00Z typo"),
      ("17:00:01", "bob", list_of(["two"])),
    ]) == ["OK 2", "ERR bad", "ERR late"]
  })
}

test "what's read while a postponement is being saved is judged by its deadline, however near" {
  with_entries(begins: "16:58:00", () => {
    slow_down(["org", "org-2", "org-3"])
    replies = simulate(only: [], () => send_at([
      ("16:59:59.5", "org", postpone("17:00:00.6")),
      ("17:00:00.2", "ann", list_of(["two"])),
      ("17:00:00.3", "org-2", postpone("17:00:01.2")),
      ("17:00:00.9", "bob", list_of(["two"])),
      ("17:00:01.2", "cat", list_of(["two"])),
      ("17:00:01.2", "org-3", postpone("17:30:00")),
    ]))

    expect replies == ["OK 1", "OK 2", "OK 2", "OK 2", "ERR late", "ERR late"]
  })
}

test "a list that's behind a PUT isn't made late while a postponement is being saved" {
  with_entries(begins: "16:58:00", () => {
    at("16:59:45")
    expect ask("ann", "one") == "GO"
    slow_down(["org"])
    at("16:59:59")
    _ = write_bytes("org", "{postpone("17:00:02")}\n", 1ms)
    at("17:00:01")
    lines = "PUT {piece("one")}\n{list_of(["two"])}\n"
    reply = write_bytes_until("bob", lines, 20s, it => it.bytes().ends_with("OK 2\n"))
    expect reply.bytes() == "ERR replaced\nOK 2\n"
  })
}
