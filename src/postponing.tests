// Scenes in which organizers move the deadline.
import server/scenarios { close, kill, run_command, send_sigterm, start }
import ./evening { at, full, grace_of, say, teams, with_entries }
import ./scenes { ask, piece, put, send, sign_in }

with scenarios

fn postpone(clock: Str, reason: Str = "wifi down") -> Text { "POSTPONE {full(clock)} {reason}" }

fn new_list(contents: Str = "two") -> Text { "REGISTER demo {piece(contents)}" }

// Bob waits 20 seconds, ann gets a minute, and the deadline moves to 17:30.
fn give_two_orders() {
  sign_in(["ann", "bob"])
  at("16:50:00")
  expect ask("ann", "one") == "GO"
  at("16:50:01")
  expect ask("bob", "one") == "WAIT 1"
  at("16:50:21.1")
  for team in ["bob", "ann"] { close(team) }

  at("16:58:00")
  expect say("org", "EXTEND ann 60 slow laptop") == "OK 1"
  at("16:59:00")
  expect say("org", postpone("17:30:00")) == "OK 2"
}

fn expect_both_orders_hold() {
  expect say("ann", "TIME").ends_with(" 17:30:00")
  expect say("ann", "STATUS").lines()[2] == "deadline 17:30:00"
  expect teams.map(team => grace_of(team)) == [
    "grace open ends 17:41:00 waited 0s repaid 0s",
    "grace open ends 17:40:20 waited 20s repaid 0s",
    "grace open ends 17:40:00 waited 0s repaid 0s",
  ]

  expect say("org", "LOG") == """
    OK 2
    order 1 16:58:00 org EXTEND ann 60 slow laptop
    order 2 16:59:00 org POSTPONE 17:30:00 wifi down
    """
}

test "a postponement moves every grace, and all rules go by the new deadline" {
  with_entries(() => {
    give_two_orders()
    expect_both_orders_hold()
    at("17:15:00")
    sign_in(["cat"])
    expect put("cat", "one") == "OK"
    expect say("org", "REPORT").lines()[3]
      == "cat 1 provisional Entry 1 is the latest timely one, and is complete."

    at("17:29:59")
    expect say("cat", new_list()) == "OK 2"
    at("17:30:00")
    for clock in ["18:00:00", "16:00:00"] {
      expect say("org", postpone(clock, "again")) == "ERR late"
    }

    expect say("org", postpone("17:30:00")) == "OK 2"
    expect say("org", "POSTPONE 2027-03-01T18:30:00.000+01:00 wifi down") == "OK 2"
    expect say("bob", new_list()) == "ERR late"
    expect_both_orders_hold()
  })
}

test "a restart accepts any deadline that the event has had, and keeps the latest" {
  with_entries(() => {
    give_two_orders()
    at("16:59:30")
    kill()
    at("17:20:00")
    tokens = (teams + ["dan"]).map(team => "{team}:{team}-0123456789abcdef").join(",")
    start(["TEAMS={tokens}"] + flags_for(each("17:00:00", "17:30:00")))
    expect_both_orders_hold()
    expect say("dan", "STATUS").lines()[2..] == [
      "deadline 17:30:00",
      "grace open ends 17:40:00 waited 0s repaid 0s",
      "order 2 16:59:00 org POSTPONE 17:30:00 wifi down",
    ]

    expect say("org", postpone("18:00:00")) == "OK 3"
    send_sigterm()
    expect run_command(flags_for("17:45:00").join(" ")).exit_code == 2
    start(flags_for("17:30:00"))
    expect grace_of("dan") == "grace open ends 18:10:00 waited 0s repaid 0s"
  })
}

fn flags_for(deadline: Str) -> List<Text> {
  ["--listen=127.0.0.1:8090", "--deadline={full(deadline)}"]
}

test "a postponement that's malformed, out of range or from a team is refused" {
  with_entries(() => {
    at("16:50:00")
    for line in [
      "POSTPONE",
      "POSTPONE 17:30:00 x",
      "POSTPONE 2027-03-02T17:00:01Z x",
      postpone("17:00:00"),
      postpone("16:55:00"),
      postpone("17:30:00", ""),
      postpone("17:30:00", "x".repeat(201)),
    ] {
      expect say("org", line) == "ERR bad"
    }

    expect say("bob", postpone("17:30:00")) == "ERR unknown"
    expect say("org", "LOG") == "OK 0"
    expect say("org", "POSTPONE 2027-03-02T17:00:00Z x") == "OK 1"
    expect say("org", "POSTPONE 2027-03-03T17:00:00Z x") == "OK 2"
  })
}

test "whatever fails, a confirmed postponement is kept, and one that's sent again counts once" {
  with_entries(() => {
    sign_in(["org"])
    reply = simulate(() => send("org", postpone("17:30:00")))
    expect reply != "OK 1" or say("ann", "TIME").ends_with(" 17:30:00")
    expect say("org", postpone("17:30:00")) == "OK 1"
    expect grace_of("bob") == "grace open ends 17:40:00 waited 0s repaid 0s"
  })
}
