// Scenes about what organizers are told.
import server/scenarios { checkpoint, move_clock, power_loss, start, wait, write_file }
import ./scenes {
  ask, at, deadline, piece, put, receive, register, send, send_bytes, shorten, sign_in, tokens,
  wait_until, with_entries, with_event,
}

with scenarios

fn report() -> List<Text> { send("org", "REPORT").lines().map(line => copy line) }

test "the report falls back to the latest complete entry, and says why" {
  with_event(["--grace=60s"], () => {
    sign_in(["ann", "bob", "cat", "org"])
    expect register("ann", ["one"]) == "OK 1"
    expect register("ann", ["two"]) == "OK 2"
    expect register("ann", ["two", "three"]) == "OK 3"
    expect register("bob", ["one"]) == "OK 1"
    for contents in ["two", "one"] { expect put("ann", contents) == "OK" }

    expect report() == [
      "OK 3",
      "ann 2 provisional Entry 3 still lacks 1 of 2 pieces, so entry 2 stands as the latest complete one.",
      "bob none provisional Entry 1 still lacks 1 of 1 piece, and there's no complete entry to fall back on.",
      "cat none provisional Nothing was registered before the deadline.",
    ]

    at("17:00:30")
    expect put("bob", "one") == "OK"
    expect register("cat", ["one"]) == "ERR late"
    expect report()[1].starts_with("ann 2 provisional")
    expect report()[2] == "bob 1 final Entry 1 is the latest timely one, and is complete."

    at("17:01:02")
    expect report() == [
      "OK 3",
      "ann 2 final Entry 3 lacked 1 of 2 pieces when grace ended, so entry 2 stands as the latest complete one.",
      "bob 1 final Entry 1 is the latest timely one, and is complete.",
      "cat none final Nothing was registered before the deadline. A list came too late to count.",
    ]
  })
}

test "a team goes back to an older list by registering it again" {
  with_event(() => {
    sign_in(["ann", "org"])
    for i, contents in ["one", "two"] {
      expect register("ann", [contents]) == "OK {i + 1}"
      expect put("ann", contents) == "OK"
    }

    expect register("ann", ["one"]) == "OK 3"
    at("17:00:05")
    expect report()[1] == "ann 3 final Entry 3 is the latest timely one, and is complete."
    expect send("org", "FETCH ann 3 demo") == "OK 3\none"
    expect send("org", "FETCH ann 2 demo") == "OK 3\ntwo"
  })
}

test "after the deadline, a team may finish an earlier entry and then its latest" {
  with_entries(() => {
    sign_in(["org"])
    expect register("ann", ["two"]) == "OK 2"
    at("17:01:00")
    expect put("ann", "one") == "OK"
    expect report()[1]
      == "ann 1 provisional Entry 2 still lacks 1 of 1 piece, so entry 1 stands as the latest complete one."
    expect put("ann", "two") == "OK"
    expect report()[1] == "ann 2 final Entry 2 is the latest timely one, and is complete."
  })
}

test "a team and the organizers get the same explanation" {
  with_event(() => {
    sign_in(["ann", "bob", "org"])
    for team in ["ann", "bob"] { expect register(team, ["one", "two"]) == "OK 1" }

    expect register("ann", ["three"]) == "OK 2"
    expect ask("bob", "one") == "GO"
    expect ask("ann", "one") == "WAIT 1"
    wait(20s)
    expect send_bytes("bob", "one") == "OK"
    expect receive("ann") == "GO"
    expect send_bytes("ann", "one") == "OK"
    expect put("ann", "two") == "OK"
    at("17:00:05")
    expect register("ann", ["four"]) == "ERR late"

    explanation = send("org", "EXPLAIN ann")
    expect send("ann", "STATUS") == explanation
    expect shorten(explanation) == """
      OK 7
      ann 1 provisional Entry 2 still lacks 1 of 1 piece, so entry 1 stands as the latest complete one. A list came too late to count.
      deadline 17:00:00
      grace open ends 17:10:20 waited 20s repaid 0s
      entry 1 registered 16:59:00 completed 16:59:21
      entry 2 registered 16:59:00 missing 1 of 1
      late 17:00:05
      file demo 6
      """

    expect send("org", "EXPLAIN dee") == "ERR missing"
    expect send("bob", "EXPLAIN ann") == "ERR unknown"
  })
}

test "a verdict is final within a second of the grace's end, with no request to prompt it" {
  grace = each(60..64) * 1s
  with_event(["--grace={grace}"], () => {
    sign_in(["ann", "org"])
    expect register("ann", ["one"]) == "OK 1"
    wait_until(deadline + grace - 200ms)
    expect report()[1].starts_with("ann none provisional")
    wait_until(deadline + grace + 1.2s)
    expect report()[1].starts_with("ann none final")
  })
}

test "a team that's removed can't sign in but keeps its entry, and one that's added is late" {
  with_event(() => {
    sign_in(["ann"])
    expect register("ann", ["one"]) == "OK 1"
    expect put("ann", "one") == "OK"
    at("17:00:01")
    power_loss()
    start(["TEAMS={tokens(["dee"])}"])

    expect send("ann-2", "TEAM ann-0123456789abcdef") == "ERR denied"
    sign_in(["dee", "org"])
    expect register("dee", ["one"]) == "ERR late"
    expect report()[..2]
      == ["OK 4", "ann 1 final Entry 1 is the latest timely one, and is complete."]
    expect send("org", "FETCH ann 1 demo") == "OK 3\none"
  })
}

test "setting the clock back reopens nothing, even after a restart" {
  with_event(["--grace=60s"], () => {
    sign_in(["ann"])
    expect register("ann", ["one"]) == "OK 1"
    at("17:01:02")
    move_clock(-1h)
    power_loss()
    start([])
    sign_in(["ann-2", "org"])
    expect register("ann-2", ["two"]) == "ERR late"
    expect put("ann-2", "one") == "ERR grace_over"
    expect report()[1].starts_with("ann none final")
  })
}

test "organizers can fetch the files of a complete entry, and teams can't" {
  with_event(() => {
    sign_in(["ann", "org"])
    list = "demo.txt {piece("ha")} {piece("ha")} {piece("!")} notes {piece("read me")}"
    expect send("ann", "REGISTER {list}") == "OK 1"
    for contents in ["!", "ha"] { expect put("ann", contents) == "OK" }

    expect send("org", "FETCH ann 1 demo.txt") == "ERR incomplete"
    expect put("ann", "read me") == "OK"
    expect send("org", "FETCH ann 1 demo.txt") == "OK 5\nhaha!"
    expect send("org", "FETCH ann 1 notes") == "OK 7\nread me"
    for wrong in ["ann 1 other", "ann 2 notes", "bob 1 notes", "dee 1 notes"] {
      expect send("org", "FETCH {wrong}") == "ERR missing"
    }

    expect send("ann", "FETCH ann 1 notes") == "ERR unknown"
  })
}

test "a piece that was damaged on disk isn't sent" {
  with_event(() => {
    sign_in(["ann", "org"])
    expect register("ann", ["good"]) == "OK 1"
    expect put("ann", "good") == "OK"
    write_file("data/pieces/ann/{piece("good").trim_prefix("4:")}", "evil")

    since = checkpoint()
    expect not send("org", "FETCH ann 1 demo").contains("evil")
    expect since.was_logged("is damaged")
  })
}

test "TIME doesn't go back before the deadline when the machine's clock does" {
  with_event(() => {
    sign_in(["ann"])
    at("17:00:05")
    move_clock(-1h)
    expect send("ann", "TIME").starts_with("OK 2027-03-01T17:00:0")
  })
}

test "however the clock is set, TIME is before the deadline exactly when a list is accepted" {
  with_event(() => {
    sign_in(["ann"])
    for step in 0..3 {
      move_clock(each(-2m, 0s, 2m))
      wait(3s)
      ["OK", now, due] = send("ann", "TIME").words().list() else panic("it has two times")
      expect (now < due) == register("ann", ["{step}"]).starts_with("OK")
    }
  })
}
