// Scenes in which organizers extend a team's grace.
import tasks
import server/rules
import server/saved_state
import server/scenarios { kill, set_disk_fault, start, wait }
import ./main
import ./orders { Instruction }
import ./scenes {
  ask, at, deadline, grace_of, list_of, put, receive, reconnect, register, say, send, send_bytes,
  sign_in, tokens, with_entries, with_event,
}
import ./schedule { Capacity, Schedule }
import ./state { database }

with scenarios

test "an extension is given once, to its own team, and only while that has time left" {
  with_entries(() => {
    at("17:05:00")
    for line in ["EXTEND bob 300 laptop died", " EXTEND  bob 0300 laptop \t died "] {
      expect say("org", line) == "OK 1"
    }

    expect grace_of("bob") == "grace open ends 17:15:00 waited 0s repaid 0s"
    expect say("bob", "STATUS").ends_with("\norder 1 17:05:00 org EXTEND bob 300 laptop died")
    expect not say("ann", "STATUS").contains("order")
    at("17:10:00")
    expect say("org", "EXTEND ann 300 asked late") == "ERR grace_over"
    expect say("org", "LOG") == "OK 1\norder 1 17:05:00 org EXTEND bob 300 laptop died"

    reconnect(["bob"])
    at("17:14:59")
    expect put("bob", "one") == "OK"
    report = say("org", "REPORT")
    expect report.count("extra time") == 1
    expect report.lines()[2]
      == "bob 1 final Entry 1 is the latest timely one, and is complete. Organizers gave it extra time."
  })
}

test "EXTEND * reaches a team that's queued or in its last turn, but not one that's closed" {
  with_entries(() => {
    at("17:09:50")
    reconnect(["ann", "bob"])
    at("17:09:55")
    expect ask("ann", "one") == "GO"
    at("17:09:58")
    expect ask("bob", "one") == "WAIT 1"
    at("17:10:10")
    expect say("org", "EXTEND * 60 wifi down") == "OK 1"
    at("17:10:15")
    expect send_bytes("ann", "one") == "OK"
    expect receive("bob") == "GO"

    expect grace_of("ann") == "grace open ends 17:11:00 waited 0s repaid 0s"
    expect grace_of("bob") == "grace sending ends 17:11:17 waited 17s repaid 0s"
    expect grace_of("cat") == "grace closed ends 17:10:00 waited 0s repaid 0s"
    for team in ["ann", "bob"] {
      expect say("org", "EXPLAIN {team}").ends_with("\norder 1 17:10:10 org EXTEND * 60 wifi down")
    }

    expect not say("org", "EXPLAIN cat").contains("order")
    expect not say("org", "REPORT").contains("extra time")
  })
}

test "an explanation ends with the team's own orders, and its first line with the extra time" {
  with_entries(begins: "16:49:00", () => {
    at("17:01:00")
    reconnect(["bob"])
    expect put("bob", "one") == "OK"
    expect register("bob", ["two"]) == "ERR late"
    for i, target in ["bob", "ann", "*"] {
      at("17:0{i + 2}:00")
      expect say("org", "EXTEND {target} 60 why") == "OK {i + 1}"
    }

    expect say("org", "EXPLAIN bob") == say("bob", "STATUS")
    expect say("bob", "STATUS") == """
      OK 8
      bob 1 final Entry 1 is the latest timely one, and is complete. A list came too late to count. Organizers gave it extra time.
      deadline 17:00:00
      grace open ends 17:12:00 waited 0s repaid 0s
      entry 1 registered 16:49:00 completed 17:01:00
      late 17:01:00
      file demo 3
      order 1 17:02:00 org EXTEND bob 60 why
      order 3 17:04:00 org EXTEND * 60 why
      """
  })
}

test "a team that's added later neither gets nor sees an earlier extension" {
  with_entries(() => {
    expect say("org", "EXTEND * 60 wifi down") == "OK 1"
    kill()
    start(["TEAMS={tokens(["dan"])}"])
    expect say("org", "EXTEND * 60 wifi down") == "OK 1"
    expect say("dan", "STATUS").ends_with("grace open ends 17:10:00 waited 0s repaid 0s")
  })
}

test "a team that's removed is still extended, and still pending" {
  with_event(begins: "16:49:00", () => {
    expect say("bob", list_of(["one"])) == "OK 1"
    at("16:50:00")
    kill()
    start(["TEAMS={tokens(["ann", "cat"])}"])
    expect send("bob", "TEAM bob-0123456789abcdef") == "ERR denied"
    expect say("org", "EXTEND bob 60 laptop died") == "OK 1"
    expect say("org", "EXTEND * 60 wifi down") == "OK 2"
    expect say("org", "PENDING") == "OK 1\nbob open entry 1 pieces 1 bytes 3 ends 17:12:00"
  })
}

test "an extension outlasts a restart, after which any organizer's repeat changes nothing" {
  with_entries(() => {
    at("17:05:00")
    expect say("org", "EXTEND bob 300 laptop died") == "OK 1"
    at("17:14:30")
    kill()
    at("17:20:00")
    start([])
    expect say("pat", "EXTEND bob 300 laptop died") == "OK 1"
    expect grace_of("bob") == "grace open ends 17:21:00 waited 0s repaid 360s"
    for team in ["ann", "cat"] { expect grace_of(team).starts_with("grace closed") }

    at("17:20:10")
    expect say("org", "EXTEND bob 300 laptop died again") == "OK 2"
    expect grace_of("bob") == "grace open ends 17:26:00 waited 0s repaid 360s"
    at("17:26:00")
    expect say("org", "EXTEND * 60 anyone") == "ERR grace_over"
    expect say("org", "EXTEND bob 300 laptop died") == "OK 1"
    expect say("org", "LOG") == """
      OK 2
      order 1 17:05:00 org EXTEND bob 300 laptop died
      order 2 17:20:10 org EXTEND bob 300 laptop died again
      """
  })
}

test "an extension that's malformed, out of range or from a team is refused" {
  with_entries(begins: "16:49:00", () => {
    at("16:50:00")
    for rest in [
      "",
      "bob",
      "bob 60",
      "bob 0 x",
      "bob 86401 x",
      "bob -1 x",
      "bob +1 x",
      "bob 1.5 x",
      "bob 5m x",
      "bob {"9".repeat(30)} x",
      "Bob 60 x",
      "dan 0 x",
      "bob 60 {"x".repeat(201)}",
      "bob 60 café",
    ] {
      expect say("org", "EXTEND {rest}") == "ERR bad"
    }

    sign_in(["org"])
    for byte in [u8(0), 0x1b, 0x7f, 0xe9] {
      expect send_bytes("org", concat(["EXTEND bob 60 x", [byte], "\n"])) == "ERR bad"
    }

    expect say("org", "LOG all") == "ERR bad"
    expect say("org", "EXTEND dan 60 x") == "ERR missing"
    for line in ["EXTEND bob 60 x", "LOG"] { expect say("bob", line) == "ERR unknown" }

    expect say("org", "LOG") == "OK 0"
    expect grace_of("bob") == "grace open ends 17:10:00 waited 0s repaid 0s"
    expect say("org", "EXTEND bob 86400 {"~".repeat(200)}") == "OK 1"
  })
}

test "extensions that are sent at once add up, unless they're the same" {
  with_entries(() => {
    connections = ["org-1", "org-2"]
    sign_in(connections)
    same = simulate(only: [], () => tasks.map(connections, it => send(it, "EXTEND bob 60 same")))
    expect same == ["OK 1", "OK 1"]
    others = simulate(only: [], () => tasks.map(connections, it => send(it, "EXTEND * 60 {it}")))
    expect others.sorted() == ["OK 2", "OK 3"]
    expect grace_of("bob").contains("ends 17:13:00")
  })
}

test "whatever fails, a confirmed extension is kept, and one that's sent again counts once" {
  with_entries(begins: "16:49:00", () => {
    sign_in(["org"])
    reply = simulate(() => send("org", "EXTEND bob 300 laptop died"))
    expect reply != "OK 1" or say("org", "LOG").starts_with("OK 1")
    expect say("org", "EXTEND bob 300 laptop died") == "OK 1"
    expect grace_of("bob") == "grace open ends 17:15:00 waited 0s repaid 0s"
  })
}

test "while the disk is full, only a repeat is confirmed" {
  with_entries(() => {
    expect say("org", "EXTEND bob 300 laptop died") == "OK 1"
    wait(1s)
    set_disk_fault(:full)
    expect say("org", "EXTEND bob 300 another") == "ERR down"
    expect say("org", "EXTEND bob 300 laptop died") == "OK 1"
    expect grace_of("bob") == "grace open ends 17:15:00 waited 0s repaid 0s"
  })
}

// ## Units

test "an extension whose reason begins with a unit of time is refused" {
  with_entries(begins: "16:49:00", () => {
    at("16:50:00")
    for rest in ["bob 10 minutes for wifi", "* 1 Hour, wifi down", "bob 5 min.", "* 1 day storm"] {
      expect say("org", "EXTEND {rest}") == "ERR bad"
    }

    expect say("org", "LOG") == "OK 0"
    for i, line in [
      "EXTEND bob 600 seconds for wifi",
      "EXTEND bob 60 wifi down 10 minutes",
      "EXTEND bob 60 h264 export failed",
      "POSTPONE 2027-03-01T17:01:00Z hour lost",
    ] {
      expect say("org", line) == "OK {i + 1}"
    }

    expect grace_of("bob") == "grace open ends 17:23:00 waited 0s repaid 0s"
  })
}

// Returns the word with capitals where `capitals` has its bits.
fn recase(word: Str, capitals: u8) -> Text {
  List
    .filled_by(word.size, i => {
      if (capitals >> i) & 1 == 1 { word[i..i + 1].upper_ascii() } else { copy word[i..i + 1] }
    })
    .join("")
}

table Mark  | text: Str {
  dot       | "."
  comma     | ","
  colon     | ":"
  semicolon | ";"
}

type Marks = List<Mark> where it.size <= 3
type Unit = Int where 0 <= it < 13

test "a unit is refused however it's written, and no other reason is" (
  unit: Unit,
  capitals: u8,
  marks: Marks,
  has_more: Bool,
) {
  units = "m min mins minute minutes h hr hrs hour hours d day days".words().list()
  word = recase(units[unit], capitals)
  tail = marks.map(mark => mark.text).join("") + (if has_more { " of wifi" } else { "" })
  with_entries(() => {
    // It's the form that's wrong, so the team doesn't matter.
    for target in ["bob", "*", "nobody"] {
      expect say("org", "EXTEND {target} 10 \t{word}{tail}") == "ERR bad"
    }

    others = ["{word}x", "x{word}", ".{word}", "{word}!", "{word}.x", "for {word}", "s", "weeks"]
    for i, other in others {
      expect say("org", "EXTEND bob 1 {other}{tail}") == "OK {i + 1}"
    }

    expect say("org", "POSTPONE 2027-03-01T17:01:00Z {word}{tail}") == "OK 9"
    expect grace_of("bob") == "grace open ends 17:11:08 waited 0s repaid 0s"
  })
}

// Records an order as a version that allowed units would have.
fn record_older_order() {
  with saved_state.Store = database.open_in("data", saved_state.Options {}) {
    database.upkeep().run(() => {
      state.start(Schedule { deadline, grace: 10m }, Capacity { slots: 1, turn: 2m }, ["bob"])
      order = Instruction { action: :extend(:team("bob"), 10), reason: "minutes for wifi" }
      _ = database.change(rules.no_caller(), (state, _) => state.give_order("org", order))
    })
  }
}

fn run_after_older_version() -> u8 {
  record_older_order() catch _ { panic("the order is valid") }
  main.main()
}

test "an order with a unit that's already on the record stays, and its repeat is confirmed" {
  settings: List<Str> = [
    "TEAMS=bob:bob-0123456789abcdef",
    "ORGANIZERS=org:org-0123456789abcdef",
    "--listen=127.0.0.1:8090",
    "--deadline=2027-03-01T17:00:00Z",
  ]
  scenarios.run(run_after_older_version, settings: settings, () => {
    expect say("org", "EXTEND bob 10 minutes for wifi") == "OK 1"
    expect say("org", "EXTEND bob 20 minutes for wifi") == "ERR bad"
    expect say("org", "LOG") == "OK 1\norder 1 09:00:00 org EXTEND bob 10 minutes for wifi"
    expect grace_of("bob") == "grace open ends 17:10:10 waited 0s repaid 0s"
  })
}
