// Scenes about the list of teams that are running out of time.
import server/scenarios { close, set_disk_fault }
import ./scenes {
  ask, at, grace_of, put, register, say, send, sign_in, teams, with_entries, with_event,
}

with scenarios

test "PENDING shows what each unfinished entry lacks, with the soonest end first" {
  with_event(() => {
    (a, b) = ("a".repeat(1 << 20), "b".repeat(1 << 20))
    at("16:59:00")
    for team in teams { sign_in([team]) }

    expect say("org", "PENDING") == "OK 0"
    expect register("ann", [a, a, b]) == "OK 1"
    for team in ["bob", "cat"] {
      expect register(team, ["c"]) == "OK 1"
      expect put(team, "c") == "OK"
    }

    expect register("bob", [a, "c"]) == "OK 2"
    at("17:01:00")
    expect ask("bob", a) == "GO"
    expect ask("ann", a) == "WAIT 1"
    at("17:01:20.2")
    expect say("org", "PENDING") == """
      OK 2
      bob sending entry 2 pieces 1 bytes 1048576 ends 17:10:00
      ann queued entry 1 pieces 2 bytes 2097152 ends 17:10:20
      """

    for team in ["ann", "bob"] { close(team) }

    at("17:11:00")
    expect say("org", "PENDING") == "OK 0"
  })
}

test "PENDING breaks ties by name, and leaves out a team whose only unfinished entry is a draft" {
  with_entries(() => {
    expect register("bob", ["two"]) == "OK 2"
    expect put("bob", "two") == "OK"
    expect say("org", "PENDING") == """
      OK 2
      ann open entry 1 pieces 1 bytes 3 ends 17:10:00
      cat open entry 1 pieces 1 bytes 3 ends 17:10:00
      """

    expect say("org", "PENDING ann") == "ERR bad"
    expect say("ann", "PENDING") == "ERR unknown"
  })
}

test "PENDING agrees with STATUS about a team that has left the queue, before that's saved" {
  with_entries(begins: "16:49:00", () => {
    expect ask("bob", "one") == "GO"
    at("16:49:10")
    expect ask("ann", "one") == "WAIT 1"
    at("16:49:14")
    set_disk_fault(:slow(3s))
    expect send("ann", "TIME").starts_with("ERR replaced")
    expect say("org", "PENDING").ends_with("ann open entry 1 pieces 1 bytes 3 ends 17:10:04")
    expect grace_of("ann") == "grace open ends 17:10:04 waited 4s repaid 0s"
  })
}
