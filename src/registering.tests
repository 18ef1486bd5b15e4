// Scenes about registering lists.
import tasks
import server/scenarios { close, power_loss, set_disk_fault, start, wait, write_bytes }
import ./scenes { at, list_of, piece, register, say, send, send_bytes, sign_in, teams, with_event }

with scenarios

test "each team's entries are numbered, and outlast a power failure" {
  with_event(() => {
    sign_in(["ann", "bob"])
    expect register("ann", ["one", "two"]) == "OK 1"
    expect register("ann", ["three"]) == "OK 2"
    expect register("bob", ["four"]) == "OK 1"

    power_loss()
    start([])
    sign_in(["ann-2"])
    expect send("ann-2", "MISSING 1") == "OK 2\n{piece("one")}\n{piece("two")}"
    expect send("ann-2", "MISSING 3") == "ERR missing"
  })
}

test "after the deadline, only a repeat of the latest list is confirmed" {
  with_event(() => {
    sign_in(["ann"])
    expect register("ann", ["old"]) == "OK 1"
    expect register("ann", ["new"]) == "OK 2"
    at("17:00:00")
    expect register("ann", ["newer"]) == "ERR late"
    expect register("ann", ["old"]) == "ERR late"
    expect register("ann", ["new"]) == "OK 2"
  })
}

test "a slow disk doesn't make a list late" {
  with_event(() => {
    sign_in(teams)
    at("16:59:59")
    set_disk_fault(:slow(2s))
    replies = tasks.map_index(3, i => {
      wait(300ms * i)
      register(teams[i], ["demo"])
    })

    expect replies == ["OK 1", "OK 1", "OK 1"]
  })
}

test "a list that's cut off by a dropped connection isn't registered" {
  with_event(() => {
    sign_in(["ann", "ann-2"])
    expect send_bytes("ann", list_of(["one"])) == ""
    close("ann")
    wait(1s)
    expect send("ann-2", "MISSING 1") == "ERR missing"
  })
}

test "a bad request is refused, and the connection stays open" {
  with_event(() => {
    sign_in(["ann", "org"])
    for line in [
      "REGISTER", "REGISTER demo", "MISSING", "MISSING 0", "MISSING x", "PUT 3:aa", "TIME now",
    ] {
      expect send("ann", line) == "ERR bad"
    }

    for line in ["REPORT all", "EXPLAIN", "EXPLAIN ../ann", "FETCH ann 1", "FETCH ann 1 ../demo"] {
      expect send("org", line) == "ERR bad"
    }

    expect register("org", ["demo"]) == "ERR unknown"
  })
}

test "lists that a team registers at once get different numbers, unless they're the same" {
  with_event(() => {
    connections = ["ann-1", "ann-2"]
    sign_in(connections)
    same = simulate(only: [], () => tasks.map(connections, it => register(it, ["same"])))
    expect same == ["OK 1", "OK 1"]
    different = simulate(only: [], () => tasks.map(connections, it => register(it, [it])))
    expect different.sorted() == ["OK 2", "OK 3"]
  })
}

test "whatever fails, a list is registered whole or not at all, and a confirmed one is kept" {
  with_event(() => {
    sign_in(["ann"])
    reply = simulate(() => register("ann", ["one", "two"]))

    sign_in(["ann-2"])
    missing = send("ann-2", "MISSING 1")
    was_saved = missing == "OK 2\n{piece("one")}\n{piece("two")}"
    expect was_saved or (missing == "ERR missing" and reply != "OK 1")
  })
}

test "a list is the same however its digests and spaces are written, but a command isn't" {
  with_event(begins: "16:50:00", () => {
    sign_in(["ann", "ann-2"])
    expect send("ann", "REGISTER\tdemo {piece("one").upper_ascii()}\r") == "OK 1"
    expect send("ann", "MISSING 1") == "OK 1\n{piece("one")}"
    expect register("ann", ["one"]) == "OK 1"
    for (connection, line) in [("ann", "\n"), ("ann-2", "status\n")] {
      reply = write_bytes(connection, line, 1s)
      expect reply.bytes() == "ERR unknown\n" and reply.is_closed()
    }
  })
}

test "a file name that isn't UTF-8 is taken for an unknown command" {
  with_event(() => {
    sign_in(["ann"])
    expect send("ann", "REGISTER démo {piece("one")}") == "ERR bad"
    reply = write_bytes("ann", concat(["REGISTER d", [0xe9], "mo {piece("one")}\n"]), 1s)
    expect reply.bytes() == "ERR unknown\n" and reply.is_closed()
  })
}

test "the same files in another order aren't a repeat, and only the first late try is noted" {
  (a, b) = ("a {piece("one")}", "b {piece("two")}")
  with_event(begins: "16:50:00", () => {
    expect say("ann", "REGISTER {a} {b}") == "OK 1"
    at("17:01:00")
    expect say("ann", "REGISTER {b} {a}") == "ERR late"
    at("17:03:00")
    expect say("ann", list_of(["three"])) == "ERR late"
    expect say("ann", "REGISTER {a} {b}") == "OK 1"
    expect say("ann", "STATUS").lines().filter(it => it.starts_with("late")) == ["late 17:01:00"]
  })
}
