// Scenes about registering lists.
import tasks
import server/scenarios { close, power_loss, set_disk_fault, start, wait }
import ./scenes { at, list_of, piece, register, send, send_bytes, sign_in, teams, with_event }

with scenarios

test "each team's entries are numbered, and outlast a power failure" {
  with_event(() => {
    sign_in(["ann", "bob"])
    expect register("ann", ["one", "two"]) == "OK 1"
    expect register("ann", ["three"]) == "OK 2"
    expect register("bob", ["four"]) == "OK 1"

    power_loss()
    start([])
    sign_in(["ann-2"])
    expect send("ann-2", "MISSING 1") == "OK 2\n{piece("one")}\n{piece("two")}"
    expect send("ann-2", "MISSING 3") == "ERR missing"
  })
}

test "after the deadline, only a repeat of the latest list is confirmed" {
  with_event(() => {
    sign_in(["ann"])
    expect register("ann", ["old"]) == "OK 1"
    expect register("ann", ["new"]) == "OK 2"
    at("17:00:00")
    expect register("ann", ["newer"]) == "ERR late"
    expect register("ann", ["old"]) == "ERR late"
    expect register("ann", ["new"]) == "OK 2"
  })
}

test "a slow disk doesn't make a list late" {
  with_event(() => {
    sign_in(teams)
    at("16:59:59")
    set_disk_fault(:slow(2s))
    replies = tasks.map_index(3, i => {
      wait(300ms * i)
      register(teams[i], ["demo"])
    })

    expect replies == ["OK 1", "OK 1", "OK 1"]
  })
}

test "a list that's cut off by a dropped connection isn't registered" {
  with_event(() => {
    sign_in(["ann", "ann-2"])
    expect send_bytes("ann", list_of(["one"])) == ""
    close("ann")
    wait(1s)
    expect send("ann-2", "MISSING 1") == "ERR missing"
  })
}

test "a bad request is refused, and the connection stays open" {
  with_event(() => {
    sign_in(["ann", "org"])
    for line in [
      "REGISTER", "REGISTER demo", "MISSING", "MISSING 0", "MISSING x", "PUT 3:aa", "TIME now",
    ] {
      expect send("ann", line) == "ERR bad"
    }

    for line in ["REPORT all", "EXPLAIN", "EXPLAIN ../ann", "FETCH ann 1", "FETCH ann 1 ../demo"] {
      expect send("org", line) == "ERR bad"
    }

    expect register("org", ["demo"]) == "ERR unknown"
  })
}

test "lists that a team registers at once get different numbers, unless they're the same" {
  with_event(() => {
    connections = ["ann-1", "ann-2"]
    sign_in(connections)
    same = simulate(only: [], () => tasks.map(connections, it => register(it, ["same"])))
    expect same == ["OK 1", "OK 1"]
    different = simulate(only: [], () => tasks.map(connections, it => register(it, [it])))
    expect different.sorted() == ["OK 2", "OK 3"]
  })
}

test "whatever fails, a list is registered whole or not at all, and a confirmed one is kept" {
  with_event(() => {
    sign_in(["ann"])
    reply = simulate(() => register("ann", ["one", "two"]))

    sign_in(["ann-2"])
    missing = send("ann-2", "MISSING 1")
    was_saved = missing == "OK 2\n{piece("one")}\n{piece("two")}"
    expect was_saved or (missing == "ERR missing" and reply != "OK 1")
  })
}
