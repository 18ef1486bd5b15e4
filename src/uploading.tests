// Scenes about which pieces are accepted.
import tasks
import server/scenarios { power_loss, set_disk_fault, start, wait }
import ./scenes { ask, at, piece, put, register, send, send_bytes, sign_in, with_event }

with scenarios

test "after the deadline, only a piece on one of the team's timely lists is accepted" {
  with_event(() => {
    sign_in(["ann", "bob"])
    expect register("ann", ["timely"]) == "OK 1"
    at("17:00:01")
    expect register("ann", ["tardy"]) == "ERR late"
    expect put("ann", "tardy") == "ERR unlisted"
    expect put("bob", "timely") == "ERR unlisted"
    expect send("ann", "PUT {piece("timely").replace("6:", "7:")}") == "ERR unlisted"

    expect ask("ann", "timely") == "GO"
    expect send_bytes("ann", "forged") == "ERR mismatch"
    expect send("ann", "MISSING 1") == "OK 1\n{piece("timely")}"
    expect put("ann", "timely") == "OK"
    expect send("ann", "MISSING 1") == "OK 0"
  })
}

test "a piece is sent once for all of a team's entries, but is no use to another team" {
  with_event(() => {
    sign_in(["ann", "bob"])
    expect register("ann", ["same", "first"]) == "OK 1"
    expect register("ann", ["same", "second", "same"]) == "OK 2"
    expect put("ann", "same") == "OK"
    expect ask("ann", "same") == "OK"
    expect register("ann", ["same"]) == "OK 3"
    expect register("bob", ["same"]) == "OK 1"

    power_loss()
    start([])
    sign_in(["ann-2", "bob-2"])
    expect send("ann-2", "MISSING 1") == "OK 1\n{piece("first")}"
    expect send("ann-2", "MISSING 2") == "OK 1\n{piece("second")}"
    expect send("ann-2", "MISSING 3") == "OK 0"
    expect send("bob-2", "MISSING 1") == "OK 1\n{piece("same")}"
  })
}

test "whatever fails, a confirmed piece is kept, and any other can be sent again" {
  with_event(() => {
    sign_in(["ann"])
    expect register("ann", ["demo"]) == "OK 1"
    reply = simulate(() => put("ann", "demo"))

    sign_in(["ann-2"])
    if reply != "OK" { expect put("ann-2", "demo") == "OK" }
    power_loss()
    start([])
    sign_in(["org"])
    expect send("org", "FETCH ann 1 demo") == "OK 4\ndemo"
  })
}

test "a piece that's sent again while it's being saved counts once" {
  with_event(() => {
    sign_in(["ann", "ann-2"])
    expect register("ann", ["one", "two"]) == "OK 1"
    expect ask("ann", "one") == "GO"
    set_disk_fault(:slow(200ms))
    replies = simulate(
      only: [],
      () => tasks.all(
        () => send_bytes("ann", "one"),
        () => {
          wait(100ms)
          put("ann-2", "one")
        },
      ),
    )
    expect replies == ("OK", "OK")
    expect send("ann", "STATUS").contains("missing 1 of 2")
  })
}
