// A scene about what one team can learn of another's work.
import server/scenarios
import ./scenes { ask, at, piece, put, register, send, send_bytes, sign_in, with_event }

with scenarios

test "a team gets the same replies whatever a rival has listed or sent" {
  with_event(["--grace=60s"], () => {
    sign_in(["ann", "bob"])
    progress = each(0..3)
    if progress >= 1 { expect register("ann", ["secret"]) == "OK 1" }
    if progress >= 2 { expect put("ann", "secret") == "OK" }

    // Bob has guessed Ann's checksum.
    expect put("bob", "secret") == "ERR unlisted"
    expect send("bob", "MISSING 1") == "ERR missing"
    expect register("bob", ["secret"]) == "OK 1"
    expect send("bob", "MISSING 1") == "OK 1\n{piece("secret")}"
    expect ask("bob", "secret") == "GO"
    expect send_bytes("bob", "forged") == "ERR mismatch"

    at("17:01:02")
    status = send("bob", "STATUS")
    expect status.lines()[..2] == [
      "OK 4",
      "bob none final Entry 1 lacked 1 of 1 piece when grace ended, and there's no complete entry to fall back on.",
    ]

    expect send("bob", each("REPORT", "EXPLAIN ann", "FETCH ann 1 demo")) == "ERR unknown"
  })
}
