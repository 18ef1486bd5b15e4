// Scenes in which the disk stalls for longer than a turn.
import tasks
import server/scenarios { set_disk_fault, wait, write_bytes, write_bytes_until }
import ./evening { at, with_entries }
import ./scenes { arrived, ask, piece, send_bytes, sign_in }

with scenarios

const with_dan = "TEAMS=ann:ann-0123456789abcdef,bob:bob-0123456789abcdef,cat:cat-0123456789abcdef,dan:dan-0123456789abcdef"

// Dan registers a list on a new connection, and doesn't wait for the reply.
fn begin_list(number: Int) {
  lines = "TEAM dan-0123456789abcdef\nREGISTER demo {piece("{number}")}\n"
  _ = write_bytes("dan-{number}", lines, 1ms)
}

// Returns the next line that isn't a reminder of the team's position.
fn next_line(connection: Str) -> Text {
  reply = write_bytes_until(connection, "", 5m, it => {
    it.bytes().utf8_lossy().lines().any(line => not line.starts_with("WAIT"))
  })

  reply.bytes().utf8_lossy().lines().filter(line => not line.starts_with("WAIT")).join("\n")
}

test "a queued team isn't skipped when one sync takes longer than two turns" {
  with_entries([with_dan, "--turn=3s"], begins: "16:49:55", () => {
    sign_in(["ann", "bob", "cat"])
    at("16:50:00")
    expect ["ann", "bob", "cat"].map(team => ask(team, "one")) == ["GO", "WAIT 1", "WAIT 2"]
    set_disk_fault(:slow(8s))
    for second in 0..8 { _ = tasks.all(() => begin_list(second), () => wait(1s)) }

    set_disk_fault(:ok)
    expect next_line("bob") == "GO"
    expect arrived("cat") == ""
    expect send_bytes("bob", "one") == "OK"
    expect arrived("cat") == "GO"
  })
}
