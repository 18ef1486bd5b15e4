// Scenes in which the disk stalls for longer than a turn.
import tasks
import server/scenarios { set_disk_fault, wait, write_bytes, write_bytes_until }
import ./scenes {
  arrived, ask, at, list_of, now, piece, register, send_bytes, teams, tokens, with_entries,
  without_reminders,
}

with scenarios

const with_dan = "TEAMS={tokens(teams + ["dan"])}"

// Dan registers a list on a new connection, and doesn't wait for the reply.
fn begin_list(number: Int) {
  lines = "TEAM dan-0123456789abcdef\n{list_of(["{number}"])}\n"
  _ = write_bytes("dan-{number}", lines, 1ms)
}

// Waits through any number of reminders for what follows them.
fn next_reply(connection: Str) -> List<Text> {
  reply = write_bytes_until(connection, "", 5m, it => not without_reminders(it.bytes()).is_empty())
  without_reminders(reply.bytes())
}

test "a queued team isn't skipped when one sync takes longer than two turns" {
  with_entries([with_dan, "--turn=3s"], begins: "16:49:55", () => {
    at("16:50:00")
    expect ["ann", "bob", "cat"].map(team => ask(team, "one")) == ["GO", "WAIT 1", "WAIT 2"]
    set_disk_fault(:slow(8s))
    for second in 0..8 { _ = tasks.all(() => begin_list(second), () => wait(1s)) }

    set_disk_fault(:ok)
    expect next_reply("bob") == ["GO"]
    expect arrived("cat") == ""
    expect send_bytes("bob", "one") == "OK"
    expect arrived("cat") == "GO"
  })
}

type TurnSeconds = Int where 1 <= it <= 3
type StallSeconds = Int where 1 <= it <= 12
type Tenths = Int where 0 <= it <= 8
type Traffic = no_lists | some_lists | many_lists

// Waits for GO, and sends the piece that long after it. Returns when it did each.
fn take_turn(team: Str, delay: Duration) -> (Moment, Moment) {
  expect next_reply(team) == ["GO"]
  told = now()
  wait(delay)
  sent = now()
  expect write_bytes(team, "one", 5m).bytes() == "OK\n"
  (told, sent)
}

test "however the disk stalls, each team that stays queued gets a whole turn, in order" (
  turn: TurnSeconds,
  stall: StallSeconds,
  begins: Tenths,  // of ann's turn
  sends: Tenths,   // of each other turn
  traffic: Traffic,
  is_each_sync_slow: Bool,
  is_asked_during: Bool,
  is_late: Bool,
) {
  with_entries([with_dan, "--turn={turn}s"], if is_late { "16:59:59" } else { "16:50:00" }, () => {
    wait(2s)
    expect ask("ann", "one") == "GO"
    if not is_asked_during {
      expect [ask("bob", "one"), ask("cat", "one")] == ["WAIT 1", "WAIT 2"]
    }

    wait(turn * begins * 100ms)
    set_disk_fault(:slow(stall * 1s), optional: true)
    if is_asked_during {
      for team in ["bob", "cat"] { _ = write_bytes(team, "PUT {piece("one")}\n", 10ms) }
    }

    (bob, cat, _) = tasks.all(
      () => take_turn("bob", turn * sends * 100ms),
      () => take_turn("cat", turn * sends * 100ms),
      () => {
        for second in 0..stall {
          if traffic is :many_lists or (traffic is :some_lists and second % 4 == 0) {
            begin_list(second)
          }

          wait(1s)
        }

        if not is_each_sync_slow { set_disk_fault(:ok) }
      },
    )

    expect cat.0 > bob.1
  })
}

test "a team that doesn't read its GO holds the slot for one turn, and isn't told it was replaced" {
  with_entries(["--turn=3s"], () => {
    expect register("bob", List.filled_by(100, i => "{i}").map(it => it[..])) == "OK 2"
    expect ask("ann", "one") == "GO"

    // The replies overfill the network just as his second PUT is queued.
    _ = write_bytes("bob", "{"MISSING 2\n".repeat(6)}PUT {piece("one")}\n".repeat(2), 0s)
    wait(100ms)
    expect ask("cat", "one") == "WAIT 2"
    expect send_bytes("ann", "one") == "OK"
    wait(2.5s)
    expect arrived("cat") == ""
    wait(2.5s)
    expect arrived("cat") == "GO"
    expect send_bytes("bob", "").lines().last() == "ERR turn_over"
  })
}
