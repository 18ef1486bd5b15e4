// Scenes in which the server or its disk stalls.
import tasks
import server/scenarios { move_clock, set_disk_fault, wait, write_bytes, write_bytes_until }
import ./scenes {
  arrived, ask, at, begin_last_turn, deadline, expect_turn_was_repaid, grace_end, list_of, now,
  piece, put, receive, register, send_bytes, sign_in, teams, tokens, wait_until, with_entries,
  without_reminders,
}

with scenarios

// ## What a stall repays

test "a stall uses up nobody's grace" {
  with_entries(["--grace=60s"], pieces: ["one", "two"], () => {
    at("17:00:50")
    expect ask("ann", "one") == "GO"
    expect ask("bob", "one") == "WAIT 1"
    move_clock(1h)
    expect receive("ann") == "ERR turn_over"
    expect receive("bob") == "GO"
    expect send_bytes("bob", "one") == "OK"

    sign_in(["ann-2"])
    wait(6s)
    expect put("ann-2", "one") == "OK"
    wait(6s)
    for connection in ["bob", "ann-2"] { expect put(connection, "two") == "ERR grace_over" }
  })
}

test "a turn that's cut short by a stall is repaid" {
  with_entries(["--grace=60s"], pieces: ["one", "two"], () => {
    begin_last_turn()
    move_clock(1h)
    wait(2s)
    expect_turn_was_repaid()
  })
}

// Stalls the disk for at least `length`, during which cat makes a request at each interval. It
// returns once the disk is working again.
fn stall_disk(length: Duration, interval: Duration, request: Str) {
  needs_disk = "{list_of(["another"])}\n"
  set_disk_fault(:slow(length))
  _ = write_bytes("bob", needs_disk, 10ms)
  for i in 0..length.ms().ceil_div(interval.ms()) {
    _ = tasks.all(
      () => write_bytes("cat-{i}", "TEAM cat-0123456789abcdef\n{request}\n", 100ms),
      () => wait(interval),
    )
  }

  set_disk_fault(:ok)
  sign_in(["bob-2"])
  expect not write_bytes("bob-2", needs_disk, 5m).bytes().is_empty()
}

test "a stalled disk uses up nobody's grace, even if requests keep coming" {
  with_entries(["--grace=60s"], () => {
    at("17:00:40")
    stall_disk(30s, 3s, each("TIME", list_of(["late"])))
    expect put("ann", "one") == "OK"
  })
}

type StallSeconds = Int where 7 <= it <= 30
type IntervalSeconds = Int where 2 <= it <= 6
type StartSecond = Int where -3 <= it <= 57
type Meanwhile = nothing | register | put

test "a stalled disk is repaid in full, whenever it begins and whatever is asked during it" (
  begins: StartSecond,
  length: StallSeconds,
  interval: IntervalSeconds,
  meanwhile: Meanwhile,
) {
  with_entries(["--grace=60s"], pieces: ["one", "two"], () => {
    request = match meanwhile {
      :nothing => "TIME"
      :register => list_of(["two"])
      :put => "PUT {piece("one")}"
    }

    // Only the part of a stall that's after the deadline counts.
    stall = (length + max(-begins, 0)) * 1s
    wait_until(deadline + begins * 1s)
    stall_disk(stall, interval * 1s, request)
    recovered = now()

    // A tick that began to sync just as the disk recovered is still held up for a whole stall.
    wait(stall + 2s)
    repaid = grace_end("ann") - (deadline + 60s)
    expect length * 1s <= repaid <= recovered - (deadline + max(begins, 0) * 1s) + stall + 2s
  })
}

// ## Turns that a stall outlasts

test "a piece that arrives during its turn counts, even if the turn ends while it's being saved" {
  with_entries(["--grace=60s", "--turn=20s"], () => {
    at("17:00:50")
    expect ask("ann", "one") == "GO"
    wait(18s)
    set_disk_fault(:slow(1.5s))
    expect send_bytes("ann", "one") == "OK"
  })
}

const with_dan = "TEAMS={tokens(teams + ["dan"])}"

// Dan registers a list on a new connection, and doesn't wait for the reply.
fn begin_list(number: Int) {
  lines = "TEAM dan-0123456789abcdef\n{list_of(["{number}"])}\n"
  _ = write_bytes("dan-{number}", lines, 1ms)
}

// Waits through any number of reminders for what follows them.
fn next_reply(connection: Str) -> List<Text> {
  reply = write_bytes_until(connection, "", 5m, it => not without_reminders(it.bytes()).is_empty())
  without_reminders(reply.bytes())
}

test "a queued team isn't skipped when one sync takes longer than two turns" {
  with_entries([with_dan, "--turn=3s"], begins: "16:49:55", () => {
    at("16:50:00")
    expect ["ann", "bob", "cat"].map(team => ask(team, "one")) == ["GO", "WAIT 1", "WAIT 2"]
    set_disk_fault(:slow(8s))
    for second in 0..8 { _ = tasks.all(() => begin_list(second), () => wait(1s)) }

    set_disk_fault(:ok)
    expect next_reply("bob") == ["GO"]
    expect arrived("cat") == ""
    expect send_bytes("bob", "one") == "OK"
    expect arrived("cat") == "GO"
  })
}

type TurnSeconds = Int where 1 <= it <= 3
type SyncSeconds = Int where 1 <= it <= 12
type Tenths = Int where 0 <= it <= 8
type Traffic = no_lists | some_lists | many_lists

// Waits for GO, and sends the piece that long after it. Returns when it did each.
fn take_turn(team: Str, delay: Duration) -> (Moment, Moment) {
  expect next_reply(team) == ["GO"]
  told = now()
  wait(delay)
  sent = now()
  expect write_bytes(team, "one", 5m).bytes() == "OK\n"
  (told, sent)
}

test "however the disk stalls, each team that stays queued gets a whole turn, in order" (
  turn: TurnSeconds,
  stall: SyncSeconds,
  begins: Tenths,  // of ann's turn
  sends: Tenths,   // of each other turn
  traffic: Traffic,
  is_each_sync_slow: Bool,
  is_asked_during: Bool,
  is_late: Bool,
) {
  with_entries([with_dan, "--turn={turn}s"], if is_late { "16:59:59" } else { "16:50:00" }, () => {
    wait(2s)
    expect ask("ann", "one") == "GO"
    if not is_asked_during {
      expect [ask("bob", "one"), ask("cat", "one")] == ["WAIT 1", "WAIT 2"]
    }

    wait(turn * begins * 100ms)
    set_disk_fault(:slow(stall * 1s), optional: true)
    if is_asked_during {
      for team in ["bob", "cat"] { _ = write_bytes(team, "PUT {piece("one")}\n", 10ms) }
    }

    (bob, cat, _) = tasks.all(
      () => take_turn("bob", turn * sends * 100ms),
      () => take_turn("cat", turn * sends * 100ms),
      () => {
        for second in 0..stall {
          if traffic is :many_lists or (traffic is :some_lists and second % 4 == 0) {
            begin_list(second)
          }

          wait(1s)
        }

        if not is_each_sync_slow { set_disk_fault(:ok) }
      },
    )

    expect cat.0 > bob.1
  })
}

test "a team that doesn't read its GO holds the slot for one turn, and isn't told it was replaced" {
  with_entries(["--turn=3s"], () => {
    expect register("bob", List.filled_by(100, i => "{i}").map(it => it[..])) == "OK 2"
    expect ask("ann", "one") == "GO"

    // The replies overfill the network just as his second PUT is queued.
    _ = write_bytes("bob", "{"MISSING 2\n".repeat(6)}PUT {piece("one")}\n".repeat(2), 0s)
    wait(100ms)
    expect ask("cat", "one") == "WAIT 2"
    expect send_bytes("ann", "one") == "OK"
    wait(2.5s)
    expect arrived("cat") == ""
    wait(2.5s)
    expect arrived("cat") == "GO"
    expect send_bytes("bob", "").lines().last() == "ERR turn_over"
  })
}
