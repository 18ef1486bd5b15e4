// Scenes in which the server fails after the deadline.
import tasks
import server/scenarios {
  close, kill, move_clock, power_loss, send_sigterm, set_disk_fault, start, wait,
}
import ./scenes {
  ask, at, deadline, grace_end, list_of, now, piece, put, receive, say, send_bytes, sign_in,
  wait_until, with_entries,
}

with scenarios

test "time that the server is down uses up nobody's grace, and frees its slots" {
  // They have 70 seconds left, which is more than a restart leaves anyway.
  with_entries(["--grace=2m"], pieces: ["one", "two"], () => {
    at("17:00:50")
    expect ask("ann", "one") == "GO"
    expect ask("bob", "one") == "WAIT 1"
    match each(0..3) {
      0 => kill()
      1 => power_loss()
      else => send_sigterm()
    }

    wait(5m)
    start([])
    sign_in(["ann-2", "bob-2"])
    wait(66s)
    for connection in ["bob-2", "ann-2"] { expect put(connection, "one") == "OK" }

    wait(6s)
    for connection in ["bob-2", "ann-2"] { expect put(connection, "two") == "ERR grace_over" }
  })
}

test "a stall uses up nobody's grace" {
  with_entries(["--grace=60s"], pieces: ["one", "two"], () => {
    at("17:00:50")
    expect ask("ann", "one") == "GO"
    expect ask("bob", "one") == "WAIT 1"
    move_clock(1h)
    expect receive("ann") == "ERR turn_over"
    expect receive("bob") == "GO"
    expect send_bytes("bob", "one") == "OK"

    sign_in(["ann-2"])
    wait(6s)
    expect put("ann-2", "one") == "OK"
    wait(6s)
    for connection in ["bob", "ann-2"] { expect put(connection, "two") == "ERR grace_over" }
  })
}

test "a restart doesn't reopen a grace that had ended" {
  with_entries(["--grace=60s"], () => {
    at("17:01:02")
    power_loss()
    wait(5m)
    start([])
    sign_in(["ann-2"])
    expect put("ann-2", "one") == "ERR grace_over"
  })
}

test "time that the disk is full uses up nobody's grace" {
  with_entries(["--grace=60s"], pieces: ["one", "two"], () => {
    at("17:00:50")
    expect ask("ann", "one") == "GO"
    set_disk_fault(:full)
    expect send_bytes("ann", "one") == "ERR down"
    wait(2m)
    set_disk_fault(:ok)
    wait(5s)
    expect put("bob", "one") == "OK"
    wait(7s)
    expect put("bob", "two") == "ERR grace_over"
  })
}

// Ann asks with 10 seconds left, so this turn is her last unless she gets its time back.
fn begin_last_turn() {
  at("17:00:50")
  expect ask("ann", "one") == "GO"
  wait(20s)
}

fn expect_turn_was_repaid(left: Duration = 10s) {
  sign_in(["ann-2"])
  expect put("ann-2", "one") == "OK"
  wait(left + 1s)
  expect put("ann-2", "two") == "ERR grace_over"
}

test "a turn whose piece can't be saved is repaid, even if the store can't be written either" {
  with_entries(["--grace=60s"], pieces: ["one", "two"], () => {
    begin_last_turn()
    outage = each(2s, 4.5s, 5.5s, 10s, 5m)
    set_disk_fault(:full)
    (reply, _) = tasks.all(
      () => send_bytes("ann", "one"),
      () => {
        wait(outage)
        set_disk_fault(:ok)
      },
    )

    expect reply == "ERR down"
    wait(5s)
    expect_turn_was_repaid()
  })
}

test "a turn that's cut short by a crash, a shutdown or a stall is repaid" {
  with_entries(["--grace=60s"], pieces: ["one", "two"], () => {
    begin_last_turn()
    if each(true, false) {
      move_clock(1h)
      wait(2s)
      expect_turn_was_repaid()
    } else {
      if each(true, false) { power_loss() } else { send_sigterm() }
      start([])
      expect_turn_was_repaid(left: 1m)
    }
  })
}

test "whatever fails, a team's last piece is stored or its turn is repaid" {
  with_entries(["--grace=60s"], pieces: ["one", "two"], () => {
    begin_last_turn()

    // A network outage resets the connection, which looks just like a team that gave up its turn.
    _ = simulate(except: [:outage], () => send_bytes("ann", "one"))

    // A simulation ends with a long wait, so it's too late to send the piece again.
    expect say("ann", "STATUS").contains("missing 1 of 2") or grace_end("ann") >= deadline + 79s
  })
}

test "a turn that a team wastes isn't repaid" {
  with_entries(["--grace=60s"], () => {
    begin_last_turn()
    match each(0..3) {
      0 => expect send_bytes("ann", "bad") == "ERR mismatch"
      1 => close("ann")
      else => wait(11s)
    }

    sign_in(["ann-2"])
    expect put("ann-2", "one") == "ERR grace_over"
  })
}

test "a team can't get its turn back by hanging up while its piece is being saved" {
  with_entries(["--grace=60s"], pieces: ["one", "two"], () => {
    begin_last_turn()
    set_disk_fault(:slow(300ms))
    _ = scenarios.write_bytes("ann", "one", 100ms)
    close("ann")
    wait(5s)

    sign_in(["ann-2"])
    expect ask("ann-2", "one") == "OK"
    expect ask("ann-2", "two") == "ERR grace_over"
  })
}

// Nothing can be saved under a name that a folder has.
fn block(name: Str) { scenarios.write_file("data/pieces/{name}/file", "") }

fn block_anns_piece(contents: Str) {
  (_, digest) = piece(contents).cut(':')
  block("ann/{digest else panic("a piece has a digest")}")
}

test "a turn whose piece can't be saved is repaid" {
  with_entries(["--grace=60s"], pieces: ["one", "two"], () => {
    at("17:00:50")
    block_anns_piece("one")
    expect ask("ann", "one") == "GO"
    wait(8s)
    expect send_bytes("ann", "one") == "ERR down"

    sign_in(["ann-2"])
    at("17:01:06")
    expect put("bob", "two") == "ERR grace_over"
    expect put("ann-2", "two") == "OK"
  })
}

test "grace is paused for as long as pieces can't be saved, even if the store can" {
  with_entries(["--grace=60s"], () => {
    at("17:00:50")
    block_anns_piece("one")
    block("probe.tmp")
    expect put("ann", "one") == "ERR down"
    wait(2m)
    expect put("bob", "one") == "OK"
  })
}

// Stalls the disk for at least `length`, during which cat makes a request at each interval. It
// returns once the disk is working again.
fn stall_disk(length: Duration, interval: Duration, request: Str) {
  needs_disk = "{list_of(["another"])}\n"
  set_disk_fault(:slow(length))
  _ = scenarios.write_bytes("bob", needs_disk, 10ms)
  for i in 0..length.ms().ceil_div(interval.ms()) {
    _ = tasks.all(
      () => scenarios.write_bytes("cat-{i}", "TEAM cat-0123456789abcdef\n{request}\n", 100ms),
      () => wait(interval),
    )
  }

  set_disk_fault(:ok)
  sign_in(["bob-2"])
  expect not scenarios.write_bytes("bob-2", needs_disk, 5m).bytes().is_empty()
}

test "a stalled disk uses up nobody's grace, even if requests keep coming" {
  with_entries(["--grace=60s"], () => {
    at("17:00:40")
    stall_disk(30s, 3s, each("TIME", list_of(["late"])))
    expect put("ann", "one") == "OK"
  })
}

type StallSeconds = Int where 7 <= it <= 30
type IntervalSeconds = Int where 2 <= it <= 6
type StartSecond = Int where -3 <= it <= 57
type Meanwhile = nothing | register | put

test "a stalled disk is repaid in full, whenever it begins and whatever is asked during it" (
  begins: StartSecond,
  length: StallSeconds,
  interval: IntervalSeconds,
  meanwhile: Meanwhile,
) {
  with_entries(["--grace=60s"], pieces: ["one", "two"], () => {
    request = match meanwhile {
      :nothing => "TIME"
      :register => list_of(["two"])
      :put => "PUT {piece("one")}"
    }

    // Only the part of a stall that's after the deadline counts.
    stall = (length + max(-begins, 0)) * 1s
    wait_until(deadline + begins * 1s)
    stall_disk(stall, interval * 1s, request)
    recovered = now()

    // A tick that began to sync just as the disk recovered is still held up for a whole stall.
    wait(stall + 2s)
    repaid = grace_end("ann") - (deadline + 60s)
    expect length * 1s <= repaid <= recovered - (deadline + max(begins, 0) * 1s) + stall + 2s
  })
}

test "a piece that arrives during its turn counts, even if the turn ends while it's being saved" {
  with_entries(["--grace=60s", "--turn=20s"], () => {
    at("17:00:50")
    expect ask("ann", "one") == "GO"
    wait(18s)
    set_disk_fault(:slow(1.5s))
    expect send_bytes("ann", "one") == "OK"
  })
}

test "however late in its turn a piece arrives, it's stored or the whole turn is repaid" {
  left = each(300ms, 1s, 3s, 10s)
  sync = each(10ms, 500ms, 1.5s)
  can_save = each(false, true)
  with_entries(["--grace=60s", "--turn=20s"], () => {
    if not can_save { block_anns_piece("one") }
    at("17:00:50")
    expect ask("ann", "one") == "GO"
    expect ask("bob", "one") == "WAIT 1"
    wait_until(deadline + 70s - left)
    set_disk_fault(:slow(sync))
    reply = scenarios.write_bytes("ann", "one", 1m).bytes().utf8_lossy()
    set_disk_fault(:ok)

    if can_save {
      expect reply == "OK\n"
    } else {
      expect reply == "ERR down\n"
      expect grace_end("ann") >= deadline + 80s - left - 100ms
    }

    expect receive("bob") == "GO"
  })
}

test "a team that's told that the server is down can ask again, however brief the failure" {
  with_entries(["--grace=60s"], () => {
    at("17:00:57")
    set_disk_fault(:full)
    expect ask("ann", "one") == "ERR down"
    wait(3.5s)
    set_disk_fault(:ok)

    sign_in(["ann-2"])
    expect put("ann-2", "one") == "OK"
  })
}

test "all the time that the store fails is repaid, however it's split up" {
  length = each(1.5s, 3s, 4.5s, 8s)
  count = each(1, 4)
  with_entries(["--grace=60s"], () => {
    at("17:00:10")
    for _ in 0..count {
      set_disk_fault(:full)
      wait(length)
      set_disk_fault(:ok)
      wait(4s)
    }

    // The server only knows of its last tick before a failure, and its first one after.
    wait(10s)
    repaid = grace_end("ann") - (deadline + 60s)
    expect length * count <= repaid <= (length + 2.1s) * count
  })
}
