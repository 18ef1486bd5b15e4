// Scenes in which a piece or a change can't be saved after the deadline.
import tasks
import server/scenarios { set_disk_fault, wait }
import ./scenes {
  ask, at, begin_last_turn, deadline, expect_turn_was_repaid, grace_end, piece, put, receive, say,
  send_bytes, sign_in, wait_until, with_entries,
}

with scenarios

test "time that the disk is full uses up nobody's grace" {
  with_entries(["--grace=60s"], pieces: ["one", "two"], () => {
    at("17:00:50")
    expect ask("ann", "one") == "GO"
    set_disk_fault(:full)
    expect send_bytes("ann", "one") == "ERR down"
    wait(2m)
    set_disk_fault(:ok)
    wait(5s)
    expect put("bob", "one") == "OK"
    wait(7s)
    expect put("bob", "two") == "ERR grace_over"
  })
}

test "a turn whose piece can't be saved is repaid, even if the store can't be written either" {
  with_entries(["--grace=60s"], pieces: ["one", "two"], () => {
    begin_last_turn()
    outage = each(2s, 4.5s, 5.5s, 10s, 5m)
    set_disk_fault(:full)
    (reply, _) = tasks.all(
      () => send_bytes("ann", "one"),
      () => {
        wait(outage)
        set_disk_fault(:ok)
      },
    )

    expect reply == "ERR down"
    wait(5s)
    expect_turn_was_repaid()
  })
}

test "whatever fails, a team's last piece is stored or its turn is repaid" {
  set_time_limit(120s)
  with_entries(["--grace=60s"], pieces: ["one", "two"], () => {
    begin_last_turn()

    // A network outage resets the connection, which looks just like a team that gave up its turn.
    _ = simulate(except: [:outage], () => send_bytes("ann", "one"))

    // A simulation ends with a long wait, so it's too late to send the piece again.
    expect say("ann", "STATUS").contains("missing 1 of 2") or grace_end("ann") >= deadline + 79s
  })
}

// Nothing can be saved under a name that a folder has.
fn block(name: Str) { scenarios.write_file("data/pieces/{name}/file", "") }

fn block_anns_piece(contents: Str) {
  (_, digest) = piece(contents).cut(':')
  block("ann/{digest else panic("a piece has a digest")}")
}

test "a turn whose piece can't be saved is repaid" {
  with_entries(["--grace=60s"], pieces: ["one", "two"], () => {
    at("17:00:50")
    block_anns_piece("one")
    expect ask("ann", "one") == "GO"
    wait(8s)
    expect send_bytes("ann", "one") == "ERR down"

    sign_in(["ann-2"])
    at("17:01:06")
    expect put("bob", "two") == "ERR grace_over"
    expect put("ann-2", "two") == "OK"
  })
}

test "grace is paused for as long as pieces can't be saved, even if the store can" {
  with_entries(["--grace=60s"], () => {
    at("17:00:50")
    block_anns_piece("one")
    block("probe.tmp")
    expect put("ann", "one") == "ERR down"
    wait(2m)
    expect put("bob", "one") == "OK"
  })
}

test "however late in its turn a piece arrives, it's stored or the whole turn is repaid" {
  left = each(300ms, 1s, 3s, 10s)
  sync = each(10ms, 500ms, 1.5s)
  can_save = each(false, true)
  with_entries(["--grace=60s", "--turn=20s"], () => {
    if not can_save { block_anns_piece("one") }
    at("17:00:50")
    expect ask("ann", "one") == "GO"
    expect ask("bob", "one") == "WAIT 1"
    wait_until(deadline + 70s - left)
    set_disk_fault(:slow(sync))
    reply = scenarios.write_bytes("ann", "one", 1m).bytes().utf8_lossy()
    set_disk_fault(:ok)

    if can_save {
      expect reply == "OK\n"
    } else {
      expect reply == "ERR down\n"
      expect grace_end("ann") >= deadline + 80s - left - 100ms
    }

    expect receive("bob") == "GO"
  })
}

test "a team that's told that the server is down can ask again, however brief the failure" {
  with_entries(["--grace=60s"], () => {
    at("17:00:57")
    set_disk_fault(:full)
    expect ask("ann", "one") == "ERR down"
    wait(3.5s)
    set_disk_fault(:ok)

    sign_in(["ann-2"])
    expect put("ann-2", "one") == "OK"
  })
}

test "all the time that the store fails is repaid, however it's split up" {
  length = each(1.5s, 3s, 4.5s, 8s)
  count = each(1, 4)
  with_entries(["--grace=60s"], () => {
    at("17:00:10")
    for _ in 0..count {
      set_disk_fault(:full)
      wait(length)
      set_disk_fault(:ok)
      wait(4s)
    }

    // The server only knows of its last tick before a failure, and its first one after.
    wait(10s)
    repaid = grace_end("ann") - (deadline + 60s)
    expect length * count <= repaid <= (length + 2.1s) * count
  })
}
