// Scenes in which a PUT ends while the store is failing.
import server/scenarios { close, set_disk_fault, wait, write_bytes }
import ./scenes { arrived, ask, at, grace_of, put, say, send_bytes, sign_in, with_entries }

with scenarios

test "a team that hangs up while writes fail gives up its place" {
  with_entries(begins: "16:59:50", () => {
    at("17:01:00")
    expect ["ann", "bob", "cat"].map(team => ask(team, "one")) == ["GO", "WAIT 1", "WAIT 2"]
    at("17:01:02")
    set_disk_fault(:full)
    close("bob")
    wait(500ms)
    set_disk_fault(:ok)

    at("17:01:10")
    expect send_bytes("ann", "one") == "OK"
    expect arrived("cat") == "GO"
    expect say("org", "PENDING").contains("bob open")
  })
}

test "a sender whose piece gets ERR down gives up its turn" {
  with_entries(begins: "16:59:50", () => {
    at("17:01:00")
    expect ["ann", "bob"].map(team => ask(team, "one")) == ["GO", "WAIT 1"]
    at("17:01:02")
    set_disk_fault(:full)
    reply = write_bytes("ann", "one", 6s)
    expect reply.bytes() == "ERR down\n" and reply.is_closed()
    at("17:01:08")
    set_disk_fault(:ok)

    at("17:01:13")
    expect arrived("bob") == "GO"
    expect say("org", "PENDING").contains("ann open")
    expect send_bytes("bob", "one") == "OK"
    sign_in(["ann-2"])
    expect put("ann-2", "one") == "OK"
  })
}

type Ending = hang_up | request_behind | piece | wrong_piece | half_piece_and_hang_up | silence
type Fault = no_fault | writes | syncs
type FaultTenths = Int where 1 <= it <= 120

test "however a PUT ends, and whatever fails then, it keeps nobody waiting" (
  ending: Ending,
  is_queued: Bool,
  fault: Fault,
  length: FaultTenths,
  is_late: Bool,
) {
  with_entries(begins: if is_late { "16:59:55" } else { "16:58:00" }, () => {
    wait(5s)
    order = if is_queued { ["ann", "bob", "cat"] } else { ["bob", "cat", "ann"] }
    expect order.map(team => ask(team, "one")) == ["GO", "WAIT 1", "WAIT 2"]
    wait(if ending is :silence and not is_queued { 29.6s } else { 3s })

    // Bob's PUT ends. A queued one ignores silence, and a sender takes a request for its piece.
    if fault is not :no_fault {
      set_disk_fault(if fault is :writes { :full } else { :error }, optional: true)
    }

    match ending {
      :hang_up => close("bob")
      :request_behind => _ = write_bytes("bob", "TIME\n", 1ms)
      :piece => _ = write_bytes("bob", "one", 1ms)
      :wrong_piece => _ = write_bytes("bob", "two", 1ms)
      :half_piece_and_hang_up => {
        _ = write_bytes("bob", "o", 1ms)
        close("bob")
      }
      :silence => if is_queued { close("bob") }
    }

    if fault is :no_fault {
      wait(1.8s)
    } else {
      wait(length * 100ms)
      set_disk_fault(:ok)
      wait(4.8s)
    }

    if is_queued {
      ["grace", "open", "ends", _, "waited", waited, ..] =
        grace_of("bob").words().list() else panic("bob has left the queue")
      expect waited.trim_suffix("s").to_int() is some(seconds) and seconds >= 3
      expect send_bytes("ann", "one") == "OK"
    }

    expect arrived("cat") == "GO"
    expect grace_of("bob").starts_with("grace open")
  })
}

test "a sender whose turn ends while writes fail is still repaid it" {
  with_entries(begins: "16:59:50", () => {
    at("17:01:00")
    expect ask("ann", "one") == "GO"
    at("17:01:20.5")
    set_disk_fault(:full)
    expect send_bytes("ann", "one") == "ERR down"
    at("17:01:30.5")
    set_disk_fault(:ok)
    wait(5s)
    expect grace_of("ann") == "grace open ends 17:10:30 waited 0s repaid 30s"
  })
}

test "a request whose end can't be saved doesn't hold up a shutdown" {
  with_entries(() => {
    expect ["ann", "bob"].map(team => ask(team, "one")) == ["GO", "WAIT 1"]
    set_disk_fault(:full)
    match each(0..3) {
      0 => close("bob")
      1 => expect send_bytes("bob", "TI") == "ERR replaced"
      else => {}
    }

    since = scenarios.checkpoint()
    scenarios.send_sigterm()
    expect since.exit_codes() == [0]
    expect scenarios.checkpoint().at - since.at <= 4_000
  })
}
