// Scenes in which the server stops and is started again.
import server/scenarios { kill, power_loss, send_sigterm, start, wait }
import ./scenes {
  ask, at, begin_last_turn, deadline, expect_turn_was_repaid, grace_end, grace_of, now, piece, put,
  say, sign_in, teams, wait_until, with_entries,
}

with scenarios

// ## What a stop gives each team

test "time that the server is down uses up nobody's grace, and frees its slots" {
  // They have 70 seconds left, which is more than a restart leaves anyway.
  with_entries(["--grace=2m"], pieces: ["one", "two"], () => {
    at("17:00:50")
    expect ask("ann", "one") == "GO"
    expect ask("bob", "one") == "WAIT 1"
    match each(0..3) {
      0 => kill()
      1 => power_loss()
      else => send_sigterm()
    }

    wait(5m)
    start([])
    sign_in(["ann-2", "bob-2"])
    wait(66s)
    for connection in ["bob-2", "ann-2"] { expect put(connection, "one") == "OK" }

    wait(6s)
    for connection in ["bob-2", "ann-2"] { expect put(connection, "two") == "ERR grace_over" }
  })
}

test "a turn that's cut short by a crash or a shutdown is repaid" {
  with_entries(["--grace=60s"], pieces: ["one", "two"], () => {
    begin_last_turn()
    if each(true, false) { power_loss() } else { send_sigterm() }
    start([])
    expect_turn_was_repaid(left: 1m)
  })
}

// Ann is sending, and bob has been queued for just over 20 seconds when the server is killed.
fn with_early_crash(scene: fn()) {
  with_entries(begins: "15:59:50", () => {
    at("15:59:59")
    expect ask("ann", "one") == "GO"
    expect ask("bob", "one") == "WAIT 1"
    at("16:00:20.5")
    kill()
    scene()
  })
}

test "a crash before the deadline gives a queued team only the time that it had waited" {
  with_early_crash(() => {
    at("16:50:00")
    start([])
    expect grace_of("bob") == "grace open ends 17:10:20 waited 20s repaid 0s"
    expect grace_of("cat") == "grace open ends 17:10:00 waited 0s repaid 0s"
    at("17:10:30")
    for team in ["bob", "cat"] { expect say(team, "PUT {piece("one")}") == "ERR grace_over" }
  })
}

test "only the part of a stop that's after the deadline counts" {
  with_early_crash(() => {
    at("17:02:00")
    start([])
    expect grace_of("bob") == "grace open ends 17:12:20 waited 140s repaid 0s"
    expect grace_of("cat") == "grace open ends 17:12:00 waited 0s repaid 120s"
  })
}

type Stop = crash | power_cut | shutdown
type AskSecond = Int where -40 <= it <= 5  // from the deadline
type WaitTenths = Int where 0 <= it <= 250
type StopSeconds = Int where 0 <= it <= 100

test "however and whenever it stops, a team gains its real wait and what's after the deadline" (
  stop: Stop,
  asks: AskSecond,
  waits: WaitTenths,
  outage: StopSeconds,
) {
  with_entries(begins: "16:59:15", () => {
    wait_until(deadline + asks * 1s)
    expect ask("ann", "one") == "GO"
    asked = now()
    expect ask("bob", "one") == "WAIT 1"
    wait(waits * 100ms)
    stopped = now()
    match stop {
      :crash => kill()
      :power_cut => power_loss()
      :shutdown => send_sigterm()
    }

    // A queued team is still waiting during the seconds that a shutdown takes.
    exited = now()
    wait(outage * 1s)
    start([])
    late = max(now() - max(stopped, deadline), 0s)
    closing = max(min(exited, deadline) - stopped, 0s)
    usual_end = deadline + 10m
    (bob_gained, cat_gained) = (grace_end("bob") - usual_end, grace_end("cat") - usual_end)
    expect -2s <= bob_gained - (stopped - asked) - late <= closing + 100ms
    expect -100ms <= cat_gained - late <= if stopped > deadline { 2s } else { 0s }
  })
}

// ## The time that a restart leaves teams to come back

test "a restart leaves a minute to a team that was sending, queued or idle" {
  with_entries(() => {
    at("17:09:50")
    sign_in(["ann-2", "bob-2"])
    at("17:09:57")
    expect ask("ann-2", "one") == "GO"
    at("17:09:58")
    expect ask("bob-2", "one") == "WAIT 1"
    kill()
    at("17:20:00")
    start([])
    expect teams.map(team => grace_of(team)) == [
      "grace open ends 17:21:00 waited 0s repaid 660s",
      "grace open ends 17:21:00 waited 602s repaid 58s",
      "grace open ends 17:21:00 waited 0s repaid 660s",
    ]

    sign_in(["bob-3", "cat-3"])
    at("17:20:59")
    expect put("bob-3", "one") == "OK"
    at("17:21:00.1")
    expect put("cat-3", "one") == "ERR grace_over"
  })
}

test "a team with over a minute left is only repaid the outage" {
  with_entries(() => {
    at("17:05:00.5")
    kill()
    at("17:20:00.5")
    start([])
    for team in teams {
      expect grace_of(team).starts_with("grace open ends 17:25:00")
    }
  })
}

test "a restart gives a closed team nothing" {
  with_entries(() => {
    at("17:10:04")
    before = (teams.map(team => grace_of(team)), say("org", "REPORT"))
    expect before.0.all(grace => grace.starts_with("grace closed"))
    at("17:10:05")
    kill()
    at("17:20:00")
    start([])
    expect (teams.map(team => grace_of(team)), say("org", "REPORT")) == before
  })
}

test "a restart leaves the whole grace if that's under a minute, and no more" {
  with_entries(["--grace=20s"], () => {
    at("16:59:49")
    send_sigterm()
    at("16:59:50")
    start([])
    for team in teams {
      expect grace_of(team) == "grace open ends 17:00:20 waited 0s repaid 0s"
    }

    at("17:00:15")
    if each(true, false) { kill() } else { send_sigterm() }
    at("17:20:00")
    start([])
    for team in teams {
      expect grace_of(team).starts_with("grace open ends 17:20:20")
    }
  })
}

test "a restart doesn't reopen a grace that had ended" {
  with_entries(["--grace=60s"], () => {
    at("17:01:02")
    power_loss()
    wait(5m)
    start([])
    sign_in(["ann-2"])
    expect put("ann-2", "one") == "ERR grace_over"
  })
}
