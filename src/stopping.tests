// Scenes in which the server stops while a team is queued.
import server/scenarios { kill, power_loss, send_sigterm, start, wait }
import ./scenes {
  ask, at, deadline, grace_end, grace_of, now, piece, reconnect, say, teams, wait_until,
  with_entries,
}

with scenarios

// Ann is sending, and bob has been queued for just over 20 seconds when the server is killed.
fn with_early_crash(scene: fn()) {
  with_entries(begins: "15:59:50", () => {
    at("15:59:59")
    expect ask("ann", "one") == "GO"
    expect ask("bob", "one") == "WAIT 1"
    at("16:00:20.5")
    kill()
    scene()
  })
}

test "a crash before the deadline gives a queued team only the time that it had waited" {
  with_early_crash(() => {
    at("16:50:00")
    start([])
    expect grace_of("bob") == "grace open ends 17:10:20 waited 20s repaid 0s"
    expect grace_of("cat") == "grace open ends 17:10:00 waited 0s repaid 0s"
    at("17:10:30")
    for team in ["bob", "cat"] { expect say(team, "PUT {piece("one")}") == "ERR grace_over" }
  })
}

test "only the part of a stop that's after the deadline counts" {
  with_early_crash(() => {
    at("17:02:00")
    start([])
    expect grace_of("bob") == "grace open ends 17:12:20 waited 140s repaid 0s"
    expect grace_of("cat") == "grace open ends 17:12:00 waited 0s repaid 120s"
  })
}

test "a stop that's all after the deadline counts as a wait for a team that was queued" {
  with_entries(begins: "16:59:50", () => {
    at("17:09:50")
    reconnect(["ann", "bob"])
    at("17:09:57")
    expect ask("ann", "one") == "GO"
    at("17:09:58")
    expect ask("bob", "one") == "WAIT 1"
    kill()
    at("17:20:00")
    start([])
    expect teams.map(team => grace_of(team)) == [
      "grace open ends 17:21:00 waited 0s repaid 660s",
      "grace open ends 17:21:00 waited 602s repaid 58s",
      "grace open ends 17:21:00 waited 0s repaid 660s",
    ]
  })
}

type Stop = crash | power_cut | shutdown
type AskSecond = Int where -40 <= it <= 5  // from the deadline
type WaitTenths = Int where 0 <= it <= 250
type StopSeconds = Int where 0 <= it <= 100

test "however and whenever it stops, a team gains its real wait and what's after the deadline" (
  stop: Stop,
  asks: AskSecond,
  waits: WaitTenths,
  outage: StopSeconds,
) {
  with_entries(begins: "16:59:15", () => {
    wait_until(deadline + asks * 1s)
    expect ask("ann", "one") == "GO"
    asked = now()
    expect ask("bob", "one") == "WAIT 1"
    wait(waits * 100ms)
    stopped = now()
    match stop {
      :crash => kill()
      :power_cut => power_loss()
      :shutdown => send_sigterm()
    }

    // A queued team is still waiting during the seconds that a shutdown takes.
    exited = now()
    wait(outage * 1s)
    start([])
    late = max(now() - max(stopped, deadline), 0s)
    closing = max(min(exited, deadline) - stopped, 0s)
    usual_end = deadline + 10m
    (bob_gained, cat_gained) = (grace_end("bob") - usual_end, grace_end("cat") - usual_end)
    expect -2s <= bob_gained - (stopped - asked) - late <= closing + 100ms
    expect -100ms <= cat_gained - late <= if stopped > deadline { 2s } else { 0s }
  })
}
