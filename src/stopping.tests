// Scenes in which the server stops while a team is queued.
import server/scenarios { kill, start }
import ./evening { at, grace_of, say, teams, with_entries }
import ./scenes { ask, piece, sign_in }

with scenarios

// Ann is sending, and bob has been queued for just over 20 seconds when the server is killed.
fn with_early_crash(scene: fn()) {
  with_entries(begins: "15:59:50", () => {
    sign_in(["ann", "bob"])
    at("15:59:59")
    expect ask("ann", "one") == "GO"
    expect ask("bob", "one") == "WAIT 1"
    at("16:00:20.5")
    kill()
    scene()
  })
}

test "a crash before the deadline gives a queued team only the time that it had waited" {
  with_early_crash(() => {
    at("16:50:00")
    start([])
    expect grace_of("bob") == "grace open ends 17:10:20 waited 20s repaid 0s"
    expect grace_of("cat") == "grace open ends 17:10:00 waited 0s repaid 0s"
    at("17:10:30")
    for team in ["bob", "cat"] { expect say(team, "PUT {piece("one")}") == "ERR grace_over" }
  })
}

test "only the part of a stop that's after the deadline counts" {
  with_early_crash(() => {
    at("17:02:00")
    start([])
    expect grace_of("bob") == "grace open ends 17:12:20 waited 140s repaid 0s"
    expect grace_of("cat") == "grace open ends 17:12:00 waited 0s repaid 120s"
  })
}

test "a stop that's all after the deadline counts as a wait for a team that was queued" {
  with_entries(begins: "16:59:50", () => {
    at("17:09:50")
    sign_in(["ann", "bob"])
    at("17:09:57")
    expect ask("ann", "one") == "GO"
    at("17:09:58")
    expect ask("bob", "one") == "WAIT 1"
    kill()
    at("17:20:00")
    start([])
    expect teams.map(team => grace_of(team)) == [
      "grace open ends 17:21:00 waited 0s repaid 660s",
      "grace open ends 17:21:00 waited 602s repaid 58s",
      "grace open ends 17:21:00 waited 0s repaid 660s",
    ]
  })
}
