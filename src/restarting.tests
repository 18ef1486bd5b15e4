// Scenes about the time that a restart leaves teams to come back. The deadline is at 09:01.
import server/scenarios { kill, send_sigterm, start }
import ./scenes { ask, put, register, send, sign_in, wait_until, with_server, without_fractions }

with scenarios

const teams: List<Text> = ["ann", "bob", "cy"]

fn with_teams(grace: Duration, scene: fn()) {
  with_server(["--grace={grace}"], () => {
    for team in teams {
      sign_in([team])
      expect register(team, ["one"]) == "OK 1"
    }

    scene()
  })
}

// A single wait of over ten minutes moves the clock in jumps, which the server takes for stalls.
fn run_until(offset: Duration) {
  wait_until(offset / 2)
  wait_until(offset)
}

fn restart_at(offset: Duration) {
  wait_until(offset)
  start([])
}

// Signs an organizer in on this connection, and returns what it's told of each team's grace.
fn graces(connection: Str) -> List<Text> {
  sign_in([connection])
  teams.map(team => without_fractions(send(connection, "EXPLAIN {team}").lines()[3]))
}

test "a restart leaves a minute to a team that was sending, queued or idle" {
  with_teams(10m, () => {
    run_until(9m + 50s)
    sign_in(["ann-2", "bob-2"])
    wait_until(9m + 57s)
    expect ask("ann-2", "one") == "GO"
    wait_until(9m + 58s)
    expect ask("bob-2", "one") == "WAIT 1"
    kill()
    restart_at(20m)
    expect graces("org") == [
      "grace open ends 2027-03-01T09:22:00Z waited 0s repaid 660s",
      "grace open ends 2027-03-01T09:22:00Z waited 602s repaid 58s",
      "grace open ends 2027-03-01T09:22:00Z waited 0s repaid 660s",
    ]

    sign_in(["bob-3", "cy-3"])
    wait_until(20m + 59s)
    expect put("bob-3", "one") == "OK"
    wait_until(21m + 100ms)
    expect put("cy-3", "one") == "ERR grace_over"
  })
}

test "a team with over a minute left is only repaid the outage" {
  with_teams(10m, () => {
    wait_until(5m + 500ms)
    kill()
    restart_at(20m + 500ms)
    for grace in graces("org") {
      expect grace.starts_with("grace open ends 2027-03-01T09:26:00Z")
    }
  })
}

test "a restart gives a closed team nothing" {
  with_teams(10m, () => {
    run_until(10m + 4s)
    before = (graces("org"), send("org", "REPORT"))
    expect before.0.all(grace => grace.starts_with("grace closed"))
    wait_until(10m + 5s)
    kill()
    restart_at(20m)
    expect (graces("org-2"), send("org-2", "REPORT")) == before
  })
}

test "a restart leaves the whole grace if that's under a minute, and no more" {
  with_teams(20s, () => {
    wait_until(-11s)
    send_sigterm()
    restart_at(-10s)
    for grace in graces("org") {
      expect grace == "grace open ends 2027-03-01T09:01:20Z waited 0s repaid 0s"
    }

    wait_until(15s)
    if each(true, false) { kill() } else { send_sigterm() }
    restart_at(20m)
    for grace in graces("org-2") {
      expect grace.starts_with("grace open ends 2027-03-01T09:21:20Z")
    }
  })
}
