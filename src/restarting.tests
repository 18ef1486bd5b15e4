// Scenes about the time that a restart leaves teams to come back.
import server/scenarios { kill, send_sigterm, start }
import ./scenes { ask, at, grace_of, put, say, sign_in, teams, with_entries }

with scenarios

test "a restart leaves a minute to a team that was sending, queued or idle" {
  with_entries(() => {
    at("17:09:50")
    sign_in(["ann-2", "bob-2"])
    at("17:09:57")
    expect ask("ann-2", "one") == "GO"
    at("17:09:58")
    expect ask("bob-2", "one") == "WAIT 1"
    kill()
    at("17:20:00")
    start([])
    expect teams.map(team => grace_of(team)) == [
      "grace open ends 17:21:00 waited 0s repaid 660s",
      "grace open ends 17:21:00 waited 602s repaid 58s",
      "grace open ends 17:21:00 waited 0s repaid 660s",
    ]

    sign_in(["bob-3", "cat-3"])
    at("17:20:59")
    expect put("bob-3", "one") == "OK"
    at("17:21:00.1")
    expect put("cat-3", "one") == "ERR grace_over"
  })
}

test "a team with over a minute left is only repaid the outage" {
  with_entries(() => {
    at("17:05:00.5")
    kill()
    at("17:20:00.5")
    start([])
    for team in teams {
      expect grace_of(team).starts_with("grace open ends 17:25:00")
    }
  })
}

test "a restart gives a closed team nothing" {
  with_entries(() => {
    at("17:10:04")
    before = (teams.map(team => grace_of(team)), say("org", "REPORT"))
    expect before.0.all(grace => grace.starts_with("grace closed"))
    at("17:10:05")
    kill()
    at("17:20:00")
    start([])
    expect (teams.map(team => grace_of(team)), say("org", "REPORT")) == before
  })
}

test "a restart leaves the whole grace if that's under a minute, and no more" {
  with_entries(["--grace=20s"], () => {
    at("16:59:49")
    send_sigterm()
    at("16:59:50")
    start([])
    for team in teams {
      expect grace_of(team) == "grace open ends 17:00:20 waited 0s repaid 0s"
    }

    at("17:00:15")
    if each(true, false) { kill() } else { send_sigterm() }
    at("17:20:00")
    start([])
    for team in teams {
      expect grace_of(team).starts_with("grace open ends 17:20:20")
    }
  })
}
