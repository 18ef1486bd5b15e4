// Scenes about how much of the disk a team may fill.
import tasks
import server/scenarios { run_command, send_sigterm, start }
import ./scenes { at, put, register, required_flags, send, sign_in, with_event }

with scenarios

fn mebibyte(letter: Str) -> Text { letter.repeat(1 << 20) }

fn flags(quota: Str) -> List<Text> { required_flags() + ["--quota={quota}"] }

test "a team's different pieces may add up to its quota, and no more" {
  (a, b) = (mebibyte("a"), mebibyte("b"))
  with_event(["--quota=2"], () => {
    sign_in(["ann", "bob"])
    expect register("ann", [a, a]) == "OK 1"
    expect register("ann", [a, b]) == "OK 2"
    expect register("ann", ["c"]) == "ERR quota"
    expect register("ann", [b]) == "OK 3"
    expect put("ann", "c") == "ERR unlisted"
    expect register("bob", [a, "c"]) == "OK 1"
    at("17:00:00")
    expect register("ann", ["c"]) == "ERR late"
  })
}

test "a team that's over a lowered quota may still list and send the pieces that it has listed" {
  (a, b) = (mebibyte("a"), mebibyte("b"))
  with_event(["--quota=2"], () => {
    sign_in(["ann"])
    expect register("ann", [a, b]) == "OK 1"
    start(flags("1"))
    sign_in(["ann-2", "org"])
    expect register("ann-2", [b, a]) == "OK 2"
    expect register("ann-2", [a, "c"]) == "ERR quota"
    at("17:00:01")
    for contents in [a, b] { expect put("ann-2", contents) == "OK" }

    expect send("org", "REPORT").lines()[1].starts_with("ann 2 final")
  })
}

test "the quota has to be a whole number from 1 to 20000" {
  with_event(["--quota=20000"], () => {
    send_sigterm()
    for quota in ["0", "20001", "-1", "1.5", "2MiB", ""] {
      result = run_command(flags(quota).join(" "))
      expect result.exit_code == 2 and result.stderr.contains("quota")
    }
  })
}

// Sums of these land on a quota, and a byte to either side of it.
const sizes = [1, 1, 1 << 19, 1 << 19, (1 << 20) - 1, 1 << 20, 1 << 20]

type Pick = Int where 0 <= it < 7
type Picks = List<Pick> where 1 <= it.size <= 3
type SmallQuota = Int where 1 <= it <= 3
type Who = ann | bob
type Step = list(Who, Picks) | restart(SmallQuota)
type Steps = List<Step> where it.size <= 12

fn register_picks(connection: Str, picks: [Pick]) -> Text {
  pieces = picks.map(pick => "{sizes[pick]}:{pick.zero_pad(64)}")
  send(connection, "REGISTER demo {pieces.join(" ")}")
}

test "a list is refused exactly when it has a new piece and would leave its team over the quota" (
  first_quota: SmallQuota,
  steps: Steps,
) {
  with_event(["--quota={first_quota}"], () => {
    var quota = first_quota, run = 0, listed = List.filled(2, Set<Pick>())
    sign_in(["ann-0", "bob-0"])
    for step in steps {
      match step {
        :list(who, picks) => {
          wanted = listed[Int(who)].union(Set.of(picks))
          fits = wanted == listed[Int(who)] or wanted.keys().sum(pick => sizes[pick]) <= quota << 20
          reply = register_picks("{who.name}-{run}", picks)
          expect if fits { reply.starts_with("OK ") } else { reply == "ERR quota" }
          if fits { listed[Int(who)] = wanted }
        }
        :restart(next) => {
          start(flags("{next}"))
          quota = next
          run += 1
          sign_in(["ann-{run}", "bob-{run}"])
        }
      }
    }
  })
}

test "lists that a team registers at once can't share the last of its quota" {
  with_event(["--quota=1"], () => {
    sign_in(["ann-0", "ann-1"])
    replies = simulate(only: [], () => tasks.map_index(2, i => register_picks("ann-{i}", [5 + i])))
    expect replies.sorted() == ["ERR quota", "OK 1"]
  })
}
