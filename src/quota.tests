// Scenes about how much of the disk a team may fill.
import server/scenarios { run_command, send_sigterm, start }
import ./scenes { deadline, put, register, send, sign_in, wait_until, with_server }

with scenarios

fn mebibyte(letter: Str) -> Text { letter.repeat(1 << 20) }

fn flags(quota: Str) -> List<Text> {
  ["--listen=127.0.0.1:8090", "--deadline={deadline}", "--grace=60s", "--quota={quota}"]
}

test "a team's different pieces may add up to its quota, and no more" {
  (a, b) = (mebibyte("a"), mebibyte("b"))
  with_server(["--quota=2"], () => {
    sign_in(["ann", "bob"])
    expect register("ann", [a, a]) == "OK 1"
    expect register("ann", [a, b]) == "OK 2"
    expect register("ann", ["c"]) == "ERR quota"
    expect register("ann", [b]) == "OK 3"
    expect put("ann", "c") == "ERR unlisted"
    expect register("bob", [a, "c"]) == "OK 1"
    wait_until(0s)
    expect register("ann", ["c"]) == "ERR late"
  })
}

test "a team that's over a lowered quota may still list and send the pieces that it has listed" {
  (a, b) = (mebibyte("a"), mebibyte("b"))
  with_server(["--quota=2"], () => {
    sign_in(["ann"])
    expect register("ann", [a, b]) == "OK 1"
    start(flags("1"))
    sign_in(["ann-2", "org"])
    expect register("ann-2", [b, a]) == "OK 2"
    expect register("ann-2", [a, "c"]) == "ERR quota"
    wait_until(1s)
    for contents in [a, b] { expect put("ann-2", contents) == "OK" }

    expect send("org", "REPORT").lines()[1].starts_with("ann 2 final")
  })
}

test "the quota has to be a whole number from 1 to 20000" {
  with_server(["--quota=20000"], () => {
    send_sigterm()
    for quota in ["0", "20001", "-1", "1.5", "2MiB", ""] {
      result = run_command(flags(quota).join(" "))
      expect result.exit_code == 2 and result.stderr.contains("quota")
    }
  })
}
