// Scenes about starting, stopping and signing in.
import server/scenarios { checkpoint, run_command, send_sigterm, wait, write_bytes }
import ./scenes { full, required_flags, send, sign_in, with_event }

with scenarios

test "teams and organizers can ask for the time and the deadline" {
  with_event(() => {
    who = each("ann", "org")
    sign_in([who])
    reply = send(who, "TIME")
    expect reply.starts_with("OK 2027-03-01T16:59:") and reply.ends_with(" {full("17:00:00.000")}")
  })
}

test "a connection that doesn't begin with the right token is closed" {
  with_event(() => {
    line = each("TIME", "TEAM guess", "TEAM org-0123456789abcdef", "ORGANIZER ann-0123456789abcdef")
    reply = write_bytes("stranger", "{line}\nTIME\n", 1s)
    expect reply.bytes() == "ERR denied\n" and reply.is_closed()
  })
}

test "a line that isn't a command closes the connection" {
  with_event(() => {
    sign_in(["ann"])
    line = each(copy "HELLO".bytes, [0xff])
    reply = write_bytes("ann", concat([line, "\nTIME\n"]), 1s)
    expect reply.bytes() == "ERR unknown\n" and reply.is_closed()
  })
}

test "an overlong line closes the connection" {
  with_event(() => {
    sign_in(["ann"])
    (connection, size) = each(("stranger", 600), ("ann", 161 << 10))
    reply = write_bytes(connection, "TIME{" ".repeat(size)}\n", 1s)
    expect reply.bytes() == "ERR too_long\n" and reply.is_closed()
  })
}

test "a connection may be idle for ten minutes, and a line may take five" {
  with_event(() => {
    sign_in(["ann", "bob"])
    (begun, rest, limit) = each(("", "TIME", 10m), ("TI", "ME", 5m))
    for team in ["ann", "bob"] { _ = write_bytes(team, begun, 1s) }

    wait(limit - 5s)
    expect send("ann", rest).starts_with("OK ")
    expect write_bytes("bob", "", 10s).is_closed()
  })
}

test "the server won't start with another schedule, or with bad accounts" {
  with_event(() => {
    send_sigterm()
    flags = required_flags().join(" ")
    for (command, message) in [
      (flags.replace("17:00", "17:01"), "can't change"),
      ("{flags} --grace=601s", "can't change"),
      ("TEAMS=Ann:0123456789abcdef {flags}", "team name"),
      ("TEAMS=ann:org-0123456789abcdef {flags}", "in both"),
    ] {
      result = run_command(command)
      expect result.exit_code == 2 and result.stderr.contains(message)
    }
  })
}

test "a shutdown doesn't wait for an idle client" {
  with_event(() => {
    sign_in(["ann"])
    since = checkpoint()
    send_sigterm()
    expect since.exit_codes() == [0]
    expect checkpoint().at - since.at < 1000
  })
}
