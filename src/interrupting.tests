// Scenes in which something arrives behind a PUT. There's one slot, and grace is 10 minutes.
import server/scenarios { set_disk_fault, write_bytes, write_bytes_until }
import ./scenes {
  ask, piece, receive, register, send, send_bytes, sign_in, wait_until, with_server,
  without_fractions,
}

with scenarios

fn with_teams(scene: fn()) {
  with_server(["--grace=10m"], () => {
    for team in ["ann", "bob", "cy"] {
      sign_in([team])
      expect register(team, ["one"]) == "OK 1"
    }

    scene()
  })
}

fn new_list() -> Text { "REGISTER demo {piece("final")}\n" }

fn without_reminders(replies: [u8]) -> List<Text> {
  replies.utf8_lossy().lines().filter(line => not line.starts_with("WAIT")).map(line => copy line)
}

// Sends the bytes, and returns the lines that arrive up to `last`.
fn send_until(connection: Str, bytes: [u8], last: Str) -> List<Text> {
  reply = write_bytes_until(connection, bytes, 20s, it => it.bytes().ends_with("{last}\n"))
  without_reminders(reply.bytes())
}

test "a list that's sent behind a queued PUT ends it, and counts" {
  with_teams(() => {
    wait_until(-10.2s)
    expect ask("ann", "one") == "GO"
    wait_until(-10s)
    expect ask("bob", "one") == "WAIT 1"
    wait_until(-6.9s)
    expect send_bytes("bob", new_list()) == "ERR replaced\nOK 2"
    expect without_fractions(send("bob", "STATUS").lines()[3])
      == "grace open ends 2027-03-01T09:11:03Z waited 3s repaid 0s"

    expect send_bytes("ann", "one") == "OK"
    expect send_bytes("bob", "") == ""
  })
}

test "ending a PUT on a slow disk doesn't make the list behind it late" {
  with_teams(() => {
    wait_until(-20s)
    expect ask("ann", "one") == "GO"
    expect ask("bob", "one") == "WAIT 1"
    wait_until(-5s)
    set_disk_fault(:slow(3s))
    wait_until(-1s)
    expect send_until("bob", new_list(), "OK 2") == ["ERR replaced", "OK 2"]
    expect send("bob", "STATUS").contains("entry 2 registered 2027-03-01T09:00:59")
  })
}

test "half a line ends a queued PUT, and begins the next request" {
  with_teams(() => {
    expect ask("ann", "one") == "GO"
    expect ask("bob", "one") == "WAIT 1"
    expect ask("cy", "one") == "WAIT 2"
    expect send_bytes("bob", new_list()[..40]) == "ERR replaced"
    expect send_bytes("ann", "one") == "OK"
    expect receive("cy") == "GO"
    expect send_bytes("bob", new_list()[40..]) == "OK 2"
  })
}
