// Scenes in which organizers change how many teams may send at once.
import server/scenarios { close }
import ./evening { say, with_event }
import ./scenes { register, send_bytes, sign_in }

with scenarios

const teams: List<Text> = ["ann", "bob", "cat", "dan"]

// Each team has registered the piece "one" as entry 1, and hasn't sent it.
fn with_slots(slots: Int, scene: fn()) {
  tokens = teams.map(team => "{team}:{team}-0123456789abcdef").join(",")
  with_event(["TEAMS={tokens}", "--slots={slots}"], () => {
    for team in teams {
      sign_in([team])
      expect register(team, ["one"]) == "OK 1"
      close(team)
    }

    scene()
  })
}

test "the number of slots starts at --slots, however large that is" {
  slots = each(1, 5_000)
  with_slots(slots, () => { expect say("org", "SLOTS") == "OK {slots}" })
}

test "a SLOTS that's malformed, out of range or from a team is refused" {
  with_slots(2, () => {
    for rest in ["0", "-1", "1001", "1.5", "many", "3 wifi is back", "+3", "9".repeat(30)] {
      expect say("org", "SLOTS {rest}") == "ERR bad"
    }

    sign_in(["org"])
    expect send_bytes("org", concat(["SLOTS 3", [0xa0], "\n"])) == "ERR bad"
    expect say("ann", "SLOTS") == "ERR unknown"
    expect say("bob", "SLOTS 3") == "ERR unknown"
    expect say("org", "SLOTS") == "OK 2"
  })
}
