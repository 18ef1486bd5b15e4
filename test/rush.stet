// Runs the built server with 300 teams that all upload after the deadline, then with a backlog of
// lists at the deadline, with the largest list, with the most orders, and with its slots raised to
// the most and lowered again. The test runner sets PROGRAM and PORT.
import codec
import exec
import net
import settings
import sha256
import tasks
import server/listener

const team_count = 300

fn token(name: Str) -> Text { "{name}-0123456789abcdef" }

fn main() {
  port = settings.port("PORT") else panic("PORT isn't set")
  teams = List.filled_by(team_count, i => "team-{i}")
  with_server(port, "rush", teams, Clock.now() + 10s, deadline => rush(port, teams, deadline))
  with_server(port, "backlog", teams, Clock.now() + 6s, deadline => backlog(port, teams, deadline))
  with_server(port, "large", ["ann"], Clock.now() + 1h, _ => send_largest_list(port))
  with_server(port, "orders", teams, Clock.now() + 1h, deadline => fill_log(port, teams, deadline))
  with_server(port, "slots", teams, Clock.now() + 1h, _ => resize(port, teams))
}

fn with_server<E>(
  port: net.Port,
  data: Str,
  teams: [Text],
  deadline: Moment,
  work: fn(Moment) fails E,
) {
  program = Env.get("PROGRAM") else panic("PROGRAM isn't set")
  flags: List<Text> = ["--listen=127.0.0.1:{port}", "--deadline={deadline}", "--data={data}"]
  variables: List<exec.Variable> = [
    exec.Variable { name: "TEAMS", value: teams.map(team => "{team}:{token(team)}").join(",") },
    exec.Variable { name: "ORGANIZERS", value: "org:{token("org")}" },
  ]
  options = exec.Start { output: :pipe, error: :inherit, env: variables }
  :started(server) =
    exec.start(exec.any_program(program, flags), options) else panic("the server didn't start")
  if Exec.stream(server, :output)?.next() is none { panic("the server didn't start") }

  work(deadline)
  if exec.stop(server, :term, 10s) is not :exited(0) { panic("the server didn't stop cleanly") }
}

fn rush(port: net.Port, teams: [Text], deadline: Moment) {
  _ = tasks.map(teams, team => as_client(port, "TEAM", team, client => {
    pieces = List.filled_by(3, i => "{team} {i} ".repeat(5_000))
    check(ask(edit client, "REGISTER demo {pieces.map(it => name_of(it)).join(" ")}"), "OK 1")
    _ = tasks.sleep(deadline - Clock.now())
    for piece in pieces { put(edit client, piece) }
  }))

  as_client(port, "ORGANIZER", "org", client => {
    check(ask(edit client, "REPORT"), "OK {teams.size}")
    for team in teams.sorted() {
      check(
        receive(edit client),
        "{team} 1 final Entry 1 is the latest timely one, and is complete.",
      )
    }
  })
}

// One team's list arrives a second early, behind seconds of work on its rivals' long ones. Another
// arrives just too late, while the first is still waiting.
fn backlog(port: net.Port, teams: [Text], deadline: Moment) {
  pieces = List.filled_by(2_000, i => name_of("{i}")).join(" ")
  rivals = teams[2..] + teams[2..]
  _ = tasks.all(
    () => tasks.map_index(rivals.size, i => {
      register_at(port, rivals[i], deadline - 1.5s, "demo-{i} {pieces}")
    }),
    () => check(register_at(port, teams[0], deadline - 1s, "demo {name_of("timely")}"), "OK 1"),
    () => check(register_at(port, teams[1], deadline + 10ms, "demo {name_of("late")}"), "ERR late"),
  )
}

fn register_at(port: net.Port, team: Str, time: Moment, list: Str) -> Text {
  var reply = ""
  as_client(port, "TEAM", team, client => {
    _ = tasks.sleep(time - Clock.now())
    reply = ask(edit client, "REGISTER {list}")
  })

  reply
}

// It has 64 files with the longest names, and 2,048 pieces of the largest size. To spare the disk,
// every file has the same 32.
fn send_largest_list(port: net.Port) {
  pieces = List.filled_by(32, i => i.zero_pad(4).repeat(1 << 18))
  names = pieces.map(it => name_of(it)).join(" ")
  files = List.filled_by(64, i => i.zero_pad(100))
  as_client(port, "TEAM", "ann", client => {
    check(ask(edit client, "REGISTER {files.map(file => "{file} {names}").join(" ")}"), "OK 1")
    for piece in pieces { put(edit client, piece) }
  })

  as_client(port, "ORGANIZER", "org", client => {
    check(ask(edit client, "FETCH ann 1 {files[63]}"), "OK {32 << 20}")
    for piece in pieces {
      if client.read_exact(piece.size) != piece { panic("a piece came back changed") }
    }
  })
}

// Each team lacks 2,048 pieces of the largest size, and each order reaches them all and has the
// longest reason.
fn fill_log(port: net.Port, teams: [Text], deadline: Moment) {
  pieces = List.filled_by(2_048, i => "{1 << 20}:{i.hex(64)}").join(" ")
  for team in teams {
    check(register_at(port, team, Clock.now(), "demo {pieces}"), "OK 1")
  }

  as_client(port, "ORGANIZER", "org", client => {
    for n in 1..=1_000 {
      action = if n % 10 == 0 { "POSTPONE {deadline + n * 1s}" } else { "EXTEND * 86400" }
      check(ask(edit client, "{action} {n.zero_pad(200)}"), "OK {n}")
    }

    check(ask(edit client, "EXTEND * 1 one more"), "ERR quota")
    for (request, size) in [("LOG", 1_000), ("EXPLAIN {teams[0]}", 1_004)] {
      check(ask(edit client, request), "OK {size}")
      for _ in 1..size { _ = receive(edit client) }

      check(receive(edit client).last_bytes(200), 1_000.zero_pad(200))
    }

    ends = deadline + 10m + 1_000s + 900 * 24h
    check(ask(edit client, "PENDING"), "OK {teams.size}")
    for team in teams.sorted() {
      check(receive(edit client), "{team} open entry 1 pieces 2048 bytes {2 << 30} ends {ends}")
    }
  })
}

// Every team gets a turn for a piece of the largest size, and sends it once the slots are being
// lowered.
fn resize(port: net.Port, teams: [Text]) {
  piece = "x".repeat(1 << 20)
  name = name_of(piece)
  sockets = teams.map(_ => net.connect("127.0.0.1", port))
  var clients = sockets.map(socket => listener.wrap_outgoing(socket.id(), 60s))
  var replies = List<Text>()
  for i, team in teams {
    check(ask(edit clients[i], "TEAM {token(team)}"), "OK {team}")
    check(ask(edit clients[i], "REGISTER demo {name}"), "OK 1")
  }

  for edit client in clients { replies.push(ask(edit client, "PUT {name}")) }

  check(replies[teams.size - 1], "WAIT {teams.size - 4}")
  as_client(port, "ORGANIZER", "org", organizer => {
    check(ask(edit organizer, "SLOTS 1000"), "OK 1000")
    for i, reply in replies { wait_for_turn(edit clients[i], reply) }

    organizer.send("SLOTS 1\n")
    organizer.flush()
    as_client(port, "ORGANIZER", "org", watcher => {
      while ask(edit watcher, "SLOTS") == "OK 1000" { _ = tasks.sleep(10ms) }

      check(ask(edit watcher, "SLOTS"), "OK {teams.size}")
    })

    tasks.each(edit clients, (_, client) => {
      client.send(piece)
      check(receive(edit client), "OK")
    })

    check(receive(edit organizer), "OK 1")
  })
}

fn as_client<E>(port: net.Port, role: Str, name: Str, talk: fn(edit listener.Connection) fails E) {
  socket = net.connect("127.0.0.1", port)
  var client = listener.wrap_outgoing(socket.id(), 60s)
  check(ask(edit client, "{role} {token(name)}"), "OK {name}")
  talk(edit client)
}

fn name_of(piece: Str) -> Text { "{piece.size}:{codec.hex(sha256.sha256(piece))}" }

fn put(edit client: listener.Connection, piece: Str) {
  reply = ask(edit client, "PUT {name_of(piece)}")
  wait_for_turn(edit client, reply)
  client.send(piece)
  check(receive(edit client), "OK")
}

fn wait_for_turn(edit client: listener.Connection, first_reply: Str) {
  var reply = copy first_reply
  while reply.starts_with("WAIT ") { reply = receive(edit client) }

  check(reply, "GO")
}

fn ask(edit client: listener.Connection, line: Str) -> Text {
  client.send("{line}\n")
  receive(edit client)
}

fn receive(edit client: listener.Connection) -> Text { client.read_line(1_000).utf8_lossy() }

fn check(reply: Str, expected: Str) {
  if reply != expected {
    Log.line("expected {expected}, but got {reply}")
    panic("wrong reply")
  }
}
