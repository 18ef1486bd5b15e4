// Scenes in which a team opens many connections.
import server/scenarios { close, set_disk_fault, wait, write_bytes }
import ./scenes {
  ask, list_of, piece, put, receive, register, send, send_bytes, sign_in, with_entries, with_event,
}

with scenarios

fn names(who: Str, count: Int) -> List<Text> { List.filled_by(count, i => "{who}-{i}") }

fn is_open(connection: Str) -> Bool { not write_bytes(connection, "", 1ms).is_closed() }

type Conduct = idle | half_line | put | register

test "whatever a team's connections do, it holds at most 16, and a rival is served" (
  conducts: [Conduct; 4],
  is_disk_stuck: Bool,
) {
  with_event(() => {
    sign_in(["ann", "bob"])
    expect register("bob", ["one"]) == "OK 1"
    if is_disk_stuck { set_disk_fault(:slow(20s)) }
    var admitted = List<Text>()
    for i, connection in names("bob", 40) {
      request = match conducts[i % 4] {
        :idle => ""
        :half_line => "REGIS"
        :put => "PUT {piece("one")}\n"
        :register => "{list_of([connection])}\n"
      }

      reply = write_bytes(connection, "TEAM bob-0123456789abcdef\n{request}", 10ms)
      if not reply.is_closed() { admitted.push(connection) }
    }

    expect admitted.count(connection => is_open(connection)) <= 16
    sign_in(["cat"])
    expect send("ann", "TIME").starts_with("OK ")
  })
}

test "a team that keeps losing its connection can always make another" {
  with_event(() => {
    connections = names("ann", 40)
    for connection in connections { sign_in([connection]) }

    for connection in connections.last_items(8) { expect register(connection, ["one"]) == "OK 1" }
  })
}

test "a team's other connections don't cost it an upload or its place in the queue" {
  with_entries(pieces: ["one", "two"], () => {
    expect ask("ann", "one") == "GO"
    expect ask("bob", "one") == "WAIT 1"
    for connection in names("ann", 20) + names("bob", 20) { sign_in([connection]) }

    expect send_bytes("ann", "one") == "OK"
    expect receive("bob") == "GO"
    expect send_bytes("bob", "one") == "OK"
    for team in ["ann", "bob"] { expect put(team, "two") == "OK" }
  })
}

test "a connection that has closed takes none of its team's room" {
  with_event(() => {
    sign_in(["ann"])
    for connection in names("ann", 20) {
      sign_in([connection])
      close(connection)
      wait(10ms)
    }

    expect register("ann", ["one"]) == "OK 1"
  })
}

test "an organizer may have any number of connections" {
  with_event(() => {
    connections = names("org", 40)
    for connection in connections { sign_in([connection]) }

    for connection in connections { expect send(connection, "REPORT").starts_with("OK 3") }
  })
}

// ## Which connection goes

fn is_dropped(connection: Str) -> Bool {
  reply = write_bytes(connection, "", 1ms)
  reply.bytes().ends_with("ERR busy\n") and reply.is_closed()
}

test "a list that's arriving outlasts its team's idle connections" {
  with_event(() => {
    sign_in(["ann"])
    line = "REGISTER demo {List.filled_by(20, i => piece("{i}")).join(" ")}\n"
    idle = names("ann", 8)
    var reply = List<u8>()
    for i, part in line.bytes.chunks(100).list() {
      reply.extend(write_bytes("ann", part, if i < 8 { 1ms } else { 100ms }).bytes())
      if i < 8 { sign_in([idle[i]]) }  // This takes 100 ms.
    }

    expect reply == "OK 1\n"
    expect is_dropped(idle[0]) and idle[1..].all(connection => is_open(connection))
  })
}

test "half-sent lines that have gone silent make room" {
  with_event(() => {
    for connection in names("bob", 20) {
      sign_in([connection])
      _ = write_bytes(connection, "REGISTER de", 1ms)
    }

    sign_in(["bob"])
    expect register("bob", ["one"]) == "OK 1"
  })
}

type Rank = Int where 0 <= it <= 9  // among ann's connections, with the latest heard from first
type Move = connect | trickle(Rank) | finish_line(Rank) | begin_put(Rank)

data Link { name: Text, is_in_put: Bool = false }

test "just the connections that have been silent longest are dropped, whatever the bytes were" (
  moves: List<Move>,
  is_queued: Bool,
) {
  contents = "x".repeat(100)
  with_event(() => {
    sign_in(["bob"] + names("ann", 8).map(name => name[..]))
    for team in ["bob", "ann-7"] { expect register(team, [contents]) == "OK 1" }

    if is_queued { expect ask("bob", contents) == "GO" }
    var links = names("ann", 8).reversed().map(name => Link { name })
    round = moves.first_items(12)
    for step, move in round + round + round {
      var link = match move {
        :connect => Link { name: "ann-new{step}" }
        :trickle(rank) | :finish_line(rank) | :begin_put(rank) =>
          links.remove(min(rank, links.size - 1))
      }

      if move is :connect {
        sign_in([link.name])
      } else if move is :trickle(_) or link.is_in_put {
        // This is part of a line or of a piece, and it ends a PUT that's queued.
        _ = write_bytes(link.name, " ", 10ms)
        if is_queued { link.is_in_put = false }
      } else if move is :finish_line(_) {
        expect send(link.name, "TIME").starts_with("OK ")
      } else {
        // An earlier PUT ends with no bytes of its own, and a sender's connection is closed.
        expect ask(link.name, contents) == if is_queued { "WAIT 1" } else { "GO" }
        links.retain(other => is_queued or not other.is_in_put)
        for edit other in links { other.is_in_put = false }

        link.is_in_put = true
      }

      links.insert(0, link)
      for rank in reverse 0..links.size {
        goes = rank >= 8 and not links[rank].is_in_put
        expect if goes { is_dropped(links.remove(rank).name) } else { is_open(links[rank].name) }
      }
    }
  })
}

test "the longest line may end in CR LF, and can be dropped even while only its LF is missing" {
  with_event(() => {
    sign_in(["ann"])
    expect send_bytes("ann", "{"TIME".pad_end(160 << 10)}\r") == ""
    if each(true, false) {
      expect send_bytes("ann", "\n").starts_with("OK ")
    } else {
      for connection in names("ann", 8) { sign_in([connection]) }

      expect is_dropped("ann")
    }
  })
}
