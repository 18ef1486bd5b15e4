const start = Moment.epoch()

// The deadline is 30 seconds from the start, and grace ends 30 after that. A turn may take 20.
fn turns_with(slots: schedule.Slots) -> Turns {
  var turns = Turns()
  turns.restart(start + 30s, Capacity { slots, turn: 20s }, start)
  for team in ["ann", "bob", "cy"] { turns.enroll(team, start + 60s) }

  turns
}

fn Turns.senders(self) -> List<TeamName> { @standings.all_by(it => it.sending).keys().sorted() }

// Lets time pass as it does in a server that's working.
fn Turns.run_until(edit self, time: Moment) {
  while @now() < time { @jump_to(min(@now() + 1s, time)) }
}

// Here a turn is on disk as soon as it's granted.
fn Turns.jump_to(edit self, time: Moment) {
  @advance(time, is_down: false, spent: @turn_tickets().keys())
}

test "turns go in the order that teams asked, as slots come free" {
  var turns = turns_with(slots: 1)
  first = turns.ask("cy")
  second = turns.ask("bob")
  third = turns.ask("ann")
  expect turns.senders() == ["cy"]
  expect turns.position(second) == 1 and turns.position(third) == 2

  turns.release(Request { team: "cy", ticket: first })
  _ = turns.ask("cy")
  expect turns.senders() == ["bob"]
  turns.release(Request { team: "bob", ticket: second })
  expect turns.senders() == ["ann"]
}

test "a turn that goes on too long passes to the next team, which is repaid its wait" {
  var turns = turns_with(slots: 2)
  for team in ["ann", "bob"] { _ = turns.ask(team) }

  expect not turns.is_due(start + 20s - 1ms) and turns.is_due(start + 20s)
  _ = turns.ask("cy")
  expect turns.senders() == ["ann", "bob"]
  turns.jump_to(start + 20s)
  expect turns.senders() == ["cy"]

  turns.run_until(start + 80s - 1ms)
  expect turns.standing("ann").place is :closed and turns.standing("cy").place is :away
  turns.jump_to(start + 80s)
  expect turns.ask("cy") fails Rejection.grace_over
}

test "a turn ends only once it's both overdue by the event's clock and spent" {
  var turns = turns_with(slots: 1)
  ticket = turns.ask("ann")
  (is_overdue, is_spent) = (each(false, true), each(false, true))
  spent: List<Ticket> = if is_spent { [ticket] } else { [] }
  turns.advance(start + (if is_overdue { 20s } else { 20s - 1ms }), is_down: false, spent)
  expect turns.senders().is_empty() == (is_overdue and is_spent)
}

test "an outage is repaid from the deadline on, and only once to a team that was queued" {
  var turns = turns_with(slots: 1)
  turns.jump_to(start + 25s)
  for team in ["ann", "bob"] { _ = turns.ask(team) }

  later = start + 1h
  is_running = each(true, false)
  if is_running { turns.jump_to(later) } else { turns.restart(start + 30s, turns.capacity, later) }

  expect turns.standing("ann").time_left(later) == 30s
  expect turns.standing("bob").time_left(later) == if is_running { 35s } else { 30s }
  expect turns.standing("cy").time_left(later) == 30s
}

test "a team that asks again stays ahead of one that joined in the same millisecond" {
  var turns = turns_with(slots: 1)
  first = turns.ask("ann")
  for team in ["bob", "cy", "bob"] { _ = turns.ask(team) }

  turns.release(Request { team: "ann", ticket: first })
  expect turns.senders() == ["bob"]
}

test "a request that was replaced can't end the newer one" {
  var turns = turns_with(slots: 1)
  stale = turns.ask("ann")
  _ = turns.ask("ann")
  turns.release(Request { team: "ann", ticket: stale })
  expect turns.senders() == ["ann"]
}

test "the clock stands still while the machine's is set back" {
  var turns = turns_with(slots: 1)
  turns.jump_to(start + 9s)
  turns.jump_to(start + 2s)
  expect turns.now() == start + 9s
}

test "the rules refuse changes that no command makes" {
  var before = turns_with(slots: 1)
  _ = before.ask("ann")
  _ = before.ask("bob")
  before.update("cy", it => it.close_if_out_of_time(start + 1h))

  var after = copy before, tx = saved_state.fake_tx("", start)
  match each(0..5) {
    0 => after.set_event_state(EventState { now: start - 1ms })
    1 => after.update("bob", it => it.begin_turn(start))
    2 => after.capacity.slots = 2
    3 => after.dismiss(["ann"])
    else => after.standings.put("cy", Standing(start + 2h))
  }

  after.guard_rules(before, edit tx)
  expect tx.broken_rule is not none
}
