const start = Moment.epoch()

test "a team that asks with a millisecond left still has it after a day in the queue" {
  var standing = Standing(start + 1ms)
  standing.ask(Ticket(1), start)
  standing.close_if_out_of_time(start + 12h)
  standing.ask(Ticket(2), start + 12h)
  expect standing.place == :queued(start, Ticket(1), Ticket(2))

  if each(true, false) { standing.begin_turn(start + 24h) } else { standing.leave(start + 24h) }
  expect standing.time_left(start + 24h) == 1ms and standing.time_queued == 24h
}

test "grace runs during a turn, but the team is closed only after it" {
  var standing = Standing(start + 5s)
  standing.ask(Ticket(1), start)
  standing.begin_turn(start)
  standing.close_if_out_of_time(start + 9s)
  expect standing.ask(Ticket(2), start + 9s) fails Rejection.grace_over
  expect standing.place == :sending(start, Ticket(1))

  standing.leave(start + 9s)
  standing.close_if_out_of_time(start + 9s)
  expect standing.place is :closed
  expect standing.ask(Ticket(3), start) fails Rejection.grace_over
}

test "a team can't ask at the moment that its grace ends" {
  var standing = Standing(start)
  expect standing.ask(Ticket(1), start) fails Rejection.grace_over
}
