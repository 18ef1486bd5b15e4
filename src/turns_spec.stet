// The terms that claims about turns use.
part of turns

pub spec fn Turns.standing_of(self, team: TeamName) -> Standing? { @standings.row(team) }

spec fn Turns.ticket_of(self, team: TeamName) -> Ticket? { (try @standing_of(team)).ticket() }

// The ticket that sets a team's place in the queue, or none if it isn't queued.
spec fn Turns.first_ticket(self, team: TeamName) -> Ticket? {
  if (try @standing_of(team)).place is :queued(_, first, _) { first } else { none }
}

// Whether every team has kept its grace since `before`, and has been closed only if that ran out.
pub spec fn Turns.keeps_grace(self, before: Turns) -> Bool {
  @now() >= before.now() and every team: TeamName {
    if before.standing_of(team) is some(was) {
      @standing_of(team) is some(standing) and standing.keeps_grace(was, @now())
    }
  }
}

// The same for a restart, which ends every request. A wait counts until the stop, and for the part
// of it that's after the deadline.
pub spec fn Turns.keeps_grace_over_stop(self, before: Turns, deadline: Moment) -> Bool {
  counted = before.now() + max(@now() - max(before.now(), deadline), 0s)
  @now() >= before.now() and every team: TeamName {
    if before.standing_of(team) is some(was) {
      @standing_of(team) is some(standing)
        and standing.ticket() is none
        and standing.keeps_grace(was, counted)
    }
  }
}

// Whether the teams are the same, and each grace has gained exactly its waits and repayments.
spec fn Turns.keeps_sums(self, before: Turns) -> Bool {
  every team: TeamName {
    match before.standing_of(team) {
      some(was) => @standing_of(team) is some(standing)
        and if was.is_sound(before.now()) { standing.is_sound(@now()) and standing.keeps_sum(was) }
      none => @standing_of(team) is none
    }
  }
}

// What an ordinary edit promises: the clock stays where it was, nobody loses any grace, and nobody
// gains any but its waits and repayments.
pub spec fn Turns.keeps_clock_and_grace(self, before: Turns) -> Bool {
  @now() == before.now() and @keeps_grace(before) and @keeps_sums(before)
}

spec fn Turns.only_adds_grace(self, before: Turns) -> Bool {
  @now() == before.now() and every team: TeamName {
    if before.standing_of(team) is some(was) {
      @standing_of(team) is some(standing)
        and standing.place == was.place
        and standing.grace_ends >= was.grace_ends
        and (was.place is not :closed or standing == was)
    }
  }
}

// Whether nobody has gained more than the time that its turn has taken.
spec fn Turns.repays_only_turns(self, before: Turns) -> Bool {
  every team: TeamName {
    if before.standing_of(team) is some(was) {
      @standing_of(team) is some(standing)
        and standing.grace_ends <= was.grace_ends + was.current_turn(before.now())
    }
  }
}

pub spec fn Turns.can_extend(self, team: TeamName, target: Target) -> Bool {
  (target is :all_open or target == :team(team))
    and @standing_of(team) is some(standing)
    and (standing.ticket() is not none or standing.may_still_ask(@now()))
}

pub spec fn Turns.has_extended(self, before: Turns, team: TeamName, extra: Duration) -> Bool {
  match before.standing_of(team) {
    some(was) => @standing_of(team) is some(standing) and standing.is_extended(was, extra)
    none => @standing_of(team) is none
  }
}

// Whether nobody has got a turn while a team with an earlier ticket is left waiting.
spec fn Turns.serves_in_order(self, before: Turns) -> Bool {
  every team: TeamName {
    every other: TeamName {
      if before.first_ticket(team) is some(first)
          and @first_ticket(team) is none
          and @first_ticket(other) is some(waiting) {
        first <= waiting
      }
    }
  }
}

// Whether each team stands just as it did `before`, unless it has gone from the queue to its turn
// and been credited with its wait.
spec fn Turns.only_begins_turns(self, before: Turns) -> Bool {
  every team: TeamName {
    @standing_of(team) == before.standing_of(team)
      or (before.standing_of(team) is some(was)
        and was.place is :queued(since, _, ticket)
        and @standing_of(team) is some(standing)
        and standing.place == :sending(@now(), ticket)
        and standing.grace_ends == was.grace_ends + (@now() - since)
        and standing.time_queued == was.time_queued + (@now() - since))
  }
}
