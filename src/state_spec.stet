// The rules of NOTES.md, as they're proved of the saved State. `State.rules` shows that every
// change starts from a valid State, leaves one, and meets `may_follow`. None of this runs.
part of state

pub spec fn State.is_valid(self) -> Bool {
  @submissions.is_valid() and every team: TeamName {
    if @submissions.history_of(team) is some(history) { @schedule?.deadline == history.deadline }
  }
}

// Rule 12.
pub spec fn State.graces_add_up(self) -> Bool {
  every team: TeamName {
    extra = @orders.seconds_given(team) * 1_000_000
    match @turns.standing_of(team) {
      some(standing) => extra >= 0
        and @schedule is some(schedule)
        and standing.is_sound(@turns.now())
        and (standing.is_endless()
          or standing.base() == schedule.deadline.micros() + schedule.grace.micros() + extra)
      none => extra == 0
    }
  }
}

pub proof fn new_state_is_valid() { claim State {}.is_valid() and State {}.graces_add_up() }

spec fn State.is_before_deadline(self) -> Bool {
  @schedule is some(schedule) and @turns.now() < schedule.deadline
}

spec fn State.is_closed(self, team: TeamName) -> Bool {
  @turns.standing_of(team)?.place is some(:closed)
}

spec fn State.has_grace_past_deadline(self, team: TeamName, deadline: Moment) -> Bool {
  @turns.standing_of(team) is some(standing)
    and standing.has_grace_past_deadline(@turns.now(), deadline)
}

pub spec fn State.may_follow(self, before: State) -> Bool {
  @adds_only_timely_lists(before)
    and @stores_only_listed_pieces(before)
    and @keeps_grace(before)
    and @submissions.keeps_all_of(before.submissions)  // Rules 1 and 5
    and @orders.keeps_all_of(before.orders)            // Rule 13
}

// Rule 1. The event's clock hasn't reached the deadline. `change` shows how that clock is set.
spec fn State.adds_only_timely_lists(self, before: State) -> Bool {
  every team: TeamName {
    every number: EntryNumber {
      if before.submissions.list_of(team, number) is none
          and @submissions.list_of(team, number) is not none {
        @is_before_deadline()
      }
    }
  }
}

// Rule 3.
spec fn State.keeps_grace(self, before: State) -> Bool {
  @turns.keeps_grace(before.turns)
    or (@schedule is some(schedule)
      and @turns.keeps_grace_over_stop(before.turns, schedule.deadline))
}

// Rule 2. The team has to have listed the piece itself, and its grace can't be over.
spec fn State.stores_only_listed_pieces(self, before: State) -> Bool {
  every team: TeamName {
    every piece: Piece {
      if @submissions.has_stored(team, piece) and not before.submissions.has_stored(team, piece) {
        before.submissions.has_listed(team, piece) and not before.is_closed(team)
      }
    }
  }
}

// Rule 4. The official entry has all of its pieces stored, and no later one has. There's one
// whenever any has.
pub proof fn latest_finished_entry_is_official(state: State, team: TeamName, number: EntryNumber) {
  require state.is_valid()
  claim if state.verdict(team) returns verdict {
    (verdict.official == number)
      == (state.submissions.is_finished(team, number) and every later: EntryNumber {
        later <= number or not state.submissions.is_finished(team, later)
      })
  }

  claim if state.verdict(team) returns verdict {
    if state.submissions.is_finished(team, number) {
      verdict.official is some(official) and official >= number
    }
  }

  prove every other: EntryNumber {
    state.submissions.is_finished(team, other)
      == (state.submissions.history_of(team) is some(history) and history.is_complete(other))
  } by {
    submissions.marks_are_right(state.submissions, team, other)
  }
}

// Rule 13.
pub proof fn registration_never_reopens(before: State, after: State) {
  require after.may_follow(before), after.keeps_schedule(before)
  claim if before.schedule is not none and after.is_before_deadline() {
    before.is_before_deadline()
  }
}

// Rule 6.
pub proof fn final_verdicts_never_change(before: State, after: State, team: TeamName) {
  require before.is_valid(), after.is_valid(), after.may_follow(before)
  require after.keeps_schedule(before)
  claim if before.verdict(team) returns was and after.verdict(team) returns verdict {
    if was.is_final { verdict == was }
  }

  // Both verdicts go by the marks, which follow from the lists and the stored pieces.
  prove every number: EntryNumber {
    before.submissions.is_finished(team, number)
      == (before.submissions.history_of(team) is some(history) and history.is_complete(number))
  } by {
    submissions.marks_are_right(before.submissions, team, number)
  }

  prove every number: EntryNumber {
    after.submissions.is_finished(team, number)
      == (after.submissions.history_of(team) is some(history) and history.is_complete(number))
  } by {
    submissions.marks_are_right(after.submissions, team, number)
  }

  submissions.same_lists_give_same_count(before.submissions, after.submissions, team)
}
