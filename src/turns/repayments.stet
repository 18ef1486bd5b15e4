// The time that teams get back for the server's outages.
part of turns

// Returns how much grace would be used up between the latest change and `time`.
fn Turns.grace_used_by(self, time: Moment) -> Duration { max(time - max(@now(), @deadline), 0s) }

fn Turns.repay_everyone(edit self, lost: Duration) {
  claim @only_adds_grace(old self) and @keeps_sums(old self)
  claim every team: TeamName {
    if (old self).standing_of(team) is some(was) {
      @standing_of(team) is some(standing) and standing.is_repaid(was, lost)
    }
  }

  teams = @standings.all().keys()
  for done, team in teams {
    invariant every other: TeamName {
      if (old self).standing_of(other) is some(was) {
        @standing_of(other) is some(standing)
          and if teams[..done].has(other) { standing.is_repaid(was, lost) } else { standing == was }
      }
    }

    @update(team, it => it.repay(lost))
  }
}

// Leaves at least `least` to each team that has some time left, and isn't queued or closed.
pub fn Turns.top_up_everyone(edit self, least: Duration) {
  claim @only_adds_grace(old self) and @keeps_sums(old self)
  claim every team: TeamName {
    if (old self).standing_of(team) is some(was)
        and was.place is :away
        and was.grace_ends > @now() {
      @standing_of(team) is some(standing) and standing.grace_ends >= @now() + least
    }
  }

  now = @now()
  for team in @standings.all().keys() { @update(team, it => it.top_up(least, now)) }
}

// An outage may have cost each sender its piece.
fn Turns.repay_turns(edit self, outage_end: Moment) {
  claim @only_adds_grace(old self) and @keeps_sums(old self) and @repays_only_turns(old self)

  teams = @standings.all().keys()
  for done, team in teams {
    invariant every other: TeamName {
      teams[..done].has(other) or @standing_of(other) == (old self).standing_of(other)
    }

    @repay_turn(team)
  }

  @set_event_state(EventState { ..@event_state(), last_outage_end: max(outage_end, @now()) })
}

// Gives back the time that a team's turn has taken so far, if it has one.
fn Turns.repay_turn(edit self, team: TeamName) {
  :sending(since, _) = @standing(team).place else return
  lost = @now() - max(since, @event_state().last_outage_end)
  @update(team, it => it.repay(lost))
}

pub fn Turns.is_storage_down(self) -> Bool { @event_state().is_storage_down }

// Notes that a piece couldn't be saved. Its sender gets the turn's time back, and nobody's grace
// runs until `mark_storage_up`.
pub fn Turns.mark_storage_down(edit self, team: TeamName) {
  claim @keeps_clock_and_grace(old self)

  @repay_turn(team)
  @set_event_state(EventState { ..@event_state(), is_storage_down: true })
}

pub fn Turns.mark_storage_up(edit self) {
  @set_event_state(EventState { ..@event_state(), is_storage_down: false })
}
