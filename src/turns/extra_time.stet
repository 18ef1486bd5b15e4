// The time that organizers' orders give.
part of turns

// Returns the teams that it reached. Each keeps its place or its turn.
pub fn Turns.extend(edit self, target: Target, extra: Duration) -> Set<TeamName> {
  claim succeeds == any team: TeamName { (old self).can_extend(team, target) }
  claim @now() == (old self).now()
  claim if succeeds {
    every team: TeamName {
      result.has(team) == (old self).can_extend(team, target)
        and @has_extended(old self, team, if result.has(team) { extra } else { 0s })
    }
  }

  if target is :team(team) and not @standings.has(team) { fail Rejection.missing }
  var reached = Set<TeamName>()
  teams = @standings.all().keys()
  for done, team in teams {
    invariant @now() == (old self).now()
    invariant every other: TeamName {
      reached.has(other) == (teams[..done].has(other) and (old self).can_extend(other, target))
    }

    invariant every other: TeamName {
      @has_extended(old self, other, if reached.has(other) { extra } else { 0s })
    }

    prove not teams[..done].has(team)
    if not target.covers(team) or @standing(team).is_out_of_time(@now()) { continue }
    @update(team, it => it.extend(extra))
    reached.add(team)
  }

  if reached.is_empty() { fail Rejection.grace_over }
  reached
}

// Moves the deadline later, and every grace with it.
pub fn Turns.postpone(edit self, delay: Duration) {
  claim @now() == (old self).now()
  claim every team: TeamName { @has_extended(old self, team, delay) }

  @deadline += delay
  teams = @standings.all().keys()
  for done, team in teams {
    invariant every other: TeamName {
      @has_extended(old self, other, if teams[..done].has(other) { delay } else { 0s })
    }

    prove not teams[..done].has(team)
    @update(team, it => it.extend(delay))
  }
}
