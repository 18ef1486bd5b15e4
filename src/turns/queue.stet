// The queue, which teams join by asking, and leave for a turn or when their request ends.
part of turns

// Puts a team in the queue, which it leaves at once if there's a free slot.
pub fn Turns.ask(edit self, team: TeamName) -> Ticket fails Rejection {
  // A team that has time left is never refused.
  claim (old self).standing_of(team) is some(was)
    and succeeds == (was.place is not :closed and was.time_left(@now()) > 0s)
  claim if succeeds { @ticket_of(team) == result }
  claim every other: TeamName {
    other == team or @ticket_of(other) == (old self).ticket_of(other)
  }

  claim @keeps_clock_and_grace(old self)

  var event = @event_state()
  event.tickets += 1
  ticket = Ticket(event.tickets)
  @update(team, it => it.ask(ticket, event.now))
  @set_event_state(event)
  @grant_turns()
  ticket
}

// Ends a request, unless it has been replaced or has already ended.
pub fn Turns.release(edit self, request: Request) {
  claim every team: TeamName {
    held = (old self).ticket_of(team)
    @ticket_of(team) == if team == request.team and held == request.ticket { none } else { held }
  }

  claim @keeps_clock_and_grace(old self)

  if @standing(request.team).ticket() != request.ticket { return }
  now = @now()
  @update(request.team, it => it.leave(now))
  @grant_turns()
}

pub fn Turns.release_all(edit self, requests: [Request]) {
  claim @keeps_clock_and_grace(old self)

  for request in requests { @release(request) }
}

// Ends these teams' requests.
fn Turns.dismiss(edit self, teams: [TeamName]) {
  claim every team: TeamName {
    teams.has(team) or @standing_of(team) == (old self).standing_of(team)
  }

  claim every team: TeamName {
    if teams.has(team) and (old self).standing_of(team) is some(was) {
      @standing_of(team) is some(standing)
        and standing.place == (if was.place is :closed { :closed } else { :away })
        and standing.grace_ends == was.grace_ends + was.current_wait(@now())
    }
  }

  claim @keeps_clock_and_grace(old self)

  now = @now()
  for team in teams { @update(team, it => it.leave(now)) }
}

// Returns whether a team would get its turn at once, even if all of `askers` came before it, and
// the slots were first set to any of `resizes`.
pub fn Turns.has_slot_for(self, team: TeamName, askers: [TeamName], resizes: [Slots]) -> Bool {
  var rivals = Set.of(askers)
  rivals.extend(@standings.all_by(it => it.sending).keys())
  rivals.extend(@standings.all_by(it => it.queued).keys())
  taken = rivals.count(rival => rival != team)
  taken < (@lowering_to else @capacity.slots) and resizes.all(slots => taken < slots)
}

fn Turns.grant_turns(edit self) {
  claim every team: TeamName { @ticket_of(team) == (old self).ticket_of(team) }
  claim @only_begins_turns(old self) and @serves_in_order(old self)
  claim @keeps_clock_and_grace(old self)

  if @lowering_to is some(slots) { @move_slots_toward(slots) }
  now = @now()
  chosen = @next_in_line(@capacity.slots - @sending_count())
  for done, team in chosen {
    invariant every other: TeamName {
      @first_ticket(other)
        == if chosen[..done].has(other) { none } else { (old self).first_ticket(other) }
    }

    @update(team, it => it.begin_turn(now))
  }
}

fn Turns.next_in_line(self, count: Int) -> List<TeamName> {
  claim every team in result {
    every other: TeamName {
      if not result.has(other) and @first_ticket(other) is some(waiting) {
        @first_ticket(team) is some(first) and first <= waiting
      }
    }
  }

  @standings.all_by(it => it.queued).limit(count).keys()
}

fn Turns.sending_count(self) -> Size { @standings.all_by(it => it.sending).count() }

// Returns the tickets of the teams that are sending.
pub fn Turns.turn_tickets(self) -> Set<Ticket> {
  Set.of(@standings.all_by(it => it.sending).keys().filter_map(team => @standing(team).ticket()))
}

// Returns where the team that joined with this ticket is in the queue, counting from 1.
pub fn Turns.position(self, first: Ticket) -> Size {
  @standings.all_by(it => it.queued).through(first).count()
}
