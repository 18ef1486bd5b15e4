// The terms that claims about one team's standing use.
part of standing

// Moments stop about 18,000 years from now, so the promise does too.
spec fn keeps_time(before: Standing, after: Standing, now: Moment) -> Bool {
  if (now + before.time_left(now)).micros().abs() < 1 << 59 {
    after.time_left(now) == before.time_left(now)
  }
}

// Whether a team has all the grace at `now` that it would have had if it had been left as it `was`.
// For a team that was queued, that's all that it had when it joined.
pub spec fn Standing.keeps_grace(self, was: Standing, now: Moment) -> Bool {
  @grace_end_with_wait(now) >= was.grace_end_with_wait(now)
    and if was.place is :closed {
      self == was
    } else if @place is :closed {
      was.grace_end_with_wait(now) <= now
    }
}

// Whether a team has gained just what it's owed for a stop at `stopped`: its wait until then, any
// time that the stop took after the deadline, and at most the turn that was interrupted.
pub spec fn Standing.is_made_up(self, was: Standing, stopped: Moment, taken: Duration) -> Bool {
  late = max(taken, 0s)
  match was.place {
    :away => @grace_ends == was.grace_ends + late
    :queued(since, _, _) => @grace_ends == was.grace_ends + (stopped + late - since)
    :sending(_, _) =>
      was.grace_ends + late <= @grace_ends <= was.grace_ends + was.current_turn(stopped) + late
    :closed => self == was
  }
}

pub spec fn Standing.current_turn(self, now: Moment) -> Duration {
  if @place is :sending(since, _) { max(now - since, 0s) } else { 0s }
}

pub spec fn Standing.is_repaid(self, was: Standing, lost: Duration) -> Bool {
  @grace_ends
    == if was.place is :away | :sending(_, _) { was.grace_ends + lost } else { was.grace_ends }
}

// Whether a team could ask for a turn at `now`, on either side of the deadline.
pub spec fn Standing.may_still_ask(self, now: Moment) -> Bool {
  @place is not :closed and @time_left(now) > 0s
}

// Whether a team's grace goes on past the deadline as well as `now`, even if it waits no longer.
// With no `--grace`, a team may still ask before the deadline, and yet have none.
pub spec fn Standing.has_grace_past_deadline(self, now: Moment, deadline: Moment) -> Bool {
  @place is not :closed and @grace_end_with_wait(now) > max(now, deadline)
}

// `grace_ends`, with the credit for a wait that's still going on at `now`.
spec fn Standing.grace_end_with_wait(self, now: Moment) -> Moment {
  if @place is :queued(since, _, _) { now + (@grace_ends - since) } else { @grace_ends }
}

// When the grace would end without the waits and repayments, in microseconds.
pub spec fn Standing.base(self) -> Int {
  @grace_ends.micros() - @time_queued.micros() - @time_repaid.micros()
}

// Whether the grace has reached the last Moment that there is, so that nothing can be added to it.
pub spec fn Standing.is_endless(self) -> Bool { @grace_ends.micros() == 1 << 59 }

pub spec fn Standing.is_sound(self, now: Moment) -> Bool {
  @time_queued >= 0s
    and @time_repaid >= 0s
    and (@is_endless() or @base() >= -(1 << 59))
    and (if @place is :queued(since, _, _) { since <= now })
    and (if @place is :closed { @grace_ends <= now })
}

// Whether the grace has gained exactly the waits and repayments since it `was`.
pub spec fn Standing.keeps_sum(self, was: Standing) -> Bool {
  @is_endless() or (not was.is_endless() and @base() == was.base())
}

// Whether nothing has changed but the end of the grace.
pub spec fn Standing.is_extended(self, was: Standing, extra: Duration) -> Bool {
  self == Standing { ..was, grace_ends: was.grace_ends + extra }
}
