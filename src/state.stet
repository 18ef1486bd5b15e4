// The stored data, and the rules that every change to it has to follow.
import server/rules
import server/saved_state
import server/store
import ./accounts { TeamName }
import ./schedule { Schedule }
import ./submissions { Submissions }

pub type State {
  pub readonly schedule: Schedule? = none,  // It's set at the first start.
  pub submissions: Submissions = Submissions(),
}

pub State is store.Tables

pub const database = saved_state.Database<State>.new()

pub State is saved_state.Stored {
  // This runs after every change, and nothing is saved if a rule is broken.
  fn rules(before: State, after: State, edit tx: saved_state.Tx) {
    schedule_is_fixed = before.schedule is none or after.schedule == before.schedule
    tx.guard_rule("the deadline and the grace never change", schedule_is_fixed)

    after.submissions.guard_rules(before.submissions, edit tx)
  }
}

// Runs `apply` on a draft of the State with the time of the change, and waits until its edits are
// on disk. If it fails, they're discarded.
pub fn change<T: Copy + Owned, E: Copy + Owned>(
  apply: pure fn(edit State, Moment) -> T fails E uses nothing,
) -> T {
  database.change(rules.no_caller(), (state, tx) => apply(edit state, tx.now))
}

pub fn State.start(edit self, schedule: Schedule, roster: [TeamName]) {
  @schedule = schedule
  for team in roster { @submissions.enroll(team, schedule.deadline) }
}

pub fn State.deadline(self) -> Moment {
  @schedule?.deadline else panic("the event is started before anyone can connect")
}
