// The event's settings, which are the same for every team.

pub type Grace = Duration where it >= 0s, "can't be negative"
pub type Slots = Int where it >= 1, "has to be at least 1"
pub type TurnLength = Duration where it >= 1s, "has to be at least 1s"

// How many MiB of different pieces a team may list. A restart may change it.
pub type Quota = Int where 1 <= it <= max_quota, "has to be from 1 to 20000"
pub const max_quota = 20_000

// This is set at the first start, and only a POSTPONE changes it.
pub data Schedule { deadline: Moment, grace: Grace }

// How many teams may send at once, and for how long. A restart may change both, and SLOTS the
// first.
pub data Capacity { slots: Slots, turn: TurnLength }
