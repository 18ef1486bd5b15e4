// The event's settings, which are the same for every team.

pub type Grace = Duration where it >= 0s, "can't be negative"
pub type Slots = Int where it >= 1, "has to be at least 1"
pub type TurnLength = Duration where it >= 1s, "has to be at least 1s"

// This is fixed at the first start.
pub data Schedule { deadline: Moment, grace: Grace }

// How many teams may send at once, and for how long. A restart may change it.
pub data Capacity { slots: Slots, turn: TurnLength }
