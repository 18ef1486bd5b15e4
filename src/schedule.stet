// The event's times, which are the same for every team.

pub type Grace = Duration where it >= 0s, "can't be negative"

pub data Schedule { deadline: Moment, grace: Grace }
