// Remembers that the store has just failed, which is the one thing that it can't save.

shared port StoreHealth = Failures { note_failure, has_failed_since }
default StoreHealth = Failures {}

type Failures { last_after: Moment? = none }  // The event's saved time when a change last failed.

// Notes that the store has failed, while it had the event's clock at `saved_time`.
pub fn note_failure(saved_time: Moment) { StoreHealth.note_failure(saved_time) }

pub fn has_failed_since(saved_time: Moment) -> Bool { StoreHealth.has_failed_since(saved_time) }

fn Failures.note_failure(edit self, saved_time: Moment) { @last_after = saved_time }

fn Failures.has_failed_since(self, saved_time: Moment) -> Bool { @last_after == saved_time }
