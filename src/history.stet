// One team's entries. Other modules can't write these fields.
import server/store

// A team's entries count from 1, in the order that they were registered.
pub type EntryNumber = Int where it >= 1

pub data Entry {
  registered: Moment,
  pieces: Size,   // how many different pieces it lists
  missing: Size,  // how many of those haven't arrived
}

pub type History {
  pub readonly deadline: Moment,
  pub readonly entries: List<Entry> = [],
  pub readonly first_late_try: Moment? = none,
}
  // Every entry is timely.
  claim every entry in @entries { entry.registered < @deadline }

pub History is store.Row

pub fn History.new(deadline: Moment) -> History { History { deadline } }

// Adds an entry. If it's too late for that, it notes the try for the organizers and returns none.
pub fn History.register(edit self, now: Moment, pieces: Size, missing: Size) -> EntryNumber? {
  claim (result is not none) == (now < @deadline)
  claim if result is some(number) {
    number == @entries.size
      and @entries == old @entries + [Entry { registered: now, pieces, missing }]
  } else {
    @entries == old @entries
  }

  if now >= @deadline {
    @first_late_try = @first_late_try else now
    return none
  }

  @entries.push(Entry { registered: now, pieces, missing })
  @entries.size
}
