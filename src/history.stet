// One team's entries. Other modules can't write these fields.
import server/store

// A team's entries count from 1, in the order that they were registered.
pub type EntryNumber = Int where it >= 1

pub type Progress = missing(pieces: Count) | completed(at: Moment)
pub type Count = Int where it >= 1

// A piece that's listed twice counts once.
pub data Entry { registered: Moment, pieces: Size, progress: Progress }

pub type History {
  pub readonly deadline: Moment,
  pub readonly entries: List<Entry> = [],
  pub readonly first_late_try: Moment? = none,
}
  // Every entry is timely.
  claim every entry in @entries { entry.registered < @deadline }

pub History is store.Row

pub fn History.new(deadline: Moment) -> History { History { deadline } }

// Adds an entry. If it's too late for that, it notes the try for the organizers and returns none.
pub fn History.register(edit self, now: Moment, pieces: Size, missing: Size) -> EntryNumber? {
  claim (result is not none) == (now < @deadline)
  claim if result is some(number) {
    number == @entries.size
      and @entries[..number - 1] == old @entries
      and (@entries[number - 1].progress is :completed(_)) == (missing == 0)
  } else {
    @entries == old @entries
  }

  if now >= @deadline {
    @first_late_try = @first_late_try else now
    return none
  }

  @entries.push(Entry { registered: now, pieces, progress: progress_with(missing, now) })
  @entries.size
}

pub fn History.postpone(edit self, deadline: Moment) {
  require deadline >= @deadline

  @deadline = deadline
}

// Notes that one of the pieces that an entry was missing has arrived.
pub fn History.count_arrival(edit self, number: EntryNumber, now: Moment) {
  claim @deadline == old @deadline and @entries.size == old @entries.size
  claim every other: EntryNumber {
    @marked_missing(other) == (old self).marked_missing(other) - Int(other == number)
  }

  edit entry = @entries[number - 1]
  :missing(missing) = entry.progress else panic("a complete entry wants no pieces")
  entry.progress = progress_with(missing - 1, now)
}

// How many pieces an entry is marked as lacking.
pub spec fn History.marked_missing(self, number: EntryNumber) -> Int {
  if @entries.get(number - 1)?.progress is some(:missing(count)) { count } else { 0 }
}

pub fn History.is_complete(self, number: Int) -> Bool {
  1 <= number <= @entries.size and @entries[number - 1].progress is :completed(_)
}

pub fn History.latest_complete(self) -> EntryNumber? {
  index = try @entries.find_last_where(entry => entry.progress is :completed(_))
  index + 1
}

fn progress_with(missing: Int, now: Moment) -> Progress {
  if Count.of(missing) is some(count) { :missing(count) } else { :completed(now) }
}
