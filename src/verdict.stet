// Which entry is official, and whether that can still change.
import ./history { EntryNumber, History }
import ./standing { Standing }

pub data Verdict { official: EntryNumber?, is_final: Bool }

// `now` has to be a time that's been saved, or a restart could take a final verdict back.
pub fn Verdict.new(history: History, standing: Standing, now: Moment) -> Verdict {
  // **The official entry** is complete, and no later one is. There's one whenever any is complete.
  claim match result.official {
    some(number) => number <= history.entries.size
      and history.entries[number - 1].progress is :completed(_)
      and history.entries[number - 1].registered < history.deadline
      and every i in number..history.entries.size { history.entries[i].progress is :missing(_) }
    none => every entry in history.entries { entry.progress is :missing(_) }
  }

  // A verdict isn't final while the team could still register or finish something later.
  claim if result.is_final {
    now >= history.deadline
      and (standing.place is :closed
        or history.entries.is_empty()
        or result.official == history.entries.size)
  }

  official = history.latest_complete()
  has_nothing_newer = history.entries.is_empty() or official == history.entries.size
  is_final = now >= history.deadline and (has_nothing_newer or standing.place is :closed)
  Verdict { official, is_final }
}
