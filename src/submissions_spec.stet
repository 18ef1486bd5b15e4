// The terms that claims about submissions use.
part of submissions

pub spec fn Submissions.history_of(self, team: TeamName) -> History? { @histories.row(team) }

pub spec fn Submissions.list_of(self, team: TeamName, number: EntryNumber) -> Manifest? {
  @manifests.row((team, number))
}

pub spec fn Submissions.entry_count(self, team: TeamName) -> Int {
  if @history_of(team) is some(history) { history.entries.size } else { 0 }
}

pub spec fn Submissions.lists(self, team: TeamName, number: EntryNumber, piece: Piece) -> Bool {
  @list_of(team, number) is some(list) and list.lists(piece)
}

pub spec fn Submissions.has_listed(self, team: TeamName, piece: Piece) -> Bool {
  any number: EntryNumber { @lists(team, number, piece) }
}

pub spec fn Submissions.has_stored(self, team: TeamName, piece: Piece) -> Bool {
  @pieces.row((team, piece)) is some(:stored)
}

pub spec fn Submissions.lacks(self, team: TeamName, number: EntryNumber, piece: Piece) -> Bool {
  @lists(team, number, piece) and not @has_stored(team, piece)
}

// Whether an entry has been registered, and every piece of each of its files is stored.
pub spec fn Submissions.is_finished(self, team: TeamName, number: EntryNumber) -> Bool {
  @list_of(team, number) is some(list) and every piece: Piece {
    if list.lists(piece) { @has_stored(team, piece) }
  }
}

// How many pieces the team's history says that an entry lacks.
pub spec fn Submissions.marked_missing(self, team: TeamName, number: EntryNumber) -> Int {
  if @history_of(team) is some(history) { history.marked_missing(number) } else { 0 }
}

// How many of a list's pieces really haven't been stored.
spec fn Submissions.really_missing(self, team: TeamName, list: Manifest) -> Int {
  opaque
  list.each_piece_once().count(piece => not @has_stored(team, piece))
}

pub spec fn Submissions.not_stored(self, team: TeamName, pieces: [Piece]) -> [Piece] {
  pieces.filter(piece => not @has_stored(team, piece))
}

// How many times an entry would be credited with a piece, if that arrived now.
spec fn Submissions.wants(self, team: TeamName, number: EntryNumber, piece: Piece) -> Int {
  if @pieces.row((team, piece)) is some(:wanted(numbers)) { numbers.count_of(number) } else { 0 }
}

pub spec fn Submissions.is_latest(self, team: TeamName, list: Manifest) -> Bool {
  @history_of(team) is some(history)
    and history.entries.size >= 1
    and @list_of(team, history.entries.size) == list
}

// Whether a team could add this list and stay within the quotas that README.md gives.
pub spec fn Submissions.has_room_for(self, team: TeamName, list: Manifest, quota: Quota) -> Bool {
  @entry_count(team) < 100
    and @piece_count(team) + @count_new(team, list.each_piece_once()) <= 20_000
    and @fits_quota(team, list.distinct_pieces(), quota)
}

spec fn Submissions.piece_count(self, team: TeamName) -> Int { @pieces.count_in(:under(team)) }

spec fn Submissions.count_new(self, team: TeamName, pieces: [Piece]) -> Int {
  pieces.count(piece => @pieces.row((team, piece)) is none)
}

// Whether every list is still there as it was `before`, and every stored piece is still stored.
pub spec fn Submissions.keeps_all_of(self, before: Submissions) -> Bool {
  every team: TeamName {
    (every number: EntryNumber {
      before.list_of(team, number) is none
        or identical(@list_of(team, number), before.list_of(team, number))
    })
      and every piece: Piece {
        if before.has_stored(team, piece) { @has_stored(team, piece) }
      }
  }
}

spec fn Submissions.keeps_deadlines(self, before: Submissions) -> Bool {
  every team: TeamName {
    @history_of(team)?.deadline == before.history_of(team)?.deadline
  }
}

pub spec fn Submissions.has_same_rows(self, other: Submissions, team: TeamName) -> Bool {
  identical(@history_of(team), other.history_of(team))
    and (every number: EntryNumber {
      identical(@list_of(team, number), other.list_of(team, number))
    })
    and every piece: Piece {
      identical(@pieces.row((team, piece)), other.pieces.row((team, piece)))
    }
}

// Whether the three tables agree.
pub spec fn Submissions.is_valid(self) -> Bool {
  opaque
  @entries_have_lists() and @counts_are_right() and @wants_are_right() and @pieces_are_listed()
}

// An entry is marked complete exactly when all of its pieces are stored.
pub proof fn marks_are_right(submissions: Submissions, team: TeamName, number: EntryNumber) {
  require submissions.is_valid()
  claim submissions.is_finished(team, number)
    == (submissions.history_of(team) is some(history) and history.is_complete(number))

  if submissions.list_of(team, number) is some(list) { none_missing(submissions, team, list) }
}

spec fn Submissions.entries_have_lists(self) -> Bool {
  every team: TeamName {
    every number: EntryNumber {
      (@list_of(team, number) is not none) == (number <= @entry_count(team))
    }
  }
}

spec fn Submissions.counts_are_right(self) -> Bool {
  every team: TeamName {
    every number: EntryNumber {
      if @list_of(team, number) is some(list) {
        @marked_missing(team, number) == @really_missing(team, list)
      }
    }
  }
}

spec fn Submissions.wants_are_right(self) -> Bool {
  every team: TeamName {
    every number: EntryNumber {
      every piece: Piece {
        @wants(team, number, piece) == Int(@lacks(team, number, piece))
      }
    }
  }
}

spec fn Submissions.pieces_are_listed(self) -> Bool {
  every team: TeamName {
    every piece: Piece {
      @pieces.row((team, piece)) is none or @has_listed(team, piece)
    }
  }
}
