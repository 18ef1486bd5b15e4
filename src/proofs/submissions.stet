// Why each change keeps the submissions valid.
part of submissions

// ## Counting

proof fn counts_missing(
  submissions: Submissions,
  team: TeamName,
  list: Manifest,
  missing: [Piece],
) {
  require every piece: Piece {
    missing.count_of(piece) == Int(list.lists(piece) and not submissions.has_stored(team, piece))
  }

  claim submissions.really_missing(team, list) == missing.size
  claim submissions.count_new(team, list.each_piece_once()) == submissions.count_new(team, missing)

  permutation_size(
    missing.filter(piece => submissions.pieces.row((team, piece)) is none),
    list.each_piece_once().filter(piece => submissions.pieces.row((team, piece)) is none),
  )
  permutation_size(
    missing,
    list.each_piece_once().filter(piece => not submissions.has_stored(team, piece)),
  )
}

proof fn none_missing(submissions: Submissions, team: TeamName, list: Manifest) {
  claim (submissions.really_missing(team, list) == 0) == every piece: Piece {
    if list.lists(piece) { submissions.has_stored(team, piece) }
  }
}

proof fn same_pieces_keep_counts(before: Submissions, after: Submissions) {
  require every team: TeamName {
    every piece: Piece {
      after.has_stored(team, piece) == before.has_stored(team, piece)
    }
  }

  claim every team: TeamName {
    every list: Manifest {
      after.really_missing(team, list) == before.really_missing(team, list)
    }
  }
}

proof fn storing_lowers_count(
  before: Submissions,
  after: Submissions,
  sender: TeamName,
  sent: Piece,
  team: TeamName,
  list: Manifest,
) {
  require not before.has_stored(sender, sent)
  require every piece: Piece {
    after.has_stored(team, piece)
      == (before.has_stored(team, piece) or (team == sender and piece == sent))
  }

  claim after.really_missing(team, list)
    == before.really_missing(team, list) - Int(team == sender and list.lists(sent))

  pieces = list.each_piece_once()
  prove every n in 0..=pieces.size {
    pieces[..n].count(piece => not after.has_stored(team, piece))
      == pieces[..n].count(piece => not before.has_stored(team, piece))
        - (if team == sender { pieces[..n].count_of(sent) } else { 0 })
  }
}

pub proof fn same_lists_give_same_count(before: Submissions, after: Submissions, team: TeamName) {
  require before.is_valid(), after.is_valid()
  claim if every number: EntryNumber {
    (after.list_of(team, number) is none) == (before.list_of(team, number) is none)
  } {
    after.entry_count(team) == before.entry_count(team)
  }
}

pub proof fn same_rows_lack_same_pieces(one: Submissions, other: Submissions, team: TeamName) {
  require one.has_same_rows(other, team)
  claim every pieces: List<Piece> {
    one.not_stored(team, pieces) == other.not_stored(team, pieces)
  }

  prove every piece: Piece { one.has_stored(team, piece) == other.has_stored(team, piece) }
}

// ## Changes

proof fn same_entries_keep_valid(before: Submissions, after: Submissions) {
  require identical(after.manifests, before.manifests), identical(after.pieces, before.pieces)
  require every team: TeamName {
    after.entry_count(team) == before.entry_count(team) and every number: EntryNumber {
      after.marked_missing(team, number) == before.marked_missing(team, number)
    }
  }

  claim if before.is_valid() { after.is_valid() }
}

// Whether an entry has come to want each of `wanted`, and no other piece's row has changed.
spec fn Submissions.adds_wants(
  self,
  before: Submissions,
  owner: TeamName,
  wanted: [Piece],
  added: EntryNumber,
) -> Bool {
  every team: TeamName {
    every piece: Piece {
      if team == owner and wanted.count_of(piece) > 0 {
        @pieces.row((team, piece)) is some(:wanted(_)) and every number: EntryNumber {
          @wants(team, number, piece)
            == before.wants(team, number, piece)
              + (if number == added { wanted.count_of(piece) } else { 0 })
        }
      } else {
        identical(@pieces.row((team, piece)), before.pieces.row((team, piece)))
      }
    }
  }
}

proof fn registering_keeps_valid(
  before: Submissions,
  after: Submissions,
  owner: TeamName,
  added: EntryNumber,
  list: Manifest,
) {
  require added == before.entry_count(owner) + 1
  require every team: TeamName {
    after.entry_count(team) == before.entry_count(team) + Int(team == owner)
  }

  require identical(after.list_of(owner, added), some(list))
  require after.marked_missing(owner, added) == before.really_missing(owner, list)
  require every team: TeamName {
    every number: EntryNumber {
      if team != owner or number != added {
        identical(after.list_of(team, number), before.list_of(team, number))
          and after.marked_missing(team, number) == before.marked_missing(team, number)
      }
    }
  }

  require every team: TeamName {
    every piece: Piece {
      if team == owner and list.lists(piece) and not before.has_stored(team, piece) {
        not after.has_stored(team, piece) and every number: EntryNumber {
          after.wants(team, number, piece)
            == before.wants(team, number, piece) + Int(number == added)
        }
      } else {
        identical(after.pieces.row((team, piece)), before.pieces.row((team, piece)))
      }
    }
  }

  claim if before.is_valid() { after.is_valid() }

  same_pieces_keep_counts(before, after)
  if before.is_valid() {
    prove after.entries_have_lists()
    prove after.wants_are_right()
    prove after.pieces_are_listed()
  }
}

proof fn storing_keeps_valid(
  before: Submissions,
  after: Submissions,
  sender: TeamName,
  sent: Piece,
) {
  require identical(after.manifests, before.manifests)
  require before.pieces.row((sender, sent)) is some(:wanted(_)), after.has_stored(sender, sent)
  require after.pieces.differs_only_at(before.pieces, (sender, sent))
  require every team: TeamName { after.entry_count(team) == before.entry_count(team) }
  require every team: TeamName {
    every number: EntryNumber {
      after.marked_missing(team, number)
        == before.marked_missing(team, number)
          - (if team == sender { before.wants(team, number, sent) } else { 0 })
    }
  }

  claim if before.is_valid() { after.is_valid() }

  if before.is_valid() {
    prove every team: TeamName {
      every list: Manifest {
        after.really_missing(team, list)
          == before.really_missing(team, list) - Int(team == sender and list.lists(sent))
      }
    } by {
      storing_lowers_count(before, after, sender, sent, team, list)
    }

    prove after.counts_are_right()
    prove after.wants_are_right()
    prove after.pieces_are_listed()
  }
}
