// What each team has registered, and which of its pieces have arrived.
part submissions_spec, proofs/submissions

import server/saved_state
import server/store
import ./accounts { TeamName }
import ./history { EntryNumber, History }
import ./manifest { File, FileName, Manifest, Piece, max_piece_size }
import ./piece_files { Saved }
import ./rejection { Rejection }
import ./schedule { Quota }

// Each team's fixed quotas.
const max_entries = 100
const max_listed_pieces = 20_000

const mebibyte = 1 << 20

type PieceState = wanted(by: List<EntryNumber>) | stored

pub type Submissions {
  histories: store.Table<TeamName, History> = store.Table(),
  manifests: store.Table<(TeamName, EntryNumber), Manifest> = store.Table(),
  // Teams don't share pieces, or knowing a rival's checksums would be enough to enter its files.
  pieces: store.Table<(TeamName, Piece), PieceState> = store.Table(),
}

pub Submissions is store.Tables

pub fn Submissions.new() -> Submissions { Submissions {} }

pub fn Submissions.guard_rules(self, before: Submissions, edit tx: saved_state.Tx) {
  lists_are_fixed = @manifests.all_old_rows(before.manifests, _ => false)
  tx.guard_rule("a registered list never changes", lists_are_fixed)

  stored_are_kept = @pieces.all_old_rows(before.pieces, state => state is not :stored)
  tx.guard_rule("a stored piece stays stored", stored_are_kept)

  stored_were_listed =
    @pieces.all_changes(before.pieces, (_, was, now) => now is not some(:stored) or was is not none)
  tx.guard_rule("only a piece that was already listed is stored", stored_were_listed)

  counts_are_right = @histories.all_changes(
    before.histories,
    (team, was, now) => now is some(history) and @has_right_counts(team, was, history),
  )
  tx.guard_rule("an entry is complete only if all of its pieces are stored", counts_are_right)
}

// Completion goes by a count, so check it against the list whenever an entry becomes complete.
fn Submissions.has_right_counts(self, team: TeamName, was: History?, now: History) -> Bool {
  for number in 1..=now.entries.size {
    was_complete = was is some(earlier) and earlier.is_complete(number)
    if was_complete or not now.is_complete(number) { continue }
    manifest = @manifests.get((team, number)) else return false
    for file in manifest.files {
      if not file.pieces.all(piece => @is_stored(team, piece)) { return false }
    }
  }

  true
}

pub fn Submissions.enroll(edit self, team: TeamName, deadline: Moment) {
  claim identical(@manifests, old @manifests) and identical(@pieces, old @pieces)
  claim every other: TeamName {
    @history_of(other)?.deadline == (old self).history_of(other)?.deadline
      or @history_of(other)?.deadline == deadline
  }

  claim if (old self).is_valid() { @is_valid() }

  if not @histories.has(team) { @histories.insert(team, History(deadline)) }
  proof same_entries_keep_valid(old self, self)
}

pub fn Submissions.postpone(edit self, deadline: Moment) {
  claim identical(@manifests, old @manifests) and identical(@pieces, old @pieces)
  claim every team: TeamName {
    if @history_of(team) is some(history) { history.deadline == deadline }
  }

  claim if (old self).is_valid() { @is_valid() }

  for team in @teams() {
    var history = @history(team)
    history.postpone(deadline)
    @histories.put(team, history)
  }
}

pub fn Submissions.teams(self) -> List<TeamName> { @histories.all().keys() }

// Returns whether `rule` holds of each team whose history differs from what it was `before`.
pub fn Submissions.all_changed_teams(
  self,
  before: Submissions,
  rule: fn(TeamName) -> Bool,
) -> Bool {
  @histories.all_changes(before.histories, (team, was, _) => was is none or rule(team))
}

pub fn Submissions.manifest(self, team: TeamName, number: EntryNumber) -> Manifest {
  @manifests.get((team, number)) else fail Rejection.missing
}

pub fn Submissions.history(self, team: TeamName) -> History {
  @histories.get(team) else panic("every team is enrolled at startup")
}

pub fn Submissions.has_team(self, team: TeamName) -> Bool { @histories.has(team) }

// Returns the entry's number, or none if it's too late. That isn't a failure, since the try is
// saved.
pub fn Submissions.register(
  edit self,
  team: TeamName,
  manifest: Manifest,
  now: Moment,
  quota: Quota,
) -> EntryNumber? {
  claim if succeeds and result is some(number) {
    number == @entry_count(team) and @is_latest(team, manifest)
  }

  claim if (old self).is_latest(team, manifest) {
    succeeds and result is not none and identical(self, old self)
  } else if @history_of(team) is some(history) and now < history.deadline {
    succeeds == (old self).has_room_for(team, manifest, quota)
      and (fails or (result is some(number) and number == (old self).entry_count(team) + 1))
  } else {
    succeeds and result is none
  }

  // The rest are for `State.rules`.
  claim @keeps_deadlines(old self) and @keeps_all_of(old self)
  claim every other: TeamName {
    every piece: Piece {
      @has_stored(other, piece) == (old self).has_stored(other, piece)
    }
  }

  claim identical(@manifests, old @manifests)
    or (@history_of(team) is some(history) and now < history.deadline)
  claim if succeeds and (old self).is_valid() { @is_valid() }

  var history = @history(team)

  // A team whose reply was lost can send its latest list again, even after the deadline.
  if EntryNumber.of(history.entries.size) is some(latest)
      and @manifests.get((team, latest)) == manifest {
    return latest
  }

  pieces = manifest.distinct_pieces()
  missing = pieces.filter(piece => not @is_stored(team, piece))
  if now < history.deadline and not @fits_quota(team, pieces, quota) { fail Rejection.quota }

  proof counts_missing(self, team, manifest, missing)
  registered = history.register(now, pieces.size, missing.size)
  @histories.put(team, history)
  number = registered else {
    proof same_entries_keep_valid(old self, self)
    return none
  }

  @manifests.insert((team, number), manifest)
  @want(team, missing, number)
  proof registering_keeps_valid(old self, self, team, number, manifest)

  if number > max_entries or @pieces.count_under(team) > max_listed_pieces { fail Rejection.quota }
  number
}

// Returns whether a team may list these pieces, which are all different. One that's over a lowered
// quota may still list those that it already has.
fn Submissions.fits_quota(self, team: TeamName, pieces: [Piece], quota: Quota) -> Bool {
  // A team that's far from its quota needs no walk over its pieces.
  if (@pieces.count_under(team) + pieces.size) * max_piece_size <= quota * mebibyte { return true }

  added = pieces.filter(piece => not @pieces.has((team, piece))).sum(piece => piece.size)
  used = @pieces.keys_in(:under(team)).sum(key => key.1.size)
  added == 0 or used + added <= quota * mebibyte
}

fn Submissions.want(edit self, team: TeamName, pieces: [Piece], number: EntryNumber) {
  proved require every piece: Piece { pieces.count_of(piece) <= 1 }
  claim identical(@histories, old @histories) and identical(@manifests, old @manifests)
  claim @adds_wants(old self, team, pieces, number)
  claim @piece_count(team) == (old self).piece_count(team) + (old self).count_new(team, pieces)

  for done, piece in pieces {
    invariant @adds_wants(old self, team, pieces[..done], number)
    invariant @piece_count(team)
      == (old self).piece_count(team) + (old self).count_new(team, pieces[..done])

    prove pieces[..done].count_of(piece) == 0

    var entries = List<EntryNumber>()
    if @pieces.get((team, piece)) is some(:wanted(earlier)) { entries = earlier }
    entries.push(number)
    @pieces.put((team, piece), :wanted(entries))
  }
}

// Returns whether a piece has yet to arrive. It fails if the team never listed it in time.
pub fn Submissions.needs(self, team: TeamName, piece: Piece) -> Bool {
  claim if @is_valid() { succeeds == @has_listed(team, piece) }
  claim if succeeds { result == not @has_stored(team, piece) }

  state = @pieces.get((team, piece)) else fail Rejection.unlisted
  state is :wanted(_)
}

// Counts a piece toward every entry that lists it.
pub fn Submissions.accept(edit self, saved: Saved, now: Moment) {
  claim every number: EntryNumber {
    if (old self).is_valid() and (old self).lacks(saved.team, number, saved.piece) {
      @marked_missing(saved.team, number) == (old self).marked_missing(saved.team, number) - 1
    }
  }

  claim @keeps_deadlines(old self) and identical(@manifests, old @manifests)
  claim if (old self).is_valid() { succeeds == (old self).has_listed(saved.team, saved.piece) }
  claim every team: TeamName {
    every piece: Piece {
      @has_stored(team, piece)
        == ((old self).has_stored(team, piece)
          or (succeeds and team == saved.team and piece == saved.piece))
    }
  }

  claim if (old self).is_valid() { @is_valid() }

  key = (saved.team, saved.piece)
  state = @pieces.get(key) else fail Rejection.unlisted
  :wanted(numbers) = state else return
  var history = @history(saved.team)
  spec was = history
  for done, number in numbers {
    invariant every other: EntryNumber {
      history.marked_missing(other) == was.marked_missing(other) - numbers[..done].count_of(other)
    }

    history.count_arrival(number, now)
  }

  @histories.put(saved.team, history)
  @pieces.put(key, :stored)
  proof storing_keeps_valid(old self, self, saved.team, saved.piece)
}

fn Submissions.is_stored(self, team: TeamName, piece: Piece) -> Bool {
  @pieces.get((team, piece)) is some(:stored)
}

pub fn Submissions.missing_pieces(self, team: TeamName, number: EntryNumber) -> List<Piece> {
  claim match @list_of(team, number) {
    some(list) => succeeds and result == @not_stored(team, list.distinct_pieces())
    none => fails Rejection.missing
  }

  @manifest(team, number).distinct_pieces().filter(piece => not @is_stored(team, piece))
}

pub fn Submissions.complete_file(
  self,
  team: TeamName,
  number: EntryNumber,
  name: FileName,
) -> File {
  manifest = @manifest(team, number)
  if not @history(team).is_complete(number) { fail Rejection.incomplete }
  manifest.files.first_where(file => file.name == name) else fail Rejection.missing
}
