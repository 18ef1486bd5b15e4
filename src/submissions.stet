// What each team has registered, and which of its pieces have arrived.
import server/saved_state
import server/store
import ./accounts { TeamName }
import ./history { EntryNumber, History }
import ./manifest { Manifest, Piece }
import ./rejection { Rejection }

// Each team's quotas. The second also limits its use of the disk, to about 20 GiB.
const max_entries = 100
const max_listed_pieces = 20_000

type PieceState = wanted(by: List<EntryNumber>) | stored

pub type Submissions {
  histories: store.Table<TeamName, History> = store.Table(),
  manifests: store.Table<(TeamName, EntryNumber), Manifest> = store.Table(),
  // Teams don't share pieces, or knowing a rival's checksums would be enough to enter its files.
  pieces: store.Table<(TeamName, Piece), PieceState> = store.Table(),
}

pub Submissions is store.Tables

pub fn Submissions.new() -> Submissions { Submissions {} }

pub fn Submissions.guard_rules(self, before: Submissions, edit tx: saved_state.Tx) {
  lists_are_fixed = @manifests.all_old_rows(before.manifests, _ => false)
  tx.guard_rule("a registered list never changes", lists_are_fixed)
}

pub fn Submissions.enroll(edit self, team: TeamName, deadline: Moment) {
  if not @histories.has(team) { @histories.insert(team, History(deadline)) }
}

pub fn Submissions.history(self, team: TeamName) -> History {
  @histories.get(team) else fail Rejection.missing
}

// Returns the entry's number, or none if it's too late. That isn't a failure, since the try is
// saved.
pub fn Submissions.register(
  edit self,
  team: TeamName,
  manifest: Manifest,
  now: Moment,
) -> EntryNumber? {
  var history = @history(team)

  // A team whose reply was lost can send its latest list again, even after the deadline.
  if EntryNumber.of(history.entries.size) is some(latest)
      and @manifests.get((team, latest)) == manifest {
    return latest
  }

  pieces = manifest.distinct_pieces()
  missing = pieces.filter(piece => not @is_stored(team, piece))
  registered = history.register(now, pieces.size, missing.size)
  @histories.put(team, history)
  number = try registered

  @manifests.insert((team, number), manifest)
  for piece in missing { @want(team, piece, number) }

  if number > max_entries or @pieces.count_under(team) > max_listed_pieces { fail Rejection.quota }
  number
}

fn Submissions.want(edit self, team: TeamName, piece: Piece, number: EntryNumber) {
  var entries = List<EntryNumber>()
  if @pieces.get((team, piece)) is some(:wanted(earlier)) { entries = earlier }
  entries.push(number)
  @pieces.put((team, piece), :wanted(entries))
}

fn Submissions.is_stored(self, team: TeamName, piece: Piece) -> Bool {
  @pieces.get((team, piece)) is some(:stored)
}

pub fn Submissions.missing_pieces(self, team: TeamName, number: EntryNumber) -> List<Piece> {
  manifest = @manifests.get((team, number)) else fail Rejection.missing
  manifest.distinct_pieces().filter(piece => not @is_stored(team, piece))
}
