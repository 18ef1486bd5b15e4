// Proves that what a team reads doesn't depend on any other team's lists or pieces. Nothing calls
// this code, so add a function here for each new read. The queue is shared, and isn't hidden.
import ./accounts { TeamName }
import ./history { EntryNumber }
import ./manifest { Piece }
import ./rejection { Rejection }
import ./report
import ./standing { Request }
import ./state { State }
import ./submissions

type Outcome<T> = replied(T) | refused(Rejection)

fn outcome<T>(reply: fn() -> T fails Rejection) -> Outcome<T> {
  :replied(reply() catch reason { return :refused(reason) })
}

spec fn differ_only_in_rivals(one: State, other: State, team: TeamName) -> Bool {
  one.submissions.has_same_rows(other.submissions, team)
    and identical(one.turns, other.turns)
    and identical(one.orders, other.orders)
}

pub fn put_hides_rivals(one: State, other: State, team: TeamName, piece: Piece) -> Bool
    fails nothing {
  proved require differ_only_in_rivals(one, other, team)
  claim result

  outcome(() => one.submissions.needs(team, piece))
    == outcome(() => other.submissions.needs(team, piece))
}

pub fn missing_hides_rivals(one: State, other: State, team: TeamName, number: EntryNumber) -> Bool
    fails nothing {
  proved require differ_only_in_rivals(one, other, team)
  claim result

  proof submissions.same_rows_lack_same_pieces(one.submissions, other.submissions, team)
  outcome(() => one.submissions.missing_pieces(team, number))
    == outcome(() => other.submissions.missing_pieces(team, number))
}

pub fn status_hides_rivals(
  one: State,
  other: State,
  team: TeamName,
  now: Moment,
  withdrawals: [Request],
) -> Bool fails nothing {
  proved require differ_only_in_rivals(one, other, team)
  claim result

  outcome(() => report.explain(one, team, now, withdrawals))
    == outcome(() => report.explain(other, team, now, withdrawals))
}
