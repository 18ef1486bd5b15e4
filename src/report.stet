// Puts each team's verdict and the reasons for it into words.
import ./accounts { TeamName }
import ./history { Entry, EntryNumber, History }
import ./manifest { Manifest }
import ./rejection { Rejection }
import ./standing { Place, Request, Standing }
import ./state { State }
import ./turns { Turns }
import ./verdict { Verdict }

// Returns a line for each team.
pub fn summaries(state: State) -> List<Text> {
  named = state.orders.extended_by_name()
  state.submissions.teams().map(team => {
    summary(team, state.submissions.history(team), state.verdict(team), named.has(team))
  })
}

// Returns a team's line of the report, and then the facts behind it. `withdrawals` are the requests
// that have ended, though the State may still have them.
pub fn explain(state: State, team: TeamName, now: Moment, withdrawals: [Request]) -> List<Text> {
  if not state.submissions.has_team(team) { fail Rejection.missing }
  history = state.submissions.history(team)
  verdict = state.verdict(team)
  official = verdict.official.map(number => state.submissions.manifest(team, number))
  time = state.turns.shown_time(now)
  grace = describe_grace(shown_standing(state.turns, team, time, withdrawals), time)
  headline = summary(team, history, verdict, state.orders.extended_by_name().has(team))
  list_facts(headline, history, grace, official) + state.orders.lines_for(team)
}

// Returns a line for each team that can still finish its latest entry, with the most urgent first.
pub fn pending(state: State, now: Moment, withdrawals: [Request]) -> List<Text> {
  time = state.turns.shown_time(now)
  var rows = List<(Moment, Text)>()
  for team in state.submissions.teams() {
    standing = shown_standing(state.turns, team, time, withdrawals)
    history = state.submissions.history(team)
    latest = EntryNumber.of(history.entries.size) else continue
    if standing.place is :closed or history.is_complete(latest) { continue }

    missing = state.submissions.missing_pieces(team, latest)
    shortfall = "entry {latest} pieces {missing.size} bytes {missing.sum(piece => piece.size)}"
    ends = time + standing.time_left(time)
    rows.push((ends, "{team} {describe_place(standing.place)} {shortfall} ends {ends}"))
  }

  rows.sort_by(row => row.0)  // Ties stay in the order of their names.
  rows.map(row => row.1)
}

fn shown_standing(turns: Turns, team: TeamName, time: Moment, withdrawals: [Request]) -> Standing {
  var standing = turns.standing(team)
  if standing.ticket() is some(ticket) and withdrawals.has(Request { team, ticket }) {
    standing.leave(time)
  }

  standing
}

// This isn't given the State, so that privacy.stet needn't look inside it.
fn list_facts(headline: Text, history: History, grace: Text, official: Manifest?) -> List<Text> {
  var lines: List<Text> = [headline, "deadline {history.deadline}", grace]
  for i, entry in history.entries { lines.push("entry {i + 1} {describe_entry(entry)}") }

  if history.first_late_try is some(time) { lines.push("late {time}") }
  if official is some(list) {
    for file in list.files { lines.push("file {file.name} {file.size()}") }
  }

  lines
}

fn summary(team: TeamName, history: History, verdict: Verdict, was_named: Bool) -> Text {
  official = if verdict.official is some(number) { "{number}" } else { "none" }
  status = if verdict.is_final { "final" } else { "provisional" }
  late = if history.first_late_try is none { "" } else { " A list came too late to count." }
  extra = if was_named { " Organizers gave it extra time." } else { "" }
  "{team} {official} {status} {reason(history, verdict)}{late}{extra}"
}

fn reason(history: History, verdict: Verdict) -> Text {
  latest = history.entries.last() else return "Nothing was registered before the deadline."
  number = history.entries.size
  :missing(count) =
    latest.progress else return "Entry {number} is the latest timely one, and is complete."

  pieces = "{count} of {latest.pieces.with_noun("piece", "pieces")}"
  shortfall = if verdict.is_final {
    "Entry {number} lacked {pieces} when grace ended"
  } else {
    "Entry {number} still lacks {pieces}"
  }

  if verdict.official is some(earlier) {
    "{shortfall}, so entry {earlier} stands as the latest complete one."
  } else {
    "{shortfall}, and there's no complete entry to fall back on."
  }
}

fn describe_place(place: Place) -> Text {
  match place {
    :away => "open"
    :queued(_, _, _) => "queued"
    :sending(_, _) => "sending"
    :closed => "closed"
  }
}

fn describe_grace(standing: Standing, now: Moment) -> Text {
  ends = now + standing.time_left(now)
  queued = standing.time_queued + standing.current_wait(now)
  "grace {describe_place(standing.place)} ends {ends} waited {queued} repaid {standing.time_repaid}"
}

fn describe_entry(entry: Entry) -> Text {
  match entry.progress {
    :missing(count) => "registered {entry.registered} missing {count} of {entry.pieces}"
    :completed(time) => "registered {entry.registered} completed {time}"
  }
}
