# Notes

## Open questions about the spec
None.

## Rules that must always hold
1. A list counts only if it was registered before the deadline, and it never changes afterward.
2. Only bytes that match a piece on one of my team's timely lists are accepted for my team.
3. Time that I spend queued by the server never uses up my grace.
4. My official entry is always the latest timely one that was completed.
5. A list or a piece that the server has confirmed is never lost.
6. Once a verdict is called final, it never changes.
7. Turns go in the order that teams asked, and no more teams send at once than there's room for.
8. A request that reaches the server while my `PUT` is queued is never taken for my piece's bytes.
9. If I had grace left, a restart leaves me a minute to come back, or the whole `--grace` if that's less. It never reopens a closed team.
10. No list takes my team's use up past the quota, and the quota never refuses a piece that I've already listed.
11. A confirmed order takes effect exactly once, and stays on the record unchanged.
12. My grace ends at the deadline, plus `--grace`, plus the waits, repayments and extensions that my `STATUS` shows.
13. No order shortens anyone's time, reopens registration or a closed team, or changes a final verdict.
14. Once `SLOTS n` is confirmed, and until the number next changes, I'm not left waiting while fewer than n teams are sending.
15. A change of slots never costs me my place in the queue, or the credit for my wait.
16. Time that the server spends stopped before the deadline adds to nobody's grace, and my real wait still counts.
17. If I stay queued, I'm never skipped, and no request that has ended keeps me waiting.
18. My arriving list is never dropped while an idle connection of mine has been silent longer.

## Other rules
- A list or a `POSTPONE` is timely if the server has read its whole line before the deadline, even if it's saved later. The deadline's own moment is late. A connection's lines are read one at a time, so one that's behind a list, an order or a `SLOTS n` isn't read until that is answered.
- A list or a `POSTPONE` that's read while a timely `POSTPONE` is being saved is judged by the deadline that results.
- The deadline stands if the server is down then. Only grace is made up for.
- A piece must be registered before it's sent, even before the deadline.
- Registering an older list again makes a new entry, which is how a team goes back to it.
- A piece that a team has sent counts for all of that team's entries, and for no other team's.
- Grace runs while a team is sending, idle or disconnected.
- Waiting before the deadline extends grace too.
- A team that's queued when the server stops is credited with its wait until then, and with any part of the stop that's after the deadline. A stall of a server that's still running counts as a wait, even before the deadline.
- A crash is taken to have happened when the time was last saved. While anyone is queued or any grace is running, that's within 2 seconds, unless the disk was slow or failing.
- A team that asks before its grace ends gets that whole turn, so its last piece may arrive up to `--turn` later. Once a piece has arrived, its turn lasts until it's saved. If an outage ends a request, the team has to ask again.
- `--turn` counts from when the turn has been saved, which is when `GO` is sent, so a slow or stalled disk takes none of it before then.
- A queued `PUT` gets `ERR replaced` only if its team sent another `PUT`, or something behind it. If its client has stopped reading, so that `GO` can't be sent, its turn still runs out. It then gets `ERR turn_over`, as it does if a newer `PUT` came and went meanwhile.
- A turn is for one piece, and is lost after 30 seconds of silence. Part of a piece isn't kept, so a team on a very slow link should list small pieces.
- A team has one request for a turn at a time. A newer `PUT` on another connection takes over its place in the queue, or ends its turn and joins the back. Closing the connection gives up either.
- However a `PUT` ends, its place or slot is free within 2 seconds, or if writes are failing, within 5 seconds of their working again. On a slow disk, it takes as long as a save does. The team keeps its credit and repayments, and a wait counts until its end is saved.
- Ending a queued `PUT` never waits for the disk. Before the deadline, or while a timely `POSTPONE` is being saved, a `PUT` that isn't saved yet counts as queued if other teams hold, or have asked for, every slot. That goes by a lower number of slots as soon as one is asked for. One that was queued stays so until its `GO` is sent.
- After the deadline, every team that isn't closed is repaid the time that the server was stopped, stalled for over 5 seconds, or known to be unable to save pieces or changes. Only the part of a stall that's after the deadline counts toward those 5.
- A restart first repays the outage. Then each team that isn't closed and has some time left, even an idle one, is repaid enough to have a minute, or `--grace` if that's less. Every restart does that, but a first start or an outage with no restart doesn't.
- A turn whose piece couldn't be saved is repaid, unless a newer `PUT` had ended it. So is one that a stop, such a stall or a failure of the store interrupts, even if its piece then arrives. If pieces couldn't be saved during that turn, a team may get that time twice.
- An outage repays the turn that it interrupts, so a team can gain up to one `--turn` from each.
- A disk that's slow, but not stalled, isn't repaid. Grace runs while a turn and its piece are saved, and while the last timely lists are.
- If the store can't be written either, `ERR down` for a piece takes up to 5 seconds longer, while the server tries to save the repayment.
- After the deadline, the event's clock waits for the disk, so while that's slow or stalled, the times in an explanation or an order may be early by as much.
- If the machine's clock is set back, the event's clock, which `TIME` shows, stands still until the machine's catches up.
- A clock that was wrongly past the deadline can't be undone. Registration stays closed in that data folder.
- A team that's removed from TEAMS can't sign in, but stays in the report and in `PENDING`, and orders still reach it.
- An order that isn't a repeat gets the first refusal that applies: `bad` for its form, then `late`, `missing` or `grace_over`, then `bad` for a time that's out of range, and then `quota`.
- A repeat is known by the value of its seconds or time, however that's written. Its reason has to match exactly, apart from the spacing.
- An `EXTEND` with a unit that an older version recorded stays in force, as seconds, and its repeat gets its number.
- `EXTEND` reaches a team that isn't closed even if it has nothing left to send. Its verdict stays as it is.
- Like `EXPLAIN`, `PENDING` takes a team for closed only once that's saved, which is normally within a second of its grace's end.
- If more than n teams are sending, `SLOTS n` cuts no turn short and lets none begin. Its reply waits until enough have ended, which can take a whole `--turn`, and another number overrules it.
- While a `SLOTS n` waits for turns to end, the number in force is how many teams are still sending, so it falls as each turn ends. That goes on if the organizer hangs up. Asking for that number stops it there.
- `--slots` may be over 1000, though `SLOTS n` may not.
- A team's name is 1 to 40 of `a-z 0-9 - _`. A file's is 1 to 100 of `A-Z a-z 0-9 . - _`, and can't begin with a dot or a dash. A file can't be empty.
- A reply doesn't count as using a connection. Bytes that arrive while it's waiting for the disk count from when they're read.
- A connection is closed after 10 idle minutes, or if one line takes 5 minutes to arrive.
