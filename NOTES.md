# Notes

## Open questions about the spec
None.

## Rules that must always hold
Comments in src/state_spec.stet cite these by number.

1. A list counts only if it was registered before the deadline, and it never changes afterward.
2. Only bytes that match a piece on one of my team's timely lists are accepted for my team, even before the deadline.
3. Time that I spend queued by the server never uses up my grace. No change of slots and no stop costs me the credit for my real wait.
4. My official entry is always the latest timely one that was completed.
5. A list or a piece that the server has confirmed is never lost.
6. Once a verdict is called final, it never changes.
7. Turns go in the order that teams asked. If I stay queued, I'm never skipped, and no change of slots costs me my place.
8. No more teams send at once than there are slots in force, and I'm not left waiting while fewer do, or for a request that has ended. A confirmed `SLOTS n` is in force until the number next changes.
9. A request that reaches the server while my `PUT` is queued is never taken for my piece's bytes.
10. If I had grace left, a restart leaves me a minute to come back, or the whole `--grace` if that's less. It never reopens a closed team, and the time that the server was stopped before the deadline adds to nobody's grace.
11. No list takes my team's use up past the quota, and the quota never refuses a piece that I've already listed.
12. My grace ends at the deadline, plus `--grace`, plus the waits, repayments and extensions that my `STATUS` shows.
13. A confirmed order takes effect exactly once, and stays on the record unchanged. No order shortens anyone's time, or reopens registration or a closed team.
14. My arriving list is never dropped while an idle connection of mine has been silent longer.

## Other rules
These are the ones that neither SPEC.md nor README.md gives.

### Lists
- A list or a `POSTPONE` is timely if the server has read its whole line before the deadline, even if it's saved later. The deadline's own moment is late. One that's read while a timely `POSTPONE` is being saved is judged by the deadline that results.
- A connection's lines are read one at a time, so one that's behind a list, an order or a `SLOTS n` isn't read until that is answered.
- Registering an older list again makes a new entry, which is how a team goes back to it.
- A piece that a team has sent counts for all of that team's entries, and for no other team's.

### Turns
- Grace runs while a team is sending, idle or disconnected. Any wait in the queue extends it, even one that's before the deadline, or during a stall.
- A team that asks before its grace ends gets that whole turn, so its last piece may arrive up to `--turn` later.
- A turn is for one piece. It's lost after 30 seconds of silence, or `--turn` after it was saved, which is when `GO` is sent. Once the piece has arrived, the turn lasts until that's saved. Part of a piece isn't kept, so a team on a very slow link should list small pieces.
- While a `SLOTS n` waits, the number in force is how many teams are still sending. It goes on falling if the organizer hangs up, and asking for that number stops it there.

### How a `PUT` ends
- A team has one request for a turn at a time. A newer `PUT` on another connection takes over its place in the queue, or ends its turn and joins the back. Closing the connection gives up either, and a team whose request an outage has ended has to ask again.
- A queued `PUT` gets `ERR replaced` only if its team sent another `PUT`, or something behind it. If its client has stopped reading, so that `GO` can't be sent, its turn still runs out. It then gets `ERR turn_over`, as it does if a newer `PUT` came and went meanwhile.
- Ending a queued `PUT` never waits for the disk, and one that was queued stays so until its `GO` is sent. Before the deadline, or while a timely `POSTPONE` is being saved, one that isn't saved yet counts as queued if other teams hold, or have asked for, every slot. That goes by a lower number of slots as soon as one is asked for.
- However a `PUT` ends, the team keeps its credit and repayments, and a wait counts until its end is saved. Its place or slot is free within 2 seconds, or within a save on a slow disk, or within 5 seconds of failing writes working again.

### Outages
- An *outage* is time in which the server is stopped, known to be unable to save pieces or changes, or stalled for over 5 seconds after the deadline. Every team that isn't closed is repaid the part that's after the deadline, which counts as a wait if the team was queued. The deadline itself stands.
- A crash is taken to have happened when the time was last saved. While anyone is queued or any grace is running, that's within 2 seconds, unless the disk was slow or failing.
- A turn is repaid if a stop, such a stall or a failure of the store interrupts it, even if its piece then arrives, so a team can gain up to one `--turn` from each. It's also repaid if its piece couldn't be saved, unless a newer `PUT` had ended it. If pieces couldn't be saved during that turn, a team may get that time twice. If the store can't be written either, `ERR down` takes up to 5 seconds longer, while the server tries to save the repayment.
- Only a restart gives the minute of rule 10. It does so each time, after it has repaid the outage, to every team that isn't closed and then has some time left, even an idle one. That counts as a repayment.
- A disk that's slow, but not stalled, isn't an outage. Grace runs while a turn and its piece are saved, and while the last timely lists are.

### The clock
- After the deadline, the event's clock waits for the disk, so while that's slow or stalled, the times in an explanation or an order may be early by as much.
- If the machine's clock is set back, the event's clock, which `TIME` shows, stands still until the machine's catches up.
- `EXPLAIN` and `PENDING` take a team for closed only once that's saved, which is normally within a second of its grace's end.

### Orders
- An order that isn't a repeat gets the first refusal that applies: `bad` for its form, then `late`, `missing` or `grace_over`, then `bad` for a time that's out of range, and then `quota`.
- A repeat is known by the value of its seconds or time, however that's written, and by its exact reason, apart from the spacing. It gets its number even if it has a unit, as one from an older version may.
- An order reaches a team that isn't closed even if that has nothing left to send, or has been removed from TEAMS. A removed team can't sign in, but stays in the report and in `PENDING`.

### Names and connections
- A team's name is 1 to 40 of `a-z 0-9 - _`. A file's is 1 to 100 of `A-Z a-z 0-9 . - _`, and can't begin with a dot or a dash. A file can't be empty.
- A reply doesn't count as using a connection. Bytes that arrive while it's waiting for the disk count from when they're read.
- A connection is closed after 10 idle minutes, or if one line takes 5 minutes to arrive.
