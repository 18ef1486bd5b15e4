# Deadline Rush

A TCP server for hackathon submissions. A team registers a short list of its files' checksums before the deadline, and sends the bytes a piece at a time, before or after it. Teams take turns, and a team's grace is paused while it waits for one. If its last entry isn't finished in time, its latest complete one stands. Organizers get each official entry, with the reasoning.

## Running it

    stet build
    export TEAMS=ann:ann-0123456789abcdef,bob:bob-0123456789abcdef
    export ORGANIZERS=org:org-0123456789abcdef
    tmp/main --listen 127.0.0.1:7000 --deadline 2030-03-01T17:00:00Z

For a real event, make each token from 16 random bytes. They aren't encrypted in transit, so on a network that others can read, put a TLS tunnel in front. Set `ulimit -n` to at least 32 for each team, plus 200, so that there's room for all of their connections.

Keep the data on a fast local disk, since time lost to a slow one isn't repaid. Check the machine's clock before you start the server: once it has seen a time past the deadline, registration is closed for good.

| Option | Default | |
|-|-|-|
| `--grace` | 10m | How long a team may go on after the deadline, not counting its waits |
| `--slots` | 4 | How many teams may send at once. `SLOTS n` changes it until the next restart |
| `--turn` | 2m | How long a team may take to send one piece, from its `GO` |
| `--quota` | 20000 | How many MiB of different pieces each team may list, from 1 to 20000. Drafts count. The disk needs room for every team's quota |
| `--data` | data | The folder for the submissions. Its grace is fixed at its first start, and only `POSTPONE` moves its deadline |

After a crash or a shutdown, start it again on the same folder. The part of the outage that's after the deadline is repaid, and each team that had grace left has at least a minute to come back, or the whole `--grace` if that's less. `--deadline` may be any that the event has had, and the latest is kept.

In another terminal, submit some files with the example client, and read the report:

    TOKEN=ann-0123456789abcdef examples/submit.sh 127.0.0.1 7000 README.md SPEC.md
    exec 3<> /dev/tcp/127.0.0.1/7000
    printf 'ORGANIZER org-0123456789abcdef\nREPORT\n' >&3; head -4 <&3

The report has each team's name, its official entry, whether that can still change, and why:

    OK org
    OK 2
    ann 1 provisional Entry 1 is the latest timely one, and is complete.
    bob none provisional Nothing was registered before the deadline.

## Changing the slots
The right number of slots depends on the venue's network, so as an organizer you can change it during the rush:

    > SLOTS
    OK 4
    > SLOTS 8
    OK 8

**Raise it** if teams are queued while pieces arrive quickly and the link has room to spare. The new slots go at once to the front of the queue. Each team that's sending takes about 1 MiB of the server's memory.

**Lower it** if pieces are slow, or turns end in `ERR turn_over`. Grace runs while a team sends, but not while it waits, so too many slots cost teams more than too few. In a trial with 40 teams on one shared link, all of them finished with 4 slots, and none with 16.

**Lowering cuts no turn short.** If more teams are sending than the new number, no turn begins, and the reply waits until enough have ended. That can take a whole `--turn`, so give orders on a second connection meanwhile. There, `SLOTS` shows the number falling, and another number overrules the waiting one, which gets `ERR replaced`. Older versions of the server may refuse a folder in which a `SLOTS n` has had to wait.

**A restart forgets the change,** and goes by `--slots`. A change of slots isn't an order, and isn't on the record.

## If the network fails
The server repays its own outages, but it can't see the venue's. As an organizer, ask who is running out, and give them more time:

    > PENDING
    OK 2
    ann open entry 1 pieces 2 bytes 2097152 ends 2030-03-01T17:10:00.000Z
    bob queued entry 2 pieces 1 bytes 1048576 ends 2030-03-01T17:10:20.000Z
    > EXTEND * 600 wifi down
    OK 1
    > EXTEND bob 300 laptop died
    OK 2
    > LOG
    OK 2
    order 1 2030-03-01T17:04:00.000Z org EXTEND * 600 wifi down
    order 2 2030-03-01T17:05:00.000Z org EXTEND bob 300 laptop died

`pieces` and `bytes` count the different pieces that the entry lacks. `EXTEND` only gives time to send them. If teams can't even register, move the deadline, with `POSTPONE 2030-03-01T17:30:00Z wifi down`.

**Give time before it runs out.** A deadline that has passed can't be moved. A team whose grace has ended, and that has no turn, is *closed* for good. So keep a way to reach the server without the venue's network, such as a terminal on its machine.

**Time can't be taken back.** Each accepted `EXTEND` or `POSTPONE` is an *order*, and stays on the record. A team sees every `POSTPONE`, and each `EXTEND` that reached it, with the reason. If it was extended by name, the report says so. Once there's an order, older versions of the server can't open the folder.

## The protocol
A request is one line of words. The reply is `OK …` or `ERR word`, and a listing is `OK n` followed by n lines. A *piece* is 1 byte to 1 MiB of a file, and is written as `SIZE:SHA256`, with the digest in hex. A connection begins with `TEAM token` or `ORGANIZER token`, and gets `OK name`.

| From | Request | Reply |
|-|-|-|
| a team | `REGISTER file piece… [file piece…]…` | `OK entry`. Entries count from 1. Repeating the latest list is safe, even after the deadline |
| | `MISSING entry` | A listing of the pieces that haven't arrived |
| | `PUT piece` | `WAIT position` every 5 seconds while it's queued, and then `GO`. Only then send the bytes, and get `OK`. If the piece is already stored, just `OK` |
| | `STATUS` | What `EXPLAIN` would say of this team |
| an organizer | `REPORT` | A listing with a line for each team, as above. `final` replaces `provisional` once the verdict can't change |
| | `EXPLAIN team` | A listing of that line, the deadline, the grace, each entry, the first late try, the official entry's files, and the orders that concern the team |
| | `PENDING` | A listing of the teams that aren't closed and whose latest entry is incomplete, with the soonest end of grace first, and ties by name |
| | `FETCH team entry file` | `OK size`, and then the bytes of a complete entry's file. The connection is reset if a piece is damaged |
| | `EXTEND team seconds reason` | `OK order`. It adds 1 to 86400 seconds to the grace of a team that isn't closed, or with `*`, of all such teams |
| | `POSTPONE time reason` | `OK order`. Before the deadline, it moves that and every grace later, by up to 24 hours. The time is written as for `--deadline` |
| | `LOG` | A listing of the orders, oldest first, with when each was given and by whom |
| | `SLOTS` | `OK n`, with how many teams may send at once |
| | `SLOTS n` | `OK n`, once that number, from 1 to 1000, is saved and in force. It works after the deadline too, and is safe to repeat |
| either | `TIME` | `OK now deadline` |

Anything that arrives on a connection whose `PUT` is still queued ends that `PUT` at once with `ERR replaced`, and begins the next request. The team keeps the credit for its wait, but gives up its place, even if that request is another `PUT`. Whatever arrives once the turn is granted is the piece's bytes, so a request that crosses with `GO` is lost, as is one behind a `PUT` that finds a free slot. **Send lists on a second connection.**

src/rejection.stet explains each error but these: `denied` is a bad sign-in, `too_long` an overlong line, `busy` too many connections, and `down` a failure of the server's, after which the request is safe to repeat. The connection is closed after those four, `unknown` and `turn_over`.

A list may have 64 files and 2,048 pieces. A team may register 100 lists, with 20,000 different pieces between them.

A team's *use* is the total size of the different pieces on all of its lists, drafts included, whether or not they've been sent. A timely list that has a new piece, and would leave the use above `--quota`, gets `ERR quota` and changes nothing. A restart may change the quota. A team that's then over it keeps its lists, may send all their pieces, and may register lists with no new piece.

An order's reason is the rest of its words, joined by single spaces: 1 to 200 printable ASCII characters. If a reply is lost, any organizer can send the same request at any time, and gets the earlier order's number. To give the same again, use another reason. An event may have 1,000 orders.

`EXTEND` always counts in seconds. So it gets `ERR bad` if its reason's first word is `m`, `min`, `mins`, `minute`, `minutes`, `h`, `hr`, `hrs`, `hour`, `hours`, `d`, `day` or `days`, ignoring the word's case and any of `. , : ;` at its end. No other unit is noticed: `EXTEND bob 2 weeks` gives 2 seconds.

A team keeps the 8 connections on which bytes have arrived most lately, even if those were only part of a line or of a piece. So the one that has been silent longest goes first. It gets `ERR busy`, even with half a line sent, but not until a request that it has made is answered. A new connection gets `ERR busy` while the team has 16.

## How sure it is
The proofs take the store's word for how its tables work, and say nothing of a call that panics, whose change isn't saved.

Times below go by the *event's clock*, which is the machine's time as it was last saved, and never goes back. A piece is *stored* once the server has recorded that it arrived. No proof covers its file after that: if the file is damaged or removed, the entry still counts as complete, and only `FETCH` notices.

**Proved of every change to the saved data,** starting from an empty folder (src/state_spec.stet). That includes restarts, ticks of the clock, and any command that's added later.
- A list is added only while the event's clock is before the deadline. It's never changed or removed.
- A piece is stored only if it's on one of its own team's lists, and that team hadn't been closed. It stays stored.
- Time in the queue uses up none of a team's grace, and no change shortens anyone's. The one exception is that a change which ends every request, as a restart does, needn't credit a queued team with the time since the last change, up to the deadline. A team is closed only once it has no grace left, and then stays closed. That a running server gives a team no *more* than it's owed, and closes it on time, is only tested.
- An entry is marked complete exactly when all of its pieces are stored. The official entry is the latest such entry, and there's one whenever any is complete.
- A final verdict never changes, and registration never reopens. Both rely on the deadline's check under "Checked at every change". That a verdict becomes final on time, and its wording, are only tested.
- An order is never changed or removed.
- A team's grace ends at the deadline, plus `--grace`, plus its recorded waits and repayments, plus the extensions that reached it, unless that's some 18,000 years off. That `STATUS` shows those, and no other team's orders, is only tested.

**Proved of one step.** That each request runs the right step, with the values that it gave, and gets that step's answer, is only tested.
- Registration closes with the first change that's asked for at or after the deadline, even if that's a `REGISTER`. It goes by when each was asked for, and not by when it's saved. That such a change waits for the timely lists and postponements, and that the event's clock keeps up afterward, are only tested.
- A timely list within the quotas becomes the team's latest entry. A repeat of the latest is confirmed at any time. Any other timely list is refused. Adding up a team's use and comparing it with `--quota` is only tested.
- A team that has time left is never refused a place in the queue. Neither the clock nor another team's asking or leaving takes it out, except for its turn. Turns go to the front of the queue. That the queue is in the order that teams asked is only tested.
- A change of slots leaves every team just as it was, except for those that go from the front of the queue to their turn, with the credit for their wait. The number is in force at once unless more teams than that are sending. The rest is only tested: that a lower number comes into force as turns end, that none begins meanwhile, that the reply waits for it, and that a number stays in force until it's changed.
- A restart gives each team its wait until the time was last saved, the part of the stop that's after the deadline, at most the turn that was interrupted, and nothing for the stop before the deadline. That the time is saved every second while a team waits is only tested.
- It then leaves a minute, or the whole `--grace` if that's less, to each team that had grace left when the time was last saved. That this step gives nobody more is only tested.
- An order that's accepted is put on the record, and a repeat changes nothing. An extension adds its seconds to just the teams that it names and that aren't closed. A postponement moves every grace as far as the deadline. Neither changes anyone's place, turn, waits or repayments. Which requests are refused, and the name and time on the record, are only tested.
- Once a listed piece's bytes are saved, it's stored unless its team is closed, and counts for every entry that lacked it. The clock ends only a turn that's listed as spent, and none is listed before it has been seen on disk, or while its piece is known to be on its way there. Keeping track of those turns and pieces, and that each turn gets a whole `--turn` from its `GO`, are only tested.
- `PUT` succeeds only if the piece was already stored, or once its bytes have been saved. That the piece has been recorded as stored by then is only tested.
- A piece's bytes are saved, or read back for an organizer, only if they have its size and checksum. That's checked on every call, and the proof is that the check can't be skipped.
- A team's commands run as the team that signed in, and only an organizer gets the report, `PENDING`, `LOG` or a file, or can change the slots. Checking a token, and that only organizers can give orders, are only tested.
- What `MISSING` and `STATUS` say, and whether `PUT` wants a piece, don't depend on any other team's lists or pieces. That leaves out timing and the queue, which shows that others are sending. For `REGISTER`'s reply, it's only tested.

**Checked at every change,** which isn't saved if it fails: `--grace` never changes, the deadline is only moved later, by an order and before it has passed, no more teams send than there are slots in force, and nobody waits while one is free. Several of the proved rules are checked there too.

**Only tested:** repaying outages and lost turns while the server runs, timeouts, the limit on connections and which one goes, parsing, what `PENDING` lists, that a connection joins and leaves the queue at the right moments, even while writes fail, that a request behind a queued `PUT` is answered and isn't made late, and that confirmed lists, pieces and orders survive crashes and disk faults. The rules are compared with a second-by-second model, in runs that mix queueing with stalls, failed saves, shutdowns, stale requests, orders, changes of slots and restarts. The built server is run with 300 teams at once, with a backlog of lists at the deadline, with the largest list, with 1,000 orders, with its slots raised to 1,000 and lowered while 300 teams send, and with more connections than it has room for.

**Only tried by hand:** once the server's memory is nearly full, a new list gets `ERR down`, but listed pieces are still accepted. A team's lists can take about 8 MB. With 1,000 teams each sending a piece of 1 MiB at once, the server took 1.1 GB.

## In src/
- **talk** handles a connection, **protocol** and **manifest** parse its lines, **accounts** signs it in, **sessions** limits how many a team has, **upload** runs a `PUT`, and its **clerk** asks the store for the turn. **slot_changes** runs a `SLOTS n`.
- **state** is what's saved. Its **submissions** hold each team's **history** of entries, its **turns** hold each team's **standing** in the queue, and its **orders** record the time that organizers gave. **piece_files** keeps the bytes, **saves** knows which are on their way to the disk, how long each turn has been saved and whether the store has just failed, **unsettled** knows who has joined or left the queue since it was saved and which numbers of slots are on their way, **timekeeper** keeps the clock moving, and **list_line** holds it at the deadline until the timely lists and postponements are in.
- **verdict** picks the official entry, and **report** explains it.
- **state_spec** and **submissions_spec** state what's proved of the saved data, and **proofs/** has their lemmas. **privacy** proves that teams can't see each other's work.
