# Deadline Rush

Deadline Rush is a TCP server that takes a hackathon's submissions. It's for the last five minutes, when every team uploads its demo at once and the venue's network collapses.

Before the deadline, a team only has to register a short list of its files' checksums. Each list is an *entry*. The team then sends the files a *piece* at a time, before the deadline or during a period of *grace* after it. Teams take turns to send, and a team's grace is paused while it waits for a turn. Its *official* entry is the latest one that it registered in time and completed. Organizers get each official entry, with the reasoning.

## Trying it
Build the server and start it, with a token for each team and each organizer:

    stet build
    export TEAMS=ann:ann-0123456789abcdef,bob:bob-0123456789abcdef
    export ORGANIZERS=org:org-0123456789abcdef
    tmp/main --listen 127.0.0.1:7000 --deadline 2030-03-01T17:00:00Z

Run the rest in bash, in another terminal in the same folder.

### A team submits
The example client registers some files as one entry, sends their pieces, and prints the team's status:

    TOKEN=ann-0123456789abcdef examples/submit.sh 127.0.0.1 7000 README.md SPEC.md

To see what a client says, connect your keyboard to the server. Ctrl-D hangs up.

    (exec 3<> /dev/tcp/127.0.0.1/7000; cat <&3 & cat >&3; kill $!)

Then type the lines that are marked `>`, without the mark. Here bob submits a file called demo.txt. Its only piece is the 6 bytes of `hello` and a newline, and is named by that size and its SHA-256.

    > TEAM bob-0123456789abcdef
    OK bob
    > REGISTER demo.txt 6:5891b5b522d5df086d0ff0b110fbd9d21bb4fc7163af34d08286a2e846f6be03
    OK 1
    > MISSING 1
    OK 1
    6:5891b5b522d5df086d0ff0b110fbd9d21bb4fc7163af34d08286a2e846f6be03
    > PUT 6:5891b5b522d5df086d0ff0b110fbd9d21bb4fc7163af34d08286a2e846f6be03
    GO
    > hello
    OK

`REGISTER` gives the entry's number, and is the only request that has to beat the deadline. `MISSING` lists the pieces that the entry lacks. `PUT` asks for a turn, and if other teams held every slot, bob would get lines such as `WAIT 2` until his `GO`. The last `OK` means that the piece is safely on disk.

### An organizer collects the files
Ask for the report:

    exec 3<> /dev/tcp/127.0.0.1/7000
    printf 'ORGANIZER org-0123456789abcdef\nREPORT\n' >&3; head -4 <&3

It has each team's name, its official entry, whether that can still change, and why:

    OK org
    OK 2
    ann 1 provisional Entry 1 is the latest timely one, and is complete.
    bob 1 provisional Entry 1 is the latest timely one, and is complete.

At a real event, wait until a team's line says `final`. `EXPLAIN bob` then names the official entry's files. To save one, give `FETCH` the team, the entry and the file. It replies with the size, and then that many bytes:

    printf 'FETCH bob 1 demo.txt\n' >&3
    read -r _ size <&3
    head -c "$size" <&3 > tmp/bob-demo.txt
    cat tmp/bob-demo.txt

That prints `hello`. Stop the server with Ctrl-C, and remove the folder data/ if you want to start afresh.

## Running an event
Make each token from 16 random bytes. Tokens aren't encrypted in transit, so on a network that others can read, put a TLS tunnel in front. Set `ulimit -n` to at least 32 for each team, plus 200, so that there's room for all of their connections.

Keep the data on a fast local disk, since time lost to a slow one isn't repaid. Check the machine's clock before you start the server: once it has seen a time past the deadline, registration is closed for good in that data folder.

| Option | Default | What it sets |
|-|-|-|
| `--grace` | 10m | How long a team may go on after the deadline, not counting its waits |
| `--slots` | 4 | How many teams may send at once, with no upper limit. `SLOTS n` changes it until the next restart |
| `--turn` | 2m | How long a team may take to send one piece, from its `GO` |
| `--quota` | 20000 | How many MiB of different pieces each team may list, from 1 to 20000. Drafts count. The disk needs room for every team's quota |
| `--data` | data | The folder for the submissions. Its grace is fixed at its first start, and only `POSTPONE` moves its deadline |

The server exits with code 2 for a bad setting, 3 if another server is using the folder, 4 if the data is damaged, and 1 for any other failure.

### Restarting
After a crash or a shutdown, start the server again on the same folder. The part of the outage that's after the deadline is repaid, and each team that had grace left has at least a minute to come back, or the whole `--grace` if that's less. `--deadline` may be any that the event has had, and the latest is kept.

**Make sure that it's the same folder.** The default `--data` is relative, so starting in another directory begins an empty event. After the deadline, that gives every team a final verdict of `none`. To guard against it, set `DATA_THERE=1` when you restart. The server then exits with code 2 if the folder isn't there, and doesn't make it.

### Changing the slots
The right number of slots depends on the venue's network, so as an organizer you can change it during the rush:

    > SLOTS
    OK 4
    > SLOTS 8
    OK 8

**Raise it** if teams are queued while pieces arrive quickly and the link has room to spare. The new slots go at once to the front of the queue. Each team that's sending takes about 1 MiB of the server's memory.

**Lower it** if pieces are slow, or turns end in `ERR turn_over`. Grace runs while a team sends, but not while it waits, so too many slots cost teams more than too few. In a trial with 40 teams on one shared link, all of them finished with 4 slots, and none with 16.

**Lowering cuts no turn short.** If more teams are sending than the new number, no turn begins, and the reply waits until enough have ended. That can take a whole `--turn`, so give orders on a second connection meanwhile. There, `SLOTS` shows the number falling, and another number overrules the waiting one, which gets `ERR replaced`. Older versions of the server may refuse a folder in which a `SLOTS n` has had to wait.

**A restart forgets the change,** and goes by `--slots`. A change of slots isn't an order, and isn't on the record.

### If the network fails
The server repays its own outages, but it can't see the venue's. As an organizer, ask who is running out, and give them more time:

    > PENDING
    OK 2
    ann open entry 1 pieces 2 bytes 2097152 ends 2030-03-01T17:10:00.000Z
    bob queued entry 2 pieces 1 bytes 1048576 ends 2030-03-01T17:10:20.000Z
    > EXTEND * 600 wifi down
    OK 1
    > EXTEND bob 300 laptop died
    OK 2
    > LOG
    OK 2
    order 1 2030-03-01T17:04:00.000Z org EXTEND * 600 wifi down
    order 2 2030-03-01T17:05:00.000Z org EXTEND bob 300 laptop died

`pieces` and `bytes` count the different pieces that the entry lacks. `EXTEND` only gives time to send them. If teams can't even register, move the deadline, with `POSTPONE 2030-03-01T17:30:00Z wifi down`.

**Give time before it runs out.** A deadline that has passed can't be moved. A team whose grace has ended, and that has no turn, is *closed* for good. So keep a way to reach the server without the venue's network, such as a terminal on its machine.

**Time can't be taken back.** Each accepted `EXTEND` or `POSTPONE` is an *order*, and stays on the record. A team sees every `POSTPONE`, and each `EXTEND` that reached it, with the reason. If it was extended by name, the report says so. Once there's an order, older versions of the server can't open the folder.

## Known limits
- After the deadline, the example client needs the files of the team's latest list, unchanged and in the same order. With any others it stops with `refused: late`, so it can't finish an earlier entry.
- A team that's added to TEAMS later doesn't get an earlier `EXTEND *`, even if the order is sent again. Extend that team by name.
- Once the server's memory is nearly full, a new list gets `ERR down`, and so can `EXTEND *`. Listed pieces are still accepted. A team's lists can take about 8 MB.
- If the data folder's log is cut short after a crash, as by a bad copy, the server accepts it without its last lists.
- If a stored piece's file is damaged or removed, its entry still counts as complete, and only `FETCH` notices.
- A file name that isn't UTF-8 gets `ERR unknown`, which closes the connection, and not `ERR bad`.

## The protocol
A request is one line of words. The reply is `OK …` or `ERR word`, and a listing is `OK n` followed by n lines. A *piece* is 1 byte to 1 MiB of a file, and is written as `SIZE:SHA256`, with the digest in hex. A connection begins with `TEAM token` or `ORGANIZER token`, and gets `OK name`.

| From | Request | Reply |
|-|-|-|
| a team | `REGISTER file piece… [file piece…]…` | `OK entry`. Entries count from 1. Repeating the latest list is safe, even after the deadline |
| | `MISSING entry` | A listing of the pieces that haven't arrived |
| | `PUT piece` | `WAIT position` every 5 seconds while it's queued, and then `GO`. Only then send the bytes, and get `OK`. If the piece is already stored, just `OK` |
| | `STATUS` | What `EXPLAIN` would say of this team |
| an organizer | `REPORT` | A listing with a line for each team, as above. `final` replaces `provisional` once the verdict can't change |
| | `EXPLAIN team` | A listing of that line, the deadline, the grace, each entry, the first late try, the official entry's files, and the orders that concern the team |
| | `PENDING` | A listing of the teams that aren't closed and whose latest entry is incomplete, with the soonest end of grace first, and ties by name |
| | `FETCH team entry file` | `OK size`, and then the bytes of a complete entry's file. The connection is reset if a piece is damaged |
| | `EXTEND team seconds reason` | `OK order`. It adds 1 to 86400 seconds to the grace of a team that isn't closed, or with `*`, of all such teams |
| | `POSTPONE time reason` | `OK order`. Before the deadline, it moves that and every grace later, by up to 24 hours. The time is written as for `--deadline` |
| | `LOG` | A listing of the orders, oldest first, with when each was given and by whom |
| | `SLOTS` | `OK n`, with how many teams may send at once |
| | `SLOTS n` | `OK n`, once that number, from 1 to 1000, is saved and in force. It works after the deadline too, and is safe to repeat |
| either | `TIME` | `OK now deadline` |

### Errors
| Word | What it means | The connection |
|-|-|-|
| `bad` | An argument is malformed or out of range, or there are too many or too few | stays open |
| `missing` | There's no such team, entry or file | stays open |
| `late` | The deadline has passed | stays open |
| `quota` | The team would have too many entries, pieces or bytes, or the event too many orders | stays open |
| `unlisted` | The piece isn't on any list that the team registered in time | stays open |
| `mismatch` | The bytes don't have the piece's checksum | stays open |
| `grace_over` | The team's grace has run out, or for `EXTEND *`, every team's has | stays open |
| `replaced` | While this `PUT` was queued, the team sent another, or anything behind it. Or while this `SLOTS n` waited, another number was set | stays open |
| `incomplete` | The entry lacks some pieces, so its files can't be fetched | stays open |
| `turn_over` | The piece took too long, or the team sent another `PUT` during it | is closed |
| `unknown` | There's no such command, or not for this kind of client. Commands are in capitals | is closed |
| `denied` | The first line didn't sign anyone in | is closed |
| `too_long` | The line is over 160 KiB, or the first line is over 512 bytes | is closed |
| `busy` | The team or the server has too many connections | is closed |
| `down` | The server failed. The request is safe to repeat | is closed |

### Lists and quotas
A list may have 64 files and 2,048 pieces. A team may register 100 lists, with 20,000 different pieces between them.

A team's *use* is the total size of the different pieces on all of its lists, drafts included, whether or not they've been sent. A timely list that has a new piece, and would leave the use above `--quota`, gets `ERR quota` and changes nothing. A restart may change the quota. A team that's then over it keeps its lists, may send all their pieces, and may register lists with no new piece.

### Orders
An order's reason is the rest of its words, joined by single spaces: 1 to 200 printable ASCII characters. If a reply is lost, any organizer can send the same request at any time, and gets the earlier order's number. To give the same again, use another reason. An event may have 1,000 orders.

`EXTEND` always counts in seconds. So it gets `ERR bad` if its reason's first word is `m`, `min`, `mins`, `minute`, `minutes`, `h`, `hr`, `hrs`, `hour`, `hours`, `d`, `day` or `days`, ignoring the word's case and any of `. , : ;` at its end. No other unit is noticed: `EXTEND bob 2 weeks` gives 2 seconds.

### Connections
Anything that arrives on a connection whose `PUT` is still queued ends that `PUT` at once with `ERR replaced`, and begins the next request. The team keeps the credit for its wait, but gives up its place, even if that request is another `PUT`. Whatever arrives once the turn is granted is the piece's bytes, so a request that crosses with `GO` is lost, as is one behind a `PUT` that finds a free slot. **Send lists on a second connection.**

A team keeps the 8 connections on which bytes have arrived most lately, even if those were only part of a line or of a piece. So the one that has been silent longest goes first. It gets `ERR busy`, even with half a line sent, but not until a request that it has made is answered. A new connection gets `ERR busy` while the team has 16.

## What is proved
The proofs take the store's word for how its tables work, and say nothing of a call that panics, whose change isn't saved.

Times below go by the *event's clock*, which is the machine's time as it was last saved, and never goes back. A piece is *stored* once the server has recorded that it arrived, and no proof covers its file after that.

### Of every change to the saved data
These hold from an empty folder onward, through restarts, ticks of the clock, and any command that's added later. src/state_spec.stet states them.
- A list is added only while the event's clock is before the deadline. It's never changed or removed.
- A piece is stored only if it's on one of its own team's lists, and that team hadn't been closed. It stays stored.
- Time in the queue uses up none of a team's grace, and no change shortens anyone's. The one exception is that a change which ends every request, as a restart does, needn't credit a queued team with the time since the last change, up to the deadline.
- A team is closed only once it has no grace left, and then stays closed.
- An entry is marked complete exactly when all of its pieces are stored. The official entry is the latest such entry, and there's one whenever any is complete.
- A final verdict never changes, and registration never reopens. Both rely on the deadline's check under "What is checked as it runs".
- An order is never changed or removed.
- A team's grace ends at the deadline, plus `--grace`, plus its recorded waits and repayments, plus the extensions that reached it, unless that's some 18,000 years off.

### Of one step
Each of these is about one step of the server's work, and not about a whole request.
- Registration closes with the first change that's asked for at or after the deadline, even if that's a `REGISTER`. It goes by when each was asked for, and not by when it's saved.
- A timely list within the quotas becomes the team's latest entry. A repeat of the latest is confirmed at any time. Any other timely list is refused.
- A team that has time left is never refused a place in the queue. Neither the clock nor another team's asking or leaving takes it out, except for its turn. Turns go to the front of the queue.
- The clock ends only a turn that's listed as spent. None is listed before it has been seen on disk, or while its piece is known to be on its way there.
- A change of slots leaves every team just as it was, except for those that go from the front of the queue to their turn, with the credit for their wait. The number is in force at once unless more teams than that are sending.
- A restart gives each team its wait until the time was last saved, the part of the stop that's after the deadline, at most the turn that was interrupted, and nothing for the stop before the deadline. It then leaves at least a minute, or the whole `--grace` if that's less, to each team that had grace left when the time was last saved.
- An order that's accepted is put on the record, and a repeat changes nothing. An extension adds its seconds to just the teams that it names and that aren't closed. A postponement moves every grace as far as the deadline. Neither changes anyone's place, turn, waits or repayments.
- Once a listed piece's bytes are saved, it's stored unless its team is closed, and counts for every entry that lacked it.
- `PUT` succeeds only if the piece was already stored, or once its bytes have been saved.
- A team's commands run as the team that signed in, and only an organizer gets the report, `PENDING`, `LOG` or a file, or can change the slots.
- What `MISSING` and `STATUS` say, and whether `PUT` wants a piece, don't depend on any other team's lists or pieces. That leaves out timing and the queue, which shows that others are sending.

## What is checked as it runs
A change isn't saved unless it keeps these rules. Several of the proved rules are checked there too.
- `--grace` never changes, and the deadline is only moved later, by an order and before it has passed.
- No more teams send than there are slots in force, and nobody waits while one is free.

A piece's bytes are saved, or read back for an organizer, only if they have its size and checksum. That's checked on every call, and the proof is that the check can't be skipped.

## What is only tested
- **Requests.** Tests cover parsing, checking a token, and that each request runs the right step, with the values that it gave, and gets that step's answer. They also cover timeouts, the limit on connections, and which connection goes.
- **Lists.** Tests show that a change at the deadline waits for the timely lists and postponements, and that the event's clock keeps up afterward. They cover adding up a team's use and comparing it with `--quota`, and that `REGISTER`'s reply tells nothing of other teams.
- **The queue.** Tests show that it's in the order that teams asked, and that a connection joins and leaves it at the right moments, even while writes fail. They show that a request behind a queued `PUT` is answered, and isn't made late.
- **Turns.** Tests cover keeping track of which turns are on disk and which pieces are on their way. They show that each turn gets a whole `--turn` from its `GO`, and that a piece has been recorded as stored when its `PUT` succeeds.
- **Slots.** Tests show that a lower number comes into force as turns end, that none begins meanwhile, that the reply waits for it, and that a number stays in force until it's changed.
- **Grace.** Tests cover repaying outages and lost turns while the server runs, and that the time is saved every second while a team waits. They show that neither a running server nor a restart's minute gives a team *more* than it's owed, and that a team is closed on time.
- **Orders.** Tests cover which are refused, that only organizers can give them, and the name and time on the record.
- **Reports.** Tests cover a verdict's wording, that it becomes final on time, and what `PENDING` lists. They show that `STATUS` has a team's waits, repayments and extensions, and no other team's orders.
- **Crashes.** Tests show that confirmed lists, pieces and orders survive crashes and disk faults.

Most tests are *scenes*, which run the real server on a simulated network, disk and clock. The rules are also compared with a second-by-second model, in runs that mix queueing with stalls, failed saves, shutdowns, stale requests, orders, changes of slots and restarts.

The scripts in test/ run the built server with 300 teams at once, with a backlog of lists at the deadline, with the largest list and with 1,000 orders. They raise its slots to 1,000 and lower them while 300 teams send, give it more connections than it has room for, and start it on a folder that's in use or missing.

What happens when memory is nearly full, or a log is cut short, was only tried by hand. So was the memory that it needs: with 1,000 teams each sending a piece of 1 MiB at once, the server took 1.1 GB.

## Working on it
`stet prove --thorough` runs the proofs, and `stet test --thorough --scripts` runs the tests. NOTES.md has the rules that must always hold, and the finer ones that aren't here. The tables below list what's in src/.

These modules serve a connection:

| Module | What it does |
|-|-|
| main | It reads the settings, opens the data and starts the listener. |
| talk | It reads a connection's requests, and answers each one. |
| protocol, manifest | They parse a request, and a list of files. |
| rejection | It names the reasons for refusing a request. |
| accounts | It signs a connection in. |
| sessions | It limits each team's connections, and waits for their input. |
| upload | It runs a `PUT`, from asking for a turn to storing the piece. |
| clerk | It asks the store for a turn, so that a `PUT` can end without waiting for the disk. |
| hold | It gives up a place or a turn, however the `PUT` ends. |
| slot_changes | It runs a `SLOTS n`. |
| verdict, report | They pick the official entry, and put the reasons into words. |

These have what's saved:

| Module | What it does |
|-|-|
| state | It holds all the saved data, and every change goes through it. |
| schedule | It has the types of the event's settings. |
| submissions, history | They hold the lists, which pieces have arrived, and each team's entries. |
| turns | It holds every team's standing. Its parts in turns/ are the clock, the queue, slots, repayments and extra time. |
| standing | It has one team's place in the queue, and its grace. |
| orders | It records the time that organizers gave. |
| piece_files | It keeps the pieces' bytes, in files beside the store. |

These run beside the store, and save nothing of their own:

| Module | What it does |
|-|-|
| timekeeper | It keeps the event's clock moving when no client does. |
| deadline_gate | It holds that clock at the deadline until the timely lists and postponements are in. |
| unsettled | It knows which requests, pieces and numbers of slots are on their way to the disk, and which requests have been withdrawn. |
| turn_timer | It knows when each turn reached the disk. |
| store_health | It knows whether the store has just failed. |

These check the rest:

| File | What it does |
|-|-|
| state_spec | It states what's proved of every change. |
| submissions_spec, turns_spec, standing_spec | They define the terms that claims use. |
| proofs/ | It has the lemmas about submissions. |
| privacy | It proves that teams can't see each other's work. |
| scenes.tests | It sets up the event that every scene uses, and has their helpers. The scenes are in a file for each subject, such as restarting.tests. |
| state.tests | It has the second-by-second model. |
