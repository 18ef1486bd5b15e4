# Reviews

## 2027-01-07, at 2b7e8d4
I found one small bug. Nothing that I tried gave a wrong verdict or a panic, and nothing confirmed was lost unless I had damaged the data folder.

### The bug: a list that's still arriving is dropped with `ERR busy`
**Input.** Before the deadline, ann signs in and begins a long `REGISTER` line, at 100 bytes every 0.1 s. After each 100 bytes she signs in on one more connection, and leaves it open, until there are 8 of those.

**The right answer** is `OK 1`, once the line ends. README.md says that a team's other connections get `ERR busy` "once they're between requests". This one is in the middle of one, and had sent bytes 0.1 s before.

**What it did.** At the eighth sign-in, the list's connection got `ERR busy`, and `STATUS` said "Nothing was registered before the deadline." Ann is told, and it takes 9 connections. But README.md tells her to send lists on a connection of their own, and on a slow link she may not have time to start again.

### For the owner to decide
README.md or NOTES.md names or implies each of these, so none is counted as a bug. I saw each happen, and each could hurt someone.
1. **A damaged piece can't be sent again.** I cut bob's stored piece short, and restarted. `REPORT` still called the entry complete, `MISSING` listed nothing, and his `PUT` got `OK` without taking the bytes. Only `FETCH` noticed, by resetting the connection. Deleting the pieces' folder left a `final` verdict of "complete" too.
2. **A crash or a stall at the deadline shuts teams out for good.** With the server down at that moment, `REGISTER` and `POSTPONE` both got `ERR late` afterward. With it paused for 1.5 s, so did a list that had reached its machine a second early.
3. **An order behind a waiting `SLOTS n` can miss its chance.** With 4 teams sending, I sent `SLOTS 1` and a `POSTPONE` on one connection, 3 s before the deadline. They got `OK 1` when the turns ended, and then `ERR late`. By default that wait can be 2 minutes, just when an organizer needs both.
4. **Asking for the current number of slots can change something,** though the ticket says that it doesn't. While one organizer's `SLOTS 1` waited, another's `SLOTS` got `OK 4`. Sending `SLOTS 4` then canceled the first, which got `ERR replaced`. This is part of NOTES.md's open question.
5. **A slow disk costs teams their entries.** With each sync taking 0.7 s and `--grace 6s`, a team that sent at once got 2 of its 5 tiny pieces in, and was closed with `repaid 0s`.
6. **A list that's sent behind a `PUT` is swallowed if a slot is free.** It's taken for the piece's bytes, and gets no reply of its own.
7. **An old list that's delayed displaces a newer one.** Dan's draft stalled on one connection, and he registered his real list on another. When the draft's last byte came, it became entry 2, and was official once its piece was stored.
8. **The same extension can't be given twice, and the reply doesn't say so.** A second `EXTEND * 600 wifi down` got `OK 1` and added nothing, which would mislead if the wifi had failed again.
9. **A piece that's slower than `--turn` never arrives,** and the team can't list smaller ones after the deadline. The example client always lists 1 MiB, so by default it needs about 9 kB/s. A team that reconnects during its last turn, after its grace's end, gets `ERR grace_over`.
10. **Teams can save up grace before the deadline.** Bob gained a second for each that he queued behind ann, whose idle turn cost her nothing.
11. **After 100 drafts, a team can't register its real entry.** It gets `ERR quota`, and no order lifts that.
12. **A log that's cut short after a crash is accepted.** I killed the server and cut a quarter off its log, as a bad copy might. It started without 6 of 20 confirmed lists, and logged only that it had removed a torn line. After a clean shutdown, the same cut was refused with exit code 4.

### What else I tried
All of it was on the built server.
- **Races and restarts:** three runs of 40 teams and 2 organizers, with random lists, hang-ups and `SLOTS n`, and 4 kills or shutdowns each. No late list counted, no final verdict changed, and the official files came back byte for byte.
- **1,000 teams:** lowering and raising the slots under 500 senders, a shutdown, a 35 s stall, and pieces that couldn't be saved. Grace was repaid each time. While a lower number waits, each turn that ends takes about 18 ms of processor time, against 1 ms otherwise. That cost nobody an entry.
- **The largest inputs:** a 2 GiB file, 1,000 orders that each reach 1,000 teams, and 100 teams with 20,000 pieces each.
- **Odd text and settings:** pieces that look like HTTP, TLS or commands, times with offsets or microseconds, odd numbers for `SLOTS`, `--grace 0s`, the largest `--slots`, and empty or oddly named files for the example client.
- **Other callers and folders:** a team that floods the server at the deadline, 400 strangers on a full server, two servers on one folder, and a folder behind a link. If just its pieces/ is a link to another place, the server won't start, and says why.

## 2027-01-07, at eb654e8
This looks where the review above didn't: outages before the deadline, a store that fails, full memory, and older folders. I found four bugs. Only the first changed a verdict. I saw no panic, and nothing confirmed was lost.

### Bug 1: a crash before the deadline gives its whole length, as extra grace, to whoever was queued
**Input.** Start with `--slots 1 --grace 5s` and the deadline 45 s off. Ann, bob and cat each register one piece. Ann's `PUT` gets `GO`, and bob's `WAIT 1`. A second later, kill the server with SIGKILL or SIGHUP. Restart it after 30 s, which is still before the deadline. All three send their pieces 25 s after the deadline.

**The right answer** is `ERR grace_over` for all three, with bob credited about 1 s. SPEC.md gives credit for "time spent waiting on others". The crash ended bob's request, and nobody was sending after it. NOTES.md repays an outage only after the deadline.

**What it did.** Bob's `EXPLAIN` had `waited 31.01s`. His piece got `OK`, and the report had `bob 1 final`. Ann and cat, who had lost the same 30 s, got `ERR grace_over` and `none final`. With SIGTERM in place of the kill, bob had `waited 4.402s` and was refused too. So a server that dies the night before would give a queued team hours more than its rivals, and no order can take that back.

### Bug 2: a team that leaves while the store is failing holds a slot for a whole `--turn`
**Input.** After the deadline, with the default `--turn`, `SLOTS 1` gets `OK 1`. Ann's `PUT` gets `GO`, bob's `WAIT 1` and cat's `WAIT 2`. Make writes fail for half a second, and close bob's connection during that. I set the running server's file size limit to 0 with `prlimit`, and then lifted it. Ann sends her piece 4 s later, and gets `OK`.

**The right answer** is `GO` for cat at once. The ticket says "I'm not left waiting while fewer than n teams are sending". NOTES.md says that closing the connection gives up a place or a turn, and that a turn is lost after 30 seconds of silence.

**What it did.** Cat waited 121 s on a healthy server, while nobody sent. `PENDING` showed `bob sending`, though he had no connection. Cat was credited with the wait.

It needs no hang-up. With writes failing for 6 s, a sender's piece got `ERR down`, and the server closed her connection. She was still `sending` afterward, and the next team got `GO` 114 s after writes worked again.

### Bug 3: a stalled disk can cost a queued team its place, with the wrong error
**Input.** Before the deadline, with `--slots 1 --turn 3s`, ann's `PUT` gets `GO`, bob's `WAIT 1` and cat's `WAIT 2`. Hold up one sync of the log for 8 s, as `strace -e inject=fdatasync:delay_enter=8s:when=1` does. Meanwhile another team registers a list each second. Bob sends nothing.

**The right answer** is `GO` for bob before cat. Turns go in the order that teams asked, and NOTES.md says that a queued `PUT` "stays so until its `GO` is sent". `replaced` means that the team sent another `PUT`, or something behind this one.

**What it did.** Bob got `WAIT 1` at 5 s, and `ERR replaced` at 8.3 s, when cat got `GO`. He never had a `GO`, and was credited with 3.3 s. The stall has to outlast `--turn`, so this is rare by default.

### Bug 4: a file name that isn't UTF-8 is taken for an unknown command
**Input.** A team sends `REGISTER démo.mp4` and a valid piece, with the é as the Latin-1 byte E9.

**The right answer** is `ERR bad`, with the connection left open, since src/rejection.stet keeps `unknown` for "no such command". The same name in UTF-8 gets that answer.

**What it did.** It sent `ERR unknown` and closed the connection, which doesn't point the team to the name.

### For the owner to decide
I saw each of these happen. The numbers go on from the list above.

13. **When memory is nearly full, `EXTEND *` is refused.** README.md warns only of lists. With `STET_MEMORY` at 128 MB and 1,000 teams, ten teams' largest lists all but filled it, and most other teams then had a list of 20 pieces refused. `EXTEND * 600 wifi down` got `ERR down` four times running. Extending one team still worked, as did sending pieces.
14. **A stall in saving one piece isn't repaid if the log is still being written.** With `--grace 10s`, the syncs of ann's first piece took 24 s. It got `OK`, but her second got `ERR grace_over`, with `repaid 0s`. NOTES.md repays a stall of over 5 seconds, but also says that grace runs while a piece is saved.
15. **After the deadline, the example client can send only the latest list, in the same order.** Given the same two files the other way round, it stopped with `refused: late`. So it did for the file of an earlier timely entry, which a team would want to finish as its fallback. Both teams' lines in the report then said "A list came too late to count", and ann's kept that after she had finished.
16. **A restart on the wrong folder gives final verdicts.** After the deadline, with another `--data`, the report had `none final Nothing was registered before the deadline` for a team that had finished. Only the server's log warned of it. The default folder is relative, so starting in another directory would do it. README.md doesn't mention `DATA_THERE=1`, which the log offers as the guard.
17. **A unit after the seconds becomes part of the reason.** `EXTEND bob 10 minutes for wifi` was accepted, though by README.md it means 10 seconds.
18. **A team that's added after an `EXTEND *` doesn't get it,** even before the deadline. Sending the order again got `OK 1`, and left her grace 10 minutes shorter than the others'.

### What else I tried
All of it was on the built server, and was right.
- **Long waits:** a turn of 11 minutes at one byte every 20 s, with a team queued behind it that had 19 s of grace left.
- **Older folders:** those written by 6b4b4fe, 2c74c8c and 6428f3a, each killed with a team sending and one queued, and then opened by this version.
- **Disks:** failing syncs of the log, and the order of 200 `PUT`s across the deadline, and of one team's lists, with each sync taking 0.3 s.
- **Full memory:** pieces of 1 MiB, a restart, a stall and `POSTPONE`.
- **A rival's flood after the deadline,** on 8 connections, of late lists, `MISSING`, `STATUS` or `PUT`. At worst, another team's 200 small pieces took 3.4 s in place of 0.1 s.
- **Odd settings and text:** restarts with microseconds in `--deadline`, `--grace` or `POSTPONE`, the years 1960 and 9999, times with no zone, odd paths for `--data`, tabs, NULs and numbers past 64 bits.
