# Reviews

## 2027-01-07, at 2b7e8d4
I found one small bug. Nothing that I tried gave a wrong verdict or a panic, and nothing confirmed was lost unless I had damaged the data folder.

### The bug: a list that's still arriving is dropped with `ERR busy`
**Input.** Before the deadline, ann signs in and begins a long `REGISTER` line, at 100 bytes every 0.1 s. After each 100 bytes she signs in on one more connection, and leaves it open, until there are 8 of those.

**The right answer** is `OK 1`, once the line ends. README.md says that a team's other connections get `ERR busy` "once they're between requests". This one is in the middle of one, and had sent bytes 0.1 s before.

**What it did.** At the eighth sign-in, the list's connection got `ERR busy`, and `STATUS` said "Nothing was registered before the deadline." Ann is told, and it takes 9 connections. But README.md tells her to send lists on a connection of their own, and on a slow link she may not have time to start again.

### For the owner to decide
README.md or NOTES.md names or implies each of these, so none is counted as a bug. I saw each happen, and each could hurt someone.
1. **A damaged piece can't be sent again.** I cut bob's stored piece short, and restarted. `REPORT` still called the entry complete, `MISSING` listed nothing, and his `PUT` got `OK` without taking the bytes. Only `FETCH` noticed, by resetting the connection. Deleting the pieces' folder left a `final` verdict of "complete" too.
2. **A crash or a stall at the deadline shuts teams out for good.** With the server down at that moment, `REGISTER` and `POSTPONE` both got `ERR late` afterward. With it paused for 1.5 s, so did a list that had reached its machine a second early.
3. **An order behind a waiting `SLOTS n` can miss its chance.** With 4 teams sending, I sent `SLOTS 1` and a `POSTPONE` on one connection, 3 s before the deadline. They got `OK 1` when the turns ended, and then `ERR late`. By default that wait can be 2 minutes, just when an organizer needs both.
4. **Asking for the current number of slots can change something,** though the ticket says that it doesn't. While one organizer's `SLOTS 1` waited, another's `SLOTS` got `OK 4`. Sending `SLOTS 4` then canceled the first, which got `ERR replaced`. This is part of NOTES.md's open question.
5. **A slow disk costs teams their entries.** With each sync taking 0.7 s and `--grace 6s`, a team that sent at once got 2 of its 5 tiny pieces in, and was closed with `repaid 0s`.
6. **A list that's sent behind a `PUT` is swallowed if a slot is free.** It's taken for the piece's bytes, and gets no reply of its own.
7. **An old list that's delayed displaces a newer one.** Dan's draft stalled on one connection, and he registered his real list on another. When the draft's last byte came, it became entry 2, and was official once its piece was stored.
8. **The same extension can't be given twice, and the reply doesn't say so.** A second `EXTEND * 600 wifi down` got `OK 1` and added nothing, which would mislead if the wifi had failed again.
9. **A piece that's slower than `--turn` never arrives,** and the team can't list smaller ones after the deadline. The example client always lists 1 MiB, so by default it needs about 9 kB/s. A team that reconnects during its last turn, after its grace's end, gets `ERR grace_over`.
10. **Teams can save up grace before the deadline.** Bob gained a second for each that he queued behind ann, whose idle turn cost her nothing.
11. **After 100 drafts, a team can't register its real entry.** It gets `ERR quota`, and no order lifts that.
12. **A log that's cut short after a crash is accepted.** I killed the server and cut a quarter off its log, as a bad copy might. It started without 6 of 20 confirmed lists, and logged only that it had removed a torn line. After a clean shutdown, the same cut was refused with exit code 4.

### What else I tried
All of it was on the built server.
- **Races and restarts:** three runs of 40 teams and 2 organizers, with random lists, hang-ups and `SLOTS n`, and 4 kills or shutdowns each. No late list counted, no final verdict changed, and the official files came back byte for byte.
- **1,000 teams:** lowering and raising the slots under 500 senders, a shutdown, a 35 s stall, and pieces that couldn't be saved. Grace was repaid each time. While a lower number waits, each turn that ends takes about 18 ms of processor time, against 1 ms otherwise. That cost nobody an entry.
- **The largest inputs:** a 2 GiB file, 1,000 orders that each reach 1,000 teams, and 100 teams with 20,000 pieces each.
- **Odd text and settings:** pieces that look like HTTP, TLS or commands, times with offsets or microseconds, odd numbers for `SLOTS`, `--grace 0s`, the largest `--slots`, and empty or oddly named files for the example client.
- **Other callers and folders:** a team that floods the server at the deadline, 400 strangers on a full server, two servers on one folder, and a folder behind a link. If just its pieces/ is a link to another place, the server won't start, and says why.
