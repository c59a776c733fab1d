# Reviews

## 2027-01-07, at 3e89546
One minor bug was found, and it loses nothing. The gaps after it matter more.

### What was tried, with no fault found
- **Input,** through the built server: odd run numbers, labels and times, the order of COPY's errors, other groups' runs, lines at the limit, half-sent and pipelined commands, a stranger, a second LOGIN and a repeated CONFIRM.
- **Planning:** 150 random histories of 45 steps, in five zones and through changes of the clocks, agreed with a new minute-by-minute model written from NOTES.md. Also a 12-hour run on the short night in spring, and an abort in a run's last minute.
- **Load:** with 2,000 runs and 200 periods, a change took 6 ms among 20 groups and 36 ms among 2,000. A kill and a restart kept everything. 300 callers raced CANCEL and CONFIRM.
- **Storage:** a full disk, damaged, missing and linked files, and a second server on the same folder.

### Bug: after a restart in another time zone, an offer can't be confirmed until its start
- **Input.** With `TZ=Europe/Berlin`, at 09:00 on 2027-01-07, ames sends `TUBE a cdcl3`, `ADD carbon`, `SET 1 scans 11000`, `OFFER` and `CONFIRM`, and gets 20:00 to 06:30. Restart with `TZ=UTC` at 18:58 UTC. bose sends `TUBE b cdcl3`, `ADD proton` and `OFFER`, and is offered 19:02 to 19:08, while QUEUE shows run 1 waiting for 19:00 to 05:30. At 19:00, bose sends `CONFIRM`. Nobody else has sent a change.
- **Right answer.** The run is booked as offered, or else that time is never offered. NOTES.md says of an offer, "If nothing else changes, it can be confirmed until its start."
- **What it did.** `ERR changed`, and the next offer was for 08:00 on the next day.

### Gaps for the owner to decide
README.md or NOTES.md names the first four, and each was seen. The worst comes first.

1. **A clock that's behind is never refused.** ames booked the nights of January 7 and 8, and on the 9th run 2 was `done`. The clock was set back to 10:00 on the 8th, and bose confirmed a run of 10½ hours. With the clock right again, bose's run was `done` without having run, and run 2 was `waiting` again, for the night of the 9th, against rule 6. With the clock at 2000-01-01, a run was booked in 2000, and then shown as `done`.
2. **Any group can vouch for a wrong date,** and ALLOWANCE shows which date to send. With the clock a year ahead, DATE and two confirmations erased a waiting run and a maintenance period, and blocked the queue for a year.
3. **A clock that's less than a week ahead blocks the queue, and the facility can't undo it.** Two runs were confirmed, five minutes apart, with the clock six days ahead. With the clock right again, offers were for January 13. The runs showed as `waiting`, but CANCEL got `ERR begun`, ABORT got `ERR state`, and a CLOSE over them got `ERR running`.
4. **A change of time zone doesn't move waiting runs until the next change.** With the bug's input above, the run of 10½ hours began at 19:00, by day.
5. **A store file that's cut short after a kill opens without its later runs.** 3 of 10 confirmed runs were left, and the only warning was a line in the log. That's the store library's way of recovering. After a clean stop, such a file is refused.

## 2027-01-07, second review, at 6f1702a
This looked where the first didn't. It found one minor bug, and none in the booking rules. The code hasn't changed, so the first review's findings still stand.

### What was tried, through the built server, with no fault found
- **Upgrades:** stores from five earlier versions, stopped or killed, kept their runs, tubes, turns and maintenance, and every run copied exactly. An old version refused a store that it couldn't keep.
- **Drafts:** 50,000 random ADD, SET, DROP and WHEN commands, mostly with values at the catalog's limits, agreed with a model in their errors, lengths and offered lengths.
- **Time zones:** in 312 zones, day and 12-hour offers at each change of the clocks for nearly five years agreed with Python's times.
- **Sixty days of use,** with about 2,000 runs, 100 aborts and 90 restarts. Nothing overlapped, passed an allowance or was forgotten early, and each offer was confirmed as given, 5 minutes later or in its last minute.
- **Load:** 40 stops and kills among 12 busy callers lost no confirmed run. Floods of OFFER, QUEUE and DATE, and 100 callers that never read, held up another caller by at most 15 ms. A store of 4,000 runs opened in 0.2 s.

### Bug: a token with a space is accepted at startup, but can never sign in
- **Input.** Start with `TOKENS='ames:correct horse battery staple'`, and send `LOGIN correct horse battery staple`.
- **Right answer.** `OK group ames`, since README.md says that TOKENS gives each group its token. Or else the server refuses to start, as it does for a group's name that it can't use.
- **What it did.** It started with no warning about the token. LOGIN got `ERR usage`, with or without quotes, and the connection was closed.

### Gaps for the owner to decide
Each was seen, and all but the last follow from README.md or NOTES.md. The worst comes first.

1. **A run can begin days early, with seconds of notice.** bose's run was confirmed for the night of January 8. ames canceled the run before it at 19:59:55 on the 7th, and at 20:00 bose's CANCEL got `ERR begun`. Likewise, after a REOPEN, an offer for January 11 was confirmed to start in ten seconds, on the 7th. A tube that isn't in the changer yet loses its turn, and is shown as done.
2. **A fault that's found late can't be recorded.** Three runs filled the night until 04:51. At 08:00, ABORT got `ERR state`, and a CLOSE from the evening before got `ERR period`. So if the probe failed at 20:10, all three chemists are still told `done`.
3. **Correcting a period can let a tube in during the repair.** To shorten a closure, the facility sent REOPEN at 10:00:50, and a new CLOSE 15 seconds later. That got `ERR running`, since a waiting run had begun at 10:01. README.md doesn't say to send the CLOSE first.
4. **One group can hold back everyone's `night` runs, and padding gets around it.** bose's ten 12-hour runs moved ames's 6-minute `night` proton from January 7 to the 17th. A 31-minute run that ames confirmed after them got the 8th.
5. **A long run that doesn't fit holds up its whole group.** With maintenance from 07:00 to 07:15 each day until January 31, ames confirmed a run of 11½ hours. Its next run, of 65 minutes, got February 1, though 24 nights were empty.
6. **A backup that's restored under a running server isn't noticed at once.** Just after the files were overwritten with `cp`, two CONFIRMs got `OK`. After a restart, those runs were gone, or the store was refused as damaged. From two seconds after the overwrite, CONFIRM got `ERR down`. That check is the store library's, and README.md doesn't say to stop the server first.
