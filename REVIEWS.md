# Reviews

## 2027-01-07, at 3e89546
One minor bug was found, and it loses nothing. The gaps after it matter more.

### What was tried, with no fault found
- **Input,** through the built server: odd run numbers, labels and times, the order of COPY's errors, other groups' runs, lines at the limit, half-sent and pipelined commands, a stranger, a second LOGIN and a repeated CONFIRM.
- **Planning:** 150 random histories of 45 steps, in five zones and through changes of the clocks, agreed with a new minute-by-minute model written from NOTES.md. Also a 12-hour run on the short night in spring, and an abort in a run's last minute.
- **Load:** with 2,000 runs and 200 periods, a change took 6 ms among 20 groups and 36 ms among 2,000. A kill and a restart kept everything. 300 callers raced CANCEL and CONFIRM.
- **Storage:** a full disk, damaged, missing and linked files, and a second server on the same folder.

### Bug: after a restart in another time zone, an offer can't be confirmed until its start
- **Input.** With `TZ=Europe/Berlin`, at 09:00 on 2027-01-07, ames sends `TUBE a cdcl3`, `ADD carbon`, `SET 1 scans 11000`, `OFFER` and `CONFIRM`, and gets 20:00 to 06:30. Restart with `TZ=UTC` at 18:58 UTC. bose sends `TUBE b cdcl3`, `ADD proton` and `OFFER`, and is offered 19:02 to 19:08, while QUEUE shows run 1 waiting for 19:00 to 05:30. At 19:00, bose sends `CONFIRM`. Nobody else has sent a change.
- **Right answer.** The run is booked as offered, or else that time is never offered. NOTES.md says of an offer, "If nothing else changes, it can be confirmed until its start."
- **What it did.** `ERR changed`, and the next offer was for 08:00 on the next day.

### Gaps for the owner to decide
README.md or NOTES.md names the first four, and each was seen. The worst comes first.

1. **A clock that's behind is never refused.** ames booked the nights of January 7 and 8, and on the 9th run 2 was `done`. The clock was set back to 10:00 on the 8th, and bose confirmed a run of 10½ hours. With the clock right again, bose's run was `done` without having run, and run 2 was `waiting` again, for the night of the 9th, against rule 6. With the clock at 2000-01-01, a run was booked in 2000, and then shown as `done`.
2. **Any group can vouch for a wrong date,** and ALLOWANCE shows which date to send. With the clock a year ahead, DATE and two confirmations erased a waiting run and a maintenance period, and blocked the queue for a year.
3. **A clock that's less than a week ahead blocks the queue, and the facility can't undo it.** Two runs were confirmed, five minutes apart, with the clock six days ahead. With the clock right again, offers were for January 13. The runs showed as `waiting`, but CANCEL got `ERR begun`, ABORT got `ERR state`, and a CLOSE over them got `ERR running`.
4. **A change of time zone doesn't move waiting runs until the next change.** With the bug's input above, the run of 10½ hours began at 19:00, by day.
5. **A store file that's cut short after a kill opens without its later runs.** 3 of 10 confirmed runs were left, and the only warning was a line in the log. That's the store library's way of recovering. After a clean stop, such a file is refused.
