# Notes

## Open questions
There are none.

## Rules that must always hold
1. My run never overlaps another run or maintenance, and that includes its tube change and tuning.
2. An experiment that needs a preliminary scan always comes after that scan, on the same tube.
3. No group gets more than its daytime allowance in a day, however it splits up its work and whatever it chooses with WHEN.
4. My short run goes only when I allowed it, and only once, within one day or one night. A long run goes within one night.
5. Groups take turns in each of the three lines: no group goes twice in a line while my group's next run in it is waiting and could have gone.
6. A run that I confirmed is never lost or booked twice. Once it has begun it never changes, except that the facility may abort it while it's running. That never moves its start or makes it longer.
7. Confirming never books me a later finish than the one that I was offered.
8. Only my group and the facility can see what's in my tube, or cancel my run.
9. Only the facility changes maintenance, and a period stays listed until it's over or the facility removes it.
10. A clock more than five minutes before the last change, or more than a week past it, alters nothing saved until somebody gives that date.
11. An aborted run is never shown as done.
12. A short run never starts at night when some group's next long run could have started in its place.
13. A copy begins with exactly the experiments, values and choice that the run was confirmed with.
14. Copying a run, or editing the copy, never changes the run or the queue.
15. A refused COPY leaves my draft and my offer as they were.
16. REOPEN never frees a closed minute that's less than three minutes away, and never closes an open one.
17. A restart never loses a confirmed run, or moves one that has begun.

## Other rules
The owner has settled these:
- Day is 08:00 to 20:00 on every day of the week. A run of up to 30 minutes is short, and a group has 120 daytime minutes a day. The experiments, limits and setup times are those in src/catalog.stet.
- WHEN sets a draft's choice to `day`, `night` or `either`, and withdraws any offer, even if the choice is the same. A draft from TUBE is `day`, and so is a run that was saved before there was a choice. A long run keeps and shows its choice, which has no effect.
- A run's `when` line is private, like the rest of the tube. But times are public, so others can often work the choice out, as when a short run is planned at night.
- Each group waits in three lines: day for its short `day` and `either` runs, long for its long runs, and spare for its short `night` and `either` runs. Each is in the order confirmed, and only its first run can go, even if a later one would fit sooner.
- An `either` run goes in whichever line takes it first, and leaves both. Until it begins, any change may move it between day and night. It counts once toward the limits on waiting runs.
- A spare run starts in any free minute of the night in which no group's next long run can. The instrument isn't held idle for a long run whose offer's three minutes haven't passed.
- The three kinds of line have separate turns, and a run counts as a turn only in the line where it went. Groups that have never had a turn there go first, in the order of their next runs in that line.
- A short run at night uses no allowance, even after a change of time zone.
- With 2,000 runs waiting, in any mix, a change takes well under a second.
- A confirmed finish is an expectation. Another group's later submission can go first, and new maintenance moves runs too.
- A run whose time has passed is done, even if the server was down.
- A repeated submission is a second run.
- There's no encryption.
- After a change of time zone, days whose hours overlap share one allowance. After a change of 12 hours or more they may not overlap, and a group can get a second allowance for the same date.
- ABORT stops a run at the end of the current minute, and closes the instrument from then, in one change. CLOSE is still refused if it would overlap a run that has begun.
- An aborted run leaves QUEUE at once, isn't queued again, and is kept as long as a finished one, with its experiments as confirmed. It stays a day or a night run, and counts as its group's turn in that line. A day run uses only the minutes up to its new finish from the allowance.
- ABORT is refused, as CLOSE is, when 200 maintenance periods are to come. The facility has to remove one first. One that REOPEN only cuts short still counts until it's over.
- DATE plans nothing, and counts as a change only for the limits on the clock. Elsewhere here, a change means one to the queue or the maintenance.
- COPY begins a draft from a run that's waiting, running, done or aborted, with TUBE's rules for the label and the solvent. It replaces any draft and withdraws any offer. An aborted run is copied in full. Setup and total are for the new solvent, so a short run's copy may be long.
- A copy is an ordinary draft, and canceling the original doesn't affect it. COPY saves nothing, so it works while OFFER gets `ERR clock`, and doesn't count as a change for the limits on the clock.
- I can copy only my own group's runs, since a copy shows what's in the tube (rule 8). The facility can see every tube, so it can copy any run, and the copy is then its own.
- COPY's errors come in the order `usage`, `label`, `solvent`, `missing` for a run that never existed or was canceled or forgotten, and `foreign` for another group's.

These were decided here:
- A tube's experiments are one run, and are never split between day and night. Its length is rounded up to a whole minute.
- Every run pays for its own setup: 2 minutes to change the tube, 1 to 3 to lock on the solvent, and 1.5 to tune each nucleus. Setup counts toward the 30 minutes, the 12 hours and the allowance.
- When the instrument is free, it goes to the group whose last turn was longest ago and whose next run fits. A group that's passed over keeps its place.
- Unused allowance doesn't carry over, and the facility has the same allowance as any group.
- An offer starts at least 3 minutes ahead. If nothing else changes, it can be confirmed until its start. Changing the draft withdraws it.
- WHEN with an unknown word gets `ERR usage` even without a draft, and leaves any offer standing.
- A run's number is plain digits. One that's too large for 64 bits gets `ERR usage` from COPY, as from STATUS.
- A preliminary scan can't be dropped while a later experiment depends on it.
- A draft is lost when its connection ends or signs in again. A connection is closed after 15 silent minutes, a line that takes longer than that or is over 1,024 bytes, `ERR down`, or any error before it has signed in.
- Commands and the catalog's names can be in either case. The same label may be submitted more than once.
- A canceled run is forgotten at once. A finished one is kept for at least a week. Numbers are never used again, unless a backup is restored or the data is cut short.
- Maintenance can't start before the current minute, and has to end within five years of 366 days. Periods may overlap each other.
- A time that the clocks skip or show twice needs an offset, as in `2027-10-31T02:30+01:00`.
- The limits are 32 experiments on a tube, 100 waiting runs for a group, 2,000 in all, and 200 maintenance periods to come.
- Once a change has been made after a run began, setting the clock back doesn't move that run, and nothing is booked before its end.
- The five minutes and the week are counted from the change that was saved last, even if the clock was set back before it. So once a wrong date has been vouched for, putting the clock right may need another DATE.
- A CONFIRM that gets `ERR clock` uses up its offer and keeps the draft, so DATE is followed by a new OFFER.
- ABORT takes a run to be running just when STATUS does. An aborted run stays aborted if the clock is set back.
- After a change of time zone, a run that was booked by day counts toward the allowance of each new day whose hours overlap those of the day that it was booked in.
