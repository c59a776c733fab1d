# Notes

## Open questions
The tickets leave these open, so they were decided here. The owner may want other answers.

- **Does DATE plan the queue again?** No. It counts as a change only for the week's limit, so a wrong date that's given by mistake loses nothing unless another change follows it. Elsewhere here, a change means one to the queue or the maintenance.
- **Can a run be aborted when 200 maintenance periods are to come?** No, since ABORT's period is refused as CLOSE's is. The facility has to remove one first.

## Rules that must always hold
1. My run never overlaps another run or maintenance, and that includes its tube change and tuning.
2. An experiment that needs a preliminary scan always comes after that scan, on the same tube.
3. No group gets more than its daytime allowance in a day, however it splits up its work.
4. Short runs happen by day, and long ones within one night.
5. Groups take turns: no group goes twice while my group's next run is waiting and could have gone.
6. A run that I confirmed is never lost or booked twice. Once it has begun it never changes, except that the facility may abort it while it's running. That never moves its start or makes it longer.
7. Confirming never books me a later finish than the one that I was offered.
8. Only my group and the facility can see what's in my tube, or cancel my run.
9. Only the facility changes maintenance, and a period stays listed until it's over or the facility removes it.
10. A clock more than a week past the last change alters nothing saved until somebody gives that date.
11. An aborted run is never shown as done.

## Other rules
The owner has settled these:
- Day is 08:00 to 20:00 on every day of the week. A run of up to 30 minutes is short, and a group has 120 daytime minutes a day. The experiments, limits and setup times are those in src/catalog.stet.
- Short runs stay out of the night for now, even an empty one.
- A confirmed finish is an expectation. Another group's later submission can go first, and new maintenance moves runs too.
- A run whose time has passed is done, even if the server was down.
- A repeated submission is a second run.
- There's no encryption.
- After a change of time zone, days whose hours overlap share one allowance. After a change of 12 hours or more they may not overlap, and a group can get a second allowance for the same date.
- ABORT stops a run at the end of the current minute, and closes the instrument from then, in one change. CLOSE is still refused if it would overlap a run that has begun.
- An aborted run leaves QUEUE at once, isn't queued again, and is kept as long as a finished one, with its experiments as confirmed. It stays a day or a night run, and counts as its group's turn. A day run uses only the minutes up to its new finish from the allowance.

These were decided here:
- A tube's experiments are one run, and are never split between day and night. Its length is rounded up to a whole minute.
- Every run pays for its own setup: 2 minutes to change the tube, 1 to 3 to lock on the solvent, and 1.5 to tune each nucleus. Setup counts toward the 30 minutes, the 12 hours and the allowance.
- When the instrument is free, it goes to the group whose last turn was longest ago and whose next run fits. Groups that have never had a turn go first, oldest run first. A group that's passed over keeps its place.
- Day and night have separate turns. In each, a group's runs go in the order that they were confirmed, even if a later one would fit sooner.
- Unused allowance doesn't carry over, and the facility has the same allowance as any group.
- An offer starts at least 3 minutes ahead. If nothing else changes, it can be confirmed until its start. Changing the draft withdraws it.
- A preliminary scan can't be dropped while a later experiment depends on it.
- A draft is lost when its connection ends or signs in again. A connection is closed after 15 silent minutes, a line that takes longer than that or is over 1,024 bytes, `ERR down`, or any error before it has signed in.
- Commands and the catalog's names can be in either case. The same label may be submitted more than once.
- A canceled run is forgotten at once. A finished one is kept for at least a week. Numbers are never used again.
- Maintenance can't start before the current minute, and has to end within five years of 366 days. Periods may overlap each other. REOPEN also ends one that's under way.
- A time that the clocks skip or show twice needs an offset, as in `2027-10-31T02:30+01:00`.
- The limits are 32 experiments on a tube, 100 waiting runs for a group, 2,000 in all, and 200 maintenance periods to come.
- Once a change has been made after a run began, setting the clock back doesn't move that run, and nothing is booked before its end.
- The week is counted from the change that was saved last, even if the clock was set back before it. A clock that's behind is never refused.
- A CONFIRM that gets `ERR clock` uses up its offer and keeps the draft, so DATE is followed by a new OFFER.
- ABORT takes a run to be running just when STATUS does. An aborted run stays aborted if the clock is set back.
- After a restart with another time zone, waiting runs keep their times until the next change, even if that puts a short one at night or a long one by day. A short run counts toward the allowance of each new day whose hours overlap those of the day that it was booked in.
