# Notes

## Rules that must always hold
1. My run never overlaps another run or maintenance, and that includes its tube change and tuning.
2. An experiment that needs a preliminary scan always comes after that scan, on the same tube.
3. No group gets more than its daytime allowance in a day, however it splits up its work and whatever it chooses with WHEN.
4. My short run goes only when I allowed it, within one day or one night. A long run goes within one night.
5. Groups take turns in each of the three lines: no group goes twice in a line while my group's next run in it is waiting and could have gone. A short run never starts at night when some group's next long run could have started in its place.
6. A run that I confirmed is never lost or booked twice, and once it has begun it never changes, even across a restart. The exception is that the facility may abort it while it's running. That never moves its start or makes it longer, and it's then never shown as done.
7. Confirming never books me a later finish than the one that I was offered.
8. Only my group and the facility can see what's in my tube, or copy or cancel my run.
9. Only the facility changes maintenance, and a period stays listed until it's over or the facility removes it. REOPEN never frees a closed minute that's less than three minutes away, and never closes an open one.
10. A clock more than five minutes before the last change, or more than a week past it, alters nothing saved until somebody gives that date.
11. A copy begins with exactly the experiments, values and choice that the run was confirmed with. Making or editing it never changes the run or the queue, and a refused COPY leaves my draft and my offer as they were.

## Other rules
These are the ones that neither SPEC.md nor README.md gives.

### Connections
- LOGIN takes the rest of its line as the token, without the blanks around it. Spaces within it have to match exactly.
- A connection is closed after 15 silent minutes, a line that takes longer than that or is over 1,024 bytes, `ERR down`, a wrong token, or any error before it has signed in.
- Commands and the catalog's names can be in either case. A run's number is plain digits, and one that's too large for 64 bits gets `ERR usage`.

### Drafts
- A draft is lost when its connection ends or signs in again.
- The experiments, their limits and the setup times are those in src/catalog.stet. A tube can have 32 experiments, and a preliminary scan can't be dropped while a later experiment depends on it.
- A tube's experiments are one run, whose length is rounded up to a whole minute. Every run pays for its own setup, which counts toward the 30 minutes, the 12 hours and the allowance.
- WHEN withdraws an offer even if the choice is the same. With an unknown word it gets `ERR usage`, even without a draft, and leaves any offer standing.
- A choice other than `day` is shown with the tube's experiments, even for a long run. Other groups can often work it out from the run's times, which are public. A run that was saved before there was a choice is `day`.
- COPY takes a run that's waiting, running, done or aborted, in full, and works while the clock is out of range. The copy is an ordinary draft of the caller's, which canceling the original doesn't affect. Its setup is for the new solvent, so a short run's copy may be long.
- COPY has TUBE's rules for the label and the solvent. Its errors come in the order `usage`, `label`, `solvent`, `missing` for a run that never existed or was canceled or forgotten, and `foreign` for another group's.

### Offers
- Unless it was mistyped, a refused OFFER or CONFIRM withdraws any offer and keeps the draft. So DATE is followed by a new OFFER.
- A repeated submission is a second run, even with the same label.
- A group can have 100 runs waiting, and there can be 2,000 in all. An `either` run counts once.

### Turns and the allowance
- When the instrument is free, it goes to the group whose last turn was longest ago and whose next run fits. A group that's passed over keeps its place. Groups that have never had a turn in a line go first, in the order of their next runs there.
- A run counts as a turn only in the line where it went.
- The instrument isn't held idle for a long run whose offer's three minutes haven't passed, so a spare run may start then.
- Every day of the week has the same hours. Unused allowance doesn't carry over, and the facility has the same allowance as any group.
- After a change of time zone, a run that was booked by day counts toward the allowance of each new day whose hours overlap those of the day that it was booked in. One that went at night counts toward none.

### Past runs
- A run whose time has passed is done, even if the server was down.
- A canceled run is forgotten at once. A finished or aborted one is kept for at least a week. Numbers are never used again, unless a backup is restored or the data is cut short.

### Maintenance and aborting
- Maintenance can't start before the current minute, and has to end within five years of 366 days. A time that the clocks skip or show twice needs an offset, as in `2027-10-31T02:30+01:00`.
- CLOSE and ABORT are refused when 200 periods are to come. One that REOPEN only cuts short still counts until it's over.
- REOPEN removes a period that starts in the fourth minute after the current one, or later. Any other is cut to end then, unless it ends sooner, and keeps its number, start and reason.
- ABORT takes a run to be running just when STATUS does.
- An aborted run stays a day or a night run, and counts as its group's turn in that line. A day run uses only the minutes up to its new finish from the allowance.

### The clock
- The five minutes and the week (10,080 minutes) are counted in whole minutes from the change that was saved last, even if the clock was set back before it. So once a wrong date has been vouched for, putting the clock right may need another DATE.
- A store that has no change recorded, such as a new one, believes any clock.
- DATE can be sent at any time, and takes only today's date in the laboratory. It plans nothing, but counts as a saved change. A restart only counts as one if it plans the waiting runs again.
- Once the queue or maintenance has been changed after a run began, setting the clock back doesn't move that run, and nothing is booked before its end. An aborted run stays aborted.
