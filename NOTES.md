# Notes

## Open questions
SPEC.md is a brief, so these were decided here. The owner may want other answers.

- **What are the hours and the allowance?** Day is 08:00 to 20:00 on every day of the week. A run of up to 30 minutes is short, and a group has 120 daytime minutes a day.
- **May a short run use an empty night?** No. Once a group has used its allowance, its short runs wait for the next day.
- **Is a confirmed finish a promise?** No, it's an expectation. Taking turns means that another group's later submission can go first, and new maintenance moves runs too.
- **May maintenance interrupt a run?** No. It's refused if it would overlap a run that has begun. The server isn't connected to the instrument, so it takes a run to have begun once its time comes.

## Rules that must always hold
1. My run never overlaps another run or maintenance, and that includes its tube change and tuning.
2. An experiment that needs a preliminary scan always comes after that scan, on the same tube.
3. No group gets more than its daytime allowance in a day, however it splits up its work.
4. Short runs happen by day, and long ones within one night.
5. Groups take turns: no group goes twice while mine is waiting with a run that could have gone.
6. A run that I confirmed is never lost or booked twice, and never moves once it has begun.
7. Confirming never books me a later finish than the one that I was offered.
