// What it means for groups to take turns. Only claims use this, and it calls none of the planner's
// code.
part proofs/turns

import ./lines { Line, LineKind }
import ./timetable { Booking, Maintenance, Run }

pub spec fn is_short(run: Run) -> Bool { run.minutes <= timetable.longest_day_run }

pub spec fn waits_in(run: Run, line: Line) -> Bool {
  run.group == line.0 and match line.1 {
    :day => is_short(run) and run.choice is not :night
    :long => not is_short(run)
    :spare => is_short(run) and run.choice is not :day
  }
}

// A run counts as a turn only in the line where it went.
pub spec fn went_in(booking: Booking) -> Line {
  if booking.shift.kind is :day { return (booking.run.group, :day) }
  (booking.run.group, if is_short(booking.run) { :spare } else { :long })
}

// The position of the line's last booking, or -1 if there's none.
pub spec fn last_turn(bookings: [Booking], line: Line) -> Int {
  bookings.find_last_where(booking => went_in(booking) == line) else -1
}

// Whether the run is the oldest in its group's line of this kind.
pub spec fn is_next(run: Run, kind: LineKind, waiting: [Run]) -> Bool {
  waits_in(run, (run.group, kind)) and every other in waiting {
    if waits_in(other, (run.group, kind)) and other != run { run.id < other.id }
  }
}

// Whether the run could have started in place of `taken`, which came after the `earlier` bookings.
pub spec fn could_go(
  run: Run,
  taken: Booking,
  earlier: [Booking],
  maintenance: [Maintenance],
) -> Bool {
  end = taken.start + run.minutes
  used = earlier.sum(booking => same_day_minutes(booking, run, taken))
  run.ready <= taken.start
    and end <= taken.shift.end
    and (every period in maintenance { end <= period.start or period.end <= taken.start })
    and (taken.shift.kind is :night or used + run.minutes <= timetable.daytime_allowance)
}

spec fn same_day_minutes(booking: Booking, run: Run, taken: Booking) -> Int {
  is_same_day = booking.shift.start < taken.shift.end and taken.shift.start < booking.shift.end
  if is_same_day and went_in(booking) == (run.group, :day) {
    booking.end() - booking.start
  } else {
    0
  }
}

// Whether the waiting run should have gone in place of `taken`.
pub spec fn is_skipped(
  run: Run,
  taken: Booking,
  earlier: [Booking],
  waiting: [Run],
  maintenance: [Maintenance],
) -> Bool {
  line = went_in(taken)

  // **No group goes twice** in one kind of line while another's next run there could have gone.
  goes_twice = last_turn(earlier, (run.group, line.1)) < last_turn(earlier, line)
  loses_turn = goes_twice and is_next(run, line.1, waiting)

  // **A short run never starts at night in the place of a group's next long run.**
  is_displaced = taken.shift.kind is :night and is_short(taken.run) and is_next(run, :long, waiting)
  could_go(run, taken, earlier, maintenance) and (loses_turn or is_displaced)
}

// Whether `taken` skips none of the waiting runs, and passes none in its own line.
pub spec fn is_due(
  taken: Booking,
  earlier: [Booking],
  waiting: [Run],
  maintenance: [Maintenance],
) -> Bool {
  every run in waiting {
    not is_skipped(run, taken, earlier, waiting, maintenance)
      and if waits_in(run, went_in(taken)) { taken.run.id <= run.id }
  }
}

// **Taking turns.** After the first `count` bookings, which were already fixed, each was due.
pub spec fn takes_turns(bookings: [Booking], count: Size, maintenance: [Maintenance]) -> Bool {
  opaque
  every i in count..bookings.size {
    is_due(bookings[i], bookings[..i], bookings[i..].map(booking => booking.run), maintenance)
  }
}
