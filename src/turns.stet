// What it means for groups to take turns. Only claims use this, and it calls none of the planner's
// code.
part proofs/turns

import ./timetable { Booking, Maintenance, Run }

pub spec fn is_short(run: Run) -> Bool { run.minutes <= timetable.longest_day_run }

// A group waits in one line for the day, and in another for the night.
pub spec fn same_line(a: Run, b: Run) -> Bool { a.group == b.group and is_short(a) == is_short(b) }

// The position of the last booking from this run's line, or -1 if there's none.
pub spec fn last_turn(bookings: [Booking], run: Run) -> Int {
  bookings.find_last_where(booking => same_line(booking.run, run)) else -1
}

// Whether the run could have started in place of `taken`, which came after the `earlier` bookings.
pub spec fn could_go(run: Run, taken: Booking, earlier: [Booking], closed: [Maintenance]) -> Bool {
  end = taken.start + run.minutes
  used = earlier.sum(booking => same_day_minutes(booking, run, taken))
  is_short(run) == is_short(taken.run)
    and run.ready <= taken.start
    and end <= taken.shift.end
    and (every period in closed { end <= period.start or period.end <= taken.start })
    and (not is_short(run) or used + run.minutes <= timetable.daytime_allowance)
}

spec fn same_day_minutes(booking: Booking, run: Run, taken: Booking) -> Int {
  is_same_day = booking.shift.start < taken.shift.end and taken.shift.start < booking.shift.end
  if is_same_day and same_line(booking.run, run) { booking.end() - booking.start } else { 0 }
}

// Whether another group has gone twice since this run's line last did, and the run could have gone
// the second time. The first `count` bookings were already fixed, so that isn't one of them.
pub spec fn was_skipped(run: Run, bookings: [Booking], count: Size, closed: [Maintenance]) -> Bool {
  opaque
  any second in count..bookings.size {
    could_go(run, bookings[second], bookings[..second], closed) and any first in 0..second {
      last_turn(bookings, run) < first and same_line(bookings[first].run, bookings[second].run)
    }
  }
}

// **Taking turns.** After the first `count` bookings, no run was skipped, and each line's runs go
// in the order of their numbers.
pub spec fn takes_turns(bookings: [Booking], count: Size, closed: [Maintenance]) -> Bool {
  opaque
  every i in count..bookings.size { is_due(bookings[i].run, bookings[..i], count, closed) }
}

// Whether the rule would still hold if this run went next.
pub spec fn is_due(run: Run, bookings: [Booking], count: Size, closed: [Maintenance]) -> Bool {
  not was_skipped(run, bookings, count, closed) and every i in count..bookings.size {
    if same_line(bookings[i].run, run) { bookings[i].run.id <= run.id }
  }
}
