// The rules about days and nights, by the laboratory's clock. Only claims use these. They don't
// trust the shift that a new booking carries, which is all that a Timetable can see.
import zone { Zone }
import ./groups { Group }
import ./shifts
import ./timetable { Booking, Timetable }

spec fn starts_by_day(booking: Booking, lab: Zone) -> Bool {
  date = shifts.date_at(booking.start, lab)
  shifts.morning(date, lab) <= booking.start < shifts.evening(date, lab)
}

// **A run goes only when it's allowed to.** One that starts between 08:00 and 20:00 is short, isn't
// `night`, and ends by 20:00. Any other is long or isn't `day`, and ends by the next 08:00.
pub spec fn is_in_its_hours(booking: Booking, lab: Zone) -> Bool {
  date = shifts.date_at(booking.start, lab)
  is_short = booking.run.minutes <= timetable.longest_day_run
  if starts_by_day(booking, lab) {
    is_short and booking.run.choice is not :night and booking.end() <= shifts.evening(date, lab)
  } else if is_short and booking.run.choice is :day {
    false
  } else if booking.start < shifts.morning(date, lab) {
    booking.end() <= shifts.morning(date, lab)
  } else {
    booking.end() <= shifts.morning(shifts.days_after(date, 1), lab)
  }
}

// The minutes that the booking takes, if it's one of the group's day runs and any of it is within
// these times. A run that was booked at night stays a night run if the time zone changes.
pub spec fn day_minutes(booking: Booking, group: Group, from: Int, to: Int) -> Int {
  counts = booking.run.group == group
    and booking.shift.kind is :day
    and booking.start < to
    and from < booking.end()
  if counts { booking.end() - booking.start } else { 0 }
}

// If this run starts by day, it and its group's earlier day runs, from 08:00 to 20:00 of its date,
// are within the allowance.
pub spec fn is_within_allowance(booking: Booking, earlier: [Booking], lab: Zone) -> Bool {
  date = shifts.date_at(booking.start, lab)
  (from, to) = (shifts.morning(date, lab), shifts.evening(date, lab))
  used = earlier.sum(other => day_minutes(other, booking.run.group, from, to))
  not starts_by_day(booking, lab) or used + booking.run.minutes <= timetable.daytime_allowance
}

// Whether the booking carries the laboratory's shift, and follows both of those rules.
pub spec fn fits_the_clock(booking: Booking, earlier: [Booking], lab: Zone) -> Bool {
  booking.shift == shifts.shift_at(booking.start, lab)
    and is_in_its_hours(booking, lab)
    and is_within_allowance(booking, earlier, lab)
}

// The same, of each booking after the first `count`.
pub spec fn follows_the_clock(bookings: [Booking], count: Size, lab: Zone) -> Bool {
  opaque
  every i in count..bookings.size { fits_the_clock(bookings[i], bookings[..i], lab) }
}

// A Timetable counts every run that those rules would, and perhaps more.
pub proof fn room_is_within_allowance(table: Timetable, booking: Booking) {
  require table.has_room_for(booking)

  spec day = booking.shift
  claim if day.kind is :day {
    table.bookings.sum(other => day_minutes(other, booking.run.group, day.start, day.end))
        + booking.run.minutes
      <= timetable.daytime_allowance
  }
}
