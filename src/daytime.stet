// The rules about days and nights, by the laboratory's clock. Only claims use these. They don't
// trust the shift that a booking carries, which is all that a Timetable can see.
import zone { Zone }
import ./groups { Group }
import ./shifts
import ./timetable { Booking, Timetable }

// A short run lies between 08:00 and 20:00 of the date on which it starts. A long one lies in the
// night before that day, or in the night after it.
pub spec fn is_in_its_hours(booking: Booking, lab: Zone) -> Bool {
  date = shifts.date_at(booking.start, lab)
  if booking.run.minutes <= timetable.longest_day_run {
    shifts.morning(date, lab) <= booking.start and booking.end() <= shifts.evening(date, lab)
  } else if booking.start < shifts.morning(date, lab) {
    booking.end() <= shifts.morning(date, lab)
  } else {
    shifts.evening(date, lab) <= booking.start
      and booking.end() <= shifts.morning(shifts.days_after(date, 1), lab)
  }
}

// The minutes that the booking takes, if it's one of the group's short runs and any of it is within
// these times.
pub spec fn short_minutes(booking: Booking, group: Group, from: Int, to: Int) -> Int {
  counts = booking.run.group == group
    and booking.run.minutes <= timetable.longest_day_run
    and booking.start < to
    and from < booking.end()
  if counts { booking.end() - booking.start } else { 0 }
}

// If this is a short run, it and the earlier ones of its group, from 08:00 to 20:00 of its date,
// are within the allowance.
pub spec fn is_within_allowance(booking: Booking, earlier: [Booking], lab: Zone) -> Bool {
  date = shifts.date_at(booking.start, lab)
  (from, to) = (shifts.morning(date, lab), shifts.evening(date, lab))
  used = earlier.sum(other => short_minutes(other, booking.run.group, from, to))
  booking.run.minutes > timetable.longest_day_run
    or used + booking.run.minutes <= timetable.daytime_allowance
}

// Whether the booking carries the laboratory's shift, and follows both of those rules.
pub spec fn fits_the_clock(booking: Booking, earlier: [Booking], lab: Zone) -> Bool {
  booking.shift == shifts.shift_at(booking.start, lab)
    and is_in_its_hours(booking, lab)
    and is_within_allowance(booking, earlier, lab)
}

// The same, of each booking after the first `count`.
pub spec fn follows_the_clock(bookings: [Booking], count: Size, lab: Zone) -> Bool {
  opaque
  every i in count..bookings.size { fits_the_clock(bookings[i], bookings[..i], lab) }
}

// A Timetable counts every run that those rules would, and perhaps more.
pub proof fn room_is_within_allowance(table: Timetable, booking: Booking) {
  require table.has_room_for(booking)

  spec day = booking.shift
  claim if day.period is :day {
    table.bookings.sum(other => short_minutes(other, booking.run.group, day.start, day.end))
        + booking.run.minutes
      <= timetable.daytime_allowance
  }
}
