// Divides time into days and nights, by the laboratory's clock.
import bytes { Bytes }
import time
import zone { Zone }

const morning_hour = 8
const evening_hour = 20

// Runs are booked in whole minutes, counted from the start of 1970 in UTC.
// The range is that of a Moment.
pub type Minute = Int where -10_000_000_000 <= it <= 10_000_000_000

pub fn minute_of(moment: Moment) -> Minute { moment.seconds().floor_div(60) }

pub fn moment_of(minute: Minute) -> Moment { Moment.from_seconds(60 * minute) }

pub type ShiftKind = day | night

// When a chemist lets a short run go.
pub type Choice = day | night | either

// One day or one night. Like every span of time here, it includes its start and not its end.
pub data Shift { kind: ShiftKind, start: Minute, end: Minute }

// Saved bookings have the field's earlier name. Everywhere else, a period is one of maintenance.
pub Shift is Bytes { kind as "period" }

// A night is an hour longer or shorter when the clocks change.
pub fn shift_at(minute: Minute, lab: Zone) -> Shift {
  today = date_at(minute, lab)
  (opens, closes) = (morning(today, lab), evening(today, lab))
  if minute < opens {
    Shift { kind: :night, start: evening(days_after(today, -1), lab), end: opens }
  } else if minute < closes {
    Shift { kind: :day, start: opens, end: closes }
  } else {
    Shift { kind: :night, start: closes, end: morning(days_after(today, 1), lab) }
  }
}

pub fn date_at(minute: Minute, lab: Zone) -> time.Date { lab.to_local(moment_of(minute)).date }

pub fn morning(date: time.Date, lab: Zone) -> Minute { at_hour(date, morning_hour, lab) }

pub fn evening(date: time.Date, lab: Zone) -> Minute { at_hour(date, evening_hour, lab) }

pub fn days_after(date: time.Date, days: Int) -> time.Date {
  date.plus_days(days) else panic("the clock is within the years 1 to 9998")
}

fn at_hour(date: time.Date, hour: time.Hour, lab: Zone) -> Minute {
  wall = zone.LocalTime { date, time: time.TimeOfDay { hour, minute: 0, second: 0, ms: 0 } }
  match lab.to_moment(wall) {
    :unique(moment) | :ambiguous(moment, _) | :skipped(_, moment) => minute_of(moment)
  }
}
