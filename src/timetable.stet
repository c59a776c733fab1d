// Who has the instrument when. Other modules can propose a booking, but can't make one that breaks
// the claims below.
import bytes { Bytes }
import ./groups { Group }
import ./shifts { Choice, Minute, ShiftKind, Shift }

// A saved timetable is tested against these as it's read, so lowering one needs a migration.
pub const longest_day_run = 30
pub const longest_run = 12 * 60
pub const daytime_allowance = 120

pub type RunId = distinct Int  // These count from 1.
pub type RunLength = Int where 1 <= it <= longest_run

// `minutes` includes the setup. The run can't start before `ready`.
//
// This `choice` decides when the run goes. It's a copy of its Sample's, since the planner and the
// claims below never see a sample, which is private.
pub data Run { id: RunId, group: Group, minutes: RunLength, ready: Minute, choice: Choice = :day }

pub fn Run.is_short(self) -> Bool { @minutes <= longest_day_run }

// A long run goes at night, whatever its choice.
pub fn Run.may_go_in(self, kind: ShiftKind) -> Bool {
  match kind {
    :day => @is_short() and @choice is :day | :either
    :night => not @is_short() or @choice is :night | :either
  }
}

// An aborted run keeps its confirmed length, which is what makes it short or long.
pub data Booking { run: Run, start: Minute, shift: Shift, aborted_after: RunLength? = none }
  where (aborted_after else run.minutes) <= run.minutes

// How long it holds the instrument.
pub fn Booking.minutes(self) -> RunLength { @aborted_after else @run.minutes }

pub fn Booking.end(self) -> Int { @start + @minutes() }

pub spec fn Booking.is_running(self, now: Minute) -> Bool {
  @aborted_after is none and @start <= now < @start + @run.minutes
}

pub type Progress = waiting | running | done | aborted

pub fn Booking.progress(self, now: Minute) -> Progress {
  // **An aborted run is never done,** whatever the clock says.
  claim (result is :aborted) == (@aborted_after is not none)

  if @aborted_after is not none {
    :aborted
  } else if now < @start {
    :waiting
  } else if now < @end() {
    :running
  } else {
    :done
  }
}

pub type MaintenanceId = distinct Int  // These count from 1.
pub type Reason = Text where 1 <= it.size <= 80 and it.bytes.all(c => c is ' '..='~')

// One period of maintenance, during which the instrument is closed.
pub data Maintenance { id: MaintenanceId, start: Minute, end: Minute, reason: Reason }
  where start < end

// The bookings are in order of time.
pub type Timetable {
  pub readonly bookings: List<Booking> = [],
  pub readonly maintenance: List<Maintenance> = [],
}
  // **No two runs overlap.**
  // allow(slow-guard): a timetable has a few thousand bookings at most.
  claim every j in 0..@bookings.size {
    every i in 0..j { @bookings[i].end() <= @bookings[j].start }
  }

  // **No run overlaps maintenance.**
  // allow(slow-guard): as above.
  claim every booking in @bookings {
    every period in @maintenance { booking.end() <= period.start or period.end <= booking.start }
  }

  // **A run is within one day or night.** A long one is at night, and a short one when it's
  // allowed.
  claim every booking in @bookings {
    booking.shift.start <= booking.start
      and booking.end() <= booking.shift.end
      and if booking.shift.kind is :day {
        booking.run.minutes <= longest_day_run and booking.run.choice is not :night
      } else {
        booking.run.minutes > longest_day_run or booking.run.choice is not :day
      }
  }

  // **No group goes past its allowance,** however many runs it splits its work into. See
  // `daytime_share` for why this doesn't count by `charge`.
  // allow(slow-guard): as above.
  claim every booking in @bookings {
    @bookings.sum(other => daytime_share(other, booking.run.group, booking.shift))
      <= daytime_allowance
  }

pub Timetable is Bytes

pub fn Timetable.new() -> Timetable { Timetable {} }

// The booking's minutes, if it's the group's and was made for this very day shift. Only
// Timetable's claim counts this way. It gives less than `charge` only after a change of time zone.
//
// With `charge`, that claim would be false. A booking is only checked against its own day, so a day
// that overlaps both an earlier and a later one can end up charged with more than the allowance.
// The claim is also tested on loading, and data from before overlapping days shared an allowance
// may have a whole one in each.
fn daytime_share(booking: Booking, group: Group, shift: Shift) -> Int {
  counts = shift.kind is :day and booking.shift == shift and booking.run.group == group
  if counts { booking.minutes() } else { 0 }
}

// How much of a group's allowance for this day the booking takes. This decides whether a run fits,
// and what ALLOWANCE shows. A booking that was made in another time zone has other hours for the
// same day, so any day shift that overlaps this one counts.
fn charge(booking: Booking, group: Group, day: Shift) -> Int {
  counts = booking.shift.kind is :day
    and booking.shift.start < day.end
    and day.start < booking.shift.end
    and booking.run.group == group
  if counts { booking.minutes() } else { 0 }
}

pub fn Timetable.daytime_used(self, group: Group, day: Shift) -> Int {
  @bookings.sum(booking => charge(booking, group, day))
}

// ## Bookings

pub spec fn Timetable.times_booked(self, run: Run) -> Int {
  @bookings.count(booking => booking.run == run)
}

pub spec fn Timetable.is_booked(self, run: Run) -> Bool { @times_booked(run) > 0 }

// Whether no run is booked twice, and no two runs have the same number.
pub spec fn Timetable.has_distinct_runs(self) -> Bool {
  every run: Run {
    @times_booked(run) <= 1 and every other: Run {
      if @is_booked(run) and @is_booked(other) and run.id == other.id { run == other }
    }
  }
}

// Whether the booking can follow all the others. The quick tests come first.
pub fn Timetable.has_room_for(self, booking: Booking) -> Bool {
  Booking { run, start, shift, aborted_after } = booking
  aborted_after is none
    and run.may_go_in(shift.kind)
    and max(shift.start, run.ready) <= start
    and booking.end() <= shift.end
    and (@bookings.last()?.end() else start) <= start
    and not @maintenance.any(period => overlaps(booking, period))
    and (shift.kind is :night or @daytime_used(run.group, shift) + run.minutes <= daytime_allowance)
}

pub fn Timetable.add(edit self, booking: Booking) {
  proved require @has_room_for(booking)
  claim @bookings == old @bookings + [booking] and @maintenance == old @maintenance

  proof sum_le(
    @bookings,
    other => daytime_share(other, booking.run.group, booking.shift),
    other => charge(other, booking.run.group, booking.shift),
  )
  @bookings.push(booking)
}

// Ends a run with the current minute.
pub fn Timetable.abort(edit self, index: Size, now: Minute) {
  proved require index < @bookings.size and @bookings[index].progress(now) is :running

  @bookings[index].aborted_after = now + 1 - @bookings[index].start
}

// Removes every booking but the first `count`, and returns their runs.
pub fn Timetable.release_after(edit self, count: Size) -> List<Run> {
  claim result == (old @bookings)[count..].map(booking => booking.run)
  claim every run: Run {
    @times_booked(run) + result.count_of(run) == (old self).times_booked(run)
  }

  @bookings.split_off(count).map(booking => booking.run)
}

// ## Maintenance

pub spec fn Timetable.has_maintenance_at(self, minute: Int) -> Bool {
  any period in @maintenance { period.start <= minute < period.end }
}

fn overlaps(booking: Booking, period: Maintenance) -> Bool {
  booking.start < period.end and period.start < booking.end()
}

// Returns false if a booking is in the way.
pub fn Timetable.add_maintenance(edit self, period: Maintenance) -> Bool {
  if @bookings.any(booking => overlaps(booking, period)) { return false }
  @maintenance.push(period)
  true
}

// Whether the period with this number has lost its minutes from the cutoff on, and nothing else has
// changed.
pub spec fn only_cuts_period(
  before: Timetable,
  after: Timetable,
  id: MaintenanceId,
  cutoff: Int,
) -> Bool {
  kept = before.maintenance.filter(period => period.id != id or period.start < cutoff)
  after.maintenance.size == kept.size and every i, period in after.maintenance {
    period.id == kept[i].id
      and period.start == kept[i].start
      and period.reason == kept[i].reason
      and period.end == if period.id == id { min(kept[i].end, cutoff) } else { kept[i].end }
  }
}

// Ends the period by the cutoff, or removes it if that leaves nothing of it.
pub fn Timetable.cut_maintenance(edit self, id: MaintenanceId, cutoff: Minute) {
  claim only_cuts_period(old self, self, id, cutoff)

  kept = @maintenance.filter(period => period.id != id or period.start < cutoff)
  @maintenance = kept.map(period => {
    if period.id == id { Maintenance { ..period, end: min(period.end, cutoff) } } else { period }
  })
}

// The periods that aren't over, in order of their starts.
pub fn Timetable.coming_maintenance(self, now: Minute) -> List<Maintenance> {
  @maintenance.filter(period => now < period.end).sorted_by(period => period.start)
}

// ## The past

// Removes the oldest bookings, and the maintenance, that were over by the cutoff. Returns those
// bookings.
pub fn Timetable.forget_before(edit self, cutoff: Int) -> List<Booking> {
  claim result + @bookings == old @bookings

  // Nothing is forgotten from a shift that's still open, since that would hand back allowance.
  claim every booking in result { booking.shift.end <= cutoff }
  claim @maintenance == (old @maintenance).filter(period => period.end > cutoff)

  count = @bookings.find_where(booking => booking.shift.end > cutoff) else @bookings.size
  forgotten = copy @bookings[..count]
  @bookings.remove_range(0, count)
  @maintenance.retain(period => period.end > cutoff)
  forgotten
}
