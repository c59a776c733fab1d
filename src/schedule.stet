// The timetable as time passes. A run that has begun is fixed unless it's aborted, and every change
// plans the waiting runs again.
//
// A method that fails may have made part of its change, so discard the Schedule.
import bytes { Bytes }
import zone { Zone }
import ./daytime
import ./lines { LastTurns }
import ./planner
import ./refusal { Refusal }
import ./shifts { Minute }
import ./timetable { Booking, Maintenance, MaintenanceId, Run, RunId, Timetable }
import ./turns

// These bound the time that planning takes.
const max_waiting = 2_000
const max_waiting_per_group = 100
const max_coming_maintenance = 200

const minutes_remembered = 7 * 24 * 60

// After reopening, the facility has at least this long to close the instrument again.
const minutes_to_correct = 3

// The first `begun` bookings had begun by the latest change. That's saved so that setting the clock
// back can't make them run again.
pub type Schedule {
  pub readonly timetable: Timetable = Timetable.new(),
  begun: Size = 0,
  last_turns: LastTurns = Map(),
}
  claim @begun <= @timetable.bookings.size

  // **An aborted run is never planned again.**
  claim every booking in @timetable.bookings[@begun..] { booking.aborted_after is none }

  // Each line's last turn is the start of its latest run to begin, which may have been forgotten.
  claim every booking in @timetable.bookings[..@begun] {
    @last_turns.get(lines.line_of(booking)) is some(turn) and booking.start <= turn
  }

  // allow(slow-guard): there are three lines for each group.
  claim every line, turn in @last_turns {
    @begun > 0
      and (turn < @timetable.bookings[0].start or any booking in @timetable.bookings[..@begun] {
        lines.line_of(booking) == line and booking.start == turn
      })
  }

pub Schedule is Bytes

pub fn Schedule.new() -> Schedule { Schedule {} }

pub fn Schedule.booking(self, id: RunId) -> Booking? {
  @timetable.bookings.first_where(booking => booking.run.id == id)
}

// The bookings that haven't begun by now.
pub spec fn Schedule.waiting(self, now: Minute) -> [Booking] {
  @timetable.bookings[@begun..].filter(booking => now < booking.start)
}

// ## What a change may do

// Whether the booking is still there, or its run is waiting for another time.
pub spec fn Schedule.is_unmoved_or_waiting(self, booking: Booking) -> Bool {
  @timetable.bookings.has(booking)
    or @timetable.bookings[@begun..].any(other => other.run == booking.run)
}

// Whether each booking that had begun by now is still exactly as it was.
pub spec fn alters_no_begun_run(before: Schedule, after: Schedule, now: Minute) -> Bool {
  every i, booking in before.timetable.bookings {
    if i < before.begun or booking.start <= now { after.timetable.bookings.get(i) == booking }
  }
}

// The same, except that a booking that's long over may have been forgotten.
pub spec fn begun_runs_last_until_long_over(
  before: Schedule,
  after: Schedule,
  now: Minute,
) -> Bool {
  every i, booking in before.timetable.bookings {
    if i < before.begun or booking.start <= now {
      after.timetable.bookings.has(booking) or after.is_long_over(booking.end())
    }
  }
}

// Whether the booking was running, and has been aborted at the end of this minute.
pub spec fn is_cut_short(before: Booking, after: Booking, now: Minute) -> Bool {
  before.aborted_after is none
    and after.aborted_after is not none
    and after.run == before.run
    and after.shift == before.shift
    and after.start == before.start
    and before.start <= now
    and after.end() == now + 1 <= before.end()
}

// Whether each booking that had begun by now is as it was, or has just been cut short.
pub spec fn only_abort_alters_begun_runs(before: Schedule, after: Schedule, now: Minute) -> Bool {
  every i, booking in before.timetable.bookings {
    if i < before.begun or booking.start <= now {
      after.timetable.bookings.get(i) is some(kept)
        and (kept == booking or is_cut_short(booking, kept, now))
    }
  }
}

// Whether the bookings that count as begun are just those that had begun by now.
spec fn marks_begun(before: Schedule, after: Schedule, now: Minute) -> Bool {
  after.begun <= before.timetable.bookings.size and every i, booking in before.timetable.bookings {
    (i < after.begun) == (i < before.begun or booking.start <= now)
  }
}

// Whether all the other bookings are still to come, take turns and follow the laboratory's clock.
spec fn Schedule.is_well_planned(self, now: Minute, lab: Zone) -> Bool {
  bookings = @timetable.bookings
  daytime.follows_the_clock(bookings, @begun, lab)
    and turns.takes_turns(bookings, @begun, @timetable.maintenance)
    and every i in @begun..bookings.size { planner.is_not_early(bookings[i], now + 1) }
}

// What every change that plans has to do. Even one that fails alters no run that has begun, and one
// that succeeds plans all the others again.
spec fn plans_only_waiting_runs(
  before: Schedule,
  after: Schedule,
  now: Minute,
  lab: Zone,
  has_succeeded: Bool,
) -> Bool {
  alters_no_begun_run(before, after, now)
    and if has_succeeded {
      marks_begun(before, after, now) and after.is_well_planned(now, lab)
    }
}

// How many bookings the run has gained.
spec fn gained(before: Schedule, after: Schedule, run: Run) -> Int {
  after.timetable.times_booked(run) - before.timetable.times_booked(run)
}

// Whether no run is added or lost, though a waiting one may have moved.
pub spec fn has_same_runs(before: Schedule, after: Schedule) -> Bool {
  every run: Run { gained(before, after, run) == 0 }
}

// ## Runs

// Returns the run's booking.
pub fn Schedule.submit(edit self, run: Run, now: Minute, lab: Zone) -> Booking {
  claim plans_only_waiting_runs(old self, self, now, lab, succeeds)
  claim if succeeds {
    every other: Run {
      gained(old self, self, other) == if other == run { 1 } else { 0 }
    }
  }

  claim if succeeds {
    every booking in old @timetable.bookings { @is_unmoved_or_waiting(booking) }
  }

  claim if succeeds { result.run == run and @timetable.bookings.has(result) }
  claim if succeeds and not (old @timetable).is_booked(run) {
    @timetable.bookings[@begun..].has(result) and run.ready <= result.start
  }

  claim @timetable.maintenance == old @timetable.maintenance

  // A run is only refused if there are too many waiting.
  spec queue = (old self).waiting(now)
  claim succeeds
    == (queue.size < max_waiting
      and queue.count(booking => booking.run.group == run.group) < max_waiting_per_group)

  var waiting = @release_waiting(now)
  if waiting.size >= max_waiting { fail Refusal.full }
  if waiting.count(other => other.group == run.group) >= max_waiting_per_group {
    fail Refusal.quota
  }

  waiting.push(run)
  @plan(waiting, now, lab)
  @timetable.bookings.first_where(booking => booking.run == run)
    else panic("the planner books every run")
}

pub fn Schedule.cancel(edit self, id: RunId, now: Minute, lab: Zone) {
  claim plans_only_waiting_runs(old self, self, now, lab, succeeds)
  claim if succeeds {
    every run: Run {
      if run.id != id { gained(old self, self, run) == 0 }
    }
  }

  // The canceled run is gone.
  claim if succeeds and (old @timetable).has_distinct_runs() {
    every run: Run {
      if run.id == id { not @timetable.is_booked(run) }
    }
  }

  // Any run that's still waiting can be canceled, and no other.
  claim succeeds == (old self).waiting(now).any(booking => booking.run.id == id)
  claim @timetable.maintenance == old @timetable.maintenance

  if @booking(id) is none { fail Refusal.missing }
  var waiting = @release_waiting(now)
  index = waiting.find_where(run => run.id == id) else fail Refusal.begun
  spec canceled = waiting[index]
  prove waiting.count_of(canceled) > 0 and (old @timetable).is_booked(canceled)
  _ = waiting.remove(index)
  @plan(waiting, now, lab)
}

// Stops a run at the end of the current minute. The waiting runs stay put until the next plan.
pub fn Schedule.abort(edit self, id: RunId, now: Minute) {
  claim match (old self).booking(id) {
    none => fails :missing
    some(booking) => if booking.is_running(now) { succeeds } else { fails :state }
  }

  // Just that booking changes.
  spec before = old @timetable.bookings
  claim if succeeds {
    @timetable.bookings.size == before.size and every i, booking in before {
      if before.find_where(other => other.run.id == id) == i {
        is_cut_short(booking, @timetable.bookings[i], now)
      } else {
        @timetable.bookings[i] == booking
      }
    }
  }

  claim if succeeds { marks_begun(old self, self, now) }
  claim has_same_runs(old self, self)
  claim @timetable.maintenance == old @timetable.maintenance

  index = @timetable.bookings.find_where(booking => booking.run.id == id) else fail Refusal.missing
  if @timetable.bookings[index].progress(now) is not :running { fail Refusal.state }
  @mark_begun(now)
  @timetable.abort(index, now)
}

// Whether something that ended then was over a week before the latest run to begin.
pub spec fn Schedule.is_long_over(self, end: Int) -> Bool {
  @begun > 0 and end + minutes_remembered <= @timetable.bookings[@begun - 1].start
}

// Whether the bookings and the periods that aren't long over are kept, and nothing is added.
pub spec fn only_forgets_old(before: Schedule, after: Schedule) -> Bool {
  (whole, left) = (before.timetable, after.timetable)
  (every end: Int { after.is_long_over(end) == before.is_long_over(end) })
    and (every booking: Booking {
      if before.is_unmoved_or_waiting(booking) {
        after.is_unmoved_or_waiting(booking) or after.is_long_over(booking.end())
      }
    })
    and (every booking in whole.bookings {
      left.bookings.has(booking) or after.is_long_over(booking.end())
    })
    and (every booking in whole.bookings[before.begun..] { left.bookings.has(booking) })
    and (every run: Run { left.times_booked(run) <= whole.times_booked(run) })
    and left.maintenance == whole.maintenance.filter(period => not after.is_long_over(period.end))
}

// Forgets what's a week older than the latest run to begin, and returns the runs' numbers. That's
// not measured from now, so that a clock that jumps ahead and back can't renew an allowance.
pub fn Schedule.forget_old_runs(edit self) -> List<RunId> {
  claim only_forgets_old(old self, self)

  // It returns the number of each run that it forgets, and of no other.
  spec before = old @timetable
  claim result == before.bookings[..result.size].map(booking => booking.run.id)
  claim @timetable.bookings == before.bookings[result.size..]
  claim every run: Run {
    if before.has_distinct_runs() and @timetable.is_booked(run) { not result.has(run.id) }
  }

  latest = @timetable.bookings[..@begun].last() else return []
  forgotten = @timetable.forget_before(latest.start - minutes_remembered)
  @begun -= forgotten.size
  prove every booking in forgotten {
    forgotten.count(other => other.run == booking.run) > 0 and before.is_booked(booking.run)
  }

  forgotten.map(booking => booking.run.id)
}

// ## Maintenance

// Whether there are too many periods already, or a run that has begun is in the way.
pub spec fn Schedule.refuses_maintenance(self, start: Minute, end: Minute, now: Minute) -> Bool {
  @timetable.maintenance.count(period => now < period.end) >= max_coming_maintenance
    or any i, booking in @timetable.bookings {
      (i < @begun or booking.start <= now) and booking.start < end and start < booking.end()
    }
}

// Waiting runs make way, but one that has begun doesn't.
pub fn Schedule.close(edit self, period: Maintenance, now: Minute, lab: Zone) {
  claim plans_only_waiting_runs(old self, self, now, lab, succeeds)
  claim if succeeds { has_same_runs(old self, self) }

  claim if succeeds {
    @timetable.maintenance == old @timetable.maintenance + [period]
  }

  claim if fails {
    (old self).refuses_maintenance(period.start, period.end, now)
  }

  if @timetable.coming_maintenance(now).size >= max_coming_maintenance { fail Refusal.closures }
  waiting = @release_waiting(now)
  if not @timetable.add_maintenance(period) { fail Refusal.running }
  @plan(waiting, now, lab)
}

// REOPEN frees nothing sooner, so that the facility can correct a period before a tube goes in.
// That leaves three whole minutes after the current one, which may be all but over. This spells out
// its number, so that a slip in `reopen` or `minutes_to_correct` would fail the proof.
pub spec fn first_minute_to_free(now: Minute) -> Int { now + 4 }

// Calls off a period, or ends it early.
pub fn Schedule.reopen(edit self, id: MaintenanceId, now: Minute, lab: Zone) {
  claim plans_only_waiting_runs(old self, self, now, lab, succeeds)
  claim if succeeds { has_same_runs(old self, self) }

  claim if succeeds {
    timetable.only_cuts_period(old @timetable, @timetable, id, first_minute_to_free(now))
  }

  // Any period that isn't over can be reopened, and no other.
  claim succeeds == (old @timetable.maintenance).any(period => period.id == id and now < period.end)

  if not @timetable.coming_maintenance(now).any(period => period.id == id) { fail Refusal.missing }
  waiting = @release_waiting(now)
  cutoff = now + 1 + minutes_to_correct  // The current minute may be all but over.
  @timetable.cut_maintenance(id, cutoff)
  @plan(waiting, now, lab)
}

// ## A new time zone

// Whether this zone gives a waiting run's day or night other hours than it was planned in.
pub fn Schedule.has_other_hours(self, now: Minute, lab: Zone) -> Bool {
  // **If it doesn't, every waiting run goes when it's allowed to.**
  claim result or every booking in @waiting(now) { daytime.is_in_its_hours(booking, lab) }

  @timetable.bookings[@begun..].any(booking => {
    now < booking.start and booking.shift != shifts.shift_at(booking.start, lab)
  })
}

pub fn Schedule.plan_for_new_zone(edit self, now: Minute, lab: Zone) {
  claim plans_only_waiting_runs(old self, self, now, lab, has_succeeded: true)
  claim has_same_runs(old self, self)
  claim @timetable.maintenance == old @timetable.maintenance

  waiting = @release_waiting(now)
  @plan(waiting, now, lab)
}

// ## Planning again

fn Schedule.mark_begun(edit self, now: Minute) {
  claim marks_begun(old self, self, now) and identical(@timetable, old @timetable)

  while @timetable.bookings.get(@begun) is some(booking) and booking.start <= now {
    @last_turns[lines.line_of(booking)] = booking.start
    @begun += 1
  }
}

// Takes the runs that haven't begun out of the timetable.
fn Schedule.release_waiting(edit self, now: Minute) -> List<Run> {
  claim marks_begun(old self, self, now)
  claim @timetable.bookings == (old @timetable.bookings)[..@begun]
  claim @timetable.maintenance == old @timetable.maintenance
  claim result == (old self).waiting(now).map(booking => booking.run)
  claim every run: Run { gained(old self, self, run) + result.count_of(run) == 0 }

  @mark_begun(now)
  spec (first, bookings) = (old @begun, @timetable.bookings)
  prove bookings[first..] == bookings[first..@begun] + bookings[@begun..]
  @timetable.release_after(@begun)
}

// The current minute is already under way, so the next is the first that can be booked.
fn Schedule.plan(edit self, waiting: [Run], now: Minute, lab: Zone) {
  proved require @begun == @timetable.bookings.size
  claim @begun == old @begun and @is_well_planned(now, lab)
  claim @timetable.bookings.starts_with(old @timetable.bookings)
  claim @timetable.maintenance == old @timetable.maintenance
  claim every run: Run { gained(old self, self, run) == waiting.count_of(run) }
  claim every run in waiting {
    @timetable.bookings[@begun..].any(booking => booking.run == run)
  }

  proof turns_are_recorded(self)
  planner.plan(edit @timetable, waiting, @last_turns, now + 1, lab)
}

proof fn turns_are_recorded(schedule: Schedule) {
  require schedule.begun == schedule.timetable.bookings.size
  claim planner.agrees_with(schedule.last_turns, schedule.timetable.bookings)

  prove every booking in schedule.timetable.bookings {
    turns.went_in(booking) == lines.line_of(booking)
  }
}
