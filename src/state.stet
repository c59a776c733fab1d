// The saved data: the schedule, and the sample for each of its runs. This file has the commands,
// and change_rules.stet has the rules that all of them follow.
part change_rules, privacy

import time
import zone { Zone }
import server/saved_state
import server/store
import ./catalog { Solvent }
import ./groups { Group }
import ./refusal { Refusal }
import ./samples { Label, Sample }
import ./schedule { Schedule }
import ./shifts { Minute }
import ./timetable { Booking, Maintenance, MaintenanceId, Reason, Run, RunId, RunLength }

// An offer starts at least this far ahead, so that it's still good once the chemist has read it.
const minutes_to_confirm = 3

// A mistyped year mustn't put off every run for centuries.
const furthest_maintenance = 5 * 366 * 24 * 60

// A clock that's further than this from the last change is out of range, and may be wrong.
const furthest_behind = 5
const furthest_ahead = 7 * 24 * 60

pub type State {
  pub readonly schedule: Schedule = Schedule.new(),
  samples: store.Table<RunId, Sample> = store.Table(),
  runs_confirmed: Int = 0,
  maintenance_added: Int = 0,
  last_change: Minute? = none,
}

// Saved data has the counter's earlier name.
pub State is store.Tables { maintenance_added as "closures_made" }

pub const database = saved_state.Database<State>.new()

// ## The clock

fn State.check_clock(self, now: Minute) {
  last = @last_change else return
  if not last - furthest_behind <= now <= last + furthest_ahead { fail Refusal.clock }
}

// Every change to the queue or the maintenance begins with this.
pub fn State.begin_change(edit self, now: Minute) {
  claim if (old self).is_clock_out_of_range(now) { fails :clock } else { succeeds }

  @check_clock(now)
  @last_change = now
}

// Somebody vouches for the clock. Nothing is planned again, so a mistake here alone loses nothing.
pub fn State.accept_date(edit self, date: time.Date, now: Minute, lab: Zone) {
  claim if date == shifts.date_at(now, lab) {
    succeeds and identical(self, State { ..old self, last_change: now })
  } else {
    fails :clock
  }

  if date != shifts.date_at(now, lab) { fail Refusal.clock }
  @last_change = now
}

// ## A new time zone

// Fits the waiting runs to this time zone's days and nights.
pub fn State.plan_for_new_zone(edit self, now: Minute, lab: Zone) {
  claim schedule.begun_runs_last_until_long_over(old @schedule, @schedule, now)
  claim keeps_numbers_and_samples(old self, self)

  // **No run or period is lost, and no run that has begun moves.**
  claim schedule.has_same_runs(old @schedule, @schedule)
    and schedule.alters_no_begun_run(old @schedule, @schedule, now)
  claim @schedule.timetable.maintenance == old @schedule.timetable.maintenance

  @schedule.plan_for_new_zone(now, lab)
}

// ## Submitting

// Returns the booking that the sample would get. Nothing is reserved.
pub fn State.offer(self, group: Group, sample: Sample, now: Minute, lab: Zone) -> Booking {
  claim if succeeds { result.run.group == group }
  claim if @is_clock_out_of_range(now) { fails :clock }

  // **Whatever the clock says, no run is offered a finish before the last change.**
  claim if succeeds and @is_valid() and @last_change is some(last) { last <= result.end() }

  // **There's time to confirm,** at whatever moment of this minute the chemist asked.
  claim every asked: Moment {
    if succeeds and @is_valid() and shifts.minute_of(asked) == now {
      60_000 * result.start - asked.ms() >= 3m.ms()
    }
  }

  @check_clock(now)
  ready = now + 1 + minutes_to_confirm  // The current minute may be all but over.
  var trial = copy @schedule
  trial.submit(@next_run(group, sample, ready), now, lab)
}

pub fn State.confirm(edit self, offer: Booking, sample: Sample, now: Minute, lab: Zone) -> Booking {
  // **Offers.** Confirming never books a later finish than the one that was offered.
  claim if succeeds { result.end() <= offer.end() }

  // The booking has time for the whole sample, and is charged to the group that asked.
  claim if succeeds {
    result.run.minutes == sample.minutes() and result.run.group == offer.run.group
  }

  // It goes by the choice that was confirmed.
  claim if succeeds { result.run.choice == sample.choice }

  // The run is booked in full under a new number, with the sample that was confirmed.
  spec was_valid = (old self).is_valid()
  claim if succeeds and was_valid { result.end() == result.start + sample.minutes() }
  claim if succeeds and was_valid {
    @schedule.timetable.bookings.has(result) and @samples.row(result.run.id) == sample
  }

  claim if succeeds {
    Int(result.run.id) == @runs_confirmed == old @runs_confirmed + 1
  }

  claim if succeeds {
    schedule.begun_runs_last_until_long_over(old @schedule, @schedule, now)
  }

  claim if succeeds { keeps_numbers_and_samples(old self, self) }

  // No other run or period is added, and none is lost unless it's long over.
  spec before = old @schedule.timetable
  claim if succeeds {
    every booking in before.bookings {
      @schedule.is_unmoved_or_waiting(booking) or @schedule.is_long_over(booking.end())
    }
  }

  claim if succeeds {
    every other: Run {
      if other != result.run {
        @schedule.timetable.times_booked(other) <= before.times_booked(other)
      }
    }
  }

  claim if succeeds {
    @schedule.timetable.maintenance
      == before.maintenance.filter(period => not @schedule.is_long_over(period.end))
  }

  run = @next_run(offer.run.group, sample, offer.run.ready)
  booking = @schedule.submit(run, now, lab)
  if booking.end() > offer.end() { fail Refusal.changed }
  @runs_confirmed += 1
  @samples.insert(run.id, sample)
  prove if was_valid { @is_valid() and runs_stay_as_confirmed(old self, self) }
  @forget_old_runs()
  booking
}

fn State.forget_old_runs(edit self) {
  claim schedule.only_forgets_old(old @schedule, @schedule)
  claim @runs_confirmed == old @runs_confirmed
  claim if (old self).is_valid() { @is_valid() and runs_stay_as_confirmed(old self, self) }

  forgotten = @schedule.forget_old_runs()
  for id in forgotten { @samples.remove(id) }
}

fn State.next_run(self, group: Group, sample: Sample, ready: Minute) -> Run {
  claim if succeeds { result.group == group and result.minutes == sample.minutes() }

  if sample.experiments.is_empty() { fail Refusal.empty }
  minutes = RunLength.of(sample.minutes()) else fail Refusal.long
  Run { id: RunId(@runs_confirmed + 1), group, minutes, ready, choice: sample.choice }
}

// ## Confirmed runs

pub fn State.booking(self, id: RunId) -> Booking {
  claim if succeeds {
    result.run.id == id and @schedule.timetable.is_booked(result.run)
  }

  claim every run: Run {
    if @is_valid() and @schedule.timetable.is_booked(run) and run.id == id {
      succeeds and result.run == run
    }
  }

  @schedule.booking(id) else fail Refusal.missing
}

// Returns none if the sample isn't the caller's to see.
pub fn State.sample_for(self, caller: Group, run: Run) -> Sample? {
  claim if caller == run.group or caller == "facility" {
    result is not none and result == @samples.row(run.id)
  } else {
    result is none
  }

  if not groups.may_handle(caller, run.group) { return none }
  @samples.get(run.id) else panic("each booking has a sample")
}

// Returns a draft with the run's experiments and choice. It shows them, so it's only for a caller
// who may see the run's tube.
pub fn State.copy_run(self, caller: Group, id: RunId, label: Label, solvent: Solvent) -> Sample {
  // **A copy has exactly the experiments, values and choice that were confirmed.**
  claim if succeeds {
    @samples.row(id) is some(confirmed)
      and result.experiments == confirmed.experiments
      and result.choice == confirmed.choice
      and result.label == label
      and result.solvent == solvent
  }

  // **Only its own group or the facility can copy a run,** and they can for as long as it's kept.
  claim if not @schedule.timetable.bookings.any(booking => booking.run.id == id) { fails :missing }
  claim every run: Run {
    if @is_valid() and @schedule.timetable.is_booked(run) and run.id == id {
      if caller == run.group or caller == "facility" { succeeds } else { fails :foreign }
    }
  }

  original = @sample_for(caller, @booking(id).run) else fail Refusal.foreign
  original.for_tube(label, solvent)
}

pub fn State.cancel(edit self, caller: Group, id: RunId, now: Minute, lab: Zone) {
  claim if succeeds {
    schedule.begun_runs_last_until_long_over(old @schedule, @schedule, now)
  }

  claim if succeeds { keeps_numbers_and_samples(old self, self) }

  // The run and its sample are gone, and every other run and period stays.
  claim if succeeds and (old self).is_valid() {
    @samples.row(id) is none and every run: Run {
      @schedule.timetable.is_booked(run)
        == (run.id != id and (old @schedule.timetable).is_booked(run))
    }
  }

  claim @schedule.timetable.maintenance == old @schedule.timetable.maintenance

  // **Only its own group or the facility can cancel a run,** and they can until it begins.
  claim every run: Run {
    if (old self).is_valid() and (old @schedule.timetable).is_booked(run) and run.id == id {
      if caller == run.group or caller == "facility" {
        succeeds == (old @schedule).waiting(now).any(booking => booking.run.id == id)
      } else {
        fails :foreign and identical(self, old self)
      }
    }
  }

  if not groups.may_handle(caller, @booking(id).run.group) { fail Refusal.foreign }
  @schedule.cancel(id, now, lab)
  @samples.remove(id)
}

// ## Maintenance

pub fn State.close(
  edit self,
  caller: Group,
  start: Minute,
  end: Minute,
  reason: Reason,
  now: Minute,
  lab: Zone,
) -> MaintenanceId {
  claim if succeeds {
    schedule.begun_runs_last_until_long_over(old @schedule, @schedule, now)
  }

  claim if succeeds { keeps_numbers_and_samples(old self, self) }

  claim if succeeds { schedule.has_same_runs(old @schedule, @schedule) }
  claim if succeeds {
    @schedule.timetable.maintenance
      == old @schedule.timetable.maintenance + [Maintenance { id: result, start, end, reason }]
  }

  // **Only the facility can add maintenance,** and it can if the times are sound and there's room.
  claim if caller != "facility" { fails :facility and identical(self, old self) }
  claim if caller == "facility" and now <= start < end <= now + furthest_maintenance {
    succeeds or (old @schedule).refuses_maintenance(start, end, now)
  }

  if not groups.is_facility(caller) { fail Refusal.facility }
  if not now <= start < end <= now + furthest_maintenance { fail Refusal.period }
  @maintenance_added += 1
  id = MaintenanceId(@maintenance_added)
  @schedule.close(Maintenance { id, start, end, reason }, now, lab)
  id
}

pub fn State.reopen(edit self, caller: Group, id: MaintenanceId, now: Minute, lab: Zone) {
  claim if succeeds {
    schedule.begun_runs_last_until_long_over(old @schedule, @schedule, now)
  }

  claim if succeeds { keeps_numbers_and_samples(old self, self) }

  claim if succeeds { schedule.has_same_runs(old @schedule, @schedule) }
  spec cutoff = schedule.first_minute_to_free(now)
  claim if succeeds {
    timetable.only_cuts_period(old @schedule.timetable, @schedule.timetable, id, cutoff)
  }

  // **No minute that's less than three minutes away is freed, and no open one is closed.**
  spec before = old @schedule.timetable
  claim every minute: Int {
    if before.has_maintenance_at(minute) and minute - (now + 1) < 3 {
      @schedule.timetable.has_maintenance_at(minute)
    }
  }

  claim every minute: Int {
    if @schedule.timetable.has_maintenance_at(minute) { before.has_maintenance_at(minute) }
  }

  // **Only the facility can remove maintenance,** and it can until the period is over.
  claim if caller != "facility" {
    fails :facility and identical(self, old self)
  } else {
    succeeds
      == (old @schedule.timetable.maintenance).any(period => period.id == id and now < period.end)
  }

  if not groups.is_facility(caller) { fail Refusal.facility }
  @schedule.reopen(id, now, lab)
}

// Stops a running run and closes the instrument, so that the next tube doesn't go in.
pub fn State.abort(
  edit self,
  caller: Group,
  id: RunId,
  end: Minute,
  reason: Reason,
  now: Minute,
  lab: Zone,
) -> MaintenanceId {
  claim if succeeds {
    schedule.only_abort_alters_begun_runs(old @schedule, @schedule, now)
  }

  claim if succeeds { keeps_numbers_and_samples(old self, self) }

  // The run that's named is cut short, and no other that has begun changes.
  spec before = old @schedule
  claim if succeeds {
    before.booking(id) is some(running)
      and @schedule.booking(id) is some(aborted)
      and schedule.is_cut_short(running, aborted, now)
  }

  claim if succeeds {
    every booking in before.timetable.bookings {
      if booking.start <= now and booking.run.id != id { @schedule.timetable.bookings.has(booking) }
    }
  }

  claim if succeeds { schedule.has_same_runs(old @schedule, @schedule) }
  claim if succeeds {
    @schedule.timetable.maintenance
      == before.timetable.maintenance + [Maintenance { id: result, start: now + 1, end, reason }]
  }

  // **Only the facility can abort a run,** and it can while the run is running, unless there are
  // too many periods or a later run has begun.
  claim if caller != "facility" { fails :facility and identical(self, old self) }
  claim if caller == "facility"
      and before.booking(id) is some(booking)
      and booking.is_running(now)
      and now + 1 < end <= now + furthest_maintenance {
    succeeds or before.refuses_maintenance(booking.end(), end, now)
  }

  if not groups.is_facility(caller) { fail Refusal.facility }
  @schedule.abort(id, now)
  @close(caller, now + 1, end, reason, now, lab)
}
