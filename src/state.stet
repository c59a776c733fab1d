// The saved data: the schedule, and the sample for each of its runs.
import zone { Zone }
import server/saved_state
import server/store
import ./groups { Group }
import ./refusal { Refusal }
import ./samples { Sample }
import ./schedule { Schedule }
import ./shifts { Minute }
import ./timetable { Booking, Maintenance, MaintenanceId, Reason, Run, RunId, RunLength }

// An offer starts at least this far ahead, so that it's still good once the chemist has read it.
const minutes_to_confirm = 3

// A mistyped year mustn't put off every run for centuries.
const furthest_maintenance = 5 * 366 * 24 * 60

pub type State {
  pub readonly schedule: Schedule = Schedule.new(),
  samples: store.Table<RunId, Sample> = store.Table(),
  runs_confirmed: Int = 0,
  closures_made: Int = 0,
}

pub State is store.Tables

pub const database = saved_state.Database<State>.new()

pub State is saved_state.Stored {
  // This runs after every change, and nothing is saved if a rule is broken.
  fn rules(_before: State, after: State, edit tx: saved_state.Tx) {
    bookings = after.schedule.timetable.bookings
    is_paired = bookings.size == after.samples.size()
      and bookings.all(booking => after.samples.has(booking.run.id))
    tx.guard_rule("each booking has a sample, and each sample a booking", is_paired)
  }
}

// ## Submitting

// Returns the booking that the sample would get. Nothing is reserved.
pub fn State.offer(self, group: Group, sample: Sample, now: Minute, lab: Zone) -> Booking {
  var trial = copy @schedule
  trial.submit(@next_run(group, sample, now + minutes_to_confirm), now, lab)
}

pub fn State.confirm(edit self, offer: Booking, sample: Sample, now: Minute, lab: Zone) -> Booking {
  // **Offers.** Confirming never books a later finish than the one that was offered.
  claim if succeeds { result.end() <= offer.end() }

  // The booking has time for the whole sample, and is charged to the group that asked.
  claim if succeeds {
    result.run.minutes == sample.minutes() and result.run.group == offer.run.group
  }

  run = @next_run(offer.run.group, sample, offer.run.ready)
  booking = @schedule.submit(run, now, lab)
  if booking.end() > offer.end() { fail Refusal.changed }
  @runs_confirmed += 1
  @samples.insert(run.id, sample)
  for id in @schedule.forget_old_runs() { @samples.remove(id) }
  booking
}

fn State.next_run(self, group: Group, sample: Sample, ready: Minute) -> Run {
  claim if succeeds { result.group == group and result.minutes == sample.minutes() }

  if sample.experiments.is_empty() { fail Refusal.empty }
  minutes = RunLength.of(sample.minutes()) else fail Refusal.long
  Run { id: RunId(@runs_confirmed + 1), group, minutes, ready }
}

// ## Confirmed runs

pub fn State.booking(self, id: RunId) -> Booking { @schedule.booking(id) else fail Refusal.missing }

// Returns none if the sample isn't the caller's to see.
pub fn State.sample_for(self, caller: Group, run: Run) -> Sample? {
  if not groups.may_handle(caller, run.group) { return none }
  @samples.get(run.id) else panic("each booking has a sample")
}

pub fn State.cancel(edit self, caller: Group, id: RunId, now: Minute, lab: Zone) {
  if not groups.may_handle(caller, @booking(id).run.group) { fail Refusal.foreign }
  @schedule.cancel(id, now, lab)
  @samples.remove(id)
}

// ## Maintenance

pub fn State.close(
  edit self,
  caller: Group,
  start: Minute,
  end: Minute,
  reason: Reason,
  now: Minute,
  lab: Zone,
) -> MaintenanceId {
  if not groups.is_facility(caller) { fail Refusal.facility }
  if not now <= start < end <= now + furthest_maintenance { fail Refusal.period }
  @closures_made += 1
  id = MaintenanceId(@closures_made)
  @schedule.close(Maintenance { id, start, end, reason }, now, lab)
  id
}

pub fn State.reopen(edit self, caller: Group, id: MaintenanceId, now: Minute, lab: Zone) {
  if not groups.is_facility(caller) { fail Refusal.facility }
  @schedule.reopen(id, now, lab)
}
