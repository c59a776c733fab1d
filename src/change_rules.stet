// The rules for every change that is saved, whichever command makes it.
part of state

pub State is saved_state.Stored {
  // This runs after every change, and nothing is saved if a rule is broken.
  fn rules(before: State, after: State, edit tx: saved_state.Tx) {
    bookings = after.schedule.timetable.bookings
    is_paired = bookings.size == after.samples.size()
      and bookings.all(booking => after.samples.has(booking.run.id))
    tx.guard_rule("each booking has a sample, and each sample a booking", is_paired)

    // This never runs. It's proved of every change, including any that's added later.
    if not tx.skips_proof {
      spec now = shifts.minute_of(tx.now)
      proved require schedule.begun_runs_last_until_long_over(before.schedule, after.schedule, now)
        or schedule.only_abort_alters_begun_runs(before.schedule, after.schedule, now)
      proved require keeps_numbers_and_samples(before, after)
      proved require distrusts_clock_out_of_range(before, after, now)
      proved require frees_nothing_at_short_notice(before, after, now)
    }
  }
}

// ## The clock

// Whether the clock is more than five minutes before the last change, or more than a week past it.
// This spells out its numbers, so that a slip in `check_clock` or its limits would fail the proof.
pub spec fn State.is_clock_out_of_range(self, now: Minute) -> Bool {
  @last_change is some(last) and (last - now > 5 or now - last > 10_080)
}

// **A clock that's out of range alters no run, sample or period.** Every change records its minute,
// and with such a clock that's all that one may do.
spec fn distrusts_clock_out_of_range(before: State, after: State, now: Minute) -> Bool {
  after.last_change == now
    and if before.is_clock_out_of_range(now) {
      identical(after, State { ..before, last_change: now })
    }
}

// ## Maintenance

// **No change frees a closed minute that's less than three minutes away,** even from the very end
// of the current one. A period that's long over may be forgotten.
spec fn frees_nothing_at_short_notice(before: State, after: State, now: Minute) -> Bool {
  every minute: Int {
    if before.schedule.timetable.has_maintenance_at(minute) and minute - (now + 1) < 3 {
      after.schedule.timetable.has_maintenance_at(minute) or after.schedule.is_long_over(minute + 1)
    }
  }
}

// ## Numbers and samples

// No number is given out twice, and each goes on naming the same run and sample.
spec fn keeps_numbers_and_samples(before: State, after: State) -> Bool {
  counters_never_go_back(before, after)
    and if before.is_valid() { after.is_valid() and runs_stay_as_confirmed(before, after) }
}

spec fn counters_never_go_back(before: State, after: State) -> Bool {
  before.runs_confirmed <= after.runs_confirmed
    and before.maintenance_added <= after.maintenance_added
}

// **No run is booked twice.** Each has a sample and a number of its own, and so does each period.
pub spec fn State.is_valid(self) -> Bool {
  table = @schedule.timetable
  table.has_distinct_runs()
    and (every run: Run {
      if table.is_booked(run) {
        Int(run.id) <= @runs_confirmed and @samples.row(run.id) is not none
      }
    })
    and (every j, period in table.maintenance {
      Int(period.id) <= @maintenance_added
        and every i in 0..j { table.maintenance[i].id != period.id }
    })
}

pub proof fn new_state_is_valid() { claim State {}.is_valid() }

// **A run keeps the sample that was confirmed,** and its group, length and choice. Any other run
// has a number that was never used.
spec fn runs_stay_as_confirmed(before: State, after: State) -> Bool {
  every run: Run {
    if after.schedule.timetable.is_booked(run) and Int(run.id) <= before.runs_confirmed {
      before.schedule.timetable.is_booked(run)
        and after.samples.row(run.id) == before.samples.row(run.id)
    }
  }
}
