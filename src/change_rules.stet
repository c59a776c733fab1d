// The rules for every change that is saved, whichever command makes it.
part of state

pub State is saved_state.Stored {
  // This runs after every change, and nothing is saved if a rule is broken.
  fn rules(before: State, after: State, edit tx: saved_state.Tx) {
    bookings = after.schedule.timetable.bookings
    is_paired = bookings.size == after.samples.size()
      and bookings.all(booking => after.samples.has(booking.run.id))
    tx.guard_rule("each booking has a sample, and each sample a booking", is_paired)

    // This never runs. It's proved of every change, including any that's added later.
    if not tx.skips_proof {
      proved require keeps_rules(before, after, shifts.minute_of(tx.now))
        or keeps_rules_but_aborts(before, after, shifts.minute_of(tx.now))
      proved require distrusts_jumps(before, after, shifts.minute_of(tx.now))
      proved require gives_notice(before, after, shifts.minute_of(tx.now))
    }
  }
}

// Whether the clock is more than five minutes before the last change, or more than a week past it.
pub spec fn State.has_gap(self, now: Minute) -> Bool {
  @last_change is some(last) and (last - now > 5 or now - last > 10_080)
}

// **A clock that has jumped either way alters no run, sample or period.** Every change records its
// minute, and after a gap that's all that one may do.
spec fn distrusts_jumps(before: State, after: State, now: Minute) -> Bool {
  after.last_change == now
    and if before.has_gap(now) { identical(after, State { ..before, last_change: now }) }
}

// **No change frees a closed minute that's less than three minutes away,** even from the very end
// of the current one. A period that's long over may be forgotten.
spec fn gives_notice(before: State, after: State, now: Minute) -> Bool {
  every minute: Int {
    if before.schedule.timetable.has_maintenance_at(minute) and minute - (now + 1) < 3 {
      after.schedule.timetable.has_maintenance_at(minute) or after.schedule.is_long_over(minute + 1)
    }
  }
}

// A run that has begun stays as it is.
spec fn keeps_rules(before: State, after: State, now: Minute) -> Bool {
  schedule.begun_runs_last_until_long_over(before.schedule, after.schedule, now)
    and keeps_numbers(before, after)
}

// The only exception is that a running run may be cut short.
spec fn keeps_rules_but_aborts(before: State, after: State, now: Minute) -> Bool {
  schedule.only_abort_alters_begun_runs(before.schedule, after.schedule, now)
    and keeps_numbers(before, after)
}

// The counters that give out numbers never go back, and each number keeps its meaning.
spec fn keeps_numbers(before: State, after: State) -> Bool {
  before.runs_confirmed <= after.runs_confirmed
    and before.maintenance_added <= after.maintenance_added
    and if before.is_valid() { after.is_valid() and keeps_samples(before, after) }
}

// **No run is booked twice.** Each has a sample and a number of its own, and so does each period.
pub spec fn State.is_valid(self) -> Bool {
  table = @schedule.timetable
  table.has_distinct_runs()
    and (every run: Run {
      if table.is_booked(run) {
        Int(run.id) <= @runs_confirmed and @samples.row(run.id) is not none
      }
    })
    and (every j, period in table.maintenance {
      Int(period.id) <= @maintenance_added
        and every i in 0..j { table.maintenance[i].id != period.id }
    })
}

pub proof fn new_state_is_valid() { claim State {}.is_valid() }

// **A run keeps the sample that was confirmed,** and its group, length and choice. Any other run
// has a number that was never used.
spec fn keeps_samples(before: State, after: State) -> Bool {
  every run: Run {
    if after.schedule.timetable.is_booked(run) and Int(run.id) <= before.runs_confirmed {
      before.schedule.timetable.is_booked(run)
        and after.samples.row(run.id) == before.samples.row(run.id)
    }
  }
}
