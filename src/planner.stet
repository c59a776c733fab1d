// Decides when the waiting runs go, by playing the queues forward. Whenever the instrument is free,
// it goes to the group that has waited longest since its last turn and whose next run fits. At
// night, a short run only goes if no group's next long run fits.
//
// A decision depends only on what came before it, so planning again moves nothing unless the runs
// or the maintenance have changed.
part proofs/planner

import zone { Zone }
import ./daytime
import ./lines { Head, LastTurns, Line, Lines }
import ./shifts { Minute, Shift }
import ./timetable { Booking, Run, Timetable }
import ./turns

// Whether `last_turns` puts the lines in the order in which these bookings last served them.
pub spec fn agrees_with(last_turns: LastTurns, bookings: [Booking]) -> Bool {
  every a: Line {
    every b: Line {
      if turns.last_turn(bookings, a) < turns.last_turn(bookings, b) {
        lines.turn_time(last_turns, a) < lines.turn_time(last_turns, b)
      }
    }
  }
}

pub spec fn is_not_early(booking: Booking, from: Int) -> Bool {
  from <= booking.start and booking.run.ready <= booking.start
}

// Books every run, after the timetable's other bookings and no earlier than `from`.
pub fn plan(
  edit timetable: Timetable,
  runs: [Run],
  last_turns: LastTurns,
  from: Minute,
  lab: Zone,
) {
  proved require agrees_with(last_turns, timetable.bookings)
  proved require every line: Line {
    lines.turn_time(last_turns, line) < max(from, timetable.bookings.last()?.end() else from)
  }

  // Each run is booked once, and the other bookings and the maintenance stay as they were.
  claim every run: Run {
    timetable.times_booked(run) == (old timetable).times_booked(run) + runs.count_of(run)
  }

  claim timetable.bookings.starts_with(old timetable.bookings)
  claim timetable.maintenance == old timetable.maintenance

  // The new bookings take turns, and follow the laboratory's clock from `from` on.
  spec fixed = old timetable.bookings.size
  claim turns.takes_turns(timetable.bookings, fixed, timetable.maintenance)
  claim every i in fixed..timetable.bookings.size { is_not_early(timetable.bookings[i], from) }
  claim daytime.follows_the_clock(timetable.bookings, fixed, lab)
  claim every i in fixed..timetable.bookings.size { timetable.bookings[i].aborted_after is none }

  var waiting = Lines(runs, last_turns)
  var at: Minute = max(from, timetable.bookings.last()?.end() else from)
  spec var pending = runs
  while not waiting.heads.is_empty() {
    invariant every run: Run { pending.count_of(run) == waiting.times_waiting(run) }
    invariant every run: Run {
      timetable.times_booked(run) + pending.count_of(run)
        == (old timetable).times_booked(run) + runs.count_of(run)
    }

    invariant agrees_with(waiting.last_turns, timetable.bookings)
    invariant every line: Line { lines.turn_time(waiting.last_turns, line) < at }
    invariant daytime.follows_the_clock(timetable.bookings, fixed, lab)
    invariant turns.is_fair_so_far(timetable.bookings, fixed, pending, timetable.maintenance)
    invariant timetable.bookings.starts_with(old timetable.bookings)
    invariant every i in fixed..timetable.bookings.size {
      timetable.bookings[i].aborted_after is none
    }

    invariant from <= at
      and every i in fixed..timetable.bookings.size { is_not_early(timetable.bookings[i], from) }

    shift = shifts.shift_at(at, lab)
    if next_turn(timetable, waiting.heads, at, shift) is some(index) {
      booking = Booking { run: waiting.heads[index].run, start: at, shift }
      proof stays_on_course(timetable, waiting, pending, index, booking, fixed, lab)
      spec pending = turns.after_turn(pending, booking.run)
      waiting.take_turn(booking)
      timetable.add(booking)
      at = booking.end()
    } else {
      at = next_chance(timetable, waiting.heads, at, shift)
    }
  }

  prove every run in pending { waiting.times_waiting(run) > 0 }
  proof turns.ends_fair(timetable.bookings, fixed, pending, timetable.maintenance)
}

// A line whose run doesn't fit keeps its place at the front.
fn next_turn(timetable: Timetable, heads: [Head], at: Minute, shift: Shift) -> Size? {
  heads.find_where(head => {
    head.kind.shift_kind == shift.kind
      and timetable.has_room_for(Booking { run: head.run, start: at, shift })
  })
}

// If nothing fits now, nothing will until a shift or some maintenance ends, or a run is ready.
fn next_chance(timetable: Timetable, heads: [Head], at: Minute, shift: Shift) -> Minute {
  // Only a zone whose clocks go back by half a day or more could break this.
  require at < shift.end
  claim at < result

  var next = shift.end
  for period in timetable.maintenance {
    if period.start <= at < period.end { return period.end }
    if at < period.end { next = min(next, period.end) }
  }

  for head in heads {
    if at < head.run.ready { next = min(next, head.run.ready) }
  }

  next
}
