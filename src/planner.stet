// Decides when the waiting runs go, by playing the queues forward. Whenever the instrument is free,
// it goes to the group that has waited longest since its last turn and whose next run fits.
//
// A decision depends only on what came before it, so planning again moves nothing unless the runs
// or the maintenance have changed.
import zone { Zone }
import ./daytime
import ./groups { Group }
import ./shifts { Minute, Period, Shift }
import ./timetable { Booking, Run, Timetable }

// When each group last began a run by day, and when by night.
pub type LastTurns = Map<(Group, Period), Minute>

// One group's waiting runs for one period, oldest first. Only the first can go, or a long run could
// be passed over forever by its own group's shorter ones.
type Line { runs: List<Run> } where runs.size > 0

spec fn times_waiting(lines: [Line], run: Run) -> Int { lines.sum(line => line.runs.count_of(run)) }

// Books every run, after the timetable's other bookings and no earlier than `from`.
pub fn plan(
  edit timetable: Timetable,
  runs: [Run],
  last_turns: LastTurns,
  from: Minute,
  lab: Zone,
) {
  // Each run is booked once, and the other bookings and the maintenance stay as they were.
  claim every run: Run {
    timetable.times_booked(run) == (old timetable).times_booked(run) + runs.count_of(run)
  }

  claim timetable.bookings.starts_with(old timetable.bookings)
  claim timetable.maintenance == old timetable.maintenance

  // The new bookings follow the laboratory's clock, from `from` on.
  claim every i in (old timetable.bookings.size)..timetable.bookings.size {
    from <= timetable.bookings[i].start
  }

  claim daytime.follows_the_clock(timetable.bookings, old timetable.bookings.size, lab)

  var lines = lines_in_turn(runs, last_turns)
  var at: Minute = max(from, timetable.bookings.last()?.end() else from)
  while not lines.is_empty() {
    invariant every run: Run {
      timetable.times_booked(run) + times_waiting(lines, run)
        == (old timetable).times_booked(run) + runs.count_of(run)
    }

    invariant timetable.bookings.starts_with(old timetable.bookings)
    invariant from <= at and every i in (old timetable.bookings.size)..timetable.bookings.size {
      from <= timetable.bookings[i].start
    }

    invariant daytime.follows_the_clock(timetable.bookings, old timetable.bookings.size, lab)

    shift = shifts.shift_at(at, lab)
    if next_turn(timetable, lines, at, shift) is some(index) {
      booking = Booking { run: take_turn(edit lines, index), start: at, shift }
      prove daytime.is_in_its_hours(booking, lab)
      prove daytime.is_within_allowance(booking, timetable.bookings, lab) by {
        daytime.room_is_within_allowance(timetable, booking)
      }

      proof daytime.one_more(timetable.bookings, booking, old timetable.bookings.size, lab)
      timetable.add(booking)
      at = booking.end()
    } else {
      at = next_chance(timetable, lines, at, shift)
    }
  }
}

// The sorts are stable, so groups that have never had a turn go in the order that they asked.
fn lines_in_turn(runs: [Run], last_turns: LastTurns) -> List<Line> {
  claim every run: Run { times_waiting(result, run) == runs.count_of(run) }

  var lines = List<Line>()
  oldest_first = runs.sorted_by(run => run.id)
  for done, run in oldest_first {
    invariant every other: Run {
      times_waiting(lines, other) == oldest_first[..done].count_of(other)
    }

    if lines.find_where(line => line_key(line.runs[0]) == line_key(run)) is some(index) {
      lines[index].runs.push(run)
    } else {
      lines.push(Line { runs: [run] })
    }
  }

  lines.sort_by(line => last_turns.get(line_key(line.runs[0])) else Int.min_value())
  lines
}

fn line_key(run: Run) -> (Group, Period) { (run.group, run.period()) }

// A line whose run doesn't fit keeps its place at the front.
fn next_turn(timetable: Timetable, lines: [Line], at: Minute, shift: Shift) -> Size? {
  lines.find_where(line => timetable.has_room_for(Booking { run: line.runs[0], start: at, shift }))
}

// Takes a line's first run, and sends the rest of the line to the back.
fn take_turn(edit lines: List<Line>, index: Size) -> Run {
  claim result == (old lines)[index].runs[0]
  claim every run: Run {
    times_waiting(lines, run) + [result].count_of(run) == times_waiting(old lines, run)
  }

  runs = lines.remove(index).runs
  if runs.size > 1 { lines.push(Line { runs: copy runs[1..] }) }
  runs[0]
}

// If nothing fits now, nothing will until a shift or some maintenance ends, or a run is ready.
fn next_chance(timetable: Timetable, lines: [Line], at: Minute, shift: Shift) -> Minute {
  // Only a zone whose clocks go back by half a day or more could break this.
  require at < shift.end
  claim at < result

  var next = shift.end
  for period in timetable.maintenance {
    if period.start <= at < period.end { return period.end }
    if at < period.end { next = min(next, period.end) }
  }

  for line in lines {
    if at < line.runs[0].ready { next = min(next, line.runs[0].ready) }
  }

  next
}
