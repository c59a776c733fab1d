// Decides when the waiting runs go, by playing the queues forward. Whenever the instrument is free,
// it goes to the group that has waited longest since its last turn and whose next run fits.
//
// A decision depends only on what came before it, so planning again moves nothing unless the runs
// or the maintenance have changed.
part proofs/planner

import zone { Zone }
import ./daytime
import ./groups { Group }
import ./shifts { Minute, Period, Shift }
import ./timetable { Booking, Run, Timetable }
import ./turns

// When each group last began a run by day, and when by night.
pub type LastTurns = Map<(Group, Period), Minute>

// One group's waiting runs for one period, oldest first. Only the first can go, or a long run could
// be passed over forever by its own group's shorter ones.
type Line { runs: List<Run> } where runs.size > 0
  claim every j in 0..@runs.size {
    every i in 0..j {
      turns.same_line(@runs[i], @runs[j]) and @runs[i].id <= @runs[j].id
    }
  }

pub spec fn turn_time(last_turns: LastTurns, run: Run) -> Int {
  last_turns.get(line_key(run)) else Int.min_value()
}

// Whether `last_turns` puts the lines in the order in which these bookings last served them.
pub spec fn agrees_with(last_turns: LastTurns, bookings: [Booking]) -> Bool {
  every a: Run {
    every b: Run {
      if turns.last_turn(bookings, a) < turns.last_turn(bookings, b) {
        turn_time(last_turns, a) < turn_time(last_turns, b)
      }
    }
  }
}

pub spec fn is_not_early(booking: Booking, from: Int) -> Bool {
  from <= booking.start and booking.run.ready <= booking.start
}

// Books every run, after the timetable's other bookings and no earlier than `from`.
pub fn plan(
  edit timetable: Timetable,
  runs: [Run],
  last_turns: LastTurns,
  from: Minute,
  lab: Zone,
) {
  proved require agrees_with(last_turns, timetable.bookings)

  // Each run is booked once, and the other bookings and the maintenance stay as they were.
  claim every run: Run {
    timetable.times_booked(run) == (old timetable).times_booked(run) + runs.count_of(run)
  }

  claim timetable.bookings.starts_with(old timetable.bookings)
  claim timetable.maintenance == old timetable.maintenance

  // The new bookings take turns, and follow the laboratory's clock from `from` on.
  spec fixed = old timetable.bookings.size
  claim turns.takes_turns(timetable.bookings, fixed, timetable.maintenance)
  claim every i in fixed..timetable.bookings.size { is_not_early(timetable.bookings[i], from) }
  claim daytime.follows_the_clock(timetable.bookings, fixed, lab)

  var lines = lines_in_turn(runs, last_turns)
  proof turns.starts_fair(heads(lines), timetable.bookings, fixed, timetable.maintenance)
  var at: Minute = max(from, timetable.bookings.last()?.end() else from)
  while not lines.is_empty() {
    invariant every run: Run {
      timetable.times_booked(run) + times_waiting(lines, run)
        == (old timetable).times_booked(run) + runs.count_of(run)
    }

    invariant timetable.bookings.starts_with(old timetable.bookings)
    invariant from <= at
      and every i in fixed..timetable.bookings.size { is_not_early(timetable.bookings[i], from) }

    invariant is_on_course(timetable.bookings, timetable.maintenance, heads(lines), fixed, lab)

    shift = shifts.shift_at(at, lab)
    if next_turn(timetable, lines, at, shift) is some(index) {
      spec waiting = lines
      booking = Booking { run: take_turn(edit lines, index), start: at, shift }
      proof stays_on_course(timetable, waiting, index, booking, fixed, lab)
      timetable.add(booking)
      at = booking.end()
    } else {
      at = next_chance(timetable, lines, at, shift)
    }
  }
}

// The sorts are stable, so groups that have never had a turn go in the order that they asked.
fn lines_in_turn(runs: [Run], last_turns: LastTurns) -> List<Line> {
  claim every run: Run { times_waiting(result, run) == runs.count_of(run) }
  claim every j in 0..result.size {
    every i in 0..j {
      not turns.same_line(result[i].runs[0], result[j].runs[0])
        and turn_time(last_turns, result[i].runs[0]) <= turn_time(last_turns, result[j].runs[0])
    }
  }

  var lines = List<Line>()
  oldest_first = runs.sorted_by(run => run.id)
  for done, run in oldest_first {
    invariant every other: Run {
      times_waiting(lines, other) == oldest_first[..done].count_of(other)
    }

    invariant every j in 0..lines.size {
      every i in 0..j { not turns.same_line(lines[i].runs[0], lines[j].runs[0]) }
    }

    invariant every line in lines {
      every earlier in line.runs {
        every i in done..oldest_first.size { earlier.id <= oldest_first[i].id }
      }
    }

    if lines.find_where(line => line_key(line.runs[0]) == line_key(run)) is some(index) {
      lines[index].runs.push(run)
    } else {
      lines.push(Line { runs: [run] })
    }
  }

  lines.sort_by(line => last_turns.get(line_key(line.runs[0])) else Int.min_value())
  lines
}

pub fn line_key(run: Run) -> (Group, Period) { (run.group, run.period()) }

// A line whose run doesn't fit keeps its place at the front.
fn next_turn(timetable: Timetable, lines: [Line], at: Minute, shift: Shift) -> Size? {
  lines.find_where(line => timetable.has_room_for(Booking { run: line.runs[0], start: at, shift }))
}

// Takes a line's first run, and sends the rest of the line to the back.
fn take_turn(edit lines: List<Line>, index: Size) -> Run {
  claim result == (old lines)[index].runs[0]
  claim heads(lines) == heads(old lines).without(index) + successor((old lines)[index])
  claim every run: Run {
    times_waiting(lines, run) + [result].count_of(run) == times_waiting(old lines, run)
  }

  runs = lines.remove(index).runs
  if runs.size > 1 { lines.push(Line { runs: copy runs[1..] }) }
  runs[0]
}

// If nothing fits now, nothing will until a shift or some maintenance ends, or a run is ready.
fn next_chance(timetable: Timetable, lines: [Line], at: Minute, shift: Shift) -> Minute {
  // Only a zone whose clocks go back by half a day or more could break this.
  require at < shift.end
  claim at < result

  var next = shift.end
  for period in timetable.maintenance {
    if period.start <= at < period.end { return period.end }
    if at < period.end { next = min(next, period.end) }
  }

  for line in lines {
    if at < line.runs[0].ready { next = min(next, line.runs[0].ready) }
  }

  next
}
