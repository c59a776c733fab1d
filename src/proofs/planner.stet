// What the planner's loop keeps true.
part of planner

spec fn times_waiting(lines: [Line], run: Run) -> Int { lines.sum(line => line.runs.count_of(run)) }

spec fn heads(lines: [Line]) -> [Run] { lines.map(line => line.runs[0]) }

spec fn successor(line: Line) -> [Run] {
  if line.runs.size > 1 { [line.runs[1]] } else { [] }
}

spec fn is_on_course(
  bookings: [Booking],
  closed: [timetable.Maintenance],
  queue: [Run],
  fixed: Size,
  lab: Zone,
) -> Bool {
  daytime.follows_the_clock(bookings, fixed, lab)
    and turns.takes_turns(bookings, fixed, closed)
    and turns.is_fair_queue(queue, bookings, fixed, closed)
}

// `next` books the first run of the first line that has room.
proof fn stays_on_course(
  table: Timetable,
  lines: [Line],
  index: Size,
  next: Booking,
  fixed: Size,
  lab: Zone,
) {
  spec (bookings, closed) = (table.bookings, table.maintenance)

  require is_on_course(bookings, closed, heads(lines), fixed, lab)
  require index < lines.size and next.run == lines[index].runs[0] and table.has_room_for(next)
  require every i in 0..index {
    not table.has_room_for(Booking { ..next, run: lines[i].runs[0] })
  }

  require next.shift == shifts.shift_at(next.start, lab)

  claim is_on_course(
    bookings + [next],
    closed,
    heads(lines).without(index) + successor(lines[index]),
    fixed,
    lab,
  )

  prove every i in 0..index { not turns.could_go(lines[i].runs[0], next, bookings, closed) } by {
    turns.no_room_is_no_turn(table, next, Booking { ..next, run: lines[i].runs[0] })
  }

  turns.turn_is_fair(heads(lines), index, successor(lines[index]), bookings, next, fixed, closed)
  daytime.room_is_within_allowance(table, next)
}
