// Why a queue that sends each line to the back after its turn skips nobody.
part of turns

// `heads` has the first run of each line, with the one whose turn was longest ago in front.
pub spec fn is_fair_queue(
  heads: [Run],
  bookings: [Booking],
  count: Size,
  closed: [Maintenance],
) -> Bool {
  opaque
  is_in_turn(heads, bookings) and every run in heads { is_due(run, bookings, count, closed) }
}

pub spec fn is_in_turn(heads: [Run], bookings: [Booking]) -> Bool {
  every j in 0..heads.size {
    every i in 0..j {
      not same_line(heads[i], heads[j])
        and last_turn(bookings, heads[i]) <= last_turn(bookings, heads[j])
    }
  }
}

pub proof fn starts_fair(heads: [Run], bookings: [Booking], count: Size, closed: [Maintenance]) {
  require is_in_turn(heads, bookings), count == bookings.size
  claim is_fair_queue(heads, bookings, count, closed) and takes_turns(bookings, count, closed)
}

proof fn stays_due(
  run: Run,
  bookings: [Booking],
  next: Booking,
  count: Size,
  closed: [Maintenance],
) {
  require is_due(run, bookings, count, closed), not same_line(next.run, run)
  require last_turn(bookings, next.run) <= last_turn(bookings, run)
    or not could_go(run, next, bookings, closed)
  claim is_due(run, bookings + [next], count, closed)
}

// The first line that can go does. `rest` has its next run, if there is one.
pub proof fn turn_is_fair(
  heads: [Run],
  index: Size,
  rest: [Run],
  bookings: [Booking],
  next: Booking,
  count: Size,
  closed: [Maintenance],
) {
  require is_fair_queue(heads, bookings, count, closed), takes_turns(bookings, count, closed)
  require index < heads.size and next.run == heads[index]
  require every i in 0..index { not could_go(heads[i], next, bookings, closed) }
  require rest.size <= 1, every run in rest { same_line(next.run, run) and next.run.id <= run.id }
  claim is_fair_queue(heads.without(index) + rest, bookings + [next], count, closed)
  claim takes_turns(bookings + [next], count, closed)

  spec after = bookings + [next]
  prove every i, run in heads {
    if i != index {
      is_due(run, after, count, closed) and last_turn(after, run) == last_turn(bookings, run)
    }
  } by {
    stays_due(run, bookings, next, count, closed)
  }
}

// A run that the timetable has no room for couldn't have gone.
pub proof fn no_room_is_no_turn(table: timetable.Timetable, taken: Booking, other: Booking) {
  require table.has_room_for(taken), not table.has_room_for(other)
  require other.start == taken.start and other.shift == taken.shift and other.aborted_after is none
  claim not could_go(other.run, taken, table.bookings, table.maintenance)
}
