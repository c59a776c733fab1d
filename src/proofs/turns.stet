// Why a plan takes turns if each run is due as it's booked.
part of turns

// `takes_turns`, partway through a plan. The `pending` runs are yet to be booked.
pub spec fn is_fair_so_far(
  bookings: [Booking],
  count: Size,
  pending: [Run],
  maintenance: [Maintenance],
) -> Bool {
  opaque
  every i in count..bookings.size {
    is_due(
      bookings[i],
      bookings[..i],
      bookings[i..].map(booking => booking.run) + pending,
      maintenance,
    )
  }
}

pub spec fn after_turn(pending: [Run], taken: Run) -> [Run] {
  claim if pending.has(taken) {
    every run: Run {
      result.count_of(run) + [taken].count_of(run) == pending.count_of(run)
    }
  }

  if pending.find(taken) is some(index) { pending.without(index) } else { pending }
}

proof fn order_is_ignored(
  taken: Booking,
  earlier: [Booking],
  waiting: [Run],
  reordered: [Run],
  maintenance: [Maintenance],
) {
  require is_due(taken, earlier, waiting, maintenance)
  require every run: Run { waiting.has(run) == reordered.has(run) }
  claim is_due(taken, earlier, reordered, maintenance)
}

pub proof fn turn_is_fair(
  bookings: [Booking],
  next: Booking,
  count: Size,
  pending: [Run],
  maintenance: [Maintenance],
) {
  require is_fair_so_far(bookings, count, pending, maintenance)
  require pending.has(next.run), is_due(next, bookings, pending, maintenance)
  claim is_fair_so_far(bookings + [next], count, after_turn(pending, next.run), maintenance)

  spec (after, rest) = (bookings + [next], after_turn(pending, next.run))
  prove every i in count..after.size {
    is_due(after[i], after[..i], after[i..].map(booking => booking.run) + rest, maintenance)
  } by {
    spec later = bookings[i..].map(booking => booking.run)
    prove after[i..].map(booking => booking.run) == later + [next.run]
    order_is_ignored(
      after[i],
      bookings[..i],
      later + pending,
      later + [next.run] + rest,
      maintenance,
    )
  }
}

pub proof fn ends_fair(
  bookings: [Booking],
  count: Size,
  pending: [Run],
  maintenance: [Maintenance],
) {
  require is_fair_so_far(bookings, count, pending, maintenance), pending.is_empty()
  claim takes_turns(bookings, count, maintenance)
}

// A run that the timetable has no room for couldn't have gone.
pub proof fn no_room_is_no_turn(table: timetable.Timetable, taken: Booking, other: Booking) {
  require table.has_room_for(taken), not table.has_room_for(other)
  require other.start == taken.start and other.shift == taken.shift and other.aborted_after is none
  require other.run.may_go_in(taken.shift.kind)
  claim not could_go(other.run, taken, table.bookings, table.maintenance)
}
