// What the planner's loop keeps true.
part of planner

// `next` books the first run of the first line that has room.
proof fn stays_on_course(
  table: Timetable,
  waiting: Lines,
  pending: [Run],
  index: Size,
  next: Booking,
  fixed: Size,
  lab: Zone,
) {
  spec (bookings, maintenance, heads) = (table.bookings, table.maintenance, waiting.heads)

  require daytime.follows_the_clock(bookings, fixed, lab)
  require turns.is_fair_so_far(bookings, fixed, pending, maintenance)
  require every run: Run { pending.count_of(run) == waiting.times_waiting(run) }
  require agrees_with(waiting.last_turns, bookings)
  require index < heads.size and next.run == heads[index].run and table.has_room_for(next)
  require heads[index].kind.shift_kind == next.shift.kind
  require every i in 0..index {
    heads[i].kind.shift_kind != next.shift.kind
      or not table.has_room_for(Booking { ..next, run: heads[i].run })
  }

  require next.shift == shifts.shift_at(next.start, lab)

  claim pending.has(next.run)
  claim daytime.follows_the_clock(bookings + [next], fixed, lab)
  claim turns.is_fair_so_far(
    bookings + [next],
    fixed,
    turns.after_turn(pending, next.run),
    maintenance,
  )

  prove every run: Run { pending.has(run) == (waiting.times_waiting(run) > 0) }
  prove turns.went_in(next) == (next.run.group, heads[index].kind)
  prove every head in heads {
    pending.has(head.run) and turns.waits_in(head.run, (head.run.group, head.kind))
  }

  prove every head in heads {
    every run in pending {
      if turns.waits_in(run, (head.run.group, head.kind)) { head.run.id <= run.id }
    }
  }

  prove lines.covers(heads, pending)
  prove every run in pending {
    every kind: lines.LineKind {
      if turns.is_next(run, kind, pending) {
        any head in heads { head.run == run and head.kind == kind }
      }
    }
  }

  prove every i in 0..index {
    if heads[i].kind.shift_kind == next.shift.kind {
      not turns.could_go(heads[i].run, next, bookings, maintenance)
    }
  } by {
    turns.no_room_is_no_turn(table, next, Booking { ..next, run: heads[i].run })
  }

  prove every i in index..heads.size {
    if heads[i].kind == heads[index].kind {
      turns.last_turn(bookings, turns.went_in(next))
        <= turns.last_turn(bookings, (heads[i].run.group, heads[i].kind))
    }
  }

  prove every i in index..heads.size {
    if heads[index].kind is :spare { heads[i].kind is :spare }
  }

  prove every run in pending {
    not turns.is_skipped(run, next, bookings, pending, maintenance)
  }

  turns.turn_is_fair(bookings, next, fixed, pending, maintenance)
  daytime.room_is_within_allowance(table, next)
}
