import ./helpers { maintenance_period }

const day = Shift { kind: :day, start: 0, end: 720 }
const night = Shift { kind: :night, start: 720, end: 1_440 }
const next_day = Shift { kind: :day, start: 1_440, end: 2_160 }

fn booking(
  group: Group,
  minutes: RunLength,
  start: Minute,
  shift: Shift,
  choice: Choice = :day,
) -> Booking {
  Booking { run: Run { id: RunId(1), group, minutes, ready: 0, choice }, start, shift }
}

fn timetable_of(bookings: [Booking]) -> Timetable {
  var timetable = Timetable.new()
  for next in bookings {
    expect timetable.has_room_for(next)
    timetable.add(next)
  }

  timetable
}

test "a run can begin as another ends, and no sooner" {
  timetable = timetable_of([booking("ames", 10, 0, day)])
  expect timetable.has_room_for(booking("bose", 10, 10, day))
  expect not timetable.has_room_for(booking("bose", 10, 9, day))
}

test "a run has to be within a shift of its own kind" {
  timetable = Timetable.new()
  expect timetable.has_room_for(booking("ames", 30, 690, day))
  expect not timetable.has_room_for(booking("ames", 30, 691, day))
  expect not timetable.has_room_for(booking("ames", 31, 0, day))
  expect timetable.has_room_for(booking("ames", 720, 720, night))
  expect not timetable.has_room_for(booking("ames", 31, 719, night))
  expect not timetable.has_room_for(booking("ames", 30, 720, night))
}

test "a short run has room only when its choice allows, and a long one only at night" {
  (choice, by_day, at_night) =
    each((Choice.day, true, false), (Choice.night, false, true), (Choice.either, true, true))
  timetable = Timetable.new()
  expect timetable.has_room_for(booking("ames", 30, 0, day, choice)) == by_day
  expect timetable.has_room_for(booking("ames", 30, 1_410, night, choice)) == at_night
  expect not timetable.has_room_for(booking("ames", 30, 1_411, night, choice))
  expect not timetable.has_room_for(booking("ames", 31, 0, day, choice))
  expect timetable.has_room_for(booking("ames", 31, 720, night, choice))
}

test "the allowance is for one group on one day" {
  timetable = timetable_of(List.filled_by(19, i => booking("ames", 6, 6 * i, day)))
  expect timetable.has_room_for(booking("ames", 6, 200, day))
  expect not timetable.has_room_for(booking("ames", 7, 200, day))
  expect timetable.has_room_for(booking("bose", 7, 200, day))
  expect timetable.has_room_for(booking("ames", 700, 720, night))
  expect timetable.has_room_for(booking("ames", 7, 1_440, next_day))
}

test "day shifts that overlap share one allowance" {
  timetable = timetable_of(List.filled_by(4, i => booking("ames", 30, 30 * i, day)))
  overlapping = Shift { kind: :day, start: 719, end: 1_439 }
  touching = Shift { kind: :day, start: 720, end: 1_440 }
  expect not timetable.has_room_for(booking("ames", 6, 800, overlapping))
  expect timetable.has_room_for(booking("bose", 6, 800, overlapping))
  expect timetable.has_room_for(booking("ames", 6, 800, touching))
}

// This is why Timetable's claim counts by `daytime_share`.
test "a day that overlaps two others can be charged with more than the allowance" {
  days = [0, 400, 800].map(start => Shift { kind: :day, start, end: start + 720 })
  timetable = timetable_of(days.flat_map(shift => {
    [0, 30].map(offset => booking("ames", 30, shift.start + offset, shift))
  }))

  expect days.map(shift => timetable.daytime_used("ames", shift)) == [120, 180, 120]
}

test "maintenance and a run may touch but not overlap, whichever came first" {
  var timetable = timetable_of([booking("ames", 10, 0, day)])
  expect not timetable.add_maintenance(maintenance_period(9, 20))
  expect timetable.add_maintenance(maintenance_period(10, 20))
  expect timetable.add_maintenance(maintenance_period(40, 41))
  expect timetable.has_room_for(booking("ames", 20, 20, day))
  expect not timetable.has_room_for(booking("ames", 10, 19, day))
  expect not timetable.has_room_for(booking("ames", 30, 20, day))
}

test "an aborted run ends with the current minute, and gives back the rest of its time" {
  now = each(90, 94, 119)
  var timetable = timetable_of(List.filled_by(4, i => booking("ames", 30, 30 * i, day)))
  timetable.abort(3, now)
  expect timetable.bookings[3].start == 90 and timetable.bookings[3].end() == now + 1
  expect timetable.daytime_used("ames", day) == now + 1
  expect timetable.has_room_for(booking("bose", 30, now + 1, day))
  expect not timetable.has_room_for(booking("bose", 30, now, day))
  expect timetable.bookings[3].progress(each(0, now, now + 1, 9_999)) == :aborted
}

test "an aborted night run stays a night run, however short it has become" {
  var timetable = timetable_of([booking("ames", 630, 720, night)])
  timetable.abort(0, 720)
  expect timetable.bookings[0].minutes() == 1 and not timetable.bookings[0].run.may_go_in(:day)
  expect timetable.daytime_used("ames", day) == 0 and timetable.daytime_used("ames", next_day) == 0
}
