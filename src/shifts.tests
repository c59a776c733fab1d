import tzdata
import ./helpers { berlin, berlin_rule, utc }

test "the day is from 08:00 to 20:00 by the laboratory's clock" {
  day = Shift { kind: :day, start: utc("2027-01-07T07:00"), end: utc("2027-01-07T19:00") }
  expect shift_at(utc(each("2027-01-07T07:00", "2027-01-07T18:59")), berlin()) == day
}

test "a night is the same shift on both sides of midnight" {
  night = Shift { kind: :night, start: utc("2027-01-07T19:00"), end: utc("2027-01-08T07:00") }
  minute = utc(each("2027-01-07T19:00", "2027-01-07T23:00", "2027-01-08T06:59"))
  expect shift_at(minute, berlin()) == night
}

test "a night is shorter or longer when the clocks change" {
  spring = shift_at(utc("2027-03-28T01:00"), berlin())
  autumn = shift_at(utc("2027-10-31T01:00"), berlin())
  expect spring.end - spring.start == 11 * 60
  expect autumn.end - autumn.start == 13 * 60
}

test "days and nights alternate all year, with no gap and no overlap" {
  rule = each(berlin_rule, "UTC0", "NPT-5:45", "LHST-10:30LHDT-11,M10.1.0,M4.1.0", "HST10")
  lab = zone.parse_posix(rule) else panic("the rule is valid")
  var shift = shift_at(utc("2027-01-01T00:00"), lab)
  for _ in 0..2 * 366 {
    next = shift_at(shift.end, lab)
    expect next.start == shift.end and next.kind != shift.kind
    expect shift_at(next.end - 1, lab) == next
    shift = next
  }
}

test "in every real time zone, the day is 08:00 to 20:00 around each change of the clocks" {
  for name in tzdata.names() {
    lab = tzdata.load(name) else panic("the name is listed")
    var moment = moment_of(utc("2027-01-01T00:00"))
    for _ in 0..3 {
      var shift = shift_at(minute_of(moment - 24h), lab)
      for _ in 0..4 {
        hours = [shift.start, shift.end].map(minute => lab.format("%H:%M", moment_of(minute)))
        expect hours.join("-") == if shift.kind is :day { "08:00-20:00" } else { "20:00-08:00" }
        expect 10 * 60 <= shift.end - shift.start <= 14 * 60
        next = shift_at(shift.end, lab)
        expect next.start == shift.end and shift_at(shift.end - 1, lab) == shift
        shift = next
      }

      moment = lab.next_change(moment) else break
    }
  }
}
