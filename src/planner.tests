import ./groups { Group }
import ./helpers { berlin, maintenance_period, utc }
import ./shifts { Choice }
import ./timetable { RunId, RunLength }

// The runs are numbered from 1, and are all ready.
fn runs_of(requests: [(Group, RunLength)]) -> List<Run> {
  List.filled_by(requests.size, i => {
    Run { id: RunId(i + 1), group: requests[i].0, minutes: requests[i].1, ready: 0 }
  })
}

fn runs_with_choices(requests: [(Group, RunLength, Choice)]) -> List<Run> {
  var runs = runs_of(requests.map(request => (request.0, request.1)))
  for i, request in requests { runs[i].choice = request.2 }
  runs
}

// Returns each booking as its run's number, and its day of the month and time in Berlin.
fn planned(
  runs: [Run],
  from: Str,
  maintenance: [(Str, Str)] = [],
  last_turns: LastTurns = Map(),
) -> Text {
  var timetable = Timetable.new()
  for (start, end) in maintenance {
    expect timetable.add_maintenance(maintenance_period(utc(start), utc(end)))
  }

  lab = berlin()
  plan(edit timetable, runs, last_turns, utc(from), lab)
  timetable.bookings
    .map(booking => "{booking.run.id} {lab.format("%d/%H:%M", shifts.moment_of(booking.start))}")
    .join(", ")
}

test "groups take turns, and each group's runs keep their order" {
  runs = runs_of([("a", 10), ("a", 10), ("a", 10), ("b", 20), ("b", 5), ("c", 10)])
  expect planned(runs.reversed(), "2027-01-07T08:00")
    == "1 07/09:00, 4 07/09:10, 6 07/09:30, 2 07/09:40, 5 07/09:50, 3 07/09:55"
}

test "the group whose last turn was longest ago goes first, and a night's turn isn't a day's" {
  runs = runs_of([("a", 10), ("b", 10), ("c", 10)])
  last_turns: LastTurns = Map.of_pairs([(("a", :day), 9), (("b", :day), 5), (("c", :long), 99)])
  expect planned(runs, "2027-01-07T08:00", last_turns: last_turns)
    == "3 07/09:00, 2 07/09:10, 1 07/09:20"
}

test "a long run waits for the night, and a short one for the morning" {
  runs = runs_of([("a", 31), ("a", 30), ("a", 30)])
  expect planned(runs, "2027-01-07T18:10") == "2 07/19:10, 1 07/20:00, 3 08/08:00"
}

test "a group whose run doesn't fit tonight goes first tomorrow night" {
  runs = runs_of([("a", 300), ("b", 720), ("a", 300), ("a", 300), ("b", 40)])
  expect planned(runs, "2027-01-07T08:00")
    == "1 07/20:00, 3 08/01:00, 2 08/20:00, 4 09/20:00, 5 10/01:00"
}

test "work beyond the allowance waits for the next day, though the instrument is idle" {
  runs = runs_of([("a", 30), ("a", 30), ("a", 30), ("a", 30), ("a", 6), ("b", 6)])
  expect planned(runs, "2027-01-07T08:00")
    == "1 07/09:00, 6 07/09:30, 2 07/09:36, 3 07/10:06, 4 07/10:36, 5 08/08:00"
}

test "a run that fits goes before maintenance, and the others go after it" {
  runs = runs_of([("a", 16), ("b", 15), ("c", 700)])
  maintenance = [
    ("2027-01-08T06:00", "2027-02-01T12:00"),
    ("2027-01-07T08:15", "2027-01-07T09:00"),
    ("2027-01-07T08:30", "2027-01-07T10:00"),
  ]
  expect planned(runs, "2027-01-07T08:00", maintenance) == "2 07/09:00, 1 07/11:00, 3 01/20:00"
}

test "the longest run skips the night that loses an hour" {
  expect planned(runs_of([("a", 720)]), "2027-03-27T08:00") == "1 28/20:00"
}

test "nobody waits for a run that isn't ready" {
  var runs = runs_of([("a", 10), ("b", 10), ("c", 10)])
  runs[0].ready = utc("2027-01-07T08:03")
  runs[2].ready = utc("2027-01-07T08:25")
  expect planned(runs, "2027-01-07T08:00") == "2 07/09:00, 1 07/09:10, 3 07/09:25"
}

test "a long run goes before a spare one, but only if it's its group's next and is ready" {
  var runs = runs_with_choices([
    ("a", 10, :night),
    ("a", 10, :night),
    ("b", 720, :day),
    ("b", 40, :day),
    ("c", 40, :either),
  ])
  runs[4].ready = utc("2027-01-07T20:01")
  expect planned(runs, "2027-01-07T20:00")
    == "1 07/21:00, 5 07/21:10, 2 07/21:50, 3 08/20:00, 4 09/20:00"
}

test "a group that has had no spare turn ranks by the run that's first in that line by then" {
  runs = runs_with_choices([("a", 10, :either), ("b", 10, :night), ("a", 10, :night)])
  expect planned(runs, "2027-01-07T08:00") == "1 07/09:00, 2 07/20:00, 3 07/20:10"
}

test "a group that has had no day turn ranks by the run that's first in that line by then" {
  runs = runs_with_choices([("a", 10, :either), ("b", 10, :day), ("a", 10, :day)])
  expect planned(runs, "2027-01-07T19:00") == "1 07/20:00, 2 08/08:00, 3 08/08:10"
}

test "an `either` run can go from one line while it's behind another run in the other" {
  runs = runs_with_choices([("a", 10, :day), ("a", 10, :either), ("a", 10, :day)])
  expect planned(runs, "2027-01-07T19:00") == "2 07/20:00, 1 08/08:00, 3 08/08:10"
}
