import codec
import ./groups { Group }
import ./helpers { maintenance_period, utc }
import ./shifts { Choice }
import ./timetable { RunLength }

const nine = utc("2027-01-07T09:00")
const lab = Zone.new_utc()

// Times here are in minutes after nine. Returns when the run starts.
fn Schedule.ask(
  edit self,
  id: Int,
  group: Group,
  minutes: RunLength,
  at: Int,
  choice: Choice = :day,
) -> Int {
  run = Run { id: RunId(id), group, minutes, ready: nine + at, choice }
  @submit(run, nine + at, lab).start - nine
}

fn Schedule.starts(self) -> Text {
  @timetable.bookings.map(booking => "{booking.run.id} at {booking.start - nine}").join(", ")
}

test "a newcomer goes ahead of a busy group's waiting runs, but not of one that has begun" {
  var schedule = Schedule.new()
  for id in 1..=3 { _ = schedule.ask(id, "a", 10, at: -1) }
  expect schedule.ask(4, "b", 10, at: 10) == 20
  expect schedule.starts() == "1 at 0, 2 at 10, 4 at 20, 3 at 30"
}

test "a group can't get extra turns by submitting one run at a time" {
  var schedule = Schedule.new()
  for (id, group) in [(1, "a"), (2, "b"), (3, "c")] { _ = schedule.ask(id, group, 10, at: -1) }
  expect schedule.ask(4, "a", 10, at: 5) == 30
}

test "runs that are over still count toward the day's allowance" {
  var schedule = Schedule.new()
  for i in 0..4 {
    expect schedule.ask(i + 1, "a", 30, at: 60 * i) == 60 * i + 1
  }

  expect schedule.ask(5, "a", 6, at: 300) == 23 * 60
}

test "canceling a run frees its time and its share of the allowance, until it begins" {
  var schedule = Schedule.new()
  for id in 1..=5 { _ = schedule.ask(id, "a", 30, at: -1) }
  schedule.cancel(RunId(2), nine + 29, lab)
  expect schedule.starts() == "1 at 0, 3 at 30, 4 at 60, 5 at 90"
  expect schedule.cancel(RunId(2), nine + 30, lab) fails :missing
  expect schedule.cancel(RunId(3), nine + 30, lab) fails :begun
}

test "setting the clock back doesn't move a run that has begun" {
  var schedule = Schedule.new()
  _ = schedule.ask(1, "a", 10, at: -1)
  _ = schedule.ask(2, "a", 10, at: 5)
  _ = schedule.ask(3, "b", 10, at: -60)
  expect schedule.starts() == "1 at 0, 3 at 10, 2 at 20"
}

test "one group can't fill the queue" {
  var schedule = Schedule.new()
  for id in 1..=100 { _ = schedule.ask(id, "a", 6, at: -1) }
  var crowded = copy schedule
  expect crowded.ask(101, "a", 6, at: -1) fails :quota
  expect schedule.ask(101, "b", 6, at: -1) == 6
  _ = schedule.ask(102, "a", 6, at: 0)
}

test "an `either` run counts once toward its group's limit" {
  var schedule = Schedule.new()
  for id in 1..=100 { _ = schedule.ask(id, "a", 6, at: -1, choice: :either) }
  expect schedule.ask(101, "a", 6, at: -1, choice: each(Choice.all)) fails :quota
}

test "only maintenance that isn't over counts toward its limit" {
  var schedule = Schedule.new()
  for id in 1..=200 {
    schedule.close(maintenance_period(nine, nine + id, id), nine, lab)
  }

  expect schedule.close(maintenance_period(nine + 1, nine + 2, 201), nine, lab) fails :closures
  schedule.close(maintenance_period(nine + 1, nine + 2, 201), nine + 1, lab)
}

test "a group's place in turn outlasts the memory of its runs" {
  var schedule = Schedule.new()
  month = 30 * 24 * 60
  _ = schedule.ask(1, "a", 10, at: -1)
  _ = schedule.ask(2, "b", 10, at: -1)
  _ = schedule.ask(3, "c", 10, at: month - 61)
  _ = schedule.ask(4, "b", 10, at: month - 1)
  expect schedule.forget_old_runs() == [RunId(1), RunId(2)]
  expect schedule.ask(5, "a", 10, at: month - 1) == month
}

test "a clock that jumps ahead and back doesn't renew an allowance" {
  var schedule = Schedule.new()
  for id in 1..=4 { _ = schedule.ask(id, "a", 30, at: -1) }
  _ = schedule.ask(5, "b", 10, at: 30 * 24 * 60)
  expect schedule.forget_old_runs() == []
  expect schedule.ask(6, "a", 6, at: 200) == 23 * 60
}

test "an aborted run counts as its group's turn, by day or by night" {
  (minutes, start) = each((30, 0), (600, 11 * 60))
  var schedule = Schedule.new()
  for id in 1..=2 { _ = schedule.ask(id, "a", minutes, at: -1) }
  schedule.abort(RunId(1), nine + start)
  _ = schedule.ask(3, "b", minutes, at: start)
  expect schedule.starts().starts_with("1 at {start}, 3 at {start + 1}, 2 at ")
}

test "setting the clock back doesn't queue an aborted run again" {
  var schedule = Schedule.new()
  _ = schedule.ask(1, "a", 30, at: -1)
  schedule.abort(RunId(1), nine + 4)
  _ = schedule.ask(2, "b", 10, at: -60)
  expect schedule.starts() == "1 at 0, 2 at 5"
  expect schedule.abort(RunId(1), nine + 2) fails :state
  expect schedule.cancel(RunId(1), nine - 60, lab) fails :begun
}

// Group a has had a turn by day and b one at night, and c's short run is waiting.
const saved_with_two_lines: Str = "833031073faeff64624161c0b2c51bbc96c901624162c0bf791b5099c90102826e032c3760a3044558f461076446c7e01bbc96c901843541d85d5268faa64161010a1bbb96c90183241ff461cdde1b5099c9011b8096c901c0b2c5e01b5099c901843541d85d5268faa6416202183c1bbb96c90183241ff461cdde1b209cc9011b5099c901c0bf79e01b209cc901843541d85d5268faa64163030a1b5599c90183241ff461cdde1bf09ec9011b209cc901c0b2c5"

test "a schedule that was saved before there were spare lines keeps its runs and its turns" {
  saved = codec.from_hex(saved_with_two_lines) else panic("it's hex")
  var schedule = bytes.try_decode<Schedule>(saved) else panic("the old layout is still read")
  expect schedule.starts() == "1 at 0, 2 at 660, 3 at 1380"
  for (id, group, minutes) in [(4, "b", 60), (5, "a", 60), (6, "a", 10), (7, "b", 10)] {
    _ = schedule.ask(id, group, minutes, at: 670)
  }

  expect schedule.starts()
    == "1 at 0, 2 at 660, 5 at 720, 4 at 780, 3 at 1380, 7 at 1390, 6 at 1400"
}
