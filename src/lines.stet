// The lines in which the waiting runs stand, and the order in which those are asked.
import bytes { Bytes }
import ./groups { Group }
import ./shifts { Minute, Period }
import ./timetable { Booking, Run }

// Each group has a line of each kind, and each kind has its own turns.
pub table LineKind | period: Period {
  day              | :day
  long             | :night
  spare            | :night
}

// Saved turns have this name from when the night had only one line.
pub LineKind is Bytes { long as "night" }

pub type Line = (Group, LineKind)

// A short run that may go by day or at night stands in two lines.
fn stands_in(run: Run, kind: LineKind) -> Bool {
  match kind {
    :day | :spare => run.is_short() and run.may_go_in(kind.period)
    :long => not run.is_short()
  }
}

// The line in which the booking counts as a turn.
pub fn line_of(booking: Booking) -> Line {
  kind: LineKind = match booking.shift.period {
    :day => :day
    :night => if booking.run.is_short() { :spare } else { :long }
  }

  (booking.run.group, kind)
}

// When each line last began a run.
pub type LastTurns = Map<Line, Minute>

pub fn turn_time(last_turns: LastTurns, line: Line) -> Int {
  last_turns.get(line) else Int.min_value()
}

// A line's first run. Only that can go, or a long run could be passed over forever by its own
// group's shorter ones.
pub data Head { run: Run, kind: LineKind, last_turn: Int }

// Spare lines are asked after all the others. Within a kind, the line whose last turn was longest
// ago is asked first. Of those that have never had one, it's the line whose first run is oldest.
fn Head.rank(self) -> (Bool, Int, Int) { (@kind is :spare, @last_turn, Int(@run.id)) }

// `queues` has each group's runs, oldest first. `heads` is in order of rank.
pub type Lines {
  queues: Map<Group, List<Run>>,
  last_turns: LastTurns,
  pub readonly heads: List<Head>,
}

pub fn Lines.new(runs: [Run], last_turns: LastTurns) -> Lines {
  queues = runs.sorted_by(run => run.id).group_by(run => run.group)
  var heads = List<Head>()
  for _, queue in queues { heads.append(heads_of(queue, last_turns)) }
  heads.sort_by(head => head.rank())
  Lines { queues, last_turns, heads }
}

fn heads_of(queue: [Run], last_turns: LastTurns) -> List<Head> {
  LineKind.all.filter_map(kind => {
    run = try queue.first_where(run => stands_in(run, kind))
    Head { run, kind, last_turn: turn_time(last_turns, (run.group, kind)) }
  })
}

// Takes the booking's run out of its group's lines, and counts the turn.
pub fn Lines.take_turn(edit self, booking: Booking) {
  group = booking.run.group
  edit queue = @queues.get(group) else panic("the group is waiting")
  _ = queue.remove(queue.find(booking.run) else panic("the run is waiting"))
  @last_turns[line_of(booking)] = booking.start

  @heads.retain(head => head.run.group != group)
  @heads.append(heads_of(queue, @last_turns))
  @heads.sort_by(head => head.rank())
}
