// The lines in which the waiting runs stand, and the order in which those are asked.
part proofs/lines

import bytes { Bytes }
import ./groups { Group }
import ./shifts { Minute, ShiftKind }
import ./timetable { Booking, Run }

// Each group has a line of each kind, and each kind has its own turns.
pub table LineKind | shift_kind: ShiftKind {
  day              | :day
  long             | :night
  spare            | :night
}

// Saved turns have this name from when the night had only one line.
pub LineKind is Bytes { long as "night" }

pub type Line = (Group, LineKind)

// A short run that may go by day or at night stands in two lines.
pub fn stands_in(run: Run, kind: LineKind) -> Bool {
  match kind {
    :day | :spare => run.is_short() and run.may_go_in(kind.shift_kind)
    :long => not run.is_short()
  }
}

// The line in which the booking counts as a turn.
pub fn line_of(booking: Booking) -> Line {
  kind: LineKind = match booking.shift.kind {
    :day => :day
    :night => if booking.run.is_short() { :spare } else { :long }
  }

  (booking.run.group, kind)
}

// When each line last began a run.
pub type LastTurns = Map<Line, Minute>

pub fn turn_time(last_turns: LastTurns, line: Line) -> Int {
  last_turns.get(line) else Int.min_value()
}

// A line's first run. Only that can go, or a long run could be passed over forever by its own
// group's shorter ones.
pub data Head { run: Run, kind: LineKind, last_turn: Int }

// Spare lines are asked after all the others. Within a kind, the line whose last turn was longest
// ago is asked first. Of those that have never had one, it's the line whose first run is oldest.
fn Head.rank(self) -> (Bool, Int, Int) { (@kind is :spare, @last_turn, Int(@run.id)) }

// `queues` has each group's runs, oldest first.
pub type Lines {
  queues: Map<Group, List<Run>>,
  pub readonly last_turns: LastTurns,
  pub readonly heads: List<Head>,
}
  claim every group, queue in @queues { is_queue(queue, group) }

  // `heads` has the first run of every line and nothing else, in order of rank.
  claim every head in @heads {
    is_head(head, queue_of(@queues, head.run.group), @last_turns)
  }
  claim every _, queue in @queues { covers(@heads, queue) }
  claim every j in 0..@heads.size {
    every i in 0..j { @heads[i].rank() <= @heads[j].rank() }
  }

spec fn queue_of(queues: Map<Group, List<Run>>, group: Group) -> [Run] {
  if queues.get(group) is some(queue) { queue } else { [] }
}

spec fn is_queue(queue: [Run], group: Group) -> Bool {
  every j, run in queue {
    run.group == group and every i in 0..j { queue[i].id <= run.id }
  }
}

spec fn is_head(head: Head, queue: [Run], last_turns: LastTurns) -> Bool {
  queue.has(head.run)
    and stands_in(head.run, head.kind)
    and head.last_turn == turn_time(last_turns, (head.run.group, head.kind))
    and every run in queue {
      if stands_in(run, head.kind) { head.run.id <= run.id }
    }
}

// Whether each line that these runs stand in has a head.
pub spec fn covers(heads: [Head], runs: [Run]) -> Bool {
  every run in runs {
    every kind: LineKind {
      if stands_in(run, kind) {
        any head in heads { head.run.group == run.group and head.kind == kind }
      }
    }
  }
}

pub spec fn Lines.times_waiting(self, run: Run) -> Int {
  queue_of(@queues, run.group).count_of(run)
}

pub fn Lines.new(runs: [Run], last_turns: LastTurns) -> Lines {
  claim every run: Run { result.times_waiting(run) == runs.count_of(run) }
  claim identical(result.last_turns, last_turns)

  oldest_first = runs.sorted_by(run => run.id)
  queues = oldest_first.group_by(run => run.group)
  prove every group, queue in queues { is_queue(queue, group) } by {
    groups_in_order(oldest_first, group)
    prove queue == oldest_first.filter(run => run.group == group)
  }

  var heads = List<Head>()
  for _, queue in queues {
    invariant every head in heads { is_head(head, queue_of(queues, head.run.group), last_turns) }
    invariant every group, done in queues { _rest.has(group) or covers(heads, done) }

    heads.append(heads_of(queue, last_turns))
  }

  heads.sort_by(head => head.rank())
  Lines { queues, last_turns, heads }
}

fn heads_of(queue: [Run], last_turns: LastTurns) -> List<Head> {
  proved require queue.is_empty() or is_queue(queue, queue[0].group)
  claim covers(result, queue) and every head in result { is_head(head, queue, last_turns) }

  LineKind.all.filter_map(kind => {
    run = try queue.first_where(run => stands_in(run, kind))
    Head { run, kind, last_turn: turn_time(last_turns, (run.group, kind)) }
  })
}

// Takes the booking's run out of its group's lines, and counts the turn.
pub fn Lines.take_turn(edit self, booking: Booking) {
  proved require @times_waiting(booking.run) > 0
  claim every run: Run {
    @times_waiting(run) + [booking.run].count_of(run) == (old self).times_waiting(run)
  }

  claim every line: Line {
    turn_time(@last_turns, line)
      == if line == line_of(booking) { booking.start } else { turn_time(old @last_turns, line) }
  }

  group = booking.run.group
  edit queue = @queues.get(group) else panic("the group is waiting")
  _ = queue.remove(queue.find(booking.run) else panic("the run is waiting"))
  @last_turns[line_of(booking)] = booking.start

  @heads.retain(head => head.run.group != group)
  @heads.append(heads_of(queue, @last_turns))
  @heads.sort_by(head => head.rank())
}
