// Compares the schedule with an instrument that has no plan, and just decides what to do each
// minute. The model follows the written rules, and calls none of the program's code. It works out
// the laboratory's time for itself, through a change of the clocks.
import sim
import zone { Offset, Zone }
import ./helpers { maintenance_period, utc }
import ./schedule { Schedule }
import ./shifts { Choice }
import ./timetable { MaintenanceId, Run, RunId }

const week = 7 * 24 * 60
const first_midnight = utc("2027-03-01T00:00")

data Job { id: Int, group: Text, minutes: Int, ready: Int, choice: Choice }
type Line = day | long | spare
data Started { job: Job, line: Line, at: Int, until: Int, is_aborted: Bool = false }
data Maintenance { id: Int, start: Int, end: Int }

// It's `ahead` minutes ahead of UTC until the minute `change`, and then it jumps.
data WallClock { ahead: Int, change: Int, jump: Int }

// Counts the shifts since 1970. The days get even numbers.
fn WallClock.shift_number(self, at: Int) -> Int {
  shown = at + @ahead + if at < @change { 0 } else { @jump }
  (shown - 8 * 60) / 720
}

fn WallClock.zone(self) -> Zone {
  Zone.from_changes(offset(@ahead), [(Moment.from_seconds(60 * @change), offset(@ahead + @jump))])
}

fn offset(minutes: Int) -> Offset { Offset { seconds: 60 * minutes, name: "LAB" } }

type Instrument {
  clock: WallClock,
  now: Int,
  waiting: List<Job> = [],
  started: List<Started> = [],
  forgotten: Size = 0,
  maintenance: List<Maintenance> = [],
}

fn Job.is_in(self, line: Line) -> Bool {
  if @minutes > 30 { return line is :long }
  match @choice {
    :day => line is :day
    :night => line is :spare
    :either => line is :day | :spare
  }
}

fn Instrument.could_start(self, job: Job, line: Line) -> Bool {
  shift = @clock.shift_number(@now)
  if not job.is_in(line) or (line is :day) != (shift % 2 == 0) { return false }
  if @clock.shift_number(@now + job.minutes - 1) != shift { return false }
  if @now < job.ready { return false }
  if @waiting.any(other => other.group == job.group and other.is_in(line) and other.id < job.id) {
    return false
  }

  if @maintenance.any(period => period.start < @now + job.minutes and @now < period.end) {
    return false
  }

  today =
    @started.filter(past => past.job.group == job.group and @clock.shift_number(past.at) == shift)
  line is not :day or today.sum(past => past.until - past.at) + job.minutes <= 120
}

fn Instrument.tick(edit self) {
  @now += 1
  if @started.last() is some(last) and @now < last.until { return }

  for line in [Line.day, :long, :spare] {
    able = @waiting.filter(job => @could_start(job, line))
    chosen = able.min_by(job => (@last_turn(job, line), job.id)) else continue
    @waiting.retain(job => job.id != chosen.id)
    @started.push(Started { job: chosen, line, at: @now, until: @now + chosen.minutes })
    return
  }
}

fn Instrument.last_turn(self, job: Job, line: Line) -> Int {
  @started.last_where(past => past.job.group == job.group and past.line == line)?.at else -1
}

fn Instrument.is_busy_during(self, start: Int, end: Int) -> Bool {
  @started.any(past => past.at < end and start < past.until)
}

// Returns the runs whose shifts had ended a week before the latest run began. The model still
// remembers them, since forgetting them mustn't change whose turn it is.
fn Instrument.forget(edit self) -> List<RunId> {
  latest = @started.last() else return []
  first_kept = @clock.shift_number(latest.at - week)
  stale = @started[@forgotten..].filter(past => @clock.shift_number(past.at) < first_kept)
  @forgotten += stale.size
  stale.map(past => RunId(past.job.id))
}

fn Instrument.eventual_times(self) -> List<(Int, Int, Int)> {
  var future = copy self
  while not future.waiting.is_empty() { future.tick() }
  future.started[@forgotten..].map(past => (past.job.id, past.at, past.until))
}

// These favor the lengths and the waits at which a rule changes its answer.
fn some_length() -> Int {
  sim.one_of([6, 10, 29, 30, 30, 30, 31, 60, 120, 360, 660, 661, 719, 720])
}

fn some_wait() -> Int { [1, 2, 3, 10, 30, 60, 240, 690][Sim.below(8)] }

// The clocks change at 02:00 on one of the first three nights, unless the jump is 0.
fn some_clock() -> WallClock {
  ahead = sim.one_of([0, 60, -300, 345, 630, -600, 780])
  change = first_midnight + 1_440 * (1 + Sim.below(3)) + 2 * 60 - ahead
  WallClock { ahead, change, jump: sim.one_of([0, 60, -60, 30]) }
}

type Step = submit | cancel | abort | close | reopen | wait | holiday

fn some_step() -> Step {
  if Sim.below(40) == 0 { return :holiday }
  if Sim.below(2) == 0 { return :submit }
  sim.one_of([Step.submit, :cancel, :abort, :close, :reopen, :wait])
}

// Usually names the latest run to begin. The period that follows is numbered `id`.
fn abort(edit schedule: Schedule, edit model: Instrument, id: Int) {
  now = model.now
  target = if Sim.below(4) == 0 { id - Sim.below(8) } else { model.started.last()?.job.id else id }
  index = model.started.find_where(past => {
    past.job.id == target and now < past.until and not past.is_aborted
  })

  var draft = copy schedule
  if index is some(running) {
    end = now + 1 + some_wait()
    draft.abort(RunId(target), now)
    draft.close(maintenance_period(now + 1, end, id), now, model.clock.zone())
    schedule = draft
    model.started[running] = Started { ..model.started[running], until: now + 1, is_aborted: true }
    model.maintenance.push(Maintenance { id, start: now + 1, end })
  } else if model.waiting.any(job => job.id == target)
      or model.started[model.forgotten..].any(past => past.job.id == target) {
    expect draft.abort(RunId(target), now) fails :state
  } else {
    expect draft.abort(RunId(target), now) fails :missing
  }
}

fn take_step(
  edit schedule: Schedule,
  edit model: Instrument,
  step: Step,
  id: Int,
  choices: [Choice],
) {
  (now, lab) = (model.now, model.clock.zone())
  var draft = copy schedule
  match step {
    :submit => {
      group = ["a", "a", "b", "c"][Sim.below(4)]
      choice = sim.one_of(choices)
      job = Job { id, group, minutes: some_length(), ready: now + Sim.below(4), choice }
      _ = draft.submit(
        Run { id: RunId(id), group, minutes: job.minutes, ready: job.ready, choice },
        now,
        lab,
      )
      model.waiting.push(job)
      expect draft.forget_old_runs() == model.forget()
    }
    :cancel => {
      target = id - Sim.below(8)
      if not model.waiting.any(job => job.id == target) {
        was_started = model.started[model.forgotten..].any(past => past.job.id == target)
        if was_started {
          expect draft.cancel(RunId(target), now, lab) fails :begun
        } else {
          expect draft.cancel(RunId(target), now, lab) fails :missing
        }

        return
      }

      draft.cancel(RunId(target), now, lab)
      model.waiting.retain(job => job.id != target)
    }
    :abort => {
      // Few runs would be under way if this didn't wait for one.
      if not model.waiting.is_empty() {
        while not model.is_busy_during(model.now, model.now + 1) { model.tick() }
        for _ in 0..sim.one_of([0, 1, 5, 29]) { model.tick() }
      }

      abort(edit schedule, edit model, id)
      return
    }
    :close => {
      start = now + some_wait() - 1
      end = start + some_wait()
      if model.is_busy_during(start, end) {
        expect draft.close(maintenance_period(start, end, id), now, lab) fails :running
        return
      }

      draft.close(maintenance_period(start, end, id), now, lab)
      model.maintenance.push(Maintenance { id, start, end })
    }
    :reopen => {
      coming = model.maintenance.filter(period => now < period.end)
      if coming.is_empty() { return }
      target = sim.one_of(coming).id
      draft.reopen(MaintenanceId(target), now, lab)
      for edit period in model.maintenance {
        if period.id == target and period.end > now + 4 { period.end = now + 4 }
      }

      model.maintenance.retain(period => period.start < period.end)
    }
    :wait => for _ in 0..some_wait() { model.tick() }
    :holiday => for _ in 0..week + some_wait() { model.tick() }
  }

  schedule = draft
}

test "the plan is what an instrument that decides minute by minute would do" {
  simulate(() => {
    // With many `day` runs, the allowance is often used up.
    choices = sim.one_of<List<Choice>>([
      [:day],
      [:day, :either],
      [:day, :night, :either],
      [:night, :either],
    ])
    var schedule = Schedule.new()
    var model = Instrument { clock: some_clock(), now: first_midnight + 60 * Sim.below(24) }
    for id in 1..=10 + Sim.below(60) {
      take_step(edit schedule, edit model, some_step(), id, choices)
    }

    bookings = schedule.timetable.bookings
    expect bookings.map(booking => (Int(booking.run.id), Int(booking.start), booking.end()))
      == model.eventual_times()
  })
}
