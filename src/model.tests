// Compares the schedule with an instrument that has no plan, and just decides what to do each
// minute. The model follows the written rules, and calls none of the program's code. Its clock is
// UTC.
import sim
import zone { Zone }
import ./helpers { service }
import ./schedule { Schedule }
import ./timetable { MaintenanceId, Run, RunId }

data Job { id: Int, group: Text, minutes: Int, ready: Int }
data Started { job: Job, at: Int }
data Closure { id: Int, start: Int, end: Int }

type Instrument {
  now: Int,
  waiting: List<Job> = [],
  started: List<Started> = [],
  closures: List<Closure> = [],
}

fn same_line(a: Job, b: Job) -> Bool { a.group == b.group and (a.minutes > 30) == (b.minutes > 30) }

fn Instrument.could_start(self, job: Job) -> Bool {
  since_morning = (@now - 8 * 60) % 1_440
  is_short = job.minutes <= 30
  (opens, closes) = if is_short { (0, 720) } else { (720, 1_440) }
  if since_morning < opens or since_morning + job.minutes > closes { return false }
  if @now < job.ready { return false }
  if @waiting.any(other => same_line(other, job) and other.id < job.id) { return false }
  if @closures.any(c => c.start < @now + job.minutes and @now < c.end) { return false }

  today = @started.filter(past => same_line(past.job, job) and past.at / 1_440 == @now / 1_440)
  not is_short or today.sum(past => past.job.minutes) + job.minutes <= 120
}

fn Instrument.tick(edit self) {
  @now += 1
  if @started.last() is some(last) and @now < last.at + last.job.minutes { return }

  able = @waiting.filter(job => @could_start(job))
  chosen = able.min_by(job => (@last_turn(job), job.id)) else return
  @waiting.retain(job => job.id != chosen.id)
  @started.push(Started { job: chosen, at: @now })
}

fn Instrument.last_turn(self, job: Job) -> Int {
  @started.last_where(past => same_line(past.job, job))?.at else -1
}

fn Instrument.is_busy_during(self, start: Int, end: Int) -> Bool {
  @started.any(past => past.at < end and start < past.at + past.job.minutes)
}

fn Instrument.eventual_starts(self) -> List<(Int, Int)> {
  var future = copy self
  while not future.waiting.is_empty() { future.tick() }
  future.started.map(past => (past.job.id, past.at))
}

// These favor the lengths and the waits at which a rule changes its answer.
fn some_length() -> Int {
  [6, 10, 29, 30, 30, 30, 31, 120, 360, 719, 720][Sim.below(11)]
}

fn some_wait() -> Int { [1, 2, 3, 10, 30, 60, 240, 690][Sim.below(8)] }

type Step = submit | cancel | close | reopen | wait

fn take_step(edit schedule: Schedule, edit model: Instrument, step: Step, id: Int) {
  (now, lab) = (model.now, Zone.new_utc())
  var draft = copy schedule
  match step {
    :submit => {
      group = ["a", "a", "b", "c"][Sim.below(4)]
      job = Job { id, group, minutes: some_length(), ready: now + Sim.below(4) }
      _ = draft.submit(
        Run { id: RunId(id), group, minutes: job.minutes, ready: job.ready },
        now,
        lab,
      )
      model.waiting.push(job)
    }
    :cancel => {
      target = id - Sim.below(8)
      if not model.waiting.any(job => job.id == target) {
        was_started = model.started.any(past => past.job.id == target)
        if was_started {
          expect draft.cancel(RunId(target), now, lab) fails :begun
        } else {
          expect draft.cancel(RunId(target), now, lab) fails :missing
        }

        return
      }

      draft.cancel(RunId(target), now, lab)
      model.waiting.retain(job => job.id != target)
    }
    :close => {
      start = now + some_wait() - 1
      end = start + some_wait()
      if model.is_busy_during(start, end) {
        expect draft.close(service(start, end, id), now, lab) fails :running
        return
      }

      draft.close(service(start, end, id), now, lab)
      model.closures.push(Closure { id, start, end })
    }
    :reopen => {
      target = model.closures.first_where(closure => now < closure.end)?.id else return
      draft.reopen(MaintenanceId(target), now, lab)
      model.closures.retain(closure => closure.id != target)
    }
    :wait => for _ in 0..some_wait() { model.tick() }
  }

  schedule = draft
}

test "the plan is what an instrument that decides minute by minute would do" {
  simulate(() => {
    var schedule = Schedule.new(), model = Instrument { now: 1_440 + 60 * Sim.below(24) }
    for id in 1..=10 + Sim.below(60) {
      step = if Sim.below(2) == 0 { Step.submit } else { Step.all[Sim.below(Step.all.size)] }
      take_step(edit schedule, edit model, step, id)
    }

    starts = schedule.timetable.bookings.map(booking => (Int(booking.run.id), Int(booking.start)))
    expect starts == model.eventual_starts()
  })
}
