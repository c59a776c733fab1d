// The wording of replies. None of them ends with a newline.
import zone { Zone }
import ./catalog { Kind, Parameter, Solvent }
import ./groups { Group }
import ./protocol { Command }
import ./refusal { Refusal }
import ./samples { Sample }
import ./shifts { Minute }
import ./state { State }
import ./timetable { Booking, RunId, Timetable }

pub fn refused(why: Refusal) -> Text { "ERR {why.name} {why.explanation}" }

// The first line says how many follow it.
fn listing(lines: [Text]) -> Text {
  var reply = "OK {lines.size} {if lines.size == 1 { "line" } else { "lines" }}"
  for line in lines { reply.add("\n{line}") }
  reply
}

pub fn help() -> Text {
  listing(Command.all.map(command => {
    usage = "{command.name.upper_ascii()} {command.arguments}"
    "{usage.pad_end(28)}{command.purpose}"
  }))
}

// ## The catalog

pub fn solvents() -> Text {
  listing(Solvent.all.map(solvent => "{solvent.name} {solvent.title}"))
}

pub fn experiments() -> Text { listing(Kind.all.map(kind => kind_line(kind))) }

fn kind_line(kind: Kind) -> Text {
  var line = "{kind.name} ({kind.title})"
  if catalog.preliminary_scan(kind) is some(scan) { line.add(" after={scan.name}") }
  for parameter in adjustable_parameters(kind) {
    range = catalog.permitted(kind, parameter)
    line.add(" {parameter.name}={range.least}..{range.most}")
    if range.step > 1 { line.add("/{range.step}") }
  }

  line
}

fn adjustable_parameters(kind: Kind) -> List<Parameter> {
  Parameter.all.filter(parameter => not catalog.permitted(kind, parameter).is_fixed())
}

// ## Samples

pub fn draft(sample: Sample) -> Text { listing(sample_lines(sample)) }

fn sample_lines(sample: Sample) -> List<Text> {
  var lines: List<Text> = [
    "tube {sample.label} {sample.solvent.name}",
    "setup {stopwatch(sample.setup_seconds())}",
  ]
  for index, experiment in sample.experiments {
    var line = "{index + 1} {experiment.kind.name} {stopwatch(experiment.seconds())}"
    for parameter in adjustable_parameters(experiment.kind) {
      line.add(" {parameter.name}={experiment.value(parameter)}")
    }

    lines.push(line)
  }

  if sample.choice is not :day { lines.push("when {sample.choice.name}") }
  lines.push("total {stopwatch(60 * sample.minutes())}")
  lines
}

fn stopwatch(seconds: Int) -> Text {
  "{seconds / 3_600}:{(seconds / 60 % 60).zero_pad(2)}:{(seconds % 60).zero_pad(2)}"
}

// ## The schedule

// The offset tells apart the two times that look alike on the night that the clocks go back.
fn local_time(minute: Minute, lab: Zone) -> Text {
  lab.format("%Y-%m-%dT%H:%M%:z", shifts.moment_of(minute))
}

pub fn times(booking: Booking, lab: Zone) -> Text {
  start = local_time(booking.start, lab)
  "{booking.shift.kind.name} start={start} finish={local_time(booking.end(), lab)}"
}

fn booking_line(booking: Booking, now: Minute, lab: Zone) -> Text {
  // **An aborted run is never shown as done.**
  claim if booking.aborted_after is not none {
    result.starts_with("run {booking.run.id} {booking.run.group} aborted ")
  }

  "run {booking.run.id} {booking.run.group} {booking.progress(now).name} {times(booking, lab)}"
}

pub fn queue(state: State, caller: Group, now: Minute, lab: Zone) -> Text {
  bookings = state.schedule.timetable.bookings
  unfinished = bookings.filter(booking => booking.progress(now) is :waiting | :running)
  listing(unfinished.map(booking => {
    var line = booking_line(booking, now, lab)
    if state.sample_for(caller, booking.run) is some(sample) { line.add(" tube={sample.label}") }
    line
  }))
}

pub fn status(state: State, caller: Group, id: RunId, now: Minute, lab: Zone) -> Text {
  booking = state.booking(id)
  var lines: List<Text> = [booking_line(booking, now, lab)]
  if state.sample_for(caller, booking.run) is some(sample) { lines.append(sample_lines(sample)) }
  listing(lines)
}

// At night, this is about the coming day.
pub fn allowance(table: Timetable, group: Group, now: Minute, lab: Zone) -> Text {
  shift = shifts.shift_at(now, lab)
  day = if shift.kind is :day { shift } else { shifts.shift_at(shift.end, lab) }
  date = shifts.date_at(day.start, lab)
  "OK allowance {date} booked={table.daytime_used(group, day)} limit={timetable.daytime_allowance}"
}

pub fn maintenance(table: Timetable, now: Minute, lab: Zone) -> Text {
  listing(table.coming_maintenance(now).map(period => {
    span = "start={local_time(period.start, lab)} end={local_time(period.end, lab)}"
    "period {period.id} {span} {period.reason}"
  }))
}
