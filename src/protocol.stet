// Parses a line into a request. README.md lists the commands.
import time
import zone { Zone }
import ./catalog { Kind, Parameter, Solvent }
import ./refusal { Refusal }
import ./samples { Label }
import ./shifts { Choice, Minute }
import ./timetable { MaintenanceId, Reason, RunId }

// A Request needs a caller who has signed in, and the other messages don't.
pub type Message = help | quit | login(token: Text) | request(Request)

pub type Request =
  | solvents
  | experiments
  | tube(label: Label, solvent: Solvent)
  | copy(id: RunId, label: Label, solvent: Solvent)
  | add(kind: Kind)
  | set(number: Int, parameter: Parameter, value: Int)
  | drop(number: Int)
  | when(choice: Choice)
  | draft
  | offer
  | confirm
  | queue
  | status(id: RunId)
  | cancel(id: RunId)
  | allowance
  | maintenance
  | close(start: Minute, end: Minute, reason: Reason)
  | reopen(id: MaintenanceId)
  | abort(id: RunId, end: Minute, reason: Reason)
  | date(date: time.Date)

pub table Command | arguments: Str           | purpose: Str {
  help            | ""                       | "list the commands"
  login           | "token"                  | "sign in as a research group"
  solvents        | ""                       | "list the solvents"
  experiments     | ""                       | "list the experiments and the parameters that each permits"
  tube            | "label solvent"          | "begin a draft for this tube"
  copy            | "run label solvent"      | "begin a draft for this tube, as a copy of an earlier run"
  add             | "experiment"             | "add an experiment, after its preliminary scan"
  set             | "number parameter value" | "adjust one of the draft's experiments"
  drop            | "number"                 | "take an experiment out of the draft"
  when            | "day|night|either"       | "say when the draft may go, if it's a short run"
  draft           | ""                       | "show the draft and its length"
  offer           | ""                       | "say when the draft is expected to finish"
  confirm         | ""                       | "accept the offer"
  queue           | ""                       | "list the runs that haven't finished"
  status          | "run"                    | "show one run"
  cancel          | "run"                    | "withdraw a run that hasn't begun"
  allowance       | ""                       | "show your group's daytime minutes, today or next morning"
  maintenance     | ""                       | "list the maintenance periods to come"
  close           | "start end reason"       | "add a maintenance period (facility only)"
  reopen          | "period"                 | "remove a maintenance period (facility only)"
  abort           | "run end reason"         | "stop a running run, and close the instrument (facility only)"
  date            | "yyyy-mm-dd"             | "give today's date, to show that the server's clock is right"
  quit            | ""                       | "close the connection"
}

pub fn parse(line: [u8], lab: Zone) -> Message {
  text = line.utf8() else fail Refusal.unknown
  words = text.words().list()
  verb = words.first() else fail Refusal.unknown
  command = Command.from_name(verb.lower_ascii()) else fail Refusal.unknown
  match (command, words[1..]) {
    (:help, []) => :help
    (:quit, []) => :quit
    (:login, [_, ..]) => :login(text.trim_start().trim_prefix(verb).trim())
    (_, arguments) => :request(parse_request(command, arguments, lab))
  }
}

fn parse_request(command: Command, arguments: [Str], lab: Zone) -> Request {
  match (command, arguments) {
    (:solvents, []) => :solvents
    (:experiments, []) => :experiments
    (:tube, [label, solvent]) => :tube(parse_label(label), parse_solvent(solvent))
    (:copy, [id, label, solvent]) =>
      :copy(RunId(parse_number(id)), parse_label(label), parse_solvent(solvent))
    (:add, [kind]) => :add(parse_kind(kind))
    (:set, [number, parameter, value]) =>
      :set(parse_number(number), parse_parameter(parameter), parse_number(value))
    (:drop, [number]) => :drop(parse_number(number))
    (:when, [choice]) => :when(Choice.from_name(choice.lower_ascii()) else fail Refusal.usage)
    (:draft, []) => :draft
    (:offer, []) => :offer
    (:confirm, []) => :confirm
    (:queue, []) => :queue
    (:status, [id]) => :status(RunId(parse_number(id)))
    (:cancel, [id]) => :cancel(RunId(parse_number(id)))
    (:allowance, []) => :allowance
    (:maintenance, []) => :maintenance
    (:close, [start, end, _, ..]) =>
      :close(parse_time(start, lab), parse_time(end, lab), parse_reason(arguments[2..]))
    (:reopen, [id]) => :reopen(MaintenanceId(parse_number(id)))
    (:abort, [id, end, _, ..]) =>
      :abort(RunId(parse_number(id)), parse_time(end, lab), parse_reason(arguments[2..]))
    (:date, [date]) => :date(time.Date.parse(date) else fail Refusal.usage)
    else => fail Refusal.usage
  }
}

fn parse_number(word: Str) -> Int { word.parse_digits(10) else fail Refusal.usage }

fn parse_label(word: Str) -> Label { Label.of(word) else fail Refusal.label }

fn parse_solvent(word: Str) -> Solvent {
  Solvent.from_name(word.lower_ascii()) else fail Refusal.solvent
}

fn parse_kind(word: Str) -> Kind {
  Kind.from_name(word.lower_ascii()) else fail Refusal.experiment
}

fn parse_parameter(word: Str) -> Parameter {
  Parameter.from_name(word.lower_ascii()) else fail Refusal.parameter
}

// Without an offset, a time that the clocks skip or show twice is refused rather than guessed at.
fn parse_time(word: Str, lab: Zone) -> Minute {
  parsed = zone.parse("%Y-%m-%dT%H:%M", word)
    else zone.parse("%Y-%m-%dT%H:%M%z", word)
    else fail Refusal.time
  if parsed.offset is not none {
    return shifts.minute_of(parsed.moment() else fail Refusal.time)
  }

  :unique(moment) = parsed.moment_in(lab) else fail Refusal.time
  shifts.minute_of(moment)
}

fn parse_reason(words: [Str]) -> Reason { Reason.of(words.join(" ")) else fail Refusal.reason }
