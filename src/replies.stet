// The wording of replies. None of them ends with a newline.
import ./catalog { Kind, Parameter, Solvent }
import ./protocol { Command }
import ./refusal { Refusal }

pub fn refused(reason: Refusal) -> Text { "ERR {reason.name} {reason.explanation}" }

// The first line says how many follow it.
fn listing(lines: [Text]) -> Text {
  var reply = "OK {lines.size.with_noun("line", "lines")}"
  for line in lines { reply.add("\n{line}") }
  reply
}

pub fn help() -> Text {
  listing(Command.all.map(command => {
    usage = "{command.name.upper_ascii()} {command.arguments}"
    "{usage.pad_end(28)}{command.purpose}"
  }))
}

// ## The catalog

pub fn solvents() -> Text {
  listing(Solvent.all.map(solvent => "{solvent.name} {solvent.title}"))
}

pub fn experiments() -> Text { listing(Kind.all.map(kind => kind_line(kind))) }

fn kind_line(kind: Kind) -> Text {
  var line = "{kind.name} ({kind.title})"
  if catalog.preliminary_scan(kind) is some(scan) { line.add(" after={scan.name}") }
  for parameter in adjustable_parameters(kind) {
    range = catalog.permitted(kind, parameter)
    line.add(" {parameter.name}={range.least}..{range.most}")
    if range.step > 1 { line.add("/{range.step}") }
  }

  line
}

fn adjustable_parameters(kind: Kind) -> List<Parameter> {
  Parameter.all.filter(parameter => not catalog.permitted(kind, parameter).is_fixed())
}
