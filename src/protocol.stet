// Parses a line into a request. README.md lists the commands.
import ./catalog { Solvent }
import ./refusal { Refusal }
import ./samples { Label }

pub type Request = tube(label: Label, solvent: Solvent)

pub table Command | arguments: Str  | purpose: Str {
  tube            | "label solvent" | "begin a draft for this tube"
}

pub fn parse(line: [u8]) -> Request {
  words = (line.utf8() else fail Refusal.unknown).words().list()
  verb = words.first() else fail Refusal.unknown
  command = Command.from_name(verb.lower_ascii()) else fail Refusal.unknown
  match (command, words[1..]) {
    (:tube, [label, solvent]) => :tube(parse_label(label), parse_solvent(solvent))
    else => fail Refusal.usage
  }
}

fn parse_label(word: Str) -> Label { Label.of(word) else fail Refusal.label }

fn parse_solvent(word: Str) -> Solvent {
  Solvent.from_name(word.lower_ascii()) else fail Refusal.solvent
}
