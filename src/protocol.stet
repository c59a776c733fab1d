// Parses a line into a request. README.md lists the commands.
import ./catalog { Solvent }
import ./refusal { Refusal }
import ./samples { Label }

// A Request needs a caller who has signed in, and the other messages don't.
pub type Message = help | quit | login(token: Text) | request(Request)

pub type Request = solvents | experiments | tube(label: Label, solvent: Solvent)

pub table Command | arguments: Str  | purpose: Str {
  help            | ""              | "list the commands"
  login           | "token"         | "sign in as a research group"
  solvents        | ""              | "list the solvents"
  experiments     | ""              | "list the experiments and the parameters that each permits"
  tube            | "label solvent" | "begin a draft for this tube"
  quit            | ""              | "close the connection"
}

pub fn parse(line: [u8]) -> Message {
  words = (line.utf8() else fail Refusal.unknown).words().list()
  verb = words.first() else fail Refusal.unknown
  command = Command.from_name(verb.lower_ascii()) else fail Refusal.unknown
  match (command, words[1..]) {
    (:help, []) => :help
    (:quit, []) => :quit
    (:login, [token]) => :login(token)
    (_, arguments) => :request(parse_request(command, arguments))
  }
}

fn parse_request(command: Command, arguments: [Str]) -> Request {
  match (command, arguments) {
    (:solvents, []) => :solvents
    (:experiments, []) => :experiments
    (:tube, [label, solvent]) => :tube(parse_label(label), parse_solvent(solvent))
    else => fail Refusal.usage
  }
}

fn parse_label(word: Str) -> Label { Label.of(word) else fail Refusal.label }

fn parse_solvent(word: Str) -> Solvent {
  Solvent.from_name(word.lower_ascii()) else fail Refusal.solvent
}
