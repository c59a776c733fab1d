// The wording of replies. None of them ends with a newline.
import ./protocol { Command }
import ./refusal { Refusal }

pub fn refused(reason: Refusal) -> Text { "ERR {reason.name} {reason.explanation}" }

// The first line says how many follow it.
fn listing(lines: [Text]) -> Text {
  var reply = "OK {lines.size.with_noun("line", "lines")}"
  for line in lines { reply.add("\n{line}") }
  reply
}

pub fn help() -> Text {
  listing(Command.all.map(command => {
    usage = "{command.name.upper_ascii()} {command.arguments}"
    "{usage.pad_end(28)}{command.purpose}"
  }))
}
