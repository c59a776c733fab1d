// The dialogue with a caller who has signed in. Its draft lasts only as long as the connection.
import server/rules
import ./groups { Group }
import ./protocol { Request }
import ./refusal { Refusal }
import ./replies
import ./samples { Sample }
import ./state { database }

pub type Session { pub readonly group: Group, draft: Sample? = none }

pub fn Session.new(group: Group) -> Session { Session { group } }

pub fn Session.respond(edit self, request: Request) -> Text {
  match request {
    :solvents => replies.solvents()
    :experiments => replies.experiments()
    :tube(label, solvent) => @replace_draft(Sample(label, solvent))
    :add(kind) => @revise(sample => sample.add(kind))
    :set(number, parameter, value) => @revise(sample => sample.set(number, parameter, value))
    :drop(number) => @revise(sample => sample.drop(number))
    :draft => replies.draft(@sample())
    :confirm => @confirm()
  }
}

fn Session.sample(self) -> Sample { @draft else fail Refusal.draft }

fn Session.replace_draft(edit self, sample: Sample) -> Text {
  @draft = sample
  replies.draft(sample)
}

fn Session.revise(edit self, make_edit: fn(edit Sample) fails Refusal) -> Text {
  var sample = @sample()
  make_edit(edit sample)
  @replace_draft(sample)
}

fn Session.confirm(edit self) -> Text {
  sample = @sample()
  if sample.experiments.is_empty() { fail Refusal.empty }
  id = database.change(rules.no_caller(), (state, _) => state.submit(sample))
  @draft = none
  "OK run {id}"
}
