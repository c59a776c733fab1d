// The dialogue with a caller who has signed in.
import server/rules
import ./groups { Group }
import ./protocol { Request }
import ./replies
import ./samples { Sample }
import ./state { database }

pub type Session { pub readonly group: Group }

pub fn Session.new(group: Group) -> Session { Session { group } }

pub fn Session.respond(edit self, request: Request) -> Text {
  match request {
    :solvents => replies.solvents()
    :experiments => replies.experiments()
    :tube(label, solvent) => {
      id = database.change(rules.no_caller(), (state, _) => state.submit(Sample(label, solvent)))
      "OK run {id}"
    }
  }
}
