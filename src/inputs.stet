// Checks the fields that several forms have, and names the field in each refusal.
import calls
import /share/key_parser
import /share/keys { Sequence }
import ./state { State }

pub fn sequence(written: Str) -> Sequence {
  key_parser.parse(written) catch problem { fail calls.invalid(problem.reason, field: "keys") }
}

pub fn context_id(db: State, chosen: Text?) -> Text {
  id = chosen else fail calls.invalid("Choose a context.", field: "context_id")
  if not db.contexts.has(id) {
    fail calls.invalid("That context has been removed. Choose another.", field: "context_id")
  }

  id
}
