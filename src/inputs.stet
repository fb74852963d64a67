// Checks the fields that several forms have, and names the field in each refusal.
import calls
import unicode
import /share/key_parser
import /share/keys { Sequence }
import ./rows { Name, Purpose }
import ./state { State }

pub fn sequence(written: Str) -> Sequence {
  key_parser.parse(written) catch problem { fail calls.invalid(problem.reason, field: "keys") }
}

// `Name` and `Purpose` allow zero-width characters alone, since some may be saved. `is_blank`
// doesn't.
pub fn name(typed: Name, field: Str) -> Name {
  if typed.is_blank() {
    fail calls.invalid("Enter a name of up to 60 characters.", field: field)
  }

  unicode.trim(typed)
}

pub fn purpose(typed: Purpose) -> Purpose {
  if typed.is_blank() {
    fail calls.invalid("Say what it does, in up to 100 characters.", field: "purpose")
  }

  unicode.trim(typed)
}

// A context's or a tool's new name, which mustn't differ from another's by its spaces alone.
pub fn single_spaced_name(typed: Name) -> Name { single_spaced(name(typed, "name")) }

// `unicode.words` would also put a space in place of U+FEFF, which shows as nothing.
pub fn single_spaced(text: Str) -> Text {
  words = unicode.split_where(text, c => c.is_space()).map(word => Text(word))
  words.filter(word => not word.is_empty()).join(" ")
}

pub fn context_id(db: State, chosen: Text?) -> Text {
  id = chosen else fail calls.invalid("Choose a context.", field: "context_id")
  if not db.contexts.has(id) {
    fail calls.invalid("That context has been removed. Choose another.", field: "context_id")
  }

  id
}
