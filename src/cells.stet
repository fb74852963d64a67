// Reads one line of a pasted list, whether that's a team's or a tool's.
import calls
import unicode
import ./inputs
import ./state { State }

// `purpose` is none if the line has no tab or colon, and `context` if it names none.
pub data Cells { keys: Text, purpose: Text?, context: Text? }

// Neither a tab nor a colon is a key.
pub fn of(line: Str) -> Cells {
  var cells = line.split('\t').list()
  while cells.size > 1 and cells[cells.size - 1].is_blank() { _ = cells.pop() }
  if cells is [only] and only.cut(':') is (keys, some(purpose)) { cells = [keys, purpose] }
  if cells.size > 3 {
    fail calls.invalid("There's a fourth cell. Give only keys, a purpose and a context.")
  }

  trimmed = cells.map(cell => Text(unicode.trim(cell)))
  Cells { keys: trimmed[0], purpose: trimmed.get(1), context: trimmed.get(2) }
}

// `default_id` is for a line that names none. Names are saved with single spaces, apart from some
// old ones.
pub fn Cells.context_id(self, db: State, default_id: Str) -> Text {
  claim if succeeds and db.contexts.has(default_id) { db.contexts.has(result) }

  name = @context else return default_id
  for spelling in [Text(name), inputs.single_spaced(name)] {
    if db.contexts.find(it => it.name, unicode.name_key(spelling)) is some((id, _)) { return id }
  }

  fail calls.invalid("There's no context called “{name}”.")
}
