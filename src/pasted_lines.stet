// Cuts a pasted list into lines, and a line into cells. team_lines.stet and tool_lines.stet then
// each check those in their own order, and in their own words.
import calls
import unicode
import ./inputs
import ./state { State }

pub fn refuse(reason: Str) -> never { fail calls.invalid(reason, field: "list") }

// ## Lines

const max_lines = 500

// `number` counts from 1, and blank lines count too.
pub data Line { number: Int, text: Str }

// Gives the lines that aren't blank.
pub fn of(list: Str) -> List<Line> {
  var found = List<Line>()
  for index, text in list.lines() {
    if not text.is_blank() { found.push(Line { number: index + 1, text }) }
  }

  found
}

pub fn check_count(count: Int) {
  if count > max_lines { refuse("Paste up to {max_lines} lines at a time.") }
}

// ## Cells

// `purpose` is none if the line has no tab or colon, and `context` if it names none.
pub data Cells { keys: Text, purpose: Text?, context: Text? }

// Neither a tab nor a colon is a key.
pub fn Line.cells(self) -> Cells {
  var cells = @text.split('\t').list()
  while cells.size > 1 and cells[cells.size - 1].is_blank() { _ = cells.pop() }
  if cells is [only] and only.cut(':') is (keys, some(purpose)) { cells = [keys, purpose] }
  if cells.size > 3 {
    refuse("There's a fourth cell. Give only keys, a purpose and a context.")
  }

  trimmed = cells.map(cell => Text(unicode.trim(cell)))
  Cells { keys: trimmed[0], purpose: trimmed.get(1), context: trimmed.get(2) }
}

// `default_id` is for a line that names none. Names are saved with single spaces, apart from some
// old ones.
pub fn Cells.context_id(self, db: State, default_id: Str) -> Text {
  claim if succeeds and db.contexts.has(default_id) { db.contexts.has(result) }

  name = @context else return default_id
  for spelling in [Text(name), inputs.single_spaced(name)] {
    if db.contexts.find(it => it.name, unicode.name_key(spelling)) is some((id, _)) { return id }
  }

  refuse("There's no context called “{name}”.")
}
