// Reads the lines of a tool's pasted list, since a screen reader has hundreds of keys.
import calls { CallError }
import /share/keys { Sequence }
import ./inputs
import ./pasted_lines { Line }
import ./rows { Purpose }
import ./state { State }

pub data ToolLine { keys: Sequence, purpose: Purpose, context_id: Text }

// What's missing from a line, in words that follow its number.
table Lack | words: Str {
  colon    | "needs a colon between the keys and what they do."
  purpose  | "has to say what the keys do, in up to 100 characters."
}

// It fails at the first line that's bad, or is one too many. `default_id` is the context for the
// lines that name none.
pub fn read_all(db: State, list: Str, default_id: Str) -> List<ToolLine> {
  claim if succeeds and db.contexts.has(default_id) {
    every line in result { db.contexts.has(line.context_id) }
  }

  var found = List<ToolLine>()
  for line in pasted_lines.of(list) {
    pasted_lines.check_count(found.size + 1)
    tool_line = read_one(db, line, default_id) catch fault {
      label: Text = "Line {line.number}"
      pasted_lines.refuse(match fault {
        Lack(lack) => "{label} {lack.words}"
        CallError(refusal) => "{label}: {refusal.message}"
      })
    }

    found.push(tool_line)
  }

  found
}

fn read_one(db: State, line: Line, default_id: Str) -> ToolLine {
  cells = line.cells()
  words = cells.purpose else fail Lack.colon
  sequence = inputs.sequence(cells.keys)
  if words.is_blank() { fail Lack.purpose }
  purpose = Purpose.of(words) else fail Lack.purpose
  ToolLine { keys: sequence, purpose, context_id: cells.context_id(db, default_id) }
}
