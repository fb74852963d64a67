// Reads a pasted list of a tool's keys, since a screen reader has hundreds.
import calls
import /share/key_parser
import /share/keys { Sequence }
import ./cells
import ./rows { Purpose }
import ./state { State }

const max_lines = 500

pub data Line { keys: Sequence, purpose: Purpose, context_id: Text }

// `default_id` is the context for the lines that name none.
pub fn parse(db: State, list: Str, default_id: Str) -> List<Line> {
  claim if succeeds and db.contexts.has(default_id) {
    every line in result { db.contexts.has(line.context_id) }
  }

  var found = List<Line>()
  for index, text in list.lines() {
    if text.is_blank() { continue }
    if found.size == max_lines { refuse("Paste up to {max_lines} lines at a time.") }

    line = cells.of(text) catch refusal { refuse("Line {index + 1}: {refusal.message}") }
    words =
      line.purpose else refuse("Line {index + 1} needs a colon between the keys and what they do.")
    sequence = key_parser.parse(line.keys) catch problem {
      refuse("Line {index + 1}: {problem.reason}")
    }

    purpose = (if words.is_blank() { none } else { Purpose.of(words) })
      else refuse("Line {index + 1} has to say what the keys do, in up to 100 characters.")
    context_id = line.context_id(db, default_id) catch refusal {
      refuse("Line {index + 1}: {refusal.message}")
    }

    found.push(Line { keys: sequence, purpose, context_id })
  }

  found
}

fn refuse(reason: Str) -> never { fail calls.invalid(reason, field: "list") }
