// Reads a pasted list of a tool's keys, since a screen reader has hundreds.
import calls
import unicode
import /share/key_parser
import /share/keys { Sequence }
import ./rows { Purpose }

const max_lines = 500

// Each line has some keys, then a tab or a colon, and then what they do. Neither of those is a key.
pub fn parse(list: Str) -> List<(Sequence, Purpose)> {
  var found = List<(Sequence, Purpose)>()
  for index, line in list.lines() {
    if line.is_blank() { continue }
    if found.size == max_lines { refuse("Paste up to {max_lines} lines at a time.") }

    (written, rest) = line.trim().cut(if line.trim().has('\t') { '\t' } else { ':' })
    words = rest else refuse("Line {index + 1} needs a colon between the keys and what they do.")
    sequence = key_parser.parse(written) catch problem {
      refuse("Line {index + 1}: {problem.reason}")
    }

    purpose = (if words.is_blank() { none } else { Purpose.of(unicode.trim(words)) })
      else refuse("Line {index + 1} has to say what the keys do, in up to 100 characters.")
    found.push((sequence, purpose))
  }

  found
}

fn refuse(reason: Str) -> never { fail calls.invalid(reason, field: "list") }
