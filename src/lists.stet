// A team's whole list of shortcuts, which is pasted from a spreadsheet.
import calls
import server/backend { Tx, User }
import ./allowance
import ./list_lines { Line, Pasted }
import ./proposing
import ./rows { Terms }
import ./state { State }

// `ids` are those of the new proposals, in the order of their lines.
pub data Sent { ids: List<Text>, skipped: Int }

// Proposes every new line, or none of them.
export mutation send(user: User, edit db: State, edit tx: Tx, pasted: Pasted) -> Sent {
  lines = list_lines.read_all(db, user, pasted)
  check_none_is_bad(lines)
  batch = new_terms(lines)
  allowance.check_room(db, user, tx.now, batch.size)

  var ids = List<Text>()
  for terms in batch { ids.push(proposing.add(edit db, edit tx, user, terms)) }
  Sent { ids, skipped: lines.size - batch.size }
}

fn new_terms(lines: [Line]) -> List<Terms> {
  lines.filter_map(line => if line.reading is :new(terms) { some(copy terms) } else { none })
}

fn check_none_is_bad(lines: [Line]) {
  bad = lines.filter(line => line.reading is :bad(_))
  if bad.first() is some(Line { number, reading: :bad(reason) }) {
    count = bad.size.with_noun("line is", "lines are")
    fail calls.invalid(
      "Nothing was sent, since {count} bad. Line {number}: {reason}",
      field: "list",
    )
  }
}
