// A team's whole list of shortcuts, which is pasted from a spreadsheet.
import calls
import server/backend { Tx, User }
import /share/keys { Sequence }
import ./allowance
import ./list_lines { Line, Original, Pasted }
import ./proposing
import ./reach { Verdict }
import ./register
import ./rows { Proposal, Terms }
import ./state { State }

// ## Checking

// What a new line would become. The verdict explains only the worst conflict, and if that's with
// another line of the list, `rival_line` is its number.
pub data Preview {
  keys: Sequence,
  purpose: Text,
  context: Text,
  verdict: Verdict,
  rival_line: Int?,
}

pub type Finding = bad(Text) | skipped(Original) | new(Preview)
pub data CheckedLine { number: Int, finding: Finding }

// Judges the new lines in a copy of the register that has them all, just as the queue would.
export query check(user: User, db: State, pasted: Pasted) -> List<CheckedLine> {
  lines = list_lines.read_all(db, user, pasted)
  trial = with_stand_ins(db, user, lines)
  var lookup = register.Lookup(), checked = List<CheckedLine>()
  for line in lines {
    finding: Finding = match line.reading {
      :bad(reason) => :bad(reason)
      :skipped(original) => :skipped(original)
      :new(terms) => {
        wanted = trial.binding(terms.keys, terms.context_id)
        verdict = lookup.verdict(trial, user, stand_in_id(line.number), :waiting, wanted, 1)
        :new(preview(db, terms, verdict))
      }
    }

    checked.push(CheckedLine { number: line.number, finding })
  }

  checked
}

// The copy shares its rows with the register, and is never saved.
fn with_stand_ins(db: State, user: User, lines: [Line]) -> State {
  var trial = copy db
  for line in lines {
    :new(terms) = line.reading else continue
    trial.proposals.insert(stand_in_id(line.number), Proposal {
      author_id: user.id,
      terms,
      status: :waiting,
      revision: 1,
      changed_at: Moment.epoch(),
    })
  }

  trial
}

// Like the ids that sending would give, these sort after the saved ones and in the order of their
// lines. That decides which of two equally bad clashes is shown.
fn stand_in_id(number: Int) -> Text { "line {number.zero_pad(9)}" }

fn line_with_id(id: Str) -> Int? { (try id.strip_prefix("line ")).to_int() }

fn preview(db: State, terms: Terms, verdict: Verdict) -> Preview {
  Preview {
    keys: terms.keys,
    purpose: terms.purpose,
    context: register.context_name(db, terms.context_id),
    verdict,
    rival_line: if verdict.conflicts is [worst] { line_with_id(worst.other.id) } else { none },
  }
}

// ## Sending

// `ids` are those of the new proposals, in the order of their lines.
pub data Sent { ids: List<Text>, skipped: Int }

// Proposes every new line, or none of them.
export mutation send(user: User, edit db: State, edit tx: Tx, pasted: Pasted) -> Sent {
  lines = list_lines.read_all(db, user, pasted)
  check_none_is_bad(lines)
  batch = new_terms(lines)
  allowance.check_room(db, user, tx.now, batch.size)

  var ids = List<Text>()
  for terms in batch { ids.push(proposing.add(edit db, edit tx, user, terms)) }
  Sent { ids, skipped: lines.size - batch.size }
}

fn new_terms(lines: [Line]) -> List<Terms> {
  lines.filter_map(line => if line.reading is :new(terms) { some(copy terms) } else { none })
}

fn check_none_is_bad(lines: [Line]) {
  bad = lines.filter(line => line.reading is :bad(_))
  if bad.first() is some(Line { number, reading: :bad(reason) }) {
    count = bad.size.with_noun("line is", "lines are")
    fail calls.invalid(
      "Nothing was sent, since {count} bad. Line {number}: {reason}",
      field: "list",
    )
  }
}
