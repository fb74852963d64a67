// A team's whole list of shortcuts, which is pasted from a spreadsheet.
import calls
import server/backend { Tx, User }
import /share/keys { Sequence }
import ./allowance
import ./list_lines { BadLine, NewLine, Pasted, SkippedLine }
import ./proposing
import ./reach { Verdict }
import ./register
import ./rows { Proposal }
import ./state { State }

// ## Checking

// What a new line would become. The verdict explains only the worst conflict, and if that's with
// another line of the list, `rival_line` is its number.
pub data Preview {
  number: Int,
  keys: Sequence,
  purpose: Text,
  context: Text,
  verdict: Verdict,
  rival_line: Int?,
}

pub data Checked { new: List<Preview>, skipped: List<SkippedLine>, bad: List<BadLine> }

export query check(user: User, db: State, pasted: Pasted) -> Checked {
  lines = list_lines.read_all(db, user, pasted)
  Checked { new: previews(db, user, lines.new), skipped: lines.skipped, bad: lines.bad }
}

// Judges the lines in a copy of the register that has them all, just as the queue would.
fn previews(db: State, user: User, lines: [NewLine]) -> List<Preview> {
  ids = lines.map(line => stand_in_id(line.number))
  trial = with_stand_ins(db, user, ids, lines)
  var lookup = register.Lookup(), shown = List<Preview>()
  for done, line in lines {
    terms = line.terms
    wanted = trial.binding(terms.keys, terms.context_id)
    verdict = lookup.verdict(trial, user, ids[done], :waiting, wanted, 1)
    rival = if verdict.conflicts is [worst] { ids.find(worst.other.id) } else { none }
    shown.push(Preview {
      number: line.number,
      keys: terms.keys,
      purpose: terms.purpose,
      context: register.context_name(db, terms.context_id),
      verdict,
      rival_line: rival.map(at => lines[at].number),
    })
  }

  shown
}

// Like the ids that sending would give, these sort after the saved ones and in the order of their
// lines. That decides which of two equally bad clashes is shown.
fn stand_in_id(number: Int) -> Text { "line {number.zero_pad(9)}" }

// The copy shares its rows with the register, and is never saved.
fn with_stand_ins(db: State, user: User, ids: [Text], lines: [NewLine]) -> State {
  var trial = copy db
  for done, line in lines {
    trial.proposals.insert(ids[done], Proposal {
      author_id: user.id,
      terms: line.terms,
      status: :waiting,
      revision: 1,
      changed_at: Moment.epoch(),
    })
  }

  trial
}

// ## Sending

// `ids` are those of the new proposals, in the order of their lines.
pub data Sent { ids: List<Text>, skipped: Int }

// Proposes every new line, or none of them.
export mutation send(user: User, edit db: State, edit tx: Tx, pasted: Pasted) -> Sent {
  lines = list_lines.read_all(db, user, pasted)
  check_none_is_bad(lines.bad)
  allowance.check_room(db, user, tx.now, lines.new.size)

  var ids = List<Text>()
  for line in lines.new { ids.push(proposing.add(edit db, edit tx, user, line.terms)) }
  Sent { ids, skipped: lines.skipped.size }
}

fn check_none_is_bad(bad: [BadLine]) {
  first = bad.first() else return
  count = bad.size.with_noun("line is", "lines are")
  fail calls.invalid(
    "Nothing was sent, since {count} bad. Line {first.number}: {first.reason}",
    field: "list",
  )
}
