// Checks and sends a team's whole list of shortcuts, which team_lines.stet reads.
import server/backend { Tx, User }
import /share/keys { Sequence }
import ./allowance
import ./facts
import ./history
import ./pasted_lines
import ./proposing
import ./reach { Standing, Verdict }
import ./register
import ./rows { Proposal }
import ./state { State }
import ./team_lines { BadLine, NewLine, Pasted, SkippedLine }

// ## Checking

// What a new line would become. The verdict explains only the worst conflict, and if that's with
// another line of the list, `rival_line` is its number.
pub data Preview {
  number: Int,
  keys: Sequence,
  purpose: Text,
  context: Text,
  verdict: Verdict,
  rival_line: Int?,
}

pub data Checked { new: List<Preview>, skipped: List<SkippedLine>, bad: List<BadLine> }

export query check(user: User, db: State, pasted: Pasted) -> Checked {
  claim if succeeds {
    team_lines.read_all(db, user, pasted) returns lines
      and foresees(db, user, lines.new, result.new)
  }

  lines = team_lines.read_all(db, user, pasted)
  Checked { new: previews(db, user, lines.new), skipped: lines.skipped, bad: lines.bad }
}

// Judges the lines in a copy of the register that has them all, just as the queue would.
fn previews(db: State, user: User, lines: [NewLine]) -> List<Preview> {
  claim foresees(db, user, lines, result)

  ids = lines.map(line => stand_in_id(line.number))
  trial = with_stand_ins(db, user, ids, lines)
  var lookup = register.Lookup(), shown = List<Preview>()
  for done, line in lines {
    invariant lookup.is_from(trial) and are_shown(trial, ids[..done], shown)

    terms = line.terms
    wanted = trial.binding(terms.keys, terms.context_id)
    verdict = lookup.verdict(trial, user, ids[done], :waiting, wanted, 1)
    rival = if verdict.conflicts is [worst] { ids.find(worst.other.id) } else { none }
    shown.push(Preview {
      number: line.number,
      keys: terms.keys,
      purpose: terms.purpose,
      context: register.context_name(db, terms.context_id),
      verdict,
      rival_line: rival.map(at => lines[at].number),
    })
  }

  prove every after: State {
    every other_ids: List<Text> {
      if are_added(db, after, user, other_ids, lines) { are_shown(after, other_ids, shown) }
    }
  } by {
    prove every i in 0..lines.size {
      standing_of(trial, ids[i]) == standing_of(after, other_ids[i])
    } by {
      ids_make_no_difference(db, user, lines, trial, ids, after, other_ids, i)
    }
  }

  shown
}

// Like the ids that sending would give, these sort after the saved ones and in the order of their
// lines. That decides which of two equally bad clashes is shown.
fn stand_in_id(number: Int) -> Text { "line {number.zero_pad(9)}" }

// The copy shares its rows with the register, and is never saved.
fn with_stand_ins(db: State, user: User, ids: [Text], lines: [NewLine]) -> State {
  proved require ids.size == lines.size
  claim are_added(db, result, user, ids, lines)

  var trial = copy db
  for done, line in lines {
    invariant are_added(db, trial, user, ids[..done], lines[..done])

    trial.proposals.insert(ids[done], Proposal {
      author_id: user.id,
      terms: line.terms,
      status: :waiting,
      revision: 1,
      changed_at: Moment.epoch(),
    })
  }

  trial
}

// ## Sending

// `ids` are those of the new proposals, in the order of their lines.
pub data Sent { ids: List<Text>, skipped: Int }

// Proposes every new line, or none of them.
export mutation send(user: User, edit db: State, edit tx: Tx, pasted: Pasted) -> Sent {
  claim if succeeds {
    team_lines.read_all(old db, user, pasted) returns lines
      and lines.bad.is_empty()
      and are_added(old db, db, user, result.ids, lines.new)
  }

  lines = team_lines.read_all(db, user, pasted)
  check_none_is_bad(lines.bad)
  allowance.check_room(db, user, tx.now, lines.new.size)

  var ids = List<Text>()
  for done, line in lines.new {
    invariant are_added(old db, db, user, ids, lines.new[..done]) and history.keeps_up(old db, db)

    ids.push(proposing.add(edit db, edit tx, user, line.terms))
  }

  Sent { ids, skipped: lines.skipped.size }
}

fn check_none_is_bad(bad: [BadLine]) {
  first = bad.first() else return
  count = bad.size.with_noun("line is", "lines are")
  pasted_lines.refuse("Nothing was sent, since {count} bad. Line {first.number}: {first.reason}")
}

// ## What the claims say

// `after` is `before` with a waiting proposal in this user's name for each line, under these ids.
spec fn are_added(before: State, after: State, user: User, ids: [Text], lines: [NewLine]) -> Bool {
  identical(after.contexts, before.contexts)
    and identical(after.reservations, before.reservations)
    and ids.size == lines.size
    and ids.all_distinct(id => id)
    and (every i, id in ids {
      before.proposals.row(id) is none
        and after.proposals.row(id) is some(added)
        and (added.terms, added.status, added.author_id) == (lines[i].terms, :waiting, user.id)
    })
    and every id: Text {
      ids.has(id) or after.proposals.row(id) == before.proposals.row(id)
    }
}

// Each preview has the keys, the context and the standing of the proposal with that id.
spec fn are_shown(db: State, ids: [Text], shown: [Preview]) -> Bool {
  shown.size == ids.size and every i, id in ids {
    db.proposals.row(id) is some(saved)
      and shown[i].keys == saved.terms.keys
      and db.contexts.row(saved.terms.context_id)?.name == shown[i].context
      and standing_of(db, id) == shown[i].verdict.standing
  }
}

spec fn standing_of(db: State, id: Text) -> Standing? {
  saved = db.proposals.row(id) else return none
  facts.standing(db, id, saved.status, db.binding(saved.terms.keys, saved.terms.context_id))
}

proof fn ids_make_no_difference(
  db: State,
  user: User,
  lines: [NewLine],
  one: State,
  ids: [Text],
  other: State,
  other_ids: [Text],
  i: Size,
) {
  require are_added(db, one, user, ids, lines),
    are_added(db, other, user, other_ids, lines),
    i < lines.size
  claim standing_of(one, ids[i]) == standing_of(other, other_ids[i])
}

// The previews are right whichever ids the lines are given.
spec fn foresees(db: State, user: User, lines: [NewLine], shown: [Preview]) -> Bool {
  every after: State {
    every ids: List<Text> {
      if are_added(db, after, user, ids, lines) { are_shown(after, ids, shown) }
    }
  }
}

// Sending a list to the register that it was checked against gives what the check showed. Nothing
// calls this.
pub fn sends_as_checked(
  user: User,
  edit db: State,
  edit tx: Tx,
  pasted: Pasted,
) -> (Checked, Sent) {
  claim if succeeds { are_shown(db, result.1.ids, result.0.new) }

  checked = check(user, db, pasted)
  (checked, send(user, edit db, edit tx, pasted))
}
