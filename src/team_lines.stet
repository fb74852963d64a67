// Reads the lines of a team's pasted list. In lists.stet, checking and sending both start here.
import unicode
import server/backend { User }
import /share/keys { Sequence }
import ./access
import ./inputs
import ./pasted_lines { Line, refuse }
import ./proposing { Request }
import ./rows { Name, Note, Purpose, Terms, start_of }
import ./state { State }

// A list as it is in its form. `context_id` is for the lines that name no context.
pub data Pasted { list: Text, team: Name, context_id: Text?, note: Note }

// What a skipped line repeats.
pub type Original = line(Int) | proposal(id: Text, purpose: Text)

pub data NewLine { number: Int, terms: Terms }
pub data SkippedLine { number: Int, original: Original }
pub data BadLine { number: Int, reason: Text }

pub data Lines { new: List<NewLine> = [], skipped: List<SkippedLine> = [], bad: List<BadLine> = [] }

// Gives each line that isn't blank. It fails for what's wrong with the list as a whole.
pub fn read_all(db: State, user: User, pasted: Pasted) -> Lines {
  _ = inputs.name(pasted.team, "team")
  default_id = inputs.context_id(db, pasted.context_id)
  all = pasted_lines.of(pasted.list)
  pasted_lines.check_count(all.size)

  var lines = Lines {}, originals = Originals {}
  for line in all {
    number = line.number
    terms = terms_in(db, pasted, default_id, line) catch refusal {
      lines.bad.push(BadLine { number, reason: refusal.message })
      continue
    }

    match originals.find_or_add(db, user, terms, number) {
      some(original) => lines.skipped.push(SkippedLine { number, original })
      none => lines.new.push(NewLine { number, terms })
    }
  }

  lines
}

// Fills in the single form from a line, so that both refuse the same things.
fn terms_in(db: State, pasted: Pasted, default_id: Str, line: Line) -> Terms {
  cells = line.cells()
  words = cells.purpose else refuse("Put a tab or a colon between the keys and what they do.")
  proposing.terms_of(db, Request {
    keys: cells.keys,
    purpose: Purpose.of(words) else refuse("Say what it does, in up to 100 characters."),
    context_id: cells.context_id(db, default_id),
    team: pasted.team,
    note: pasted.note,
  })
}

// Two shortcuts repeat each other if these are equal.
data Likeness { keys: Sequence, context_id: Text, purpose: Text, team: Text }

fn likeness(terms: Terms) -> Likeness {
  Likeness {
    keys: terms.keys,
    context_id: terms.context_id,
    purpose: unicode.name_key(terms.purpose),
    team: unicode.name_key(terms.team),
  }
}

// The new lines so far, and the waiting and approved proposals that have one of these `starts`.
// Thousands may have the same start, so those are only read once for the whole list.
type Originals { starts: Set<Text> = Set(), known: Map<Likeness, Original> = Map() }

// Returns what a line repeats. If that's nothing, later lines may repeat it.
fn Originals.find_or_add(edit self, db: State, user: User, terms: Terms, number: Int) -> Original? {
  start = start_of(terms.keys)
  if @starts.add(start) {
    for (id, saved) in access.proposals_starting(db, user, start) {
      if saved.status is :waiting | :approved {
        _ = @known.get_or_insert(likeness(saved.terms), :proposal(id, saved.terms.purpose))
      }
    }
  }

  if @known.get(likeness(terms)) is some(original) { return original }
  @known[likeness(terms)] = :line(number)
  none
}
