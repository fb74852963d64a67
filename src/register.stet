// Turns saved rows into the entries that reach.stet judges.
import server/backend { User }
import ./access
import ./clash { Binding }
import ./facts
import ./reach { Entry, Holder, Verdict }
import ./rows { Reservation, Status, Terms, start_of }
import ./state { State }

pub fn tool_entry(db: State, id: Str, taken: Reservation) -> Entry {
  Entry {
    id,
    holder: :tool,
    binding: db.binding(taken.keys, taken.context_id),
    purpose: taken.purpose,
    owner: db.tools.get(taken.tool_id)?.name else panic("a reservation's tool exists"),
    context: context_name(db, taken.context_id),
  }
}

pub fn team_entry(db: State, id: Str, holder: Holder, terms: Terms) -> Entry {
  Entry {
    id,
    holder,
    binding: db.binding(terms.keys, terms.context_id),
    purpose: terms.purpose,
    owner: terms.team,
    context: context_name(db, terms.context_id),
  }
}

pub fn context_name(db: State, id: Str) -> Text {
  db.contexts.get(id)?.name else panic("a shortcut's context exists")
}

// Everything that has or wants keys which start with this combination, in any context.
pub fn entries_starting(db: State, user: User, start: Str) -> List<Entry> {
  claim has_all_starting(db, start, result)

  taken_starting(db, user, start) + proposed_starting(db, user, start)
}

fn taken_starting(db: State, user: User, start: Str) -> List<Entry> {
  claim every entry in result { facts.is_saved(db, entry) }
  claim misses_none(db, start, :tool, result)

  access.reservations_starting(db, user, start).map(((id, taken)) => tool_entry(db, id, taken))
}

fn proposed_starting(db: State, user: User, start: Str) -> List<Entry> {
  claim every entry in result { facts.is_saved(db, entry) }
  claim misses_none(db, start, :approved, result) and misses_none(db, start, :waiting, result)

  access.proposals_starting(db, user, start).filter_map(((id, proposal)) => match proposal.status {
    :approved => some(team_entry(db, id, :approved, proposal.terms))
    :waiting => some(team_entry(db, id, :waiting, proposal.terms))
    :declined | :withdrawn => none
  })
}

// Each entry is in the register, and no shortcut that has this start is left out.
pub spec fn has_all_starting(db: State, start: Text, entries: [Entry]) -> Bool {
  opaque
  (every entry in entries { facts.is_saved(db, entry) })
    and every holder: Holder { misses_none(db, start, holder, entries) }
}

spec fn misses_none(db: State, start: Text, holder: Holder, entries: [Entry]) -> Bool {
  every id: Text {
    if facts.held(db, holder, id) is some(binding) and start_of(binding.keys) == start {
      any entry in entries { entry.holder == holder and entry.id == id }
    }
  }
}

// Judging a shortcut among those with the same start is as good as judging it among them all.
pub proof fn same_start_is_enough(
  db: State,
  own_id: Text,
  status: Status,
  wanted: Binding,
  entries: [Entry],
  judged: Verdict,
) {
  require has_all_starting(db, start_of(wanted.keys), entries)
  require reach.is_judged(own_id, status, wanted, entries, judged)
  claim facts.is_right(db, own_id, status, wanted, judged)
}

const max_explained = 20

pub fn verdict(db: State, user: User, own_id: Str, status: Status, wanted: Binding) -> Verdict {
  claim facts.is_right(db, own_id, status, wanted, result)

  entries = entries_starting(db, user, start_of(wanted.keys))
  judged = reach.judge(own_id, status, wanted, entries, max_explained)
  proof same_start_is_enough(db, own_id, status, wanted, entries, judged)
  judged
}
