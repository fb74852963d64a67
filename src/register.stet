// Turns saved rows into the entries that reach.stet judges.
import server/backend { User }
import ./access
import ./clash { Binding }
import ./reach { Entry, Holder, Verdict }
import ./rows { Reservation, Status, Terms, start_of }
import ./state { State }

pub fn tool_entry(db: State, id: Str, taken: Reservation) -> Entry {
  Entry {
    id,
    holder: :tool,
    binding: db.binding(taken.keys, taken.context_id),
    purpose: taken.purpose,
    owner: db.tools.get(taken.tool_id)?.name else panic("a reservation's tool exists"),
    context: context_name(db, taken.context_id),
  }
}

pub fn team_entry(db: State, id: Str, holder: Holder, terms: Terms) -> Entry {
  Entry {
    id,
    holder,
    binding: db.binding(terms.keys, terms.context_id),
    purpose: terms.purpose,
    owner: terms.team,
    context: context_name(db, terms.context_id),
  }
}

pub fn context_name(db: State, id: Str) -> Text {
  db.contexts.get(id)?.name else panic("a shortcut's context exists")
}

// Everything that has or wants keys which start with this combination, in any context.
pub fn entries_starting(db: State, user: User, start: Str) -> List<Entry> {
  var entries =
    access.reservations_starting(db, user, start).map(((id, taken)) => tool_entry(db, id, taken))
  for (id, proposal) in access.proposals_starting(db, user, start) {
    match proposal.status {
      :approved => entries.push(team_entry(db, id, :approved, proposal.terms))
      :waiting => entries.push(team_entry(db, id, :waiting, proposal.terms))
      :declined | :withdrawn => continue
    }
  }

  entries
}

const max_explained = 20

pub fn verdict(db: State, user: User, own_id: Str, status: Status, wanted: Binding) -> Verdict {
  reach.judge(
    own_id,
    status,
    wanted,
    entries_starting(db, user, start_of(wanted.keys)),
    max_explained,
  )
}
