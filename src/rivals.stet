// Looks up what stands in the way of an approval: an approved proposal that clashes with it, or a
// tool's keys.
import ./approvals { both_approved_and_clash, terms_clash }
import ./approved_index { anywhere, is_in_scope, own_heading, rivals_heading }
import ./clash { Binding, clashes, intercepts }
import ./rows { Terms }
import ./state { State }

// Whether a tool's keys intercept these terms, at any step.
pub fn is_reserved(db: State, terms: Terms) -> Bool {
  claim result == any id: Text {
    db.reservations.row(id) is some(taken)
      and intercepts(
        db.binding(taken.keys, taken.context_id),
        db.binding(terms.keys, terms.context_id),
      )
  }

  wanted = db.binding(terms.keys, terms.context_id)
  terms.keys.any(step => {
    starting_there = db.reservations.all_with_key(it => it.start, step.text()).values()
    starting_there.any(taken => intercepts(db.binding(taken.keys, taken.context_id), wanted))
  })
}

// Whether another approved proposal clashes with these terms.
pub fn any_is_approved(db: State, own_id: Str, terms: Terms) -> Bool {
  claim result == any id: Text {
    id != own_id
      and db.proposals.row(id) is some(other)
      and other.status == :approved
      and terms_clash(db, terms, other.terms)
  }

  search_all_headings(db, [anywhere], own_id, db.binding(terms.keys, terms.context_id)) is not none
}

// Looks for an approved proposal in this context that clashes with another, here or in a context
// that contains this one. Returns their ids.
pub fn pair_in_context(db: State, context_id: Str) -> (Text, Text)? {
  claim if result is some((id, other_id)) {
    both_approved_and_clash(db, id, other_id)
  } else {
    approvals.holds_for_context(db, context_id)
  }

  for row in db.proposals.all_with_key(it => it.context, context_id) {
    proposal = row.value()
    if proposal.status != :approved { continue }
    wanted = db.binding(proposal.terms.keys, context_id)
    if search_all_headings(db, wanted.path, row.key(), wanted) is some(rival_id) {
      return (row.key(), rival_id)
    }
  }

  none
}

// ## Searching the index

// What's searched for: another proposal that's approved in this scope, and clashes with `wanted`.
spec fn is_rival_in(db: State, scope: Text, own_id: Text, wanted: Binding, id: Text) -> Bool {
  id != own_id
    and db.proposals.row(id) is some(other)
    and is_in_scope(other, scope)
    and clashes(wanted, db.binding(other.terms.keys, other.terms.context_id))
}

// Returns a rival's id, if these scopes have one.
fn search_all_headings(db: State, scopes: [Text], own_id: Str, wanted: Binding) -> Text? {
  claim if result is some(id) {
    any scope in scopes { is_rival_in(db, scope, own_id, wanted, id) }
  } else {
    every scope in scopes {
      every id: Text { not is_rival_in(db, scope, own_id, wanted, id) }
    }
  }

  for step in 0..=wanted.keys.size {
    invariant every scope in scopes {
      every id: Text {
        if is_rival_in(db, scope, own_id, wanted, id) and db.proposals.row(id) is some(other) {
          step <= min(other.terms.keys.size - 1, wanted.keys.size)
        }
      }
    }

    heading = rivals_heading(wanted.keys, step)
    if search_one_heading(db, heading, scopes, own_id, wanted) is some(id) { return id }
    prove every id: Text {
      if db.proposals.row(id) is some(other)
          and clashes(wanted, db.binding(other.terms.keys, other.terms.context_id))
          and step == min(other.terms.keys.size - 1, wanted.keys.size) {
        own_heading(other.terms.keys, min(other.terms.keys.size - 1, wanted.keys.size - 1))
          == heading
      }
    } by {
      // A rival is under the heading for its own last step, or for one past ours if it's longer.
      if db.proposals.row(id) is some(other) {
        approved_index.headings_miss_no_rival(wanted.keys, other.terms.keys)
      }
    }
  }

  none
}

// The same, among just the proposals that are filed under this heading.
fn search_one_heading(
  db: State,
  heading: Str,
  scopes: [Text],
  own_id: Str,
  wanted: Binding,
) -> Text? {
  claim if result is some(id) {
    any scope in scopes { is_rival_in(db, scope, own_id, wanted, id) }
  } else {
    every scope in scopes {
      every id: Text {
        if is_rival_in(db, scope, own_id, wanted, id) and db.proposals.row(id) is some(other) {
          every step in 0..other.terms.keys.size { own_heading(other.terms.keys, step) != heading }
        }
      }
    }
  }

  for scope in scopes {
    for row in db.proposals.all_with_key(it => it.approved, (scope, heading)) {
      if row.key() == own_id { continue }
      other = row.value().terms
      if clashes(wanted, db.binding(other.keys, other.context_id)) { return row.key() }
    }
  }

  none
}
