// What stands in the way of an approval.
import ./clash { Binding, clashes, intercepts }
import ./headings
import ./references
import ./rows { Terms, anywhere, is_approved_in }
import ./state { State }
import ./tree

// The brief's main rule: no two approved proposals clash.
pub spec fn are_apart(db: State) -> Bool {
  every id: Text {
    every other_id: Text { not both_approved_and_clash(db, id, other_id) }
  }
}

spec fn both_approved_and_clash(db: State, id: Text, other_id: Text) -> Bool {
  id != other_id
    and db.proposals.row(id) is some(one)
    and db.proposals.row(other_id) is some(other)
    and one.status == :approved
    and other.status == :approved
    and terms_clash(db, one.terms, other.terms)
}

fn terms_clash(db: State, a: Terms, b: Terms) -> Bool {
  clashes(db.binding(a.keys, a.context_id), db.binding(b.keys, b.context_id))
}

// Tests the proposals that changed, and those in a context that has moved. When the server starts
// on saved rows, `before` is empty, and this tests every context.
pub fn stay_apart(before: State, after: State) -> Bool {
  if before.proposals.size() == 0 {
    proof outer_contexts_are_enough(after)
    return after.contexts.all().keys().all(id => clash_outward(after, id) is none)
  }

  proof changes_are_enough(before, after)
  after.proposals.all_changes(before.proposals, (id, _, _) => is_apart(after, id))
    and after.contexts.all_changes(before.contexts, (id, was, now) => {
      was?.path == now?.path or clash_outward(after, id) is none
    })
}

// Of two proposals that clash, one is in a context on the other's path.
proof fn outer_contexts_are_enough(db: State) {
  claim if tree.is_one(db) and references.are_whole(db) {
    every id: Text {
      every other_id: Text {
        if both_approved_and_clash(db, id, other_id) {
          clashes_outward(db, id, other_id) or clashes_outward(db, other_id, id)
        }
      }
    }
  }
}

// Two proposals can't have begun to clash if neither has changed, and nor has the inner one's path.
pub proof fn changes_are_enough(before: State, after: State) {
  spec are_proposals_apart = every id: Text {
    after.proposals.row(id) == before.proposals.row(id) or has_no_rival(after, id)
  }

  spec are_contexts_apart = every id: Text {
    after.contexts.row(id)?.path == before.contexts.row(id)?.path or is_apart_outward(after, id)
  }

  spec are_trees = tree.is_one(before) and tree.is_one(after) and references.are_whole(after)
  claim if are_trees and are_apart(before) and are_proposals_apart and are_contexts_apart {
    are_apart(after)
  }

  if are_trees and are_apart(before) and are_proposals_apart and are_contexts_apart {
    outer_contexts_are_enough(after)
    prove every id: Text {
      every other_id: Text { not clashes_outward(after, id, other_id) }
    } by {
      if clashes_outward(after, id, other_id) and after.proposals.row(id) is some(inner) {
        tree.path_has_what_contains_it(before, inner.terms.context_id)
      }
    }
  }
}

spec fn has_no_rival(db: State, id: Text) -> Bool {
  every other_id: Text {
    not both_approved_and_clash(db, id, other_id) and not both_approved_and_clash(db, other_id, id)
  }
}

// They clash, and the other's context is on the first one's path.
spec fn clashes_outward(db: State, id: Text, other_id: Text) -> Bool {
  both_approved_and_clash(db, id, other_id)
    and db.proposals.row(id) is some(one)
    and db.proposals.row(other_id) is some(other)
    and db.contexts.row(one.terms.context_id) is some(context)
    and context.path.has(other.terms.context_id)
}

pub spec fn is_apart_outward(db: State, context_id: Text) -> Bool {
  every id: Text {
    every other_id: Text {
      if db.proposals.row(id)?.terms.context_id == context_id {
        not clashes_outward(db, id, other_id)
      }
    }
  }
}

// Looks for an approved proposal in this context that clashes with another, here or in a context
// that contains this one. Returns their ids.
pub fn clash_outward(db: State, context_id: Str) -> (Text, Text)? {
  claim if result is some((id, other_id)) {
    both_approved_and_clash(db, id, other_id)
  } else {
    is_apart_outward(db, context_id)
  }

  for row in db.proposals.all_with_key(it => it.context, context_id) {
    proposal = row.value()
    if proposal.status != :approved { continue }
    wanted = db.binding(proposal.terms.keys, context_id)
    if rival_in(db, wanted.path, row.key(), wanted) is some(rival_id) {
      return (row.key(), rival_id)
    }
  }

  none
}

fn is_apart(db: State, id: Str) -> Bool {
  claim result == has_no_rival(db, id)

  proposal = db.proposals.get(id) else return true
  proposal.status != :approved or not has_approved_rival(db, id, proposal.terms)
}

// Whether another approved proposal clashes with these terms.
pub fn has_approved_rival(db: State, own_id: Str, terms: Terms) -> Bool {
  claim result == any id: Text {
    id != own_id
      and db.proposals.row(id) is some(other)
      and other.status == :approved
      and terms_clash(db, terms, other.terms)
  }

  rival_in(db, [anywhere], own_id, db.binding(terms.keys, terms.context_id)) is not none
}

// Returns the id of one that does. Each scope is a context's id, or `anywhere`.
fn rival_in(db: State, scopes: [Text], own_id: Str, wanted: Binding) -> Text? {
  claim if result is some(id) {
    any scope in scopes { is_rival_in(db, scope, own_id, wanted, id) }
  } else {
    every scope in scopes {
      every id: Text { not is_rival_in(db, scope, own_id, wanted, id) }
    }
  }

  for step in 0..=wanted.keys.size {
    invariant every scope in scopes {
      every id: Text {
        if is_rival_in(db, scope, own_id, wanted, id) and db.proposals.row(id) is some(other) {
          step <= min(other.terms.keys.size - 1, wanted.keys.size)
        }
      }
    }

    heading = headings.of_rivals(wanted.keys, step)
    if rival_under(db, heading, scopes, own_id, wanted) is some(id) { return id }
    prove every id: Text {
      if db.proposals.row(id) is some(other)
          and clashes(wanted, db.binding(other.terms.keys, other.terms.context_id))
          and step == min(other.terms.keys.size - 1, wanted.keys.size) {
        headings.own(other.terms.keys, min(other.terms.keys.size - 1, wanted.keys.size - 1))
          == heading
      }
    } by {
      // A rival is under the heading for its own last step, or for one past ours if it's longer.
      if db.proposals.row(id) is some(other) {
        headings.miss_no_rival(wanted.keys, other.terms.keys)
      }
    }
  }

  none
}

fn rival_under(db: State, heading: Str, scopes: [Text], own_id: Str, wanted: Binding) -> Text? {
  claim if result is some(id) {
    any scope in scopes { is_rival_in(db, scope, own_id, wanted, id) }
  } else {
    every scope in scopes {
      every id: Text {
        if is_rival_in(db, scope, own_id, wanted, id) and db.proposals.row(id) is some(other) {
          every step in 0..other.terms.keys.size { headings.own(other.terms.keys, step) != heading }
        }
      }
    }
  }

  for scope in scopes {
    for row in db.proposals.all_with_key(it => it.approved, (scope, heading)) {
      if row.key() == own_id { continue }
      other = row.value().terms
      if clashes(wanted, db.binding(other.keys, other.context_id)) { return row.key() }
    }
  }

  none
}

spec fn is_rival_in(db: State, scope: Text, own_id: Text, wanted: Binding, id: Text) -> Bool {
  id != own_id
    and db.proposals.row(id) is some(other)
    and is_approved_in(other, scope)
    and clashes(wanted, db.binding(other.terms.keys, other.terms.context_id))
}

// Whether a tool's keys intercept these terms, at any step.
pub fn is_reserved(db: State, terms: Terms) -> Bool {
  claim result == any id: Text {
    db.reservations.row(id) is some(taken)
      and intercepts(
        db.binding(taken.keys, taken.context_id),
        db.binding(terms.keys, terms.context_id),
      )
  }

  wanted = db.binding(terms.keys, terms.context_id)
  terms.keys.any(step => {
    starting_there = db.reservations.all_with_key(it => it.start, step.text()).values()
    starting_there.any(taken => intercepts(db.binding(taken.keys, taken.context_id), wanted))
  })
}
