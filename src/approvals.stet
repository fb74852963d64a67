// What stands in the way of an approval.
import ./clash { clashes, intercepts }
import ./rows { Terms, start_of }
import ./state { State }

// The brief's main rule: no two approved proposals clash.
pub spec fn are_apart(db: State) -> Bool {
  every id: Text {
    every other_id: Text { not both_approved_and_clash(db, id, other_id) }
  }
}

spec fn both_approved_and_clash(db: State, id: Text, other_id: Text) -> Bool {
  id != other_id
    and db.proposals.row(id) is some(one)
    and db.proposals.row(other_id) is some(other)
    and one.status == :approved
    and other.status == :approved
    and terms_clash(db, one.terms, other.terms)
}

fn terms_clash(db: State, a: Terms, b: Terms) -> Bool {
  clashes(db.binding(a.keys, a.context_id), db.binding(b.keys, b.context_id))
}

// Tests the proposals that changed, and those in a context that changed. When the server starts on
// saved rows, `before` is empty, and this tests them all.
pub fn stay_apart(before: State, after: State) -> Bool {
  if before.proposals.size() == 0 { return clashing_pair(after) is none }

  proof changes_are_enough(before, after)
  after.proposals.all_changes(before.proposals, (id, _, _) => is_apart(after, id))
    and after.contexts.all_changes(before.contexts, (id, _, _) => all_apart_in(after, id))
}

// Two proposals that are both untouched can't have begun to clash.
proof fn changes_are_enough(before: State, after: State) {
  spec are_changes_apart = every id: Text {
    is_untouched(before, after, id) or has_no_rival(after, id)
  }

  claim if are_apart(before) and are_changes_apart { are_apart(after) }

  prove every id: Text {
    every other_id: Text {
      if is_untouched(before, after, id) and is_untouched(before, after, other_id) {
        both_approved_and_clash(after, id, other_id)
          == both_approved_and_clash(before, id, other_id)
      }
    }
  }
}

// Neither the proposal nor its place in the tree has changed.
spec fn is_untouched(before: State, after: State, id: Text) -> Bool {
  after.proposals.row(id) == before.proposals.row(id)
    and if after.proposals.row(id) is some(proposal) {
      after.contexts.row(proposal.terms.context_id)
        == before.contexts.row(proposal.terms.context_id)
    }
}

spec fn has_no_rival(db: State, id: Text) -> Bool {
  every other_id: Text {
    not both_approved_and_clash(db, id, other_id) and not both_approved_and_clash(db, other_id, id)
  }
}

// Returns the terms of two approved proposals that clash, if there are any.
pub fn clashing_pair(db: State) -> (Terms, Terms)? {
  claim (result is none) == are_apart(db)

  ids = db.proposals.all().keys()
  id = try ids.first_where(it => not is_apart(db, it))
  terms = db.proposals.get(id)?.terms else panic("it has just been listed")
  rival = approved_rival(db, id, terms) else panic("it has just been found")
  (terms, rival)
}

fn all_apart_in(db: State, context_id: Str) -> Bool {
  claim result == every id: Text {
    if db.proposals.row(id) is some(proposal) and proposal.terms.context_id == context_id {
      has_no_rival(db, id)
    }
  }

  db.proposals.all_with_key(it => it.context, context_id).keys().all(id => is_apart(db, id))
}

fn is_apart(db: State, id: Str) -> Bool {
  claim result == has_no_rival(db, id)

  proposal = db.proposals.get(id) else return true
  proposal.status != :approved or approved_rival(db, id, proposal.terms) is none
}

// Returns the terms of another approved proposal that clashes with these, if there is one.
pub fn approved_rival(db: State, own_id: Str, terms: Terms) -> Terms? {
  claim (result is none) == every id: Text {
    if id != own_id and db.proposals.row(id) is some(other) and other.status == :approved {
      not terms_clash(db, terms, other.terms)
    }
  }

  // A group asks this for each of its proposals, so the rows aren't copied.
  wanted = db.binding(terms.keys, terms.context_id)
  for row in db.proposals.all_with_key(it => it.approved_start, start_of(terms.keys)) {
    other = row.value().terms
    if row.key() != own_id and clashes(wanted, db.binding(other.keys, other.context_id)) {
      return other
    }
  }

  none
}

// Whether a tool's keys intercept these terms, at any step.
pub fn is_reserved(db: State, terms: Terms) -> Bool {
  claim result == any id: Text {
    db.reservations.row(id) is some(taken)
      and intercepts(
        db.binding(taken.keys, taken.context_id),
        db.binding(terms.keys, terms.context_id),
      )
  }

  wanted = db.binding(terms.keys, terms.context_id)
  terms.keys.any(step => {
    starting_there = db.reservations.all_with_key(it => it.start, step.text()).values()
    starting_there.any(taken => intercepts(db.binding(taken.keys, taken.context_id), wanted))
  })
}
