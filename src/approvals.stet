// The brief's main rule, that no two approved proposals clash, and the guard that keeps it.
// rivals.stet does the looking up.
import ./clash { clashes }
import ./references
import ./rivals
import ./rows { Terms }
import ./state { State }
import ./tree

// ## The rule

pub spec fn no_two_clash(db: State) -> Bool {
  every id: Text {
    every other_id: Text { not both_approved_and_clash(db, id, other_id) }
  }
}

pub spec fn both_approved_and_clash(db: State, id: Text, other_id: Text) -> Bool {
  id != other_id
    and db.proposals.row(id) is some(one)
    and db.proposals.row(other_id) is some(other)
    and one.status == :approved
    and other.status == :approved
    and terms_clash(db, one.terms, other.terms)
}

pub fn terms_clash(db: State, a: Terms, b: Terms) -> Bool {
  clashes(db.binding(a.keys, a.context_id), db.binding(b.keys, b.context_id))
}

// ## The rule for one proposal, and for one context

spec fn holds_for_proposal(db: State, id: Text) -> Bool {
  every other_id: Text {
    not both_approved_and_clash(db, id, other_id) and not both_approved_and_clash(db, other_id, id)
  }
}

// A clash counts against the context of its inner proposal. So this says nothing about the
// contexts inside this one.
pub spec fn holds_for_context(db: State, context_id: Text) -> Bool {
  every id: Text {
    every other_id: Text {
      if db.proposals.row(id)?.terms.context_id == context_id {
        not is_inner_of_clash(db, id, other_id)
      }
    }
  }
}

// They're approved and clash, and the other's context is or contains the first one's.
spec fn is_inner_of_clash(db: State, id: Text, other_id: Text) -> Bool {
  both_approved_and_clash(db, id, other_id)
    and db.proposals.row(id) is some(one)
    and db.proposals.row(other_id) is some(other)
    and db.contexts.row(one.terms.context_id) is some(context)
    and context.path.has(other.terms.context_id)
}

// ## The guard

// Tests the proposals that changed, and the contexts that have moved. When the server starts on
// saved rows, `before` is empty, and this tests every context.
pub fn adds_no_clash(before: State, after: State) -> Bool {
  if before.proposals.size() == 0 {
    proof every_clash_has_an_inner(after)
    return after.contexts.all().keys().all(id => rivals.pair_in_context(after, id) is none)
  }

  proof changes_are_enough(before, after)
  after.proposals.all_changes(before.proposals, (id, _, _) => not is_in_a_clash(after, id))
    and after.contexts.all_changes(before.contexts, (id, was, now) => {
      was?.path == now?.path or rivals.pair_in_context(after, id) is none
    })
}

fn is_in_a_clash(db: State, id: Str) -> Bool {
  claim result != holds_for_proposal(db, id)

  proposal = db.proposals.get(id) else return false
  proposal.status == :approved and rivals.any_is_approved(db, id, proposal.terms)
}

// ## Why the guard misses nothing

// Of two proposals that clash, one is in a context on the other's path.
proof fn every_clash_has_an_inner(db: State) {
  claim if tree.is_one(db) and references.are_whole(db) {
    every id: Text {
      every other_id: Text {
        if both_approved_and_clash(db, id, other_id) {
          is_inner_of_clash(db, id, other_id) or is_inner_of_clash(db, other_id, id)
        }
      }
    }
  }
}

// Two proposals can't have begun to clash if neither has changed, and nor has the inner one's path.
pub proof fn changes_are_enough(before: State, after: State) {
  spec holds_for_changed = every id: Text {
    after.proposals.row(id) == before.proposals.row(id) or holds_for_proposal(after, id)
  }

  spec holds_for_moved = every id: Text {
    after.contexts.row(id)?.path == before.contexts.row(id)?.path or holds_for_context(after, id)
  }

  spec are_trees = tree.is_one(before) and tree.is_one(after) and references.are_whole(after)
  claim if are_trees and no_two_clash(before) and holds_for_changed and holds_for_moved {
    no_two_clash(after)
  }

  if are_trees and no_two_clash(before) and holds_for_changed and holds_for_moved {
    every_clash_has_an_inner(after)
    prove every id: Text {
      every other_id: Text { not is_inner_of_clash(after, id, other_id) }
    } by {
      if is_inner_of_clash(after, id, other_id) and after.proposals.row(id) is some(inner) {
        tree.path_has_what_contains_it(before, inner.terms.context_id)
      }
    }
  }
}
