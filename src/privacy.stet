// Proves that a visitor learns nothing private from the queries that are open to them. Nothing
// calls this code. src/access.tests fails if another query is opened, so add that one here too.
import ./account
import ./contexts
import ./in_effect
import ./rows { Terms }
import ./state { State }

// All that's public about a proposal: if it's approved, its terms, without the note.
pub spec fn published(db: State, id: Text) -> Terms? {
  proposal = db.proposals.row(id) else return none
  if proposal.status != :approved { return none }
  Terms { purpose, team, context_id, keys, .. } = proposal.terms
  Terms { purpose, team, context_id, keys, note: "" }
}

// The two may have different people, histories, notes and authors, and any proposals at all that
// aren't approved.
pub spec fn differ_only_in_private(one: State, other: State) -> Bool {
  identical(one.contexts, other.contexts)
    and identical(one.tools, other.tools)
    and identical(one.reservations, other.reservations)
    and every id: Text { published(one, id) == published(other, id) }
}

// ## Each query gives a visitor the same reply, or the same refusal, from two such registers

pub fn account_looks_the_same(one: State, other: State) -> ProofOnly<Bool> fails nothing {
  claim result

  first = outcome(() => account.me(none, one))
  second = outcome(() => account.me(none, other))
  proof_only(identical(first, second))
}

pub fn contexts_look_the_same(one: State, other: State) -> ProofOnly<Bool> fails nothing {
  proved require differ_only_in_private(one, other)
  claim result

  first = outcome(() => contexts.list(none, one))
  second = outcome(() => contexts.list(none, other))
  proof_only(identical(first, second))
}

pub fn keys_look_the_same(one: State, other: State, context_id: Text?) -> ProofOnly<Bool>
    fails nothing {
  proved require differ_only_in_private(one, other)
  claim result

  spec place = if context_id is some(id) { one.path_of(id) } else { one.child_ids("") }
  proof {
    unfold in_effect.keys
    in_effect.entries_are_public(one, other, :tool, place)
    in_effect.entries_are_public(one, other, :approved, place)
  }

  first = outcome(() => in_effect.keys(none, one, context_id))
  second = outcome(() => in_effect.keys(none, other, context_id))
  proof_only(identical(first, second))
}

type Outcome<T, E> = replied(T) | refused(E)

fn outcome<T, E>(ask: fn() -> T fails E) -> Outcome<T, E> {
  reply = ask() catch refusal { return :refused(refusal) }
  :replied(reply)
}
