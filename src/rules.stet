// The longer tests behind `State.rules` and `State.invariants`. Each looks only at what changed.
import ./approvals
import ./state { State }

pub fn is_one_tree(before: State, after: State) -> Bool {
  after.contexts.all_changes(before.contexts, (id, _, _) => {
    hangs_from_parent(after, id)
      and after.child_ids(id).all(child => hangs_from_parent(after, child))
  })
}

// Whether a context's path is its parent's and then its own id. Only one context has no parent.
fn hangs_from_parent(db: State, id: Str) -> Bool {
  context = db.contexts.get(id) else return true
  own_step: List<Text> = [id]
  match context.parent_id() {
    some(parent_id) => context.path == db.path_of(parent_id) + own_step
    none => context.path == own_step and db.child_ids("").size == 1
  }
}

pub fn spares_tools(before: State, after: State) -> Bool {
  after.proposals.all_changes(before.proposals, (_, was, now) => {
    proposal = now else return true
    proposal.status != :approved
      or was?.status == :approved
      or not approvals.is_reserved(after, proposal.terms)
  })
}

pub fn approves_unedited(before: State, after: State) -> Bool {
  after.proposals.all_changes(before.proposals, (_, was, now) => {
    now?.status != :approved or was?.terms == now?.terms
  })
}

// All that anyone else can do to a proposal is decide on it, and nobody can delete one.
pub fn respects_authors(before: State, after: State, user_id: Str) -> Bool {
  after.proposals.all_changes(before.proposals, (_, was, now) => {
    proposal = now else return false
    earlier = was else return proposal.author_id == user_id
    is_decision = proposal.terms == earlier.terms and proposal.status is :approved | :declined
    proposal.author_id == earlier.author_id and (earlier.author_id == user_id or is_decision)
  })
}
