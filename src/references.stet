// No shortcut is left without its context or its tool.
import ./state { State }

pub spec fn are_whole(db: State) -> Bool {
  proposals_have_contexts = every id: Text {
    if db.proposals.row(id) is some(proposal) { db.contexts.has(proposal.terms.context_id) }
  }

  proposals_have_contexts and every id: Text {
    if db.reservations.row(id) is some(taken) {
      db.contexts.has(taken.context_id) and db.tools.has(taken.tool_id)
    }
  }
}

// Tests only the rows that changed.
pub fn stay_whole(before: State, after: State) -> Bool {
  State { contexts, tools, reservations, proposals, .. } = after
  proposals.all_new_values(before.proposals, it => it.terms.context_id, id => contexts.has(id))
    and reservations.all_new_values(
      before.reservations,
      it => it.context_id,
      id => contexts.has(id),
    )
    and reservations.all_new_values(before.reservations, it => it.tool_id, id => tools.has(id))
    and contexts.all_changes(
      before.contexts,
      (id, _, _) => contexts.has(id) or not after.has_shortcuts_in(id),
    )
    and tools.all_changes(
      before.tools,
      (id, _, _) => tools.has(id) or reservations.count_by(it => it.tool, id) == 0,
    )
}
