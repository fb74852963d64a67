// The longer tests behind `State.rules`. Each looks only at what changed.
import ./rivals
import ./state { State }

pub fn spares_tools(before: State, after: State) -> Bool {
  after.proposals.all_changes(before.proposals, (_, was, now) => {
    proposal = now else return true
    proposal.status != :approved
      or was?.status == :approved
      or not rivals.is_reserved(after, proposal.terms)
  })
}

pub fn approves_unedited(before: State, after: State) -> Bool {
  after.proposals.all_changes(before.proposals, (_, was, now) => {
    now?.status != :approved or was?.terms == now?.terms
  })
}

// All that anyone else can do to a proposal is decide on it, and nobody can delete one.
pub fn respects_authors(before: State, after: State, user_id: Str) -> Bool {
  after.proposals.all_changes(before.proposals, (_, was, now) => {
    proposal = now else return false
    earlier = was else return proposal.author_id == user_id
    is_decision = proposal.terms == earlier.terms and proposal.status is :approved | :declined
    proposal.author_id == earlier.author_id and (earlier.author_id == user_id or is_decision)
  })
}

// Nobody decides on a proposal that was withdrawn or declined, until its author asks again.
pub fn reopens_first(before: State, after: State) -> Bool {
  after.proposals.all_changes(before.proposals, (_, was, now) => {
    was?.status is not some(:declined | :withdrawn) or now?.status == :waiting
  })
}

// These two aren't in the types, since saved names that break them have to stay as they are.
// `is_blank` counts zero-width characters as spaces.
pub fn adds_nothing_blank(before: State, after: State) -> Bool {
  State { contexts, tools, reservations, proposals, .. } = after
  contexts.all_new_values(before.contexts, it => it.name, it => not it.is_blank())
    and tools.all_new_values(before.tools, it => it.name, it => not it.is_blank())
    and reservations.all_new_values(before.reservations, it => it.purpose, it => not it.is_blank())
    and proposals.all_new_values(before.proposals, it => it.terms.team, it => not it.is_blank())
    and proposals.all_new_values(before.proposals, it => it.terms.purpose, it => not it.is_blank())
}

pub fn adds_only_single_spaces(before: State, after: State) -> Bool {
  after.contexts.all_new_values(before.contexts, it => it.name, it => is_single_spaced(it))
    and after.tools.all_new_values(before.tools, it => it.name, it => is_single_spaced(it))
}

fn is_single_spaced(name: Str) -> Bool {
  name.chars.all(c => c == ' ' or not c.is_space()) and not name.contains("  ")
}
