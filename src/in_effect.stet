// The keys that are in effect in a context, which anyone may see.
import server/backend { User }
import ./access
import ./clash { intercepts }
import ./facts
import ./privacy
import ./reach { Entry, Holder }
import ./references
import ./register
import ./state { State }
import ./tree

// `intercepted_by` names the tools that take an approved shortcut's keys in this context.
pub data ActiveKeys { entry: Entry, intercepted_by: List<Text> = [] }

// Gives what applies in a context, from itself and those that contain it. None means the top one.
export query keys(_user: User?, db: State, context_id: Text?) -> List<ActiveKeys> by anyone {
  claim if context_id is some(id) { succeeds == db.contexts.has(id) }
  claim if succeeds {
    every active in result {
      active.entry.holder != :waiting and facts.is_saved(db, active.entry)
    }
  }

  claim if succeeds and tree.is_one(db) and references.are_whole(db) and context_id is some(id) {
    shows_what_applies(db, db.path_of(id), result)
      and every active in result { is_rightly_marked(db, db.path_of(id), active) }
  }

  place = if context_id is some(id) { access.context(db, id).path } else { db.child_ids("") }
  prove if tree.is_one(db) and references.are_whole(db) and context_id is not none {
    every holder: Holder {
      every id: Text {
        is_in(db, holder, id, place) == applies(db, holder, id, place)
      }
    }
  } by {
    if context_id is some(id) { tree.path_has_what_contains_it(db, id) }
  }

  (taken, approved) = (entries_in(db, :tool, place), entries_in(db, :approved, place))
  taken.map(entry => ActiveKeys { entry })
    + approved.map(entry => ActiveKeys { entry, intercepted_by: interceptors(entry, taken) })
}

spec fn applies(db: State, holder: Holder, id: Text, place: [Text]) -> Bool {
  facts.held(db, holder, id) is some(binding) and binding.applies_in(place)
}

// It has each approved shortcut and each tool's keys that apply there, and nothing else.
pub spec fn shows_what_applies(db: State, place: [Text], shown: [ActiveKeys]) -> Bool {
  every holder: Holder {
    every id: Text {
      (holder != :waiting and applies(db, holder, id, place))
        == any active in shown { active.entry.holder == holder and active.entry.id == id }
    }
  }
}

// A shortcut is marked as intercepted just when a tool's keys that apply there intercept it.
pub spec fn is_rightly_marked(db: State, place: [Text], active: ActiveKeys) -> Bool {
  is_intercepted = active.entry.holder == :approved and any id: Text {
    facts.held(db, :tool, id) is some(taken)
      and taken.applies_in(place)
      and intercepts(taken, active.entry.binding)
  }

  active.intercepted_by.is_empty() != is_intercepted
}

fn entries_in(db: State, holder: Holder, context_ids: [Text]) -> List<Entry> {
  proved require holder != :waiting
  claim are_all_in(db, holder, context_ids, result)
  claim every id in context_ids { own_entries(db, holder, id) returns _ }
  claim result == context_ids.flat_map(id => own_entries(db, holder, id))

  var entries = List<Entry>()
  for done, context_id in context_ids {
    invariant are_all_in(db, holder, context_ids[..done], entries)

    entries.append(own_entries(db, holder, context_id))
  }

  entries
}

fn own_entries(db: State, holder: Holder, context_id: Str) -> List<Entry> {
  proved require holder != :waiting
  claim are_all_in(db, holder, [context_id], result)

  if holder == :tool {
    access.reservations_in(db, context_id).map(((id, row)) => register.tool_entry(db, id, row))
  } else {
    access.approved_in(db, context_id)
      .map(((id, terms)) => register.team_entry(db, id, :approved, terms))
  }
}

// Whether these are just the shortcuts that this holder has in those contexts.
spec fn are_all_in(db: State, holder: Holder, context_ids: [Text], entries: [Entry]) -> Bool {
  (every entry in entries {
    entry.holder == holder
      and facts.is_saved(db, entry)
      and is_in(db, holder, entry.id, context_ids)
  })
    and every id: Text {
      if is_in(db, holder, id, context_ids) {
        any entry in entries { entry.id == id }
      }
    }
}

spec fn is_in(db: State, holder: Holder, id: Text, context_ids: [Text]) -> Bool {
  facts.held(db, holder, id) is not none
    and if holder == :tool {
      db.reservations.row(id) is some(taken) and context_ids.has(taken.context_id)
    } else {
      db.proposals.row(id) is some(proposal) and context_ids.has(proposal.terms.context_id)
    }
}

fn interceptors(shortcut: Entry, taken: [Entry]) -> List<Text> {
  claim every name: Text {
    result.has(name) == any tool in taken {
      tool.owner == name and intercepts(tool.binding, shortcut.binding)
    }
  }

  claim result.is_empty() == every tool in taken { not intercepts(tool.binding, shortcut.binding) }

  var names = List<Text>()
  for tool in taken {
    if intercepts(tool.binding, shortcut.binding) and not names.has(tool.owner) {
      names.push(tool.owner)
    }
  }

  names
}

// ## Lemmas for privacy.stet

pub proof fn entries_are_public(one: State, other: State, holder: Holder, place: [Text]) {
  require privacy.differ_only_in_private(one, other), holder != :waiting
  claim if entries_in(one, holder, place) returns first
      and entries_in(other, holder, place) returns second {
    first == second
  }

  prove every id in place {
    if own_entries(one, holder, id) returns first
        and own_entries(other, holder, id) returns second {
      first == second
    }
  } by {
    own_entries_are_public(one, other, holder, id)
  }
}

proof fn own_entries_are_public(one: State, other: State, holder: Holder, context_id: Text) {
  require privacy.differ_only_in_private(one, other), holder != :waiting
  claim if own_entries(one, holder, context_id) returns first
      and own_entries(other, holder, context_id) returns second {
    first == second
  }

  // Both lists are in the order of their ids, so not even their order depends on the other rows.
  same_members_sorted(
    access.approved_in(one, context_id),
    access.approved_in(other, context_id),
    (a, b) => a.0 < b.0,
  )
}
