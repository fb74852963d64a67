// The tree of contexts, which accessibility engineers arrange.
import calls { Edit, Seen }
import unicode
import server/backend { Tx, User }
import /share/keys { spell }
import ./access
import ./approvals
import ./inputs
import ./rivals
import ./rows { Context, Name }
import ./state { State }
import ./tree

pub data ListedContext { key id: Text, name: Name, parent_id: Text? }

fn listed(id: Str, context: Context) -> ListedContext {
  ListedContext { id, name: context.name, parent_id: context.parent_id() }
}

export query list(_user: User?, db: State) -> List<ListedContext> by anyone {
  all = access.contexts(db).map(((id, context)) => listed(id, context))
  all.sorted_by(context => unicode.name_key(context.name))
}

// Only the first context has no parent. Returns the new context's id.
export mutation add(user: User, edit db: State, edit tx: Tx, parent_id: Text?, name: Name) -> Text {
  access.check_engineer(user, "arrange contexts")
  if parent_id is none and db.contexts.size() > 0 {
    fail calls.invalid("There's already a top context. Add this one inside it.")
  }

  var path = if parent_id is some(parent) { access.context(db, parent).path } else { List<Text>() }
  (id, new_name) = (tx.new_id(), inputs.single_spaced_name(name))
  check_name_is_free(db, new_name, id)
  path.push(id)
  db.contexts.insert(id, Context { name: new_name, path })
  id
}

export mutation rename(user: User, edit db: State, id: Text, name: Edit<Name>) -> Name {
  access.check_engineer(user, "arrange contexts")
  saved = access.context(db, id)
  typed = name.over(saved.name)
  if typed == saved.name { return typed }

  renamed = Context { ..saved, name: inputs.single_spaced_name(typed) }
  check_name_is_free(db, renamed.name, id)
  db.contexts.put(id, renamed)
  renamed.name
}

// Moves a context, with all that's inside it.
export mutation move(user: User, edit db: State, seen: Seen<ListedContext>, parent_id: Text?) {
  claim if succeeds and state.is_sound(old db) { approvals.no_two_clash(db) }

  moved = as_seen(db, user, seen)
  chosen_id = parent_id else fail calls.invalid("Choose a context to move it into.")
  parent = access.context(db, chosen_id)
  if parent.path.has(seen.value.id) { fail calls.invalid("{moved.name} can't go inside itself.") }

  tree.graft(edit db, seen.value.id, chosen_id)

  // A refusal undoes the move.
  check_move_makes_no_clash(db, user, seen.value.id)

  proof approvals.changes_are_enough(old db, db)
}

// A move can only bring about a clash between what has moved and what now contains it.
fn check_move_makes_no_clash(db: State, user: User, moved_id: Str) {
  claim if fails { not approvals.no_two_clash(db) }
  claim if succeeds {
    every id: Text {
      if db.contexts.row(id) is some(context) and context.path.has(moved_id) {
        approvals.holds_for_context(db, id)
      }
    }
  }

  all = access.contexts(db)
  for done, (id, context) in all {
    invariant every (earlier_id, earlier) in all[..done] {
      if earlier.path.has(moved_id) { approvals.holds_for_context(db, earlier_id) }
    }

    if context.path.has(moved_id) and rivals.pair_in_context(db, id) is some((inner, outer)) {
      (older, newer) = (min(inner, outer), max(inner, outer))
      pair = "{in_words(db, user, older)} and {in_words(db, user, newer)}"
      fail calls.invalid(
        "That move would make two approved shortcuts clash: {pair}. Revoke one first."
      )
    }
  }
}

fn in_words(db: State, user: User, proposal_id: Str) -> Text {
  terms = access.proposal(db, user, proposal_id).terms
  "“{terms.purpose}” ({spell(terms.keys)})"
}

export mutation remove(user: User, edit db: State, seen: Seen<ListedContext>) {
  (id, saved) = (seen.value.id, as_seen(db, user, seen))
  if not db.child_ids(id).is_empty() {
    fail calls.invalid("{saved.name} has other contexts inside it. Move or remove those first.")
  }

  if db.has_shortcuts_in(id) {
    fail calls.invalid("{saved.name} can't be removed while a proposal or a tool's keys are in it.")
  }

  db.contexts.remove(id)
}

fn as_seen(db: State, user: User, seen: Seen<ListedContext>) -> Context {
  access.check_engineer(user, "arrange contexts")
  saved = access.context(db, seen.value.id)
  seen.check_unchanged(listed(seen.value.id, saved))
  saved
}

// Names are unique in the whole tree, so that "in Find bar" is never ambiguous.
fn check_name_is_free(db: State, name: Str, own_id: Str) {
  (id, other) = db.contexts.find(it => it.name, unicode.name_key(name)) else return
  if id != own_id {
    fail calls.invalid("There's already a context called {other.name}.", field: "name")
  }
}
