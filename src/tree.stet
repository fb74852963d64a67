// The contexts form one tree. Every rule about clashes goes by their saved paths, so it rests on
// this.
import ./clash { begins }
import ./rows { Context }
import ./state { State }

pub spec fn is_one(db: State) -> Bool {
  every id: Text { follows_parent(db, id) and is_no_second_top(db, id) }
}

// A context's path is its parent's, and then its own id.
spec fn follows_parent(db: State, id: Text) -> Bool {
  path = db.contexts.row(id)?.path else return true
  path.size >= 1
    and path[path.size - 1] == id
    and if path.size >= 2 {
      db.contexts.row(path[path.size - 2]) is some(parent) and parent.path == path[..path.size - 1]
    }
}

spec fn is_no_second_top(db: State, id: Text) -> Bool {
  every other_id: Text {
    if is_top(db, id) and is_top(db, other_id) { id == other_id }
  }
}

spec fn is_top(db: State, id: Text) -> Bool {
  db.contexts.row(id) is some(context) and context.path.size == 1
}

spec fn is_parent(db: State, parent_id: Text, id: Text) -> Bool {
  db.contexts.row(id) is some(context) and context.parent_id() == parent_id
}

// ## What that means

// Each start of a context's path is the path of the context that it ends with.
proof fn path_has_ancestors(db: State, id: Text, context: Context, depth: Int) {
  require is_one(db), db.contexts.row(id) == context, 0 <= depth < context.path.size
  decreases context.path.size - depth
  claim db.contexts.row(context.path[depth]) is some(outer)
    and outer.path == context.path[..depth + 1]

  prove follows_parent(db, id)

  if depth + 1 < context.path.size {
    path_has_ancestors(db, id, context, depth + 1)
    prove follows_parent(db, context.path[depth + 1])
  }
}

// Whether going up from `inner_id` by that many parents, as the page lists them, reaches
// `outer_id`.
spec fn is_above(db: State, outer_id: Text, inner_id: Text, levels: Int) -> Bool {
  decreases levels

  if levels <= 0 { return outer_id == inner_id }
  parent_id = db.contexts.row(inner_id)?.parent_id() else return false
  is_above(db, outer_id, parent_id, levels - 1)
}

// A path lists just the contexts that are above its own.
proof fn path_lists_parents(db: State, outer_id: Text, id: Text, context: Context, levels: Int) {
  require is_one(db), db.contexts.row(id) == context, levels >= 0
  decreases levels
  claim is_above(db, outer_id, id, levels)
    == (levels < context.path.size and context.path[context.path.size - 1 - levels] == outer_id)

  prove follows_parent(db, id)

  if levels > 0
      and context.parent_id() is some(parent_id)
      and db.contexts.row(parent_id) is some(parent) {
    path_lists_parents(db, outer_id, parent_id, parent, levels - 1)
  }
}

// The rule for clashes takes one context to contain another when its path begins the other's.
// That's so exactly when it's the other, or one of its parents, however far up.
pub proof fn paths_show_what_contains_what(
  db: State,
  outer_id: Text,
  inner_id: Text,
  outer: Context,
  inner: Context,
  levels: Int,
) {
  require is_one(db),
    db.contexts.row(outer_id) == outer,
    db.contexts.row(inner_id) == inner,
    levels >= 0
  claim is_above(db, outer_id, inner_id, levels)
    == (begins(outer.path, inner.path) and levels == inner.path.size - outer.path.size)

  path_lists_parents(db, outer_id, inner_id, inner, levels)
  prove follows_parent(db, outer_id)
  if levels < inner.path.size {
    path_has_ancestors(db, inner_id, inner, inner.path.size - 1 - levels)
  }
}

pub proof fn none_is_inside_itself(db: State, id: Text, levels: Int) {
  require is_one(db), levels > 0
  claim not is_above(db, id, id, levels)

  if db.contexts.row(id) is some(context) {
    paths_show_what_contains_what(db, id, id, context, context, levels)
  }
}

// A context is on another's path exactly when its own path begins that one.
pub proof fn path_has_what_contains_it(db: State, id: Text) {
  require is_one(db)
  claim every outer_id: Text {
    if db.contexts.row(outer_id) is some(outer) and db.contexts.row(id) is some(inner) {
      inner.path.has(outer_id) == begins(outer.path, inner.path)
    }
  } by {
    prove follows_parent(db, outer_id)
    if db.contexts.row(id) is some(inner) and inner.path.find(outer_id) is some(depth) {
      path_has_ancestors(db, id, inner, depth)
    }
  }
}

// ## The guard

// Tests the contexts that changed, and their children. When the server starts on saved rows,
// `before` is empty, and this tests them all.
pub fn stays_one(before: State, after: State) -> Bool {
  if before.contexts.size() == 0 { return all_hang_from_parents(after) }

  proof changes_are_enough(before, after)
  after.contexts.all_changes(before.contexts, (id, _, _) => fits_with_children(after, id))
}

proof fn changes_are_enough(before: State, after: State) {
  spec do_changes_fit = every id: Text {
    after.contexts.row(id) == before.contexts.row(id) or family_fits(after, id)
  }

  claim if is_one(before) and do_changes_fit { is_one(after) }
}

spec fn family_fits(db: State, id: Text) -> Bool {
  follows_parent(db, id) and is_no_second_top(db, id) and every child_id: Text {
    if is_parent(db, id, child_id) { follows_parent(db, child_id) }
  }
}

fn all_hang_from_parents(db: State) -> Bool {
  claim if result { is_one(db) }

  db.contexts.all().keys().all(id => hangs_from_parent(db, id))
}

fn fits_with_children(db: State, id: Str) -> Bool {
  claim if result { family_fits(db, id) }

  hangs_from_parent(db, id) and db.child_ids(id).all(child => hangs_from_parent(db, child))
}

fn hangs_from_parent(db: State, id: Str) -> Bool {
  claim if result { follows_parent(db, id) and is_no_second_top(db, id) }

  context = db.contexts.get(id) else return true
  own_step: List<Text> = [id]
  match context.parent_id() {
    some(parent_id) => context.path == db.path_of(parent_id) + own_step
    none => context.path == own_step and db.child_ids("").size == 1
  }
}

// ## Moving

// Puts a context under a new parent, with all that's inside it.
pub fn graft(edit db: State, moved_id: Str, parent_id: Str) {
  proved require db.contexts.row(parent_id) is some(parent) and not parent.path.has(moved_id)
  claim identical(db, State { ..old db, contexts: db.contexts })
  claim is_grafted(old db, db, moved_id, (old db).path_of(parent_id))
  claim if is_one(old db) { is_one(db) }

  parent_path = db.path_of(parent_id)
  for (id, context) in db.contexts.all().to_list() {
    depth = context.path.find(moved_id) else continue
    db.contexts.put(id, Context { ..context, path: parent_path + context.path[depth..] })
  }
}

pub spec fn is_grafted(before: State, after: State, moved_id: Text, parent_path: [Text]) -> Bool {
  every id: Text {
    match (before.contexts.row(id), after.contexts.row(id)) {
      (some(was), some(now)) => now.name == was.name
        and now.path
          == if was.path.find(moved_id) is some(depth) {
            parent_path + was.path[depth..]
          } else {
            was.path
          }
      (was, now) => was == now
    }
  }
}
