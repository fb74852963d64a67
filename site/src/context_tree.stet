// The tree of contexts, as several screens show it.
import extra/viewers/trees
import ../../src/contexts { ListedContext }

pub fn outline_of(all: [ListedContext]) -> trees.Tree {
  trees.from_records(
    all,
    context => trees.Item { id: context.id, label: context.name, starts_open: true },
    context => context.parent_id,
  )
}

// Returns the context with this id, or else the top one.
pub fn chosen_or_top(all: [ListedContext], id: Str) -> ListedContext? {
  if all.first_where(context => context.id == id) is some(chosen) { return chosen }
  all.first_where(context => context.parent_id is none)
}
