// The tree of contexts, as several screens show it.
import text_search
import extra/viewers/trees
import widgets/combobox
import ../../src/contexts { ListedContext }

pub fn outline_of(all: [ListedContext]) -> trees.Tree {
  trees.from_records(
    all,
    context => trees.Item { id: context.id, label: context.name, starts_open: true },
    context => context.parent_id,
  )
}

// Returns the context with this id, or else the top one.
pub fn chosen_or_top(all: [ListedContext], id: Str) -> ListedContext? {
  if all.first_where(context => context.id == id) is some(chosen) { return chosen }
  all.first_where(context => context.parent_id is none)
}

// The names of the contexts from the top one down to this one.
pub fn trail_to(all: [ListedContext], id: Str) -> List<Text> {
  context = all.first_where(it => it.id == id) else return []
  var names = trail_to(all, context.parent_id else "")
  names.push(context.name)
  names
}

// The contexts that a picker offers for what's been typed in it.
pub fn options_for(all: [ListedContext], typed: Str) -> List<combobox.Option> {
  matching = all.filter(context => text_search.contains(context.name, typed))
  matching.map(context => combobox.Option { value: context.id, label: context.name })
}

pub view Trail(names: [Text]) { <span>{names.join(" › ")}</span> }
