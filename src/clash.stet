// The rules for when two proposals clash, and when a tool's keys intercept one.
import /share/keys { Combination, Sequence }

// Some keys in a context. `path` has the contexts' ids, from the top of the tree down to that one.
pub data Binding { keys: Sequence, path: List<Text> }

// Whether `start` equals `whole`, or is how it starts.
pub fn begins<T: Equal>(start: [T], whole: [T]) -> Bool {
  claim result == (start.size <= whole.size and every i in 0..start.size { start[i] == whole[i] })

  whole.starts_with(start)
}

fn either_begins<T: Equal>(a: [T], b: [T]) -> Bool { begins(a, b) or begins(b, a) }

// One equals or begins the other, and their contexts are the same or one contains the other.
pub fn clashes(a: Binding, b: Binding) -> Bool {
  either_begins(a.keys, b.keys) and either_begins(a.path, b.path)
}

// A tool hears every key first, so its keys can also clash with the rest of a shortcut, read from
// any step. Steps count from 0.
pub fn catches_at(taken: Binding, wanted: Binding, step: Size) -> Bool {
  step < wanted.keys.size
    and either_begins(taken.keys, wanted.keys[step..])
    and either_begins(taken.path, wanted.path)
}

// The earliest step at which a tool's keys catch a shortcut.
pub fn first_catch(taken: Binding, wanted: Binding) -> Size? {
  claim (result is none)
    == every step in 0..wanted.keys.size { not catches_at(taken, wanted, step) }
  claim if result is some(step) {
    catches_at(taken, wanted, step)
      and every earlier in 0..step { not catches_at(taken, wanted, earlier) }
  }

  for step in 0..wanted.keys.size {
    if catches_at(taken, wanted, step) { return step }
  }

  none
}

pub fn intercepts(taken: Binding, wanted: Binding) -> Bool {
  claim if result { wanted.keys.has(taken.keys[0]) }

  first_catch(taken, wanted) is not none
}

// A shortcut applies in its own context, and in each one inside that.
pub fn Binding.applies_in(self, place: [Text]) -> Bool { begins(@path, place) }

// Whether someone who is in `place`, and types `typed`, sets this shortcut off from the first key.
pub spec fn fires(binding: Binding, place: [Text], typed: [Combination]) -> Bool {
  binding.path.size <= place.size
    and binding.keys.size <= typed.size
    and (every i in 0..binding.path.size { place[i] == binding.path[i] })
    and (every i in 0..binding.keys.size { typed[i] == binding.keys[i] })
}

// Wherever someone is, two shortcuts that don't clash are never both the start of what they type.
pub proof fn only_clashing_shortcuts_collide(
  a: Binding,
  b: Binding,
  place: [Text],
  typed: [Combination],
) {
  claim if fires(a, place, typed) and fires(b, place, typed) { clashes(a, b) }
}

// Nor does it raise false alarms: if two clash, the longer one's keys set off both in the inner
// context.
pub proof fn clashing_shortcuts_do_collide(a: Binding, b: Binding) {
  spec place = if a.path.size > b.path.size { a.path } else { b.path }
  spec typed = if a.keys.size > b.keys.size { a.keys } else { b.keys }
  claim if clashes(a, b) { fires(a, place, typed) and fires(b, place, typed) }
}

// Wherever someone types a shortcut, and whatever they type next, none of its steps is the start of
// a tool's keys, unless those are said to intercept it.
pub proof fn only_intercepting_keys_swallow(
  taken: Binding,
  wanted: Binding,
  place: [Text],
  typed: [Combination],
  step: Size,
) {
  require fires(wanted, place, typed), step < wanted.keys.size
  claim if fires(taken, place, typed[step..]) { intercepts(taken, wanted) }

  if fires(taken, place, typed[step..]) {
    prove every i in 0..min(taken.keys.size, wanted.keys.size - step) {
      taken.keys[i] == wanted.keys[step + i]
    }

    prove catches_at(taken, wanted, step)
  }
}

// That's no false alarm either: in the inner context, typing the shortcut sets off the tool's keys,
// or else typing on does.
pub proof fn intercepting_keys_do_swallow(taken: Binding, wanted: Binding, step: Size) {
  require first_catch(taken, wanted) == step

  spec place = if taken.path.size > wanted.path.size { taken.path } else { wanted.path }
  spec typed = wanted.keys + taken.keys[min(taken.keys.size, wanted.keys.size - step)..]
  claim fires(wanted, place, typed) and fires(taken, place, typed[step..])
}
