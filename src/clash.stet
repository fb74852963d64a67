// The brief's rule for when two shortcuts clash.
import /share/keys { Combination, Sequence }

// Some keys in a context. `path` has the contexts' ids, from the top of the tree down to that one.
pub data Binding { keys: Sequence, path: List<Text> }

// Whether `start` equals `whole`, or is how it starts.
pub fn begins<T: Equal>(start: [T], whole: [T]) -> Bool {
  claim result == (start.size <= whole.size and every i in 0..start.size { start[i] == whole[i] })

  whole.starts_with(start)
}

// One equals or begins the other, and their contexts are the same or one contains the other.
pub fn clashes(a: Binding, b: Binding) -> Bool {
  (begins(a.keys, b.keys) or begins(b.keys, a.keys))
    and (a.applies_in(b.path) or b.applies_in(a.path))
}

// A shortcut applies in its own context, and in each one inside that.
pub fn Binding.applies_in(self, place: [Text]) -> Bool { begins(@path, place) }

// Whether someone who is in `place`, and types `typed`, sets this shortcut off from the first key.
pub spec fn fires(binding: Binding, place: [Text], typed: [Combination]) -> Bool {
  binding.path.size <= place.size
    and binding.keys.size <= typed.size
    and (every i in 0..binding.path.size { place[i] == binding.path[i] })
    and (every i in 0..binding.keys.size { typed[i] == binding.keys[i] })
}

// Wherever someone is, two shortcuts that don't clash are never both the start of what they type.
// This says nothing about a shortcut whose keys come later in another's sequence.
pub proof fn only_clashing_shortcuts_collide(
  a: Binding,
  b: Binding,
  place: [Text],
  typed: [Combination],
) {
  claim if fires(a, place, typed) and fires(b, place, typed) { clashes(a, b) }
}

// Nor does it raise false alarms: if two clash, the longer one's keys set off both in the inner
// context.
pub proof fn clashing_shortcuts_do_collide(a: Binding, b: Binding) {
  spec place = if a.path.size > b.path.size { a.path } else { b.path }
  spec typed = if a.keys.size > b.keys.size { a.keys } else { b.keys }
  claim if clashes(a, b) { fires(a, place, typed) and fires(b, place, typed) }
}
