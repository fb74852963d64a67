// The index that lets a change look for a clash without reading what members leave waiting, or all
// the approved sequences that start alike.
//
// Its keys are a *scope* and a *heading*. An approved proposal is in two scopes: its context's id,
// and `anywhere`. In each, it has a heading for each of its steps, so "Alt then H" is under "Alt…"
// and "Alt then H".
import server/store
import /share/keys { Sequence, spell }
import ./clash { begins }
import ./rows { Proposal }

// ## Filing a proposal

pub const anywhere = ""

pub spec fn is_in_scope(proposal: Proposal, scope: Text) -> Bool {
  proposal.status == :approved and (scope == anywhere or scope == proposal.terms.context_id)
}

pub fn own_heading(sequence: Sequence, step: Size) -> Text {
  require step < sequence.size

  so_far = spell(sequence[..=step])
  if step + 1 < sequence.size { "{so_far}…" } else { so_far }
}

pub fn add_keys(edit index: store.Index<(Text, Text)>, proposal: Proposal) {
  claim every key: (Text, Text) {
    index.has(key) == ((old index).has(key) or has_key(proposal, proposal.terms.keys.size, key))
  }

  if proposal.status != :approved { return }
  for step in 0..proposal.terms.keys.size {
    invariant every key: (Text, Text) {
      index.has(key) == ((old index).has(key) or has_key(proposal, step, key))
    }

    heading = own_heading(proposal.terms.keys, step)
    index.add((proposal.terms.context_id, heading))
    index.add((anywhere, heading))
  }
}

// Whether one of a proposal's first `steps` files it under this key.
pub spec fn has_key(proposal: Proposal, steps: Int, key: (Text, Text)) -> Bool {
  is_in_scope(proposal, key.0)
    and any step in 0..steps { own_heading(proposal.terms.keys, step) == key.1 }
}

// ## Where its rivals are filed

// The heading of the sequences that are the same as this one up to `step`, and end there. One step
// past its end, it's the heading of all those that go on.
pub fn rivals_heading(sequence: Sequence, step: Size) -> Text {
  require step <= sequence.size

  if step < sequence.size { spell(sequence[..=step]) } else { "{spell(sequence)}…" }
}

pub proof fn headings_miss_no_rival(sequence: Sequence, other: Sequence) {
  claim if begins(other, sequence) {
    rivals_heading(sequence, other.size - 1) == own_heading(other, other.size - 1)
  } else if begins(sequence, other) {
    rivals_heading(sequence, sequence.size) == own_heading(other, sequence.size - 1)
  }
}
