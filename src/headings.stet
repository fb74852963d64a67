// Approved shortcuts are indexed under headings, so that finding a clash doesn't mean reading all
// the sequences that start alike. A sequence has a heading for each of its steps, so
// "Alt then H" is under "Alt…" and "Alt then H".
import /share/keys { Sequence, spell }
import ./clash { begins }

pub fn own(sequence: Sequence, step: Size) -> Text {
  require step < sequence.size

  so_far = spell(sequence[..=step])
  if step + 1 < sequence.size { "{so_far}…" } else { so_far }
}

// The heading of the sequences that are the same as this one up to `step`, and end there. One step
// past its end, it's the heading of all those that go on.
pub fn of_rivals(sequence: Sequence, step: Size) -> Text {
  require step <= sequence.size

  if step < sequence.size { spell(sequence[..=step]) } else { "{spell(sequence)}…" }
}

pub proof fn miss_no_rival(sequence: Sequence, other: Sequence) {
  claim if begins(other, sequence) {
    of_rivals(sequence, other.size - 1) == own(other, other.size - 1)
  } else if begins(sequence, other) {
    of_rivals(sequence, sequence.size) == own(other, sequence.size - 1)
  }
}
