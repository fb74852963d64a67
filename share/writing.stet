// What the parser's claim says: if text names some keys in this way, those are the keys that it
// reads. Commas between steps, other spaces, arrow signs and names of two words are only tested.
part of key_parser

// In any mix of capitals, the text is those pieces with " then " between them, and each piece means
// the step in the same position.
pub spec fn is_writing(text: Str, pieces: [[u8]], steps: Sequence) -> Bool {
  text.size <= 400
    and text.lower_ascii() == pieces.join(" then ")
    and pieces.size == steps.size
    and every i, step in steps { means(pieces[i], step) }
}

// The text names each of the step's keys once, in any order, with a + between them.
pub spec fn means(text: [u8], step: Combination) -> Bool {
  opaque

  parts = text.parts('+')
  (every part in parts { key_meant(part) is not none })
    and parts.all_distinct(part => key_meant(part))
    and every name: Text {
      keys.presses(step, name) == any part in parts { key_meant(part) == name }
    }
}

// A part is a key's name. A modifier's may follow a side, which makes no difference.
spec fn key_meant(part: [u8]) -> Text? {
  (side, some(word)) = part.cut(' ') else return key_named(part)
  if is_side(side) and has_sides(word) { key_named(word) } else { none }
}

spec fn is_side(word: [u8]) -> Bool { word == "left" or word == "right" }

spec fn has_sides(word: [u8]) -> Bool {
  key_named(word) is some("Ctrl" | "Alt" | "Shift" | "Super")
}

spec fn key_named(word: [u8]) -> Text? {
  opaque

  claim if result is not none { is_plain(word) }

  if is_plain(word) and is_utf8(word) { key_called(word) } else { none }
}

// A short word of printable ASCII, with no space or plus in it, and no comma after it.
spec fn is_plain(word: [u8]) -> Bool {
  1 <= word.size <= 11
    and (word.size == 1 or word[word.size - 1] != ',')
    and every c in word { ' ' < c < 127 and c != '+' }
}

// ## Two rules that follow

// Putting Left or Right before any one of the modifiers leaves the meaning as it was.
pub proof fn side_makes_no_difference(text: [u8], step: Combination, position: Size, side: [u8]) {
  spec parts = text.parts('+')

  require means(text, step), position < parts.size, has_sides(parts[position]), is_side(side)

  spec sided = parts.with_item_at(position, side + " " + parts[position])
  claim means(sided.join("+"), step)

  cut_join(side, ' ', parts[position])
  prove every i, part in parts { key_meant(sided[i]) == key_meant(part) }
  prove every part in sided { key_meant(part) is not none and not part.has('+') }
  join_splits(sided)
}

// Any keys that are spelled out are read back as the same keys. Nothing calls this.
pub fn reads_back(steps: Sequence) -> Bool {
  claim succeeds and result

  text = keys.spell(steps)
  spec spelled = steps.map(step => spelled_step(step))
  spec pieces = steps.map(step => lowered(spelled_step(step)))
  prove text == spelled.join(" then ")
  prove every i, step in steps { means(pieces[i], step) and spelled[i].size <= 70 } by {
    spelled_step_means_it(step)
  }

  proof lowering_joins(spelled, pieces, " then ", 70)
  prove is_writing(text, pieces, steps)
  parse(text) == steps
}
