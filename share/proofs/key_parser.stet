// Lemmas for the parser's claim. They follow the text through each of its passes.
part of key_parser

// ## Tidying leaves the text alone

spec fn is_tidy(text: [u8]) -> Bool {
  text.size > 0
    and text[0] != '+'
    and text[text.size - 1] != '+'
    and every i in 0..text.size { is_tidy_at(text, i) }
}

// A space comes before "then", after it, or after "left" or "right". The letters that are tested
// here are enough to tell that from the space in any of `two_word_names`.
spec fn is_tidy_at(text: [u8], i: Int) -> Bool {
  require 0 <= i < text.size

  if text[i] != ' ' { return ' ' < text[i] < 127 }
  1 <= i < text.size - 1
    and text[i - 1] != '+'
    and text[i + 1] is not ' ' | '+'
    and (text[i + 1] == 't' or text[i - 1] == 'n' or (i >= 2 and text[i - 2] is 'f' | 'h'))
}

proof fn joining_keeps_tidy(one: [u8], joint: [u8], other: [u8]) {
  require is_tidy(one),
    is_tidy(other),
    joint == "+" or joint == " then " or (joint == " " and is_side(one))
  claim is_tidy(one + joint + other)

  spec text = one + joint + other
  prove every i in 0..one.size { is_tidy_at(text, i) } by { prove is_tidy_at(one, i) }
  prove every i in one.size + joint.size..text.size { is_tidy_at(text, i) } by {
    prove is_tidy_at(other, i - one.size - joint.size)
  }

  prove is_tidy_at(other, 0)
  prove every i in one.size..one.size + joint.size { is_tidy_at(text, i) }
}

proof fn nothing_to_tidy(text: [u8]) {
  require is_tidy(text)
  claim text.word_list() == text.parts(' ') and text.word_list().join(" ") == text
  claim every name in two_word_names { text.find_bytes(name) is none }
  claim text.find_bytes(" +") is none and text.find_bytes("+ ") is none

  prove is_tidy_at(text, 0)
  prove every i, c in text {
    c > ' ' or (c == ' ' and i + 1 < text.size and text[i + 1] != ' ')
  } by {
    prove is_tidy_at(text, i)
  }

  words_are_parts(text)
  parts_rejoin(text, text.parts(' '), " ")
  lacks(text, "caps lock", 4)
  lacks(text, "num lock", 3)
  lacks(text, "scroll lock", 6)
  lacks(text, "page up", 4)
  lacks(text, "page down", 4)
  lacks(text, "print screen", 5)
  lacks(text, " +", 0)
  lacks(text, "+ ", 1)
}

// Tidy text has no phrase whose space isn't tidy.
proof fn lacks(text: [u8], phrase: [u8], space: Int) {
  require is_tidy(text), 0 <= space < phrase.size, phrase[space] == ' '
  require phrase == " +"
    or phrase == "+ "
    or (2 <= space < phrase.size - 1 and not is_tidy_at(phrase, space))
  claim text.find_bytes(phrase) is none

  if text.find_bytes(phrase) is some(at) { prove is_tidy_at(text, at + space) }
}

spec fn is_single_spaced(text: [u8]) -> Bool {
  text.size > 0 and text[0] != ' ' and every i, c in text {
    c > ' ' or (c == ' ' and i + 1 < text.size and text[i + 1] != ' ')
  }
}

proof fn words_are_parts(text: [u8]) {
  require is_single_spaced(text)
  decreases text.size
  claim text.word_list() == text.parts(' ')

  spec end = text.find_or_end(' ')
  prove text.word_start(0) == 0 and text.word_end(1) == end
  if end < text.size {
    words_are_parts(text[end + 1..])
    space_is_skipped(text[end..])
  }
}

proof fn space_is_skipped(text: [u8]) {
  require text.size >= 2, text[0] == ' ', text[1] > ' '
  claim text.word_list() == text[1..].word_list()

  prove text.word_start(0) == 1 and text[1..].word_start(0) == 0
  prove text.word_end(2) == text[1..].word_end(1) + 1
}

// ## The text of one step

spec fn is_well_formed(text: [u8]) -> Bool {
  is_one_step(text) and is_tidy(text) and spaces_follow_sides(text)
}

// It isn't a separator, and doesn't end in one.
spec fn is_one_step(text: [u8]) -> Bool {
  text != "then"
    and text.size > 0
    and (text[text.size - 1] != ',' or text.size == 1 or text[text.size - 2] == '+')
}

spec fn spaces_follow_sides(text: [u8]) -> Bool {
  every i, c in text {
    if c == ' ' { is_side_break(text[..i], text[i + 1..]) }
  }
}

spec fn is_side_break(before: [u8], after: [u8]) -> Bool {
  is_side(before.parts('+')[before.parts('+').size - 1]) and has_sides(after.cut('+').0)
}

proof fn step_is_well_formed(text: [u8], step: Combination) {
  require means(text, step)
  claim is_one_step(text) and is_tidy(text) and spaces_follow_sides(text)

  parts_rejoin(text, text.parts('+'), "+")
  parts_are_well_formed(text.parts('+'))
}

proof fn parts_are_well_formed(parts: [[u8]]) {
  require parts.size > 0, every part in parts { key_meant(part) is not none }
  decreases parts.size
  claim is_well_formed(parts.join("+"))

  spec last = parts[parts.size - 1]
  part_is_well_formed(last)
  if parts.size > 1 {
    parts_are_well_formed(parts[..parts.size - 1])
    plus_keeps_form(parts[..parts.size - 1].join("+"), last)
  }
}

proof fn part_is_well_formed(part: [u8]) {
  require key_meant(part) is not none
  claim is_well_formed(part)

  prove key_named("then") is none

  if part.cut(' ') is (side, some(word)) {
    prove is_tidy(side) and is_tidy(word)
    joining_keeps_tidy(side, " ", word)
    prove part == side + " " + word
    parts_one(side, '+')
    prove is_side_break(side, word)
  }
}

proof fn plus_keeps_form(one: [u8], other: [u8]) {
  require is_well_formed(one), is_well_formed(other)
  claim is_well_formed(one + "+" + other)

  spec text = one + "+" + other
  joining_keeps_tidy(one, "+", other)
  prove every i in 0..one.size {
    if text[i] == ' ' { is_side_break(text[..i], text[i + 1..]) }
  } by {
    prove text[..i] == one[..i] and text[i + 1..].cut('+').0 == one[i + 1..].cut('+').0
  }

  prove every i in one.size + 1..text.size {
    if text[i] == ' ' { is_side_break(text[..i], text[i + 1..]) }
  } by {
    spec at = i - one.size - 1
    prove other[at] == ' '
      and text[..i] == one + "+" + other[..at]
      and text[i + 1..] == other[at + 1..]
    parts_join(one, '+', other[..at])
  }
}

// ## Splitting it at its spaces, and joining each side to its modifier again

// What `join_names` makes of some words. It's none unless each space is beside "then", or after a
// side.
spec fn rejoined(words: [[u8]]) -> [[u8]]? {
  claim if result is some(joined) { (joined.size > 0) == (words.size > 0) }

  if words.size <= 1 { return words }
  joined = rejoined(words[..words.size - 1]) else return none
  (previous, word) = (joined[joined.size - 1], words[words.size - 1])
  if previous == "then" or word == "then" { return joined + [word] }
  if is_side_break(previous, word) {
    joined[..joined.size - 1] + [previous + " " + word]
  } else {
    none
  }
}

spec fn with_thens(pieces: [[u8]]) -> [[u8]] {
  claim result.size == max(2 * pieces.size - 1, 0)
  claim every i, word in result {
    word == if i % 2 == 0 { pieces[i / 2] } else { "then" }
  }

  if pieces.size <= 1 { return pieces }
  with_thens(pieces[..pieces.size - 1]) + ["then".bytes] + [pieces[pieces.size - 1]]
}

spec fn are_words_for(words: [Text], steps: [Combination]) -> Bool {
  words.size == 2 * steps.size - 1 and every i, word in words {
    if i % 2 == 0 { means(word, steps[i / 2]) } else { word == "then" }
  }
}

// The words of one step are joined up again.
proof fn step_is_rejoined(earlier: [[u8]], joined: [[u8]], text: [u8]) {
  require rejoined(earlier) == joined, joined.size == 0 or joined[joined.size - 1] == "then"
  require spaces_follow_sides(text)
  decreases text.size
  claim rejoined(earlier + text.parts(' ')) == joined + [text]

  if text.find_last(' ') is some(space) {
    spec (start, word) = (text[..space], text[space + 1..])
    prove text == start + " " + word
    parts_join(start, ' ', word)
    prove every i, c in start {
      if c == ' ' { is_side_break(start[..i], start[i + 1..]) }
    } by {
      prove is_side_break(text[..i], text[i + 1..])
      prove start[..i] == text[..i] and start[i + 1..].cut('+').0 == text[i + 1..].cut('+').0
    }

    step_is_rejoined(earlier, joined, start)
    prove is_side_break(start, word) and key_named("then") is none
    prove start != "then" and word != "then"
    prove earlier + text.parts(' ') == (earlier + start.parts(' ')) + [word]
  } else {
    parts_one(text, ' ')
  }
}

proof fn steps_are_rejoined(pieces: [[u8]]) {
  require pieces.size > 0, every piece in pieces { is_well_formed(piece) }
  decreases pieces.size
  claim is_tidy(pieces.join(" then "))
  claim rejoined(pieces.join(" then ").parts(' ')) == with_thens(pieces)

  spec (earlier, last) = (pieces[..pieces.size - 1], pieces[pieces.size - 1])
  if earlier.size == 0 {
    step_is_rejoined([], [], last)
  } else {
    spec start = earlier.join(" then ")
    steps_are_rejoined(earlier)
    joining_keeps_tidy(start, " then ", last)
    parts_join("then", ' ', last)
    parts_join(start, ' ', "then" + " " + last)
    step_is_rejoined(start.parts(' ') + ["then".bytes], with_thens(earlier) + ["then".bytes], last)
  }
}

proof fn writing_has_words(text: Str, pieces: [[u8]], steps: Sequence) {
  require is_writing(text, pieces, steps)
  claim is_tidy(text.lower_ascii())
    and rejoined(text.lower_ascii().bytes.parts(' ')) == with_thens(pieces)

  prove every i, piece in pieces { is_well_formed(piece) } by {
    step_is_well_formed(piece, steps[i])
  }

  steps_are_rejoined(pieces)
}

// ## What's spelled out is such a text

spec fn lowered(text: [u8]) -> [u8] { text.map(c => c.lower_ascii()) }

spec fn spelled_step(step: Combination) -> [u8] { (step.held + [step.key]).join("+") }

proof fn spelled_step_means_it(step: Combination) {
  claim means(lowered(spelled_step(step)), step)
  claim spelled_step(step).size <= 70

  spec names = step.held + [step.key]
  spec parts = names.map(name => lowered(name))
  prove step.held.size <= 6 and every name in step.held { modifiers.has(name) and name.size <= 8 }
  prove keys.are_keys_of(names, step)
  prove every i, name in names { key_named(parts[i]) == name } by { name_is_read(name) }
  prove every i, name in names { key_meant(parts[i]) == name }
  lowering_joins(names, parts, "+", 11)
  if step.held.size > 0 { lowering_joins(step.held, parts[..step.held.size], "+", 8) }
  join_splits(parts)
}

proof fn lowering_joins(texts: [[u8]], lowers: [[u8]], joint: [u8], longest: Int) {
  require lowered(joint) == joint, texts.size == lowers.size, texts.size > 0
  require every i, text in texts { lowered(text) == lowers[i] and text.size <= longest }
  decreases texts.size
  claim lowered(texts.join(joint)) == lowers.join(joint)
  claim texts.join(joint).size <= texts.size * (longest + joint.size)

  if texts.size > 1 {
    lowering_joins(texts[..texts.size - 1], lowers[..texts.size - 1], joint, longest)
  }
}

proof fn join_splits(parts: [[u8]]) {
  require parts.size > 0, every part in parts { not part.has('+') }
  decreases parts.size
  claim parts.join("+").parts('+') == parts

  spec (earlier, last) = (parts[..parts.size - 1], parts[parts.size - 1])
  parts_join(earlier.join("+"), '+', last)
  if earlier.size > 0 { join_splits(earlier) }
}

proof fn name_is_read(name: Text) {
  require key_names.has(name)
  claim key_named(lowered(name)) == name

  name_is_plain(name)
  name_is_no_alias(name)
  prove lowered(name) == name.lower_ascii() and is_plain(lowered(name))
  prove name.equals_no_case_ascii(lowered(name))
  prove every other in key_names {
    if other.equals_no_case_ascii(lowered(name)) { other == name }
  } by {
    names_differ(name, other)
  }
}

proof fn name_is_plain(name: Text) {
  require key_names.has(name)
  claim is_plain(name) by { cases key_names.find(name) else 0 }
}

proof fn name_is_no_alias(name: Text) {
  require key_names.has(name)
  claim usual_name(name.lower_ascii()) is none by { cases key_names.find(name) else 0 }
}

proof fn names_differ(name: Text, other: Text) {
  require key_names.has(name), key_names.has(other), other.equals_no_case_ascii(name)
  claim name == other
}
