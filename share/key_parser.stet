// Reads keys as people write them, so that a clash can't hide behind a spelling.
part writing
part proofs/key_parser

import unicode
import ./keys { Combination, Sequence, key_names, max_steps, modifiers }

pub data UnreadableKeys { reason: Text }

// Combinations are separated by spaces, by a comma and a space, or by "then". But a space after
// Left or Right may name a modifier's side, and one after nothing but modifiers may be refused.
pub fn parse(text: Str) -> Sequence {
  claim every pieces: List<List<u8>> {
    every meant: Sequence {
      if is_writing(text, pieces, meant) { succeeds and result == meant }
    }
  }

  if text.size > 400 {
    fail UnreadableKeys { reason: "That's too long to be a shortcut." }
  }

  words = split_words(text)
  prove every pieces: List<List<u8>> {
    every meant: Sequence {
      if is_writing(text, pieces, meant) { are_words_for(words, meant) }
    }
  } by {
    writing_has_words(text, pieces, meant)
  }

  steps = parse_steps(words)
  if steps.is_empty() {
    fail UnreadableKeys { reason: "Enter some keys, such as Ctrl+Shift+K." }
  }

  Sequence.of(steps)
    else fail UnreadableKeys { reason: "A shortcut can have up to {max_steps} combinations." }
}

// Each of these is read as one key, though some people write it as two words.
const two_word_names: List<Text> = [
  "caps lock", "num lock", "scroll lock", "page up", "page down", "print screen",
]

fn split_words(text: Str) -> List<Text> {
  claim if is_tidy(text.lower_ascii())
      and rejoined(text.lower_ascii().bytes.parts(' ')) is some(words) {
    result == words
  }

  proof if is_tidy(text.lower_ascii()) { nothing_to_tidy(text.lower_ascii()) }
  join_names(tidied(text).words().list())
}

const no_break_spaces: List<Text> = ["\u{a0}", "\u{2007}", "\u{202f}"]

fn with_plain_spaces(text: Str) -> Text {
  claim if every c in text.bytes { c < 127 } { result == text }

  var plain: Text = text
  for space in no_break_spaces { plain = plain.replace(space, " ") }
  plain
}

fn tidied(text: Str) -> Text {
  spec lower = text.lower_ascii()
  claim if is_tidy(lower) { result == lower }

  proof if is_tidy(lower) {
    nothing_to_tidy(lower)
    prove is_tidy_at(lower, 0) and is_tidy_at(lower, lower.size - 1)
    prove ' ' < text[0] < 127 and ' ' < text[text.size - 1] < 127
  }

  trimmed = unicode.trim(text)
  prove if is_tidy(lower) { trimmed == text }
  var tidy = with_plain_spaces(trimmed).lower_ascii().words().list().join(" ")
  for name in two_word_names {
    invariant if is_tidy(lower) { tidy == lower }

    tidy = tidy.replace(name, name.replace(" ", ""))
  }

  tidy.replace(" +", "+").replace("+ ", "+")
}

// The space in "ctrl+left shift+k" or "alt+up arrow" doesn't end a combination, so this makes each
// of those one word.
fn join_names(words: [Str]) -> List<Text> {
  claim if rejoined(words) is some(expected) { result == expected }

  var joined = List<Text>()
  for done, word in words {
    invariant if rejoined(words[..done]) is some(expected) { joined == expected }

    if joined.last() is some(previous) and names_a_side(previous, word) {
      joined[joined.size - 1] += " {word}"
    } else if joined.last() is some(previous) and splits_a_name(previous, word) {
      joined[joined.size - 1] += word
    } else {
      joined.push(word)
    }
  }

  joined
}

const sided_modifiers: List<Text> = ["Ctrl", "Alt", "Shift", "Super"]

fn names_a_side(before_space: Str, after_space: Str) -> Bool {
  claim if is_side_break(before_space, after_space) { result }
  claim if before_space == "then" or after_space == "then" { not result }

  before_space.split('+').list().last() is some("left" | "right")
    and key_called(without_separator(after_space).cut('+').0) is some(name)
    and sided_modifiers.has(name)
}

// These can't go in `two_word_names`, which would also match the start of "left arrowup".
fn splits_a_name(before_space: Str, after_space: Str) -> Bool {
  claim if before_space == "then" or after_space == "then" { not result }

  second = without_separator(after_space)
  match (before_space.split('+').list().last(), second.cut('+').0) {
    (some("up" | "down" | "left" | "right"), "arrow") => true
    (some("numpad"), digit) => digit.size == 1 and digit[0].is_digit()
    else => false
  }
}

fn parse_steps(words: [Text]) -> List<Combination> {
  claim every meant: Sequence {
    if are_words_for(words, meant) { succeeds and result == meant }
  }

  var steps = List<Combination>()
  var before_space: Combination? = none  // The last step, if only a space has followed it.
  for done, word in words {
    invariant every meant: Sequence {
      if are_words_for(words, meant) {
        steps == meant[..(done + 1) / 2] and (done % 2 == 1 or before_space is none)
      }
    }

    prove every meant: Combination {
      if means(word, meant) { is_one_step(word) }
    } by {
      step_is_well_formed(word, meant)
    }

    if word == "then" {
      before_space = none
      continue
    }

    written = without_separator(word)
    step = parse_combination(written)
    if before_space is some(previous) { check_space_between(previous, step) }
    before_space = if written == word { step } else { none }
    steps.push(step)
  }

  steps
}

// "Ctrl Space" could be one step or two, but "Shift Shift" can only be two.
fn check_space_between(previous: Combination, next: Combination) {
  is_only_modifiers = modifiers.has(previous.key)
  if is_only_modifiers and next != previous {
    fail UnreadableKeys {
      reason: "There's only a space after {previous.text()}. Use + for keys held together, or “then” for one after another.",
    }
  }
}

// A comma is a key if it stands alone or follows a plus.
fn without_separator(word: Str) -> Text {
  claim if is_one_step(word) { result == word }
  claim if is_plain(word.bytes.cut('+').0) { result.bytes.cut('+').0 == word.bytes.cut('+').0 }

  if word == "," or word.ends_with("+,") { word } else { word.strip_suffix(",") else word }
}

// A part with a space in it is a side and its modifier, and the side is dropped.
fn parse_combination(text: Str) -> Combination {
  claim every step: Combination {
    if means(text, step) { succeeds and result == step }
  }

  parts = text.split('+').list()
  names = parse_keys(parts)
  prove every step: Combination {
    if means(text, step) { keys.are_keys_of(names, step) }
  }

  if repeated_by_a_side(parts, names) is some(name) {
    fail UnreadableKeys {
      reason: "That names {name} twice in one combination. If Left or Right is an arrow key, write “then” after it.",
    }
  }

  keys.combine(names) else fail UnreadableKeys {
    reason: "{names.join("+")} has more than one main key. For a sequence, put “then” between them.",
  }
}

fn parse_keys(parts: [Str]) -> List<Text> {
  claim if every part in parts { key_meant(part) is not none } {
    succeeds
      and result.size == parts.size
      and every i, part in parts { key_meant(part) == result[i] }
  }

  parts.map(part => parse_key(part.cut(' ').1 else part))
}

// Someone who writes "Shift+Left Ctrl+Shift+Right" most likely means two steps. A repeat with no
// side in it or between its mentions, as in "Ctrl+Ctrl+K", is harmless.
fn repeated_by_a_side(parts: [Str], names: [Text]) -> Text? {
  claim if names.all_distinct(name => name) { result is none }

  for last, name in names {
    if names[..last].find(name) is some(first)
        and modifiers.has(name)
        and parts[first..=last].any(part => part.has(' ')) {
      return name
    }
  }

  none
}

fn parse_key(word: Str) -> Text {
  claim if key_named(word) is some(name) { succeeds and result == name }

  key_called(word) else fail UnreadableKeys { reason: why_not_a_key(word) }
}

fn key_called(word: Str) -> Text? {
  wanted = usual_name(word) else word
  key_names.first_where(name => name.equals_no_case_ascii(wanted))
}

const shifted_signs = `~!@#$%^&*()_{}|:"<>?`
const unshifted_signs = "`1234567890-[]\\;',./"

fn why_not_a_key(word: Str) -> Text {
  if word.is_empty() {
    return "A + needs a key on each side. For the plus key, write = or NumPlus."
  }

  if word.size == 1 and shifted_signs.find(word[0]) is some(at) {
    return "Write {word} as the keys that make it, such as Shift+{Char(unshifted_signs[at])}"
  }

  "There's no key called “{word}”."
}

table usual_name(word: Str) -> Str? {
  "control"                           => "Ctrl"
  "option" or "opt"                   => "Alt"
  "meta" or "win" or "windows" or "cmd" or "command" => "Super"
  "caps"                              => "CapsLock"
  "ins"                               => "Insert"
  "escape"                            => "Esc"
  "return"                            => "Enter"
  "spacebar"                          => "Space"
  "del"                               => "Delete"
  "pgup"                              => "PageUp"
  "pgdn"                              => "PageDown"
  "prtsc"                             => "PrintScreen"
  "arrowup" or "uparrow" or "↑"       => "Up"
  "arrowdown" or "downarrow" or "↓"   => "Down"
  "arrowleft" or "leftarrow" or "←"   => "Left"
  "arrowright" or "rightarrow" or "→" => "Right"
  "numpad0"                           => "Num0"
  "numpad1"                           => "Num1"
  "numpad2"                           => "Num2"
  "numpad3"                           => "Num3"
  "numpad4"                           => "Num4"
  "numpad5"                           => "Num5"
  "numpad6"                           => "Num6"
  "numpad7"                           => "Num7"
  "numpad8"                           => "Num8"
  "numpad9"                           => "Num9"
  "comma"                             => ","
  "period"                            => "."
  "slash"                             => "/"
  "minus"                             => "-"
  else                                => none
}
