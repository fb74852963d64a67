// Reads keys as people write them, so that a clash can't hide behind a spelling.
import unicode
import ./keys { Combination, Sequence, key_names, max_steps, modifiers }

pub data UnreadableKeys { reason: Text }

// Combinations are separated by spaces, by a comma and a space, or by "then". But a space after
// Left or Right may name a modifier's side, and one after nothing but modifiers may be refused.
pub fn parse(text: Str) -> Sequence {
  if text.size > 400 {
    fail UnreadableKeys { reason: "That's too long to be a shortcut." }
  }

  steps = parse_steps(split_words(text))
  if steps.is_empty() {
    fail UnreadableKeys { reason: "Enter some keys, such as Ctrl+Shift+K." }
  }

  Sequence.of(steps)
    else fail UnreadableKeys { reason: "A shortcut can have up to {max_steps} combinations." }
}

// Each of these is read as one key, though some people write it as two words.
const two_word_names: List<Text> = [
  "caps lock", "num lock", "scroll lock", "page up", "page down", "print screen",
]

fn split_words(text: Str) -> List<Text> {
  var tidy = unicode.trim(text).lower_ascii().words().list().join(" ")
  for name in two_word_names { tidy = tidy.replace(name, name.replace(" ", "")) }
  tidy = tidy.replace(" +", "+").replace("+ ", "+")
  join_sides(tidy.words().list())
}

// The space in "ctrl+left shift+k" doesn't end a combination, so this makes that one word.
fn join_sides(words: [Str]) -> List<Text> {
  var joined = List<Text>()
  for word in words {
    if joined.last() is some(previous) and names_a_side(previous, word) {
      joined[joined.size - 1] += " {word}"
    } else {
      joined.push(word)
    }
  }

  joined
}

const sided_modifiers: List<Text> = ["Ctrl", "Alt", "Shift", "Super"]

fn names_a_side(before_space: Str, after_space: Str) -> Bool {
  before_space.split('+').list().last() is some("left" | "right")
    and key_called(without_separator(after_space).cut('+').0) is some(name)
    and sided_modifiers.has(name)
}

fn parse_steps(words: [Text]) -> List<Combination> {
  var steps = List<Combination>()
  var before_space: Combination? = none  // The last step, if only a space has followed it.
  for word in words {
    if word == "then" {
      before_space = none
      continue
    }

    written = without_separator(word)
    step = parse_combination(written)
    if before_space is some(previous) { check_space_between(previous, step) }
    before_space = if written == word { step } else { none }
    steps.push(step)
  }

  steps
}

// "Ctrl Space" could be one step or two, but "Shift Shift" can only be two.
fn check_space_between(previous: Combination, next: Combination) {
  is_only_modifiers = modifiers.has(previous.key)
  if is_only_modifiers and next != previous {
    fail UnreadableKeys {
      reason: "There's only a space after {previous.text()}. Use + for keys held together, or “then” for one after another.",
    }
  }
}

// A comma is a key if it stands alone or follows a plus.
fn without_separator(word: Str) -> Text {
  if word == "," or word.ends_with("+,") { word } else { word.strip_suffix(",") else word }
}

// A part with a space in it is a side and its modifier, and the side is dropped.
fn parse_combination(text: Str) -> Combination {
  parts = text.split('+').list()
  names = parts.map(part => parse_key(part.cut(' ').1 else part))
  if repeated_by_a_side(parts, names) is some(name) {
    fail UnreadableKeys {
      reason: "That names {name} twice in one combination. If Left or Right is an arrow key, write “then” after it.",
    }
  }

  keys.combine(names) else fail UnreadableKeys {
    reason: "{names.join("+")} has more than one main key. For a sequence, put “then” between them.",
  }
}

// Someone who writes "Shift+Left Ctrl+Shift+Right" most likely means two steps. A repeat with no
// side in it or between its mentions, as in "Ctrl+Ctrl+K", is harmless.
fn repeated_by_a_side(parts: [Str], names: [Text]) -> Text? {
  for last, name in names {
    if names[..last].find(name) is some(first)
        and modifiers.has(name)
        and parts[first..=last].any(part => part.has(' ')) {
      return name
    }
  }

  none
}

fn parse_key(word: Str) -> Text {
  key_called(word) else fail UnreadableKeys { reason: why_not_a_key(word) }
}

fn key_called(word: Str) -> Text? {
  wanted = usual_name(word) else word
  key_names.first_where(name => name.equals_no_case_ascii(wanted))
}

const shifted_signs = `~!@#$%^&*()_{}|:"<>?`
const unshifted_signs = "`1234567890-[]\\;',./"

fn why_not_a_key(word: Str) -> Text {
  if word.is_empty() {
    return "A + needs a key on each side. For the plus key, write = or NumPlus."
  }

  if word.size == 1 and shifted_signs.find(word[0]) is some(at) {
    return "Write {word} as the keys that make it, such as Shift+{Char(unshifted_signs[at])}"
  }

  "There's no key called “{word}”."
}

table usual_name(word: Str) -> Str? {
  "control"           => "Ctrl"
  "option" or "opt"   => "Alt"
  "meta" or "win" or "windows" or "cmd" or "command" => "Super"
  "caps"              => "CapsLock"
  "ins"               => "Insert"
  "escape"            => "Esc"
  "return"            => "Enter"
  "spacebar"          => "Space"
  "del"               => "Delete"
  "pgup"              => "PageUp"
  "pgdn"              => "PageDown"
  "prtsc"             => "PrintScreen"
  "arrowup" or "↑"    => "Up"
  "arrowdown" or "↓"  => "Down"
  "arrowleft" or "←"  => "Left"
  "arrowright" or "→" => "Right"
  "comma"             => ","
  "period"            => "."
  "slash"             => "/"
  "minus"             => "-"
  else                => none
}
