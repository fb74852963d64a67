// Reads keys as people write them, so that a clash can't hide behind a spelling.
import unicode
import ./keys { Combination, Sequence, key_names, max_steps }

pub data UnreadableKeys { reason: Text }

// Combinations are separated by spaces, by a comma and a space, or by "then".
pub fn parse(text: Str) -> Sequence {
  if text.size > 400 {
    fail UnreadableKeys { reason: "That's too long to be a shortcut." }
  }

  steps = split_steps(text).map(step => parse_combination(step))
  if steps.is_empty() {
    fail UnreadableKeys { reason: "Enter some keys, such as Ctrl+Shift+K." }
  }

  Sequence.of(steps)
    else fail UnreadableKeys { reason: "A shortcut can have up to {max_steps} combinations." }
}

// Each of these is read as one key, though some people write it as two words.
const two_word_names: List<Text> = [
  "caps lock", "num lock", "scroll lock", "page up", "page down", "print screen",
]

fn split_steps(text: Str) -> List<Text> {
  var tidy = unicode.trim(text).lower_ascii().words().list().join(" ")
  for name in two_word_names { tidy = tidy.replace(name, name.replace(" ", "")) }
  tidy = tidy.replace(" +", "+").replace("+ ", "+")
  tidy.words().list().filter(word => word != "then").map(word => without_separator(word))
}

// A comma is a key if it stands alone or follows a plus.
fn without_separator(word: Str) -> Text {
  if word == "," or word.ends_with("+,") { word } else { word.strip_suffix(",") else word }
}

fn parse_combination(text: Str) -> Combination {
  names = text.split('+').list().map(word => parse_key(word))
  keys.combine(names) else fail UnreadableKeys {
    reason: "{names.join("+")} has more than one main key. For a sequence, put a space between them.",
  }
}

fn parse_key(word: Str) -> Text {
  wanted = usual_name(word) else word
  key_names.first_where(name => name.equals_no_case_ascii(wanted))
    else fail UnreadableKeys { reason: why_not_a_key(word) }
}

const shifted_signs = `~!@#$%^&*()_{}|:"<>?`
const unshifted_signs = "`1234567890-[]\\;',./"

fn why_not_a_key(word: Str) -> Text {
  if word.is_empty() {
    return "A + needs a key on each side. For the plus key, write = or NumPlus."
  }

  if word.size == 1 and shifted_signs.find(word[0]) is some(at) {
    return "Write {word} as the keys that make it, such as Shift+{Char(unshifted_signs[at])}"
  }

  "There's no key called “{word}”."
}

table usual_name(word: Str) -> Str? {
  "control"           => "Ctrl"
  "option" or "opt"   => "Alt"
  "meta" or "win" or "windows" or "cmd" or "command" => "Super"
  "caps"              => "CapsLock"
  "ins"               => "Insert"
  "escape"            => "Esc"
  "return"            => "Enter"
  "spacebar"          => "Space"
  "del"               => "Delete"
  "pgup"              => "PageUp"
  "pgdn"              => "PageDown"
  "prtsc"             => "PrintScreen"
  "arrowup" or "↑"    => "Up"
  "arrowdown" or "↓"  => "Down"
  "arrowleft" or "←"  => "Left"
  "arrowright" or "→" => "Right"
  "comma"             => ","
  "period"            => "."
  "slash"             => "/"
  "minus"             => "-"
  else                => none
}
