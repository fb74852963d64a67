// Turns the browser's key events into combinations.
import ../../share/keys { Combination, combine, modifiers }

// It's none for a modifier by itself, and for a key that the register doesn't know. A key event
// doesn't say whether Insert or Caps Lock is down, so `also_held` has those.
pub fn combination_of(event: KeyEvent, also_held: [Text]) -> Combination? {
  name = key_name(event)
  if modifiers.has(name) { return none }
  combine(modifiers_down(event, also_held) + [name])
}

pub fn modifiers_down(event: KeyEvent, also_held: [Text]) -> List<Text> {
  var names = List<Text>()
  names.extend(also_held)
  if event.meta { names.push("Super") }
  if event.ctrl { names.push("Ctrl") }
  if event.alt { names.push("Alt") }
  if event.shift { names.push("Shift") }
  names
}

// A letter goes by what's printed on it. Any other key goes by its position, since what it types
// changes with Shift.
pub fn key_name(event: KeyEvent) -> Text {
  if event.key.size == 1 and event.key[0] is 'a'..='z' | 'A'..='Z' {
    return event.key.upper_ascii()
  }

  if named_by_code(event.code) is some(name) { return name }
  event.code.replace("Key", "").replace("Digit", "").replace("Arrow", "").replace("Numpad", "Num")
}

table named_by_code(code: Str) -> Str? {
  "Backquote"      => "`"
  "Minus"          => "-"
  "Equal"          => "="
  "BracketLeft"    => "["
  "BracketRight"   => "]"
  "Backslash"      => "\\"
  "Semicolon"      => ";"
  "Quote"          => "'"
  "Comma"          => ","
  "Period"         => "."
  "Slash"          => "/"
  "Escape"         => "Esc"
  "ContextMenu"    => "Menu"
  "NumpadAdd"      => "NumPlus"
  "NumpadSubtract" => "NumMinus"
  "NumpadMultiply" => "NumStar"
  "NumpadDivide"   => "NumSlash"
  "NumpadDecimal"  => "NumDot"
  else             => none
}
