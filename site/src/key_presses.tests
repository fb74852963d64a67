fn heard(event: KeyEvent) -> Text? { combination_of(event, [])?.text() }

expect heard(KeyEvent { key: "K", code: "KeyK", shift: true, ctrl: true }) == "Ctrl+Shift+K"
expect heard(KeyEvent { key: "?", code: "Slash", shift: true }) == "Shift+/"
expect heard(KeyEvent { key: "5", code: "Numpad5", meta: true }) == "Super+Num5"
expect heard(KeyEvent { key: "ArrowUp", code: "ArrowUp" }) == "Up"
expect heard(KeyEvent { key: "Control", code: "ControlLeft", ctrl: true }) is none
expect heard(KeyEvent { key: "AudioVolumeUp", code: "AudioVolumeUp" }) is none

// A French keyboard has A where a US one has Q, and a Mac types ß for Option+S.
expect heard(KeyEvent { key: "a", code: "KeyQ" }) == "A"
expect heard(KeyEvent { key: "ß", code: "KeyS", alt: true }) == "Alt+S"

// The other tests would pass if two of these were swapped.
test "each key that has another name in the browser is heard as itself" {
  signs =
    "Backquote Minus Equal BracketLeft BracketRight Backslash Semicolon Quote Comma Period Slash"
  expect heard_in_turn(signs) == "` - = [ ] \\ ; ' , . /"
  expect heard_in_turn("Escape ContextMenu Digit7 F7") == "Esc Menu 7 F7"
  expect heard_in_turn("NumpadAdd NumpadSubtract NumpadMultiply") == "NumPlus NumMinus NumStar"
  expect heard_in_turn("NumpadDivide NumpadDecimal NumpadEnter") == "NumSlash NumDot NumEnter"
}

fn heard_in_turn(codes: Str) -> Text {
  codes.words().list().map(code => heard(KeyEvent { key: "", code }) else "?").join(" ")
}
