fn heard(event: KeyEvent) -> Text? { combination_of(event, [])?.text() }

expect heard(KeyEvent { key: "K", code: "KeyK", shift: true, ctrl: true }) == "Ctrl+Shift+K"
expect heard(KeyEvent { key: "?", code: "Slash", shift: true }) == "Shift+/"
expect heard(KeyEvent { key: "5", code: "Numpad5", meta: true }) == "Super+Num5"
expect heard(KeyEvent { key: "ArrowUp", code: "ArrowUp" }) == "Up"
expect heard(KeyEvent { key: "Control", code: "ControlLeft", ctrl: true }) is none
expect heard(KeyEvent { key: "AudioVolumeUp", code: "AudioVolumeUp" }) is none

// A French keyboard has A where a US one has Q, and a Mac types ß for Option+S.
expect heard(KeyEvent { key: "a", code: "KeyQ" }) == "A"
expect heard(KeyEvent { key: "ß", code: "KeyS", alt: true }) == "Alt+S"
