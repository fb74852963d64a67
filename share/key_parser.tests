import ./keys { combine, modifiers, spell }

test "different spellings of the same keys are read as one" {
  written = each("Ctrl+Shift+K", "shift+control+k", " SHIFT + Ctrl +K ", "ctrl+ctrl+shift+k")
  expect spell(parse(written)) == "Ctrl+Shift+K"
}

test "a sequence can be written with spaces, commas or the word then" {
  written = each("ctrl+k ctrl+s", "Ctrl+K, Ctrl+S", "Ctrl+K then Ctrl+S", "Ctrl+K, then\tCtrl + S")
  expect spell(parse(written)) == "Ctrl+K then Ctrl+S"
}

expect spell(parse("option+cmd+Page Down")) == "Super+Alt+PageDown"
expect spell(parse("Caps Lock+t")) == "CapsLock+T"
expect spell(parse("Ctrl+,, Ctrl+, ,")) == "Ctrl+, then Ctrl+, then ,"
expect spell(parse("win")) == "Super"
expect parse("Insert+Shift") == parse("Shift+Insert")

// The proofs take the table of other names as it is, so only this would notice a wrong row.
test "each other name for a main key is read as that key" {
  (written, meant) = each(
    ("Escape", "Esc"),
    ("Return", "Enter"),
    ("Spacebar", "Space"),
    ("Del", "Delete"),
    ("PgUp", "PageUp"),
    ("PgDn", "PageDown"),
    ("PrtSc", "PrintScreen"),
    ("Page Up", "PageUp"),
    ("Page Down", "PageDown"),
    ("Print Screen", "PrintScreen"),
    ("Num Lock", "NumLock"),
    ("Scroll Lock", "ScrollLock"),
    ("ArrowUp", "Up"),
    ("ArrowDown", "Down"),
    ("ArrowLeft", "Left"),
    ("ArrowRight", "Right"),
    ("↑", "Up"),
    ("↓", "Down"),
    ("←", "Left"),
    ("→", "Right"),
    ("Comma", ","),
    ("Period", "."),
    ("Slash", "/"),
    ("Minus", "-"),
  )
  expect spell(parse("{written}, Right Alt + {written}")) == "{meant} then Alt+{meant}"
}

test "arrows and the number pad's digits are read in any case, with or without the space" {
  var names: List<(Text, Text, Text)> = []
  for arrow in ["Up", "Down", "Left", "Right"] { names.push((arrow, "Arrow", arrow)) }
  for digit in 0..=9 { names.push(("Numpad", "{digit}", "Num{digit}")) }
  space = each("", " ", "  ", "\u{a0}")
  for (first, second, meant) in names {
    name: Text = "{first}{space}{second}"
    for written in [copy name, name.lower_ascii(), name.upper_ascii()] {
      for pattern in [
        "_", "Ctrl + _", "_+Left Alt", "_, _ then G _", "_ _ 5", "Up _", "Shift+_ G",
      ] {
        expect parse(pattern.replace("_", written)) == parse(pattern.replace("_", meant))
      }
    }
  }
}

test "an arrow that's named in full is never a side" {
  expect spell(parse(each("Left Arrow Alt", "LeftArrow Alt"))) == "Left then Alt"
  expect spell(parse("Ctrl+Left Arrow Ctrl+Right Arrow")) == "Ctrl+Left then Ctrl+Right"
  expect spell(parse("Left Alt+F")) == "Alt+F"
}

test "a word that only starts with arrow is still a step of its own" {
  (first, second) =
    (each("Up", "Down", "Left", "Right", "Page Up", "Ctrl+Page Down"), each("Up", "Left"))
  expect parse("{first} Arrow{second}") == parse("{first} then {second}")
}

test "half of a name is refused" {
  expect reason_for(each("Arrow", "Up, Arrow", "Up then Arrow", "Up+Arrow", "Page Up Arrow"))
    == "There's no key called “arrow”."
  expect reason_for(each("Numpad", "Numpad 10", "Numpad A", "Numpad, 5"))
    == "There's no key called “numpad”."
}

test "a no-break space counts as a space" {
  space = each("\u{a0}", "\u{2007}", "\u{202f}")
  for written in ["Ctrl+K then S", " Left Alt + Page Down,  G I "] {
    expect parse(written.replace(" ", space)) == parse(written)
  }

  expect reason_for("Ctrl{space}Space").starts_with("There's only a space after Ctrl.")
}

fn reason_for(text: Str) -> Text {
  _ = parse(text) catch problem { return problem.reason }
  ""
}

test "each mistake is explained" {
  expect reason_for(each("", " ", "then")) == "Enter some keys, such as Ctrl+Shift+K."
  expect reason_for("Ctrl+Banana") == "There's no key called “banana”."
  expect reason_for("Ctrl++").starts_with("A + needs a key on each side.")
  expect reason_for("Ctrl+?") == "Write ? as the keys that make it, such as Shift+/"
  expect reason_for("Ctrl+K+S").starts_with("Ctrl+K+S has more than one main key.")
  expect reason_for("Ctrl+Left+Shift+K").ends_with("For a sequence, put “then” between them.")
  expect reason_for("a b c d e") == ""
  expect reason_for("a b c d e f") == "A shortcut can have up to 5 combinations."
}

test "a side that takes the text over 400 bytes gets it refused, and not misread" {
  expect spell(parse("Left Alt+F".pad_end(400))) == "Alt+F"
  expect reason_for("Left {"Alt+F".pad_end(396)}") == "That's too long to be a shortcut."
}

test "Left or Right before a modifier is that modifier's side" {
  expect spell(parse("Left Alt + left Shift + Print Screen")) == "Alt+Shift+PrintScreen"
  expect spell(parse("Ctrl+Left Shift+K")) == "Ctrl+Shift+K"
  expect spell(parse("Ctrl+K Right Alt+S")) == "Ctrl+K then Alt+S"
  expect spell(parse("Left Alt, F")) == "Alt then F"
  expect spell(parse("Left Right Alt+K")) == "Left then Alt+K"
}

test "anywhere else, Left and Right are the arrows" {
  written = each("Left then Ctrl+K", "Left, Ctrl+K", "ArrowLeft Ctrl+K", "← Ctrl+K")
  expect spell(parse(written)) == "Left then Ctrl+K"
  expect spell(parse("Left Right")) == "Left then Right"
  expect spell(parse("Ctrl+Left then Ctrl+Right")) == "Ctrl+Left then Ctrl+Right"
  expect spell(parse("Left + Alt")) == "Alt+Left"
  expect spell(parse("Left Insert+T Right Caps Lock"))
    == "Left then Insert+T then Right then CapsLock"
}

test "a side is refused if it puts a modifier in a combination twice" {
  (written, twice) = each(
    ("Ctrl+Left Ctrl+Right", "Ctrl"),
    ("Left Win+Cmd+K", "Super"),
    ("Left Shift + Right Shift", "Shift"),
    ("Shift+Left Ctrl+Shift+Right", "Shift"),
    ("Insert+Left Alt+Insert+Right", "Insert"),
  )
  expect reason_for(written)
    == "That names {twice} twice in one combination. If Left or Right is an arrow key, write “then” after it."

  // The side plays no part in this repeat.
  expect spell(parse("Ctrl+Ctrl+Left Shift+K")) == "Ctrl+Shift+K"
}

test "modifiers with only a space before another combination are refused" {
  (written, bare) = each(
    ("Ctrl Space", "Ctrl"),
    ("Ctrl Shift K", "Ctrl"),
    ("Ctrl+Shift K", "Ctrl+Shift"),
    ("Insert T", "Insert"),
    ("Right Shift K", "Shift"),
    ("G then Caps Lock T", "CapsLock"),
    ("Shift Shift K", "Shift"),
    ("Ctrl Ctrl+K", "Ctrl"),
    ("Ctrl Left Alt+K", "Ctrl"),
    ("Ctrl ,", "Ctrl"),
  )
  expect reason_for(written)
    == "There's only a space after {bare}. Use + for keys held together, or “then” for one after another."
}

test "a modifier can be a step before a comma, before the word then, or before itself" {
  expect spell(parse(each("Alt then F", "Alt, F"))) == "Alt then F"
  expect spell(parse("Shift Shift Shift Shift Shift"))
    == "Shift then Shift then Shift then Shift then Shift"
  expect spell(parse("Left Shift Right Shift")) == "Shift then Shift"
  expect spell(parse("Ctrl+Shift shift+control")) == "Ctrl+Shift then Ctrl+Shift"
}

expect spell(parse("Ctrl + K")) == "Ctrl+K"
expect spell(parse("G I")) == "G then I"

test "whatever is spelled out is read back" (first: (u8, u8), more: List<(u8, u8)>) {
  var steps: List<Combination> = [drawn_combination(first)]
  for draw in more[..min(more.size, max_steps - 1)] { steps.push(drawn_combination(draw)) }
  expect parse(spell(steps)) == steps
}

// Drawn sequences seldom put an arrow just before a modifier, or a modifier by itself.
test "any key that's spelled out before a modifier is read back" {
  alone = key_names.filter_map(name => combine([name]))
  with_ctrl = key_names.filter_map(name => combine(["Ctrl", name]))
  for first in alone + with_ctrl {
    for second in alone[..modifiers.size] + with_ctrl[..=modifiers.size] {
      expect parse(spell([first, second])) == [first, second]
    }
  }
}

fn drawn_combination(draw: (u8, u8)) -> Combination {
  var names: List<Text> = [copy key_names[Int(draw.0) % key_names.size]]
  for bit, name in modifiers {
    if (Int(draw.1) >> bit) % 2 == 1 { names.push(name) }
  }

  combine(names) else panic("it has at most one main key")
}

test "no text makes it panic" (text: Text) { _ = reason_for(text) }

// ## Keys as people write them
// These start from the keys that someone means, and write them out in a drawn style.

table Spelling | written: Str | means: Str {
  ctrl         | "Ctrl"       | "Ctrl"
  control      | "control"    | "Ctrl"
  alt          | "ALT"        | "Alt"
  option       | "Option"     | "Alt"
  opt          | "opt"        | "Alt"
  shift        | "Shift"      | "Shift"
  super        | "Super"      | "Super"
  meta         | "Meta"       | "Super"
  win          | "WIN"        | "Super"
  windows      | "Windows"    | "Super"
  cmd          | "cmd"        | "Super"
  command      | "Command"    | "Super"
  caps_lock    | "Caps Lock"  | "CapsLock"
  caps         | "caps"       | "CapsLock"
  insert       | "Insert"     | "Insert"
  ins          | "INS"        | "Insert"
}

table Side | written: Str {
  unnamed  | ""
  left     | "Left "
  right    | "right "
  loud     | "RIGHT  "
}

table Plus | written: Str {
  tight    | "+"
  spaced   | " + "
  uneven   | "+  "
}

table Gap | written: Str {
  then    | " then "
  comma   | ", "
  both    | ", THEN "
  space   | " "
  spaces  | "   "
}

fn Spelling.has_sides(self) -> Bool { @means is not "CapsLock" | "Insert" }

fn Spelling.on(self, side: Side) -> Text {
  if @has_sides() { "{side.written}{@written}" } else { @written }
}

// `main` picks a key that isn't a modifier, and its place among those that are.
data Writing { held: List<(Spelling, Side)>, main: (u8, u8)?, plus: Plus }
  where held.size <= 4 and (main is not none or not held.is_empty())

fn Writing.meaning_and_text(self) -> (Combination, Text) {
  var names = List<Text>(), words = List<Text>()
  for (spelling, side) in @held {
    if names.has(spelling.means) { continue }
    names.push(spelling.means)
    words.push(spelling.on(side))
  }

  if @main is some((pick, place)) {
    others = key_names.filter(name => not modifiers.has(name))
    name = others[Int(pick) % others.size]
    names.push(name)
    words.insert(Int(place) % (words.size + 1), name)
  }

  (combine(names) else panic("it has at most one main key"), words.join(@plus.written))
}

// After an arrow and a space, such a start would be read as having a side.
fn starts_with_sideless_modifier(text: Str) -> Bool {
  Spelling.all.any(it => it.has_sides() and it.written == text.cut('+').0.trim())
}

test "keys are read as they were meant, unless a space after modifiers leaves that in doubt" (
  first: Writing,
  more: List<(Gap, Writing)>,
) {
  (start, start_text) = first.meaning_and_text()
  var meant: List<Combination> = [start], written = start_text, is_in_doubt = false
  for (gap, writing) in more[..min(more.size, max_steps - 1)] {
    (step, text) = writing.meaning_and_text()
    previous = copy meant[meant.size - 1]
    if gap is :space | :spaces {
      if previous != step and previous.names().all(name => modifiers.has(name)) {
        is_in_doubt = true
      }

      ends_in_arrow = written.ends_with("Left") or written.ends_with("Right")
      if ends_in_arrow and starts_with_sideless_modifier(text) { written += " then" }
    }

    meant.push(step)
    written += "{gap.written}{text}"
  }

  if is_in_doubt {
    expect reason_for(written).starts_with("There's only a space after")
  } else {
    expect parse(written) == meant
  }
}

test "a combination that has lost a + is refused, and never read as steps" (draw: (u8, u8)) {
  names = drawn_combination(draw).names()
  for at in 1..names.size {
    for joiner in ["+", " "] {
      written = "{names[..at].join("+")} {names[at..].join(joiner)}"
      expect reason_for(written).starts_with("There's only a space after")
    }
  }
}

test "every spelling of a modifier can have either side, wherever it stands" {
  for pattern in ["_", "_ + Left", "Right+_", "G _+Right", "Left, _, Right", "_ _ then Tab+_ _+K"] {
    for spelling in Spelling.all {
      for side in Side.all {
        expect parse(pattern.replace("_", spelling.on(side)))
          == parse(pattern.replace("_", spelling.means))
      }
    }
  }
}
