import ./keys { combine, modifiers, spell }

test "different spellings of the same keys are read as one" {
  written = each("Ctrl+Shift+K", "shift+control+k", " SHIFT + Ctrl +K ", "ctrl+ctrl+shift+k")
  expect spell(parse(written)) == "Ctrl+Shift+K"
}

test "a sequence can be written with spaces, commas or the word then" {
  written = each("ctrl+k ctrl+s", "Ctrl+K, Ctrl+S", "Ctrl+K then Ctrl+S", "Ctrl+K, then\tCtrl + S")
  expect spell(parse(written)) == "Ctrl+K then Ctrl+S"
}

expect spell(parse("option+cmd+Page Down")) == "Super+Alt+PageDown"
expect spell(parse("Caps Lock+t")) == "CapsLock+T"
expect spell(parse("Ctrl+,, Ctrl+, ,")) == "Ctrl+, then Ctrl+, then ,"
expect spell(parse("win")) == "Super"
expect parse("Insert+Shift") == parse("Shift+Insert")

fn reason_for(text: Str) -> Text {
  _ = parse(text) catch problem { return problem.reason }
  ""
}

test "each mistake is explained" {
  expect reason_for(each("", " ", "then")) == "Enter some keys, such as Ctrl+Shift+K."
  expect reason_for("Ctrl+Banana") == "There's no key called “banana”."
  expect reason_for("Ctrl++").starts_with("A + needs a key on each side.")
  expect reason_for("Ctrl+?") == "Write ? as the keys that make it, such as Shift+/"
  expect reason_for("Ctrl+K+S").starts_with("Ctrl+K+S has more than one main key.")
  expect reason_for("a b c d e") == ""
  expect reason_for("a b c d e f") == "A shortcut can have up to 5 combinations."
}

test "whatever is spelled out is read back" (first: (u8, u8), more: List<(u8, u8)>) {
  var steps: List<Combination> = [drawn_combination(first)]
  for draw in more[..min(more.size, max_steps - 1)] { steps.push(drawn_combination(draw)) }
  expect parse(spell(steps)) == steps
}

fn drawn_combination(draw: (u8, u8)) -> Combination {
  var names: List<Text> = [copy key_names[Int(draw.0) % key_names.size]]
  for bit, name in modifiers {
    if (Int(draw.1) >> bit) % 2 == 1 { names.push(name) }
  }

  combine(names) else panic("it has at most one main key")
}

test "no text makes it panic" (text: Text) { _ = reason_for(text) }
