// Keys, combinations of them, and sequences of combinations. Each has just one form, so two are the
// same keystrokes exactly when they're equal.

// Screen readers use Caps Lock and Insert as modifiers. A combination lists these in this order.
pub const modifiers: List<Text> = ["Super", "Ctrl", "Alt", "Shift", "CapsLock", "Insert"]

const other_keys = """
  A B C D E F G H I J K L M N O P Q R S T U V W X Y Z 0 1 2 3 4 5 6 7 8 9 ` - = [ ] \\ ; ' , . /
  F1 F2 F3 F4 F5 F6 F7 F8 F9 F10 F11 F12 Esc Tab Space Enter Backspace Delete Menu
  Up Down Left Right Home End PageUp PageDown PrintScreen ScrollLock Pause NumLock
  Num0 Num1 Num2 Num3 Num4 Num5 Num6 Num7 Num8 Num9 NumPlus NumMinus NumStar NumSlash NumDot NumEnter
  """

pub const key_names: List<Text> = modifiers + other_keys.words().list().map(name => Text(name))

// Keys that are pressed together, such as Ctrl+Shift+K. If they're all modifiers, `key` is the one
// that comes last in `modifiers`.
pub data Combination { held: List<Text>, key: Text } where is_standard(held, key)

fn is_standard(held: [Text], key: Str) -> Bool {
  earlier = modifiers[..modifiers.find(key) else modifiers.size]
  key_names.has(key) and held == earlier.filter(name => held.has(name))
}

// Takes the keys in any order. It's none if there are none, or if two of them aren't modifiers.
pub fn combine(names: [Text]) -> Combination? {
  claim if result is some(made) {
    every name: Text { presses(made, name) == names.has(name) }
  }

  claim (result is none)
    == (names.is_empty()
      or names.count(name => not modifiers.has(name)) > 1
      or any name in names { not key_names.has(name) })

  claim every step: Combination {
    if are_keys_of(names, step) { result == step }
  } by {
    can_be_combined(names, step)
    if result is some(made) { has_one_form(made, step) }
  }

  var held =
    modifiers.filter(name => names.has(name)) + names.filter(name => not modifiers.has(name))
  key = try held.pop()
  if not is_standard(held, key) { return none }
  Combination { held, key }
}

pub fn Combination.names(self) -> List<Text> { @held + [copy @key] }
pub fn Combination.text(self) -> Text { @names().join("+") }

// That's enough for the five presses of Shift that turn on sticky keys.
pub const max_steps = 5

// Combinations that are pressed one after another.
pub type Sequence = List<Combination> where 1 <= it.size <= max_steps

// Gives text such as "Ctrl+K then Ctrl+S", which key_parser reads back.
pub fn spell(steps: [Combination]) -> Text { steps.map(step => step.text()).join(" then ") }

pub spec fn presses(step: Combination, name: Text) -> Bool {
  step.key == name or step.held.has(name)
}

// A clash can't hide behind two forms of the same keystroke.
pub proof fn has_one_form(one: Combination, other: Combination) {
  require every name: Text { presses(one, name) == presses(other, name) }
  claim one == other

  prove presses(one, other.key) and presses(other, one.key)
  prove one.key == other.key
  prove every name in modifiers { one.held.has(name) == other.held.has(name) } by {
    prove presses(one, name) == presses(other, name)
  }

  filters_agree(modifiers[..modifiers.find(one.key) else modifiers.size], one.held, other.held)
}

proof fn filters_agree(names: [Text], one: [Text], other: [Text]) {
  require every name in names { one.has(name) == other.has(name) }
  claim names.filter(name => one.has(name)) == names.filter(name => other.has(name))
}

// Whether these are a combination's keys, each named once.
pub spec fn are_keys_of(names: [Text], step: Combination) -> Bool {
  names.all_distinct(name => name) and every name: Text { presses(step, name) == names.has(name) }
}

proof fn can_be_combined(names: [Text], step: Combination) {
  require are_keys_of(names, step)
  claim names.size > 0 and every name in names { key_names.has(name) }
  claim names.count(name => not modifiers.has(name)) <= 1

  prove presses(step, step.key)
  prove every name in names { presses(step, name) }
  prove every name in names { modifiers.has(name) or name == step.key }
}
