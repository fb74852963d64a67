import /share/key_parser

// `place` is a path such as "desktop/editor".
pub fn binding(written: Str, place: Str) -> Binding {
  Binding { keys: key_parser.parse(written), path: place.split('/').list().map(id => Text(id)) }
}

fn clash_either_way(a: Binding, b: Binding) -> Bool {
  expect clashes(a, b) == clashes(b, a)
  clashes(a, b)
}

test "keys clash if one equals or begins the other, in the same context or a nested one" {
  other = binding(
    each("Ctrl+K", "Ctrl+K S", "Ctrl+K S T"),
    each("desktop", "desktop/editor", "desktop/editor/find/options"),
  )
  expect clash_either_way(binding("Ctrl+K S", "desktop/editor"), other)
}

test "sharing a start, an end or some modifiers isn't a clash" {
  other = binding(each("Ctrl+K T", "S", "G Ctrl+K S", "Ctrl+Shift+K", "Ctrl", "K"), "desktop")
  expect not clash_either_way(binding("Ctrl+K S", "desktop"), other)
  expect not clash_either_way(binding("F1", "desktop"), binding("F11", "desktop"))
}

test "contexts that are side by side can use the same keys" {
  other = binding("Ctrl+K", each("desktop/terminal", "desktop/terminal/tabs", "desktop/editor2"))
  expect not clash_either_way(binding("Ctrl+K", "desktop/editor"), other)
}
