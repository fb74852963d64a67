import ../../share/keys { key_names }

test "the keyboard has every key that a shortcut can use, and no other" {
  expect key_names.all(name => caps.any(cap => cap.name == name))
  expect caps.all(cap => key_names.has(cap.name))
}
