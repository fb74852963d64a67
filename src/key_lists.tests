import /share/keys { combine, key_names, spell }

// A line is cut at its colon or tab before the parser sees it, which no proof covers.
test "every key that's spelled out is read back from a pasted line" {
  (held, gap) = (each("Ctrl", "Insert"), each(": ", ":", "\t"))
  for name in key_names {
    steps = [combine([name]) else never, combine([held, name]) else never]
    expect parse("{spell(steps)}{gap}Say: the title") is [(read, purpose)]
      and read == steps
      and purpose == "Say: the title"
  }
}

test "a list can have 500 lines, and no more" {
  expect parse("F1: Help\n\n".repeat(500)).size == 500
  expect parse("F1: Help\n".repeat(501)) fails e and e.message == "Paste up to 500 lines at a time."
}
