import test_tabs { BrowserTab, css }
import server/scenarios
import /share/key_parser
import /share/keys { combine, key_names, modifiers, spell }
import ./main { play }
import ./office { open_office }

// What's on the large key caps, without any text that's only there for a screen reader.
fn in_sight(tab: BrowserTab) -> Text {
  pieces = css(".showcase .keys :not(:has(*))")
  boxes = tab.bounding_boxes(pieces)
  var seen = List<Text>()
  for i, text in tab.texts(pieces) {
    if boxes[i].width > 2.0 and boxes[i].height > 2.0 { seen.push(text) }
  }

  seen.join(" ")
}

test "key caps show each +, and have it just once for a screen reader" with scenarios, test_tabs {
  play(() => {
    at = open_office()
    tab = at.ann.open_tab("/proposals/{at.propose("Ctrl+Space then Insert+T", at.editor, "Hint")}")
    expect in_sight(tab) == "Ctrl + Space then Insert + T"
    expect tab.texts(css(".showcase .keys")) == ["Ctrl + Space then Insert + T"]
    expect tab.count(css(".keys :is([aria-hidden], [aria-label])")) == 0
  })
}

test "someone who types what the key caps show gets the same keys" (steps: [([Bool; 6], u8); 3])
    with scenarios, test_tabs {
  set_time_limit(2m)
  sequence = steps.map(((is_held, pick)) => {
    held = modifiers.filter(name => is_held[modifiers.find(name) else never])
    combine(held + [copy key_names[Int(pick) % key_names.size]]) else never
  })

  play(() => {
    at = open_office()
    tab = at.ann.open_tab("/proposals/{at.propose(spell(sequence), at.editor, "Act")}")
    expect key_parser.parse(in_sight(tab)) == sequence
  })
}
