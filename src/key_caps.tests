import test_tabs { BrowserTab, css }
import server/scenarios
import /share/key_parser
import /share/keys { Combination, combine, key_names, max_steps, modifiers, spell }
import ./helpers/office { open_office }
import ./main { play }

// What's on the large key caps, without any text that's only there for a screen reader.
fn in_sight(tab: BrowserTab) -> Text {
  pieces = css(".showcase .keys :not(:has(*))")
  boxes = tab.bounding_boxes(pieces)
  var seen = List<Text>()
  for i, text in tab.texts(pieces) {
    if boxes[i].width > 2.0 and boxes[i].height > 2.0 { seen.push(text) }
  }

  seen.join(" ")
}

test "key caps show each +, and have it just once for a screen reader" with scenarios, test_tabs {
  play(() => {
    at = open_office()
    tab = at.ann.open_tab("/proposals/{at.propose("Ctrl+Space then Insert+T", at.editor, "Hint")}")
    expect in_sight(tab) == "Ctrl + Space then Insert + T"
    expect tab.texts(css(".showcase .keys")) == ["Ctrl + Space then Insert + T"]
    expect tab.count(css(".keys :is([aria-hidden], [aria-label])")) == 0
  })
}

// Opening Chromium is slow, so one scene goes through every key and every set of modifiers.
test "someone who types what the key caps show gets the same keys" with scenarios, test_tabs {
  set_time_limit(2m)
  var steps = List<Combination>()
  for number, key in key_names {
    held = modifiers.filter(name => (number >> (modifiers.find(name) else never)) % 2 == 1)
    steps.push(combine(held + [copy key]) else never)
  }

  play(() => {
    at = open_office()
    tab = at.ann.open_tab("/proposals")
    for sequence in steps.chunks(max_steps) {
      tab.visit("/proposals/{at.propose(spell(sequence), at.editor, "Act")}")
      expect key_parser.parse(in_sight(tab)) == sequence
    }
  })
}
