import test_tabs { css }
import server/scenarios
import /share/keys { combine, key_names, spell }
import ./helpers/office { Office, open_office }
import ./helpers/sample_lists { findings }
import ./main { play }
import ./tools

// A line is cut at its colon or tab before the parser sees it, which no proof covers.
test "every key that's spelled out is read back from a pasted line" {
  (held, gap) = (each("Ctrl", "Insert"), each(": ", ":", "\t"))
  for name in key_names {
    steps = [combine([name]) else never, combine([held, name]) else never]
    expect read_all(State {}, "{spell(steps)}{gap}Say: the title", "top")
      == [ToolLine { keys: steps, purpose: "Say: the title", context_id: "top" }]
  }
}

test "a list can have 500 lines, and no more" {
  expect read_all(State {}, "F1: Help\n\n".repeat(500), "top").size == 500
  expect read_all(State {}, "F1: Help\n".repeat(501), "top") fails e
    and e.message == "Paste up to 500 lines at a time."
}

// Where Lector's keys are recorded, and what for.
fn recorded(at: Office) -> List<Text> {
  at.ann.send(Server.tools.keys_of(at.lector))
    .map(it => "{spell(it.keys)} | {it.purpose} | {it.context}")
}

test "a line's third cell names its context" with scenarios, test_tabs {
  play(() => {
    at = open_office()
    tab = at.eve.open_tab("/tools")
    list = "H\tNext heading\tweb content\nInsert+T\tRead the title\t\nInsert+F: Say the font"
    for toast in ["Recorded 3 new shortcuts.", "Recorded 0 new shortcuts."] {
      tab.click("Paste a list")
      tab.paste("Keys, and what they do", list)
      tab.click("Record them all")
      expect tab.is_visible(toast)
      expect recorded(at) == [
        "H | Next heading | Web content",
        "Insert+T | Read the title | Whole desktop",
        "Insert+F | Say the font | Whole desktop",
      ]
    }

    expect at.standing(at.propose("H", at.editor, "Help")) == :clear
    expect at.standing(at.propose("H", at.web, "Home")) == :unreachable
    tab.click("Paste a list")
    expect tab.has_text(css("dialog"), "A third column can name a line's context.")
  })
}

test "an unknown context or a fourth cell refuses the whole list" with scenarios {
  (line, refusal) = each(
    ("L\tNext list\tNowhere", "Line 2: There's no context called “Nowhere”."),
    (
      "L\tNext list\tWeb content\tBrowse mode",
      "Line 2: There's a fourth cell. Give only keys, a purpose and a context.",
    ),
  )
  play(() => {
    at = open_office()
    expect at.eve.send(
      Server.tools.reserve_list(at.lector, at.desktop, "K\tNext link\n{line}")
    ) fails e and e.message == refusal
    expect recorded(at).is_empty()
  })
}

// ## Beside a team's list

test "a tool's list and a team's each have their own words, and name their own fault first"
    with scenarios {
  play(() => {
    at = open_office()
    for (line, for_tool, for_team) in [
      (
        "Ctrl+J",
        "Line 1 needs a colon between the keys and what they do.",
        "Put a tab or a colon between the keys and what they do.",
      ),
      (
        "Ctrl+J:",
        "Line 1 has to say what the keys do, in up to 100 characters.",
        "Say what it does, in up to 100 characters.",
      ),
      (
        "Ctrl+Foo:",
        "Line 1: There's no key called “foo”.",
        "Say what it does, in up to 100 characters.",
      ),
      (
        "Ctrl+Foo\tJump\tNowhere",
        "Line 1: There's no key called “foo”.",
        "There's no context called “Nowhere”.",
      ),
      (
        "\tK\tNext link",
        "Line 1: Enter some keys, such as Ctrl+Shift+K.",
        "There's no context called “Next link”.",
      ),
    ] {
      expect at.eve.send(Server.tools.reserve_list(at.lector, at.desktop, line)) fails e
        and (e.message, e.field) == (for_tool, "list")
      expect findings(at, line) == ["1 is bad: {for_team}"]
    }
  })
}

test "of 501 lines, a tool's list names a bad one among the first 500, and a team's doesn't"
    with scenarios {
  too_many = "Paste up to 500 lines at a time."
  (bad_number, for_tool) = each(
    (2, "Line 2: There's no key called “foo”."),
    (500, "Line 500: There's no key called “foo”."),
    (501, too_many),
  )
  list = List
    .filled_by(501, i => if i + 1 == bad_number { "Ctrl+Foo: Act" } else { "F2: Act" })
    .join("\n")
  play(() => {
    at = open_office()
    expect at.eve.send(Server.tools.reserve_list(at.lector, at.desktop, list)) fails e
      and (e.message, e.field) == (for_tool, "list")
    expect findings(at, list) fails e and (e.message, e.field) == (too_many, "list")
  })
}
