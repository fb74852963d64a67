// Scenes on searching the tables that show keys.
import test_tabs { BrowserTab, css, open_tab, role }
import server/scenarios
import ./helpers/controls { choose, column }
import ./helpers/office { open_office }
import ./main { play }
import ./tools

// Searches, and gives one column of the rows that are found.
fn found(tab: BrowserTab, search: Str, number: Int) -> List<Text> {
  tab.type(css("input[type=search]"), search)
  expect tab.count(css("[role=alert]:not(:empty), .field-error")) == 0
  column(tab, number)
}

test "a visitor finds keys in the key map, however they spell them" with scenarios, test_tabs {
  play(() => {
    at = open_office()
    _ = at.settle("Super+L", at.editor, "Lock the screen")
    _ = at.settle("Ctrl+Shift+K", at.editor, "Delete line")
    _ = at.settle("Ctrl+K then Ctrl+C", at.editor, "Comment out")
    tab = open_tab("/?context={at.editor}")
    expect found(tab, "Win+L", 2) == ["Lock the screen"]
    expect found(tab, "shift+control+k", 2) == ["Delete line"]
    expect found(tab, "Control+K", 2) == ["Comment out"]
    expect found(tab, "lock", 2) == ["Lock the screen"]
    expect found(tab, "Win+J", 2).is_empty() and found(tab, "Win+", 2).is_empty()
  })
}

test "Select all ticks the proposals that a search for keys finds, and filters still apply"
    with scenarios, test_tabs {
  play(() => {
    at = open_office()
    _ = at.propose("Super+V", at.editor, "Clipboard history")
    _ = at.propose("Super+V then M", at.editor, "Mute")
    _ = at.propose("Ctrl+V", at.editor, "Paste")
    tab = at.eve.open_tab("/proposals")
    expect found(tab, "Cmd+V", 1) == ["Mute ann", "Clipboard history ann"]
    tab.click("Select all")
    expect tab.is_checked("Tick Mute") and tab.is_checked("Tick Clipboard history")
    expect tab.is_visible("2 ticked.")

    _ = at.propose("Super+V", at.web, "Read aloud")
    tab.visit("/proposals?search=Cmd%2BV")
    expect tab.count(css("tbody a")) == 3
    tab.click(css(".tally button", text: "2 Clear"))
    expect tab.texts(css("tbody a")) == ["Read aloud"]
  })
}

test "a tool's keys are found by another spelling" with scenarios, test_tabs {
  play(() => {
    at = open_office()
    at.reserve("Ctrl+Alt+Down", at.desktop, "Next row")
    at.reserve("Ctrl+Alt+Up", at.desktop, "Previous row")
    expect found(at.ann.open_tab("/tools"), "Alt+Control+Down Arrow", 2) == ["Next row"]
  })
}

test "another spelling only finds whole steps, and no more than a row has"
    with scenarios, test_tabs {
  play(() => {
    at = open_office()
    _ = at.settle("Super+L", at.desktop, "Lock the screen")
    tab = open_tab("/")
    expect found(tab, "Super", 2) == ["Lock the screen"]
    expect found(tab, "Cmd", 2).is_empty() and found(tab, "Cmd+L then X", 2).is_empty()
  })
}

test "a check's skipped line is only found by its text" with scenarios, test_tabs {
  play(() => {
    at = open_office()
    tab = at.ann.open_tab("/paste")
    tab.paste("Shortcuts, one to a line", "Ctrl+J: Join\nWin+J then K: Jump\nWin+J then K: jump")
    tab.type("Team", "Writing")
    choose(tab, "Default context", "Text editor")
    tab.click("Check the list")
    expect found(tab, "", 5) == ["Clear", "Clear", "Skipped"]
    expect found(tab, "cmd+j", 1) == ["2"]
    expect found(tab, "Win+J", 1) == ["2", "3"]
    expect found(tab, "Control+J", 1) == ["1"]
  })
}

// ## Any keys, in any table

// Each has the register's spelling, and then two others.
table Step | usual: Str      | other: Str               | third: Str {
  lock     | "Super+L"       | "win+l"                  | "L + Command"
  kill     | "Ctrl+K"        | "Control+K"              | "Left Ctrl+k"
  delete   | "Ctrl+Shift+K"  | "shift+control+k"        | "K+Right\u{a0}Shift+CTRL"
  next     | "Ctrl+Alt+Down" | "Alt+Control+Down Arrow" | "option+ctrl+↓"
}

type Spelling = usual | other | third

fn written(steps: [Step], spelling: Spelling) -> Text {
  match spelling {
    :usual => steps.map(step => step.usual).join(" then ")
    :other => steps.map(step => step.other).join(", ")
    :third => steps.map(step => step.third).join(" THEN ")
  }
}

// Each sequence of one or two steps, and some of three. They all fit on a table's first page.
fn sequences() -> List<List<Step>> {
  var all = List<List<Step>>()
  for first in Step.all {
    all.push([first])
    for second in Step.all { all.push([first, second]) }
    all.push([first, :kill, :next])
  }

  all
}

// A row is also found if its keys' text, or its reason, has each word of the search.
fn should_find(row: [Step], reason: Str, sought: [Step], search: Str) -> Bool {
  text = "{written(row, :usual)} {reason}".lower_ascii()
  row.starts_with(sought) or search.lower_ascii().words().list().all(word => text.contains(word))
}

test "each table finds just the rows that begin with the keys, or have the words"
    with scenarios, test_tabs {
  set_time_limit(5m)
  (address, purpose_column) = each(("/paste", 3), ("/", 2), ("/tools", 2), ("/proposals", 1))
  rows = sequences()
  play(() => {
    at = open_office()
    list = List.filled_by(rows.size, i => Text("{written(rows[i], :usual)}: #{i}")).join("\n")
    if address is "/" | "/tools" {
      _ = at.eve.send(Server.tools.reserve_list(at.lector, at.desktop, list))
    } else {
      _ = at.send_list(list)
    }

    // Only a check's rows have a reason, which spells out a rival's keys.
    var reasons = List.filled(rows.size, Text(""))
    tab = at.ann.open_tab(address)
    if address == "/paste" {
      tab.paste("Shortcuts, one to a line", list)
      choose(tab, "Default context", "Terminal")
      tab.click("Check the list")
      reasons = found(tab, "", 6)
    }

    for sought in rows {
      for spelling in Spelling.all {
        search = written(sought, spelling)
        var expected = List<Text>()
        for i, row in rows {
          if should_find(row, reasons[i], sought, search) { expected.push("#{i}") }
        }

        expect found(tab, search, purpose_column).map(cell => Text(cell.cut(' ').0)).sorted()
          == expected.sorted()
      }
    }
  })
}
