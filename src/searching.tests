// Scenes on searching the tables that show keys.
import test_tabs { BrowserTab, css, open_tab }
import server/scenarios
import ./main { play }
import ./office { open_writing_room }

// Searches, and gives one column of the rows that are found.
fn found(tab: BrowserTab, search: Str, column: Int) -> List<Text> {
  tab.type(css("input[type=search]"), search)
  expect tab.count(css("[role=alert]:not(:empty), .field-error")) == 0
  tab.texts(css("tbody tr > :nth-child({column}):not([colspan])"))
}

test "a visitor finds keys in the key map, however they spell them" with scenarios, test_tabs {
  play(() => {
    (at, _) = open_writing_room()
    _ = at.settle("Super+L", at.editor, "Lock the screen")
    _ = at.settle("Ctrl+Shift+K", at.editor, "Delete line")
    _ = at.settle("Ctrl+K then Ctrl+C", at.editor, "Comment out")
    tab = open_tab("/?context={at.editor}")
    expect found(tab, "Win+L", 2) == ["Lock the screen"]
    expect found(tab, "shift+control+k", 2) == ["Delete line"]
    expect found(tab, "Control+K", 2) == ["Comment out"]
    expect found(tab, "lock", 2) == ["Lock the screen"]
    expect found(tab, "Win+J", 2).is_empty() and found(tab, "Win+", 2).is_empty()
  })
}

test "Select all ticks the proposals that a search for keys finds, and filters still apply"
    with scenarios, test_tabs {
  play(() => {
    (at, web) = open_writing_room()
    _ = at.propose("Super+V", at.editor, "Clipboard history")
    _ = at.propose("Super+V then M", at.editor, "Mute")
    _ = at.propose("Ctrl+V", at.editor, "Paste")
    tab = at.eve.open_tab("/proposals")
    expect found(tab, "Cmd+V", 1) == ["Mute ann", "Clipboard history ann"]
    tab.click("Select all 2")
    expect tab.is_checked("Tick Mute") and tab.is_checked("Tick Clipboard history")
    expect tab.is_visible("2 ticked")

    _ = at.propose("Super+V", web, "Read aloud")
    tab.visit("/proposals?search=Cmd%2BV")
    expect tab.count(css("tbody a")) == 3
    tab.click(css(".tally button", text: "1 Clear"))
    expect tab.texts(css("tbody a")) == ["Read aloud"]
  })
}

test "a tool's keys are found by another spelling" with scenarios, test_tabs {
  play(() => {
    (at, _) = open_writing_room()
    at.reserve("Ctrl+Alt+Down", at.desktop, "Next row")
    at.reserve("Ctrl+Alt+Up", at.desktop, "Previous row")
    expect found(at.ann.open_tab("/tools"), "Alt+Control+Down Arrow", 2) == ["Next row"]
  })
}
