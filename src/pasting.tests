// Scenes on the screen for pasting a team's list.
import test_tabs { BrowserTab, css }
import server/scenarios { anonymous }
import ./helpers/controls { choose, column }
import ./helpers/office { Office }
import ./helpers/sample_lists { clear_lines, five_lines, list_a, open_with_h_and_lock }
import ./lists
import ./main { play }

// Ann opens the screen, and fills it in.
fn pasting(at: Office, list: Str, team: Str = "Writing") -> BrowserTab {
  tab = at.ann.open_tab("/proposals")
  tab.click("Paste a list")
  tab.paste("Shortcuts, one to a line", list)
  tab.type("Team", team)
  choose(tab, "Default context", "Text editor", typed: "Text ed")
  tab
}

test "a list is checked, and then sent, which leads to its team's proposals"
    with scenarios, test_tabs {
  play(() => {
    at = open_with_h_and_lock()
    tab = pasting(at, list_a)
    tab.click("Check the list")
    expect tab.is_visible("7 lines: 6 new (2 clear), 1 skipped, 0 bad")
    expect tab.is_focused(css("#report")) and at.listed().size == 1
    expect column(tab, 1) == ["1", "2", "4", "5", "6", "7", "8"]
    expect column(tab, 2) == [
      "Ctrl + S",
      "Ctrl + K",
      "Ctrl + K then Ctrl + C",
      "H",
      "Super + L then X",
      "",
      "Alt + Left",
    ]
    expect column(tab, 3)
      == ["Save", "Insert a link", "Comment out", "Help", "Leave", "control+s: SAVE", "Back"]
    expect column(tab, 4) == [
      "Text editor", "Text editor", "Text editor", "Whole desktop", "Text editor", "",
      "Web content",
    ]
    expect column(tab, 5)
      == ["Clear", "Contested", "Contested", "Blocked in places", "Unreachable", "Skipped", "Clear"]
    expect column(tab, 6).map(why => Text(why.cut('.').0)) == [
      "",
      "Clashes with line 4",
      "Clashes with line 2",
      "Lector takes H for “Next heading” in Web content",
      "Shell already has Super+L for “Lock” in Whole desktop",
      "Repeats line 1",
      "",
    ]

    tab.click("Send for approval")
    expect tab.is_visible("Added 6 proposals, and skipped 1.")
    expect tab.texts(css("tbody a"))
      == ["Back", "Save", "Comment out", "Insert a link", "Leave", "Help"]
  })
}

test "a bad list stays for correction, and its check goes once it's edited"
    with scenarios, test_tabs {
  play(() => {
    at = open_with_h_and_lock()
    tab = pasting(at, five_lines)
    tab.click("Send for approval")
    expect tab.texts(css(".field-error")) is [error] and error.contains("4 lines are bad. Line 1:")
    expect tab.value("Shortcuts, one to a line") == five_lines and at.listed().size == 1

    tab.click("Check the list")
    expect tab.is_visible("5 lines: 1 new (1 clear), 0 skipped, 4 bad")
    expect column(tab, 5) == ["Bad", "Bad", "Bad", "Bad", "Clear"]
    expect column(tab, 6)[1] == "There's no context called “Nowhere”."

    tab.type("Shortcuts, one to a line", "F5: Reload")
    expect tab.is_visible("The form has changed since it was checked.")
      and tab.count(css("tbody tr")) == 0
    tab.press_in("Team", "enter")
    expect tab.is_visible("1 line: 1 new (1 clear), 0 skipped, 0 bad") and at.listed().size == 1
  })
}

test "a repeat leads to its proposal, and further clashes are counted" with scenarios, test_tabs {
  play(() => {
    at = open_with_h_and_lock()
    _ = at.send_list(list_a)
    tab = pasting(at, "Ctrl+S: save\nCtrl+K: Kill the line")
    tab.click("Check the list")
    expect column(tab, 6)[1]
      .ends_with("Only one of the two can be approved. It clashes with 1 more.")
    tab.click("Repeats the proposal “Save”.")
    expect tab.texts(css("h1")) == ["Save"]
  })
}

test "the team's proposals are shown however its name was written" with scenarios, test_tabs {
  play(() => {
    at = open_with_h_and_lock()
    _ = at.ann.send(Server.lists.send(at.pasted("F1: Help", team: "R&D, 100%: Apps")))
    tab = pasting(at, "F1: Help\nF2: Rename", team: " r&d, 100%: APPS")
    tab.click("Send for approval")
    expect tab.is_visible("Added 1 proposal, and skipped 1.")
    expect tab.texts(css("tbody a")) == ["Rename", "Help"]
  })
}

test "the longest list can be checked and sent from the page" with scenarios, test_tabs {
  set_time_limit(2m)
  play(() => {
    tab = pasting(open_with_h_and_lock(), clear_lines(500).replace(":", "{" ".repeat(380)}:"))
    tab.click("Check the list")
    expect tab.is_visible("500 lines: 500 new (500 clear), 0 skipped, 0 bad")
    tab.click("Send for approval")
    expect tab.is_visible("Added 500 proposals, and skipped 0.")
  })
}

test "a visitor is asked to sign in" with scenarios, test_tabs {
  play(() => { expect anonymous().open_tab("/paste").is_visible("Sign in") })
}
