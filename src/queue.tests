import test_tabs { BrowserTab, css }
import server/scenarios
import ./helpers/controls { column }
import ./helpers/office { Office, open_office }
import ./main { play }
import ./proposing

fn open_with_each_standing() -> Office {
  at = open_office()
  _ = at.settle("Ctrl+K", at.editor, "Link")
  _ = at.settle("F7", at.editor, "Spelling")
  at.reserve("F7", at.desktop, "List links")
  _ = at.propose("Ctrl+K S", at.find_bar, "Save search")
  _ = at.propose("Ctrl+K T", at.desktop, "Theme")
  _ = at.propose("Ctrl+K C", at.terminal, "Wipe")
  _ = at.propose("F3", at.editor, "Next")
  _ = at.propose("F3", at.find_bar, "Again")
  at.ann.send(Server.proposing.withdraw(at.seen(at.propose("Ctrl+K", at.terminal, "Kill"))))
  at
}

test "the list shows how each proposal stands, and what intercepts it" with scenarios, test_tabs {
  play(() => {
    tab = open_with_each_standing().ann.open_tab("/proposals")
    expect tab.texts(css(".tally button")) == [
      "1 Intercepted",
      "1 Clear",
      "2 Contested",
      "1 Unreachable",
      "1 Blocked in places",
      "1 In effect",
    ]
    expect tab.texts(css("tbody a"))
      == ["Spelling", "Wipe", "Again", "Next", "Save search", "Theme", "Link", "Kill"]
    expect column(tab, 2)[..3] == ["F7", "Ctrl + K then C", "F3"]
    expect column(tab, 3)[..3] == ["Text editor", "Terminal", "Find bar"]
    expect column(tab, 4)[0] == "Writing"
    expect column(tab, 5) == [
      "Intercepted", "Clear", "Contested", "Contested", "Unreachable", "Blocked in places",
      "In effect", "Withdrawn",
    ]
    expect column(tab, 6) == [
      "Lector F7 in Whole desktop",
      "",
      "Next F3 in Text editor",
      "Again F3 in Find bar",
      "Link Ctrl+K in Text editor",
      "Link Ctrl+K in Text editor",
      "",
      "",
    ]
    expect tab.count(css("tbody button")) == 0

    tab.click("2 Contested")
    expect tab.texts(css("tbody a")) == ["Again", "Next"]
  })
}

test "an engineer approves a clear proposal from the list" with scenarios, test_tabs {
  play(() => {
    tab = open_with_each_standing().eve.open_tab("/proposals")
    expect tab.count(css("tbody button")) == 1
    tab.click("Approve Wipe")
    expect tab.is_visible("0 Clear") and tab.is_visible("2 In effect")
    expect tab.is_visible("“Wipe” is now in effect.")
  })
}

test "clashes that aren't shown are counted" with scenarios, test_tabs {
  play(() => {
    at = open_office()
    _ = at.propose("G", at.editor, "Go")
    for letter in "ABCDEFGHIJKLMNOPQRSTUVW".chars { at.reserve("G {letter}", at.desktop, "Jump") }
    tab = at.ann.open_tab("/proposals")
    expect column(tab, 6) == ["Lector G then A in Whole desktop, and 22 more"]
    tab.click("Go")
    expect tab.count(css(".conflict")) == 20 and tab.is_visible("It clashes with 3 more.")
  })
}

test "an empty list says so" with scenarios, test_tabs {
  play(() => {
    expect open_office().ann
      .open_tab("/proposals")
      .is_visible("Nobody has proposed a shortcut yet.")
  })
}
