// Scenes on ticking proposals in the list, and acting on them together.
import calls { Edit }
import test_tabs { BrowserTab, css }
import server/scenarios { becomes_true, kill, start, wait }
import ./helpers/controls { group_faults, tab_to }
import ./helpers/office { Office, asking }
import ./helpers/sample_lists { clear_lines, open_with_h_and_lock, open_with_list_a }
import ./history
import ./lists
import ./main { play }
import ./proposals
import ./proposing

fn tick(tab: BrowserTab, purposes: [Str]) {
  for purpose in purposes { tab.click("Tick {purpose}") }
}

fn status(tab: BrowserTab) -> Text { tab.texts(css("#group [role=status]"))[0] }

fn approve(tab: BrowserTab, count: Str) {
  tab.click("Approve ticked")
  expect tab.is_visible("Approve {count}?")
  tab.click("Approve {count}")
}

fn revise_save(at: Office, keys: Str) {
  change = Edit.of(asking("Ctrl+S", at.editor, "Save"), asking(keys, at.editor, "Save"))
  _ = at.ann.send(Server.proposing.revise(at.version_of("Save").id, change))
}

test "a proposal that has changed stops its group, until it's unticked and ticked again"
    with scenarios, test_tabs {
  play(() => {
    at = open_with_list_a()
    tab = at.eve.open_tab("/proposals?search=a")
    tick(tab, ["Save", "Back"])
    revise_save(at, "Ctrl+D")
    at.ann.send(Server.history.comment(at.version_of("Back").id, "Any news?"))
    expect becomes_true(1s, () => tab.texts(css("tbody .keys")).has("Ctrl + D"))
    expect tab.count(css("tbody .badge", text: "Changed since ticked")) == 1
    wait(1s)

    approve(tab, "2 proposals")
    expect group_faults(tab) is [fault]
      and fault.starts_with("“Save” (Ctrl+D in Text editor): It has changed")
    expect at.standings(["Save", "Back"]) == [:clear, :clear]
    expect tab.is_checked("Tick Save") and tab.is_checked("Tick Back")

    tick(tab, ["Save", "Save"])
    approve(tab, "2 proposals")
    expect tab.is_visible("Approved 2 proposals.")
    expect status(tab) == "0 ticked." and group_faults(tab).is_empty()
    expect at.standings(["Save", "Back"]) == [:in_effect, :in_effect]
    expect at.ann.send(Server.proposals.one(at.version_of("Save").id)).request.keys == "Ctrl+D"
  })
}

test "Select all doesn't accept a change to a proposal that's already ticked"
    with scenarios, test_tabs {
  play(() => {
    at = open_with_list_a()
    tab = at.eve.open_tab("/proposals?filter=standing:clear")
    tick(tab, ["Save"])
    revise_save(at, "Ctrl+D")
    wait(2s)
    tab.click("Select all")
    approve(tab, "2 proposals")
    expect group_faults(tab) is [fault] and fault.starts_with("“Save”")
  })
}

test "a ticked proposal that stops matching still stops its group, and can be unticked"
    with scenarios, test_tabs {
  play(() => {
    at = open_with_list_a()
    tab = at.eve.open_tab("/proposals?filter=standing:clear")
    tab.click("Select all")
    revise_save(at, "Super+L")
    wait(2s)
    expect tab.texts(css("tbody a")) == ["Back"]
    approve(tab, "2 proposals")
    expect group_faults(tab) is [fault] and fault.starts_with("“Save”")

    tab.click("Untick those")
    approve(tab, "1 proposal")
    expect at.standings(["Save", "Back"]) == [:unreachable, :in_effect]
  })
}

test "the search and the filters clear the ticks, and sorting and paging don't"
    with scenarios, test_tabs {
  play(() => {
    at = open_with_list_a()
    _ = at.send_list(clear_lines(30))
    tab = at.eve.open_tab("/proposals?filter=team:Writing,standing:clear")
    tick(tab, ["Act 29"])
    tab.click("Next page")
    tick(tab, ["Save"])
    tab.click("Keys")
    expect status(tab) == "2 ticked."

    tab.click("2 Contested")
    expect status(tab) == "0 ticked."
    tab.click("Select all")
    expect status(tab) == "34 ticked."
    tab.type("Search", "Act")
    expect becomes_true(1s, () => status(tab) == "0 ticked.")
  })
}

test "a member can't decide on a group, and can only withdraw their own" with scenarios, test_tabs {
  play(() => {
    at = open_with_list_a()
    tab = at.ann.open_tab("/proposals")
    tick(tab, ["Save", "Lock", "Back"])
    expect tab.texts(css("#group button"))
      == ["Select all", "Untick all", "Withdraw ticked", "Undo withdrawal"]
    tab.click("Withdraw ticked")
    tab.click("Withdraw 3 proposals")
    expect group_faults(tab)
      == ["“Lock” (Super+L in Whole desktop): Only the person who made a proposal can change it."]

    tick(tab, ["Lock"])
    tab.click("Withdraw ticked")
    tab.click("Cancel")
    expect at.standings(["Save", "Back"]) == [:clear, :clear]
    tab.click("Withdraw ticked")
    tab.click("Withdraw 2 proposals")
    expect tab.is_visible("Withdrew 2 proposals.")
    expect at.standings(["Save", "Back", "Lock"]) == [:withdrawn, :withdrawn, :in_effect]
  })
}

test "a group is declined by keyboard alone, and its reason outlasts a refusal"
    with scenarios, test_tabs {
  play(() => {
    at = open_with_list_a()
    tab = at.eve.open_tab("/proposals")
    for purpose in ["Leave", "Help", "Lock"] { tab_to(tab, "Tick {purpose}", "space") }
    tab_to(tab, "Decline ticked", "enter", by: "shift+tab")
    expect tab.is_visible("Decline 3 proposals") and tab.is_focused("Tell the team why")
    tab.type("Tell the team why", "Taken.")
    tab_to(tab, "Decline them", "enter")
    expect group_faults(tab)
      == ["“Lock” (Super+L in Whole desktop): This has already been approved."]
    expect tab.is_focused("Decline ticked")

    tab_to(tab, "Tick Lock", "space")
    tab_to(tab, "Decline ticked", "enter", by: "shift+tab")
    expect tab.is_visible("Decline 2 proposals") and tab.value("Tell the team why") == "Taken."
    wait(1s)
    tab_to(tab, "Decline them", "enter")
    expect tab.is_visible("Declined 2 proposals.") and tab.is_focused(css("#group"))
    for purpose in ["Help", "Leave"] {
      expect at.later_deeds(purpose) == [("eve", :declined("Taken."))]
    }

    tab_to(tab, "Tick Save", "space")
    tab_to(tab, "Approve ticked", "enter", by: "shift+tab")
    tab_to(tab, "Approve 1 proposal", "enter")
    expect at.standings(["Save"]) == [:in_effect] and tab.is_focused(css("#group"))
  })
}

test "Select all ticks the 500 that match then, and no more can be ticked"
    with scenarios, test_tabs {
  set_time_limit(3m)
  play(() => {
    at = open_with_h_and_lock()
    _ = at.eve.send(Server.lists.send(at.pasted(clear_lines(500), team: "Media")))
    tab = at.eve.open_tab("/proposals?filter=team:Media")
    tab.click("Select all")
    expect status(tab) == "500 ticked."
    _ = at.ann.send(Server.lists.send(at.pasted("F1: Help", team: "Media")))
    wait(2s)
    expect not tab.is_checked("Tick Help")
    tick(tab, ["Help"])
    expect not tab.is_checked("Tick Help")
      and status(tab) == "500 ticked. No more than 500 can be ticked."

    approve(tab, "500 proposals")
    expect tab.is_visible("Approved 500 proposals.")
    tab.click("Select all")
    expect status(tab) == "500 ticked. Those are the first 500 of the 501 that match."
    expect tab.is_checked("Tick Help")

    // Sorted by purpose, Help is the last.
    tab.click("Shortcut")
    tab.click("Select all")
    tab.click("Shortcut")
    expect not tab.is_checked("Tick Help") and tab.is_checked("Tick Act 499")

    kill()
    start([])
    expect at.listed().filter(it => it.verdict.standing != :in_effect).map(it => it.purpose)
      == ["Help"]
    expect at.listed().size == 502
  })
}
