// Scenes on leaving a form by a link, and going Back to it.
import test_tabs { BrowserTab, css, role }
import server/scenarios
import ./account { joined }
import ./main { play }
import ./office { Office, open_writing_room }

// Ann's Save is waiting for Ctrl+S in the editor.
fn open_with_save() -> Office {
  (at, _) = open_writing_room()
  _ = at.propose("Ctrl+S", at.editor, "Save")
  at
}

const list_field = "Shortcuts, one to a line"
const note_field = "Note for the engineers (optional)"
const list_fields: List<Text> = [list_field, "Team", "Default context", note_field]
const request_fields: List<Text> = ["What it does", "Context", "Keys", "Team", note_field]

fn values(tab: BrowserTab, labels: [Text]) -> List<Text> { labels.map(label => tab.value(label)) }

fn choose(tab: BrowserTab, label: Str, option: Str) {
  tab.type(label, option)
  tab.click(role(:option, option))
}

fn press_keys(tab: BrowserTab, keys: Str) {
  tab.click("Press them")
  tab.press(keys)
  tab.press("escape")
}

test "a list is still there after following a link in its check, but not after it's sent"
    with scenarios, test_tabs {
  play(() => {
    tab = open_with_save().ann.open_tab("/paste")
    list = "Ctrl+S: Save\nCtrl+J: Join"
    tab.paste(list_field, list)
    choose(tab, "Default context", "Text editor")
    tab.type(note_field, "For March.")
    unchecked = tab.screen()
    tab.click("Check the list")
    tab.click("Repeats the proposal “Save”.")
    tab.back()
    expect values(tab, list_fields) == [list, "Writing", "Text editor", "For March."]
    expect tab.screen() == unchecked

    tab.click("Send for approval")
    expect tab.is_visible("Added 1 proposal, and skipped 1.")
    if each(true, false) { tab.click("Paste a list") } else { tab.back() }
    expect values(tab, list_fields) == ["", "Writing", "", ""]
  })
}

test "a proposal is still there after following a link to its rival, but not for the next person"
    with scenarios, test_tabs {
  play(() => {
    tab = open_with_save().ann.open_tab("/propose")
    _ = joined("bo")
    tab.type("What it does", "Stash")
    choose(tab, "Context", "Text editor")
    press_keys(tab, "ctrl+s")
    tab.type(note_field, "Stash it for March.")
    left = tab.screen()
    tab.click(role(:link, "Save"))
    tab.back()
    expect values(tab, request_fields)
      == ["Stash", "Text editor", "Ctrl+S", "Writing", "Stash it for March."]
    expect tab.screen() == left and tab.texts(css(".verdict strong")) == ["Contested"]

    tab.click("Proposals")
    tab.click("Sign out")
    tab.click("Sign in to propose")
    tab.type("Email", "{each("bo", "ann")}@example.com")
    tab.type("Password", "a-password")
    tab.click("Sign in")
    for _ in 0..3 {
      if tab.address() != "/propose" { tab.back() }
      expect not tab.screen().contains("Stash")
    }

    expect values(tab, request_fields).filter(it => it != "Writing") is ["", "", "", "", ..]
  })
}
