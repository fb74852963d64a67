// Scenes on leaving a form by a link, and going Back to it.
import test_tabs { BrowserTab, css, role }
import server/scenarios { becomes_true, wait }
import ./advice
import ./helpers/accounts { invited, member, signed_in }
import ./helpers/controls { choose }
import ./helpers/office { Office, open_office }
import ./helpers/sample_lists { clear_lines }
import ./lists
import ./main { play }
import ./people
import ./proposals

// Ann's Save is waiting for Ctrl+S in the editor.
fn open_with_save() -> Office {
  at = open_office()
  _ = at.propose("Ctrl+S", at.editor, "Save")
  at
}

const list_field = "Shortcuts, one to a line"
const note_field = "Note for the engineers (optional)"
const list_fields: List<Text> = [list_field, "Team", "Default context", note_field]
const request_fields: List<Text> = ["What it does", "Context", "Keys", "Team", note_field]

fn values(tab: BrowserTab, labels: [Text]) -> List<Text> { labels.map(label => tab.value(label)) }

fn has_notice(tab: BrowserTab) -> Bool {
  screen = tab.screen()
  ["saved", "draft", "Draft", "earlier", "Discard"].any(word => screen.contains(word))
}

fn press_keys(tab: BrowserTab, keys: Str) {
  tab.click("Press them")
  tab.press(keys)
  tab.press("escape")
}

test "a list is still there after following a link in its check, but not after it's sent"
    with scenarios, test_tabs {
  play(() => {
    tab = open_with_save().ann.open_tab("/paste")
    list = "Ctrl+S: Save\nCtrl+J: Join"
    tab.paste(list_field, list)
    choose(tab, "Default context", "Text editor")
    tab.type(note_field, "For March.")
    unchecked = tab.screen()
    tab.click("Check the list")
    tab.click("Repeats the proposal “Save”.")
    tab.back()
    expect values(tab, list_fields) == [list, "Writing", "Text editor", "For March."]
    expect tab.screen() == unchecked

    tab.click("Send for approval")
    expect tab.is_visible("Added 1 proposal, and skipped 1.")
    if each(true, false) { tab.click("Paste a list") } else { tab.back() }
    expect values(tab, list_fields) == ["", "Writing", "", ""]
  })
}

test "a proposal is still there after following a link to its rival, but not for the next person"
    with scenarios, test_tabs {
  set_time_limit(2m)
  play(() => {
    tab = open_with_save().ann.open_tab("/proposals")
    _ = member("bo")
    tab.click("Propose a shortcut")
    tab.type("What it does", "Stash")
    choose(tab, "Context", "Text editor")
    press_keys(tab, "ctrl+s")
    tab.type(note_field, "Stash it for March.")
    left = tab.screen()
    tab.click(role(:link, "Save"))
    tab.back()
    expect values(tab, request_fields)
      == ["Stash", "Text editor", "Ctrl+S", "Writing", "Stash it for March."]
    expect tab.screen() == left and tab.texts(css(".verdict strong")) == ["Contested"]

    // Signing out takes the place of the screen that it's done from.
    leaves_first = each(true, false)
    if leaves_first { tab.click("Proposals") }
    tab.click("Sign out")
    expect not has_notice(tab)
    tab.click("Sign in to propose")
    tab.type("Email", "{each("bo", "ann")}@example.com")
    tab.type("Password", "a-password")
    tab.click("Sign in")
    for _ in 0..2 {
      tab.back()
      expect not tab.screen().contains("Stash") and not has_notice(tab)
    }

    if not leaves_first { tab.click("Propose a shortcut") }
    expect values(tab, request_fields) is ["", "", "", _, ""] and not has_notice(tab)
  })
}

test "someone who signs in once a session has ended sees nothing of the form"
    with scenarios, test_tabs {
  play(() => {
    _ = open_with_save()
    (bo, bo_id) = invited("bo")
    tab = bo.open_tab("/propose")
    tab.type("What it does", "Stash")
    choose(tab, "Context", "Text editor")
    signed_in("admin").send(Server.people.set_disabled(bo_id, true))
    expect becomes_true(1m, () => tab.is_visible("Your session has ended."))
    tab.type("Email", "ann@example.com")
    tab.type("Password", "a-password")
    tab.click("Sign in")
    expect values(tab, request_fields) == ["", "", "", "Writing", ""]
    expect not tab.screen().contains("Stash")
  })
}

test "the longest list is still there after Back" with scenarios, test_tabs {
  set_time_limit(2m)
  play(() => {
    (tab, list) =
      (open_with_save().ann.open_tab("/paste"), clear_lines(500).replace(":", "{" ".repeat(380)}:"))
    tab.paste(list_field, list)
    choose(tab, "Default context", "Text editor")
    tab.click("Proposals")
    tab.back()
    expect tab.value(list_field) == list and not has_notice(tab)
  })
}

test "a form that's opened afresh says if it has what was left in it" with scenarios, test_tabs {
  play(() => {
    tab = open_with_save().ann.open_tab("/proposals")
    for link in [role(:link, "Save"), "Revise"] { tab.click(link) }
    press_keys(tab, "ctrl+j")
    for link in ["Proposals", role(:link, "Save"), "Revise"] { tab.click(link) }
    expect tab.value("Keys") == "Ctrl+J" and has_notice(tab)
    tab.click("Discard")
    expect tab.value("Keys") == "Ctrl+S" and not has_notice(tab)
  })
}

test "each proposal's Revise form keeps its own entries" with scenarios, test_tabs {
  play(() => {
    at = open_with_save()
    link = at.propose("Ctrl+K", at.editor, "Link")
    tab = at.ann.open_tab("/proposals")
    for target in [role(:link, "Save"), "Revise"] { tab.click(target) }
    press_keys(tab, "ctrl+q")
    saves_form = tab.address()
    for target in ["Proposals", role(:link, "Link"), "Revise"] { tab.click(target) }
    expect tab.value("Keys") == "Ctrl+K" and not has_notice(tab)

    tab.type("Keys", "F4")
    tab.click("Send for approval")
    expect at.ann.send(Server.proposals.one(link)).request.keys == "F4"
    for _ in 0..4 { tab.back() }
    expect tab.address() == saves_form and tab.value("Keys") == "Ctrl+Q" and not has_notice(tab)
  })
}

test "a form that starts with another context offers to continue what was left"
    with scenarios, test_tabs {
  play(() => {
    at = open_office()
    tab = at.ann.open_tab("/propose")
    tab.type("What it does", "Stash")
    choose(tab, "Context", "Text editor")
    tab.type("Keys", "Ctrl+J")
    for link in ["Key map", "Propose one here"] { tab.click(link) }
    expect values(tab, request_fields)[..3] == ["", "Whole desktop", ""]
    tab.click("Continue here")
    expect values(tab, request_fields)[..3] == ["Stash", "Text editor", "Ctrl+J"]
  })
}

test "a form that's left while it's being sent doesn't come back filled in"
    with scenarios, test_tabs {
  form = each(Form.paste, Form.propose)
  play(() => {
    at = open_with_save()
    tab = at.ann.open_tab("/{form.name}")
    for entry in [Entry.words, Entry.context, Entry.pressed_keys] { enter(tab, form, entry) }
    tab.set_network(
      each(:late_request(3s), :lost_reply(2)),
      only: if form is :paste { "/_calls/lists/send" } else { "/_calls/proposing/propose" },
    )
    tab.click("Send for approval")
    tab.click("Tools")
    wait(1m)
    expect at.listed().size == 2 and tab.address() == "/tools"
    tab.back()
    expect tab.value(if form is :paste { list_field } else { "What it does" }) == ""
      and not has_notice(tab)
  })
}

// ## Any entries, in any of the forms

type Form = paste | propose | propose_here | revise
type Entry = words | context | typed_team | picked_team | pressed_keys | suggested_keys | note
type Ending = send | cancel

// On the last, Ann proposes for another team, which is then the one that the forms suggest.
type Trip = header | two_links | to_paste | to_propose | new_team

fn enter(tab: BrowserTab, form: Form, entry: Entry) {
  match (entry, form) {
    (:context, :paste) => choose(tab, "Default context", "Find bar")
    (:context, _) => choose(tab, "Context", "Find bar")
    (:typed_team, _) => tab.type("Team", "New team")
    (:picked_team, _) => choose(tab, "Team", "Shell")
    (:note, _) => tab.type(note_field, "Two\nlines")
    (:suggested_keys, :paste) => tab.click("Check the list")
    (_, :paste) => tab.paste(list_field, "F2\tRename\n")
    (:words, _) => tab.type("What it does", "Stash")
    (:pressed_keys, _) => press_keys(tab, "ctrl+s")
    (:suggested_keys, _) => if tab.is_visible("Use Alt+S") { tab.click("Use Alt+S") }
  }
}

fn go_and_come_back(at: Office, tab: BrowserTab, trip: Trip) {
  links: List<Text> = match trip {
    :header | :new_team => ["Tools"]
    :two_links => ["Proposals", role(:link, "Save")]
    :to_paste => ["Proposals", "Paste a list"]
    :to_propose => ["Proposals", "Propose a shortcut"]
  }

  for link in links { tab.click(link) }
  if trip is :new_team {
    _ = at.ann.send(Server.lists.send(at.pasted("F3: Find", team: "Search")))
  }

  for _ in links { tab.back() }
}

test "a form keeps whatever was entered through any trip, until it's sent or canceled" (
  form: Form,
  entries: [(Entry, Trip?); 5],
  ending: Ending,
) with scenarios, test_tabs {
  set_time_limit(5m)
  play(() => {
    at = open_with_save()
    _ = at.eve.send(Server.lists.send(at.pasted("F1: Help", team: "Shell")))
    address: Text = match form {
      :paste => "/paste"
      :propose => "/propose"
      :propose_here => "/propose?context={at.editor}&keys=F9"
      :revise => "/proposals/{at.propose("F9", at.editor, "Build")}/revise"
    }

    (tab, labels) =
      (at.ann.open_tab(address), if form is :paste { list_fields } else { request_fields })
    fresh = values(tab, labels)
    enter(tab, form, :words)
    for (entry, trip) in entries {
      enter(tab, form, entry)
      left = values(tab, labels)
      go_and_come_back(at, tab, trip else continue)
      expect values(tab, labels) == left and not has_notice(tab)
    }

    if ending is :send {
      tab.type("Team", "Writing")
      for entry in [Entry.words, Entry.context, Entry.pressed_keys] { enter(tab, form, entry) }
    }

    sent = values(tab, labels)
    tab.click(if ending is :send { "Send for approval" } else { "Cancel" })
    expect tab.address() != address
    tab.back()
    usual = at.ann.send(Server.advice.teams()).usual
    expect values(tab, labels) == match (form, ending) {
      (:revise, :send) => sent
      (:revise, :cancel) => fresh
      else => fresh.map(it => if it == "Writing" { usual } else { it })
    }

    expect not has_notice(tab)
  })
}
