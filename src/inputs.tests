// Scenes on how written keys are read, in each place where they can be written.
import test_tabs { css }
import server/scenarios
import /share/keys { spell }
import ./helpers/office { Office, open_office }
import ./main { play }
import ./proposals
import ./proposing { Request }
import ./queue
import ./tools

fn taken_keys(at: Office) -> List<Text> {
  at.eve.send(Server.tools.keys_of(at.lector)).map(taken => spell(taken.keys))
}

fn saved_request(at: Office, id: Str) -> Request { at.ann.send(Server.proposals.one(id)).request }

test "a pasted list that names sides takes the modifiers, and leaves the arrows free"
    with scenarios, test_tabs {
  play(() => {
    at = open_office()
    list = """
      Left Alt + left Shift + Print Screen: High contrast
      Left Alt + left Shift + Num Lock: Mouse keys
      Right Shift: Filter keys
      """
    tab = at.eve.open_tab("/tools")
    tab.click("Paste a list")
    tab.type("Keys, and what they do", list)
    tab.click("Record them all")
    expect taken_keys(at) == ["Alt+Shift+PrintScreen", "Alt+Shift+NumLock", "Shift"]

    capture = at.propose("Alt+Shift+PrintScreen", at.editor, "Capture")
    tab.visit("/proposals/{capture}")
    expect tab.texts(css(".verdict strong")) == ["Unreachable"]
    expect tab.has_text(css(".conflict"), "High contrast")
    expect at.approve(capture) fails e and e.message.contains("can't be approved")
    for arrow in ["Left", "Right"] {
      expect at.standing(at.propose(arrow, at.editor, "Move")) == :clear
    }
  })
}

test "naming a side doesn't get a proposal past a tool's keys" with scenarios {
  play(() => {
    at = open_office()
    at.reserve("Ctrl+Space", at.desktop, "Start listening")
    id = at.propose("RIGHT control + Space", at.editor, "Complete the word")
    was = saved_request(at, id)
    expect was.keys == "Ctrl+Space" and at.standing(id) == :unreachable

    change = calls.Edit.of(was, Request { ..was, keys: "Left Win+Left" })
    _ = at.ann.send(Server.proposing.revise(id, change))
    expect saved_request(at, id).keys == "Super+Left" and at.standing(id) == :clear
  })
}

fn only_a_space_after(bare: Str) -> Text {
  "There's only a space after {bare}. Use + for keys held together, or “then” for one after another."
}

test "a space after modifiers is refused as it's typed, when it's sent, and as a tool's keys"
    with scenarios, test_tabs {
  play(() => {
    at = open_office()
    (written, bare) = each(
      ("Ctrl Space", "Ctrl"),
      ("Ctrl Shift K", "Ctrl"),
      ("Ctrl+Shift K", "Ctrl+Shift"),
      ("Insert T", "Insert"),
      ("Right Shift K", "Shift"),
    )
    ann = at.ann.open_tab("/propose?context={at.editor}")
    ann.type("What it does", "Complete the word")
    ann.type("Team", "Writing")
    ann.type("Keys", written)
    expect ann.texts(css("aside .empty")) == [only_a_space_after(bare)]
    ann.click("Send for approval")
    expect ann.texts(css(".field-error")) == [only_a_space_after(bare)]
    expect at.ann.send(Server.queue.list()).is_empty()

    eve = at.eve.open_tab("/tools")
    eve.type("Keys it takes", written)
    eve.type("What for", "Start listening")
    eve.click("Record")
    expect eve.texts(css(".field-error")) == [only_a_space_after(bare)]
    expect taken_keys(at).is_empty()
  })
}

test "a space after modifiers refuses a whole pasted list, and its line is named"
    with scenarios, test_tabs {
  play(() => {
    at = open_office()
    tab = at.eve.open_tab("/tools")
    tab.click("Paste a list")
    tab.type("Keys, and what they do", "Insert+T: Read the title\nInsert F7: List the links")
    tab.click("Record them all")
    expect tab.is_visible("Line 2: {only_a_space_after("Insert")}")
    expect taken_keys(at).is_empty()
  })
}

test "revising only the note leaves the keys as they were" with scenarios, test_tabs {
  play(() => {
    at = open_office()
    (written, saved) = each(
      ("Left then Ctrl+K", "Left then Ctrl+K"),
      ("Left, Ctrl+K", "Left then Ctrl+K"),
      ("Left Right", "Left then Right"),
      ("Ctrl+Left then Ctrl+Right", "Ctrl+Left then Ctrl+Right"),
      ("Ctrl, Space", "Ctrl then Space"),
      ("Left, Alt+Left, Shift+PrtSc", "Left then Alt+Left then Shift+PrintScreen"),
    )
    id = at.propose(written, at.editor, "Move")
    expect saved_request(at, id).keys == saved

    tab = at.ann.open_tab("/proposals/{id}/revise")
    tab.type("Note for the engineers (optional)", "Please look again.")
    tab.click("Send for approval")
    revised = saved_request(at, id)
    expect revised.note == "Please look again." and revised.keys == saved
  })
}

test "the text of the key caps is read back as the same keys" with scenarios, test_tabs {
  play(() => {
    at = open_office()
    written = "Ctrl+Left then Shift then Ctrl+, then Insert+Space"
    tab = at.ann.open_tab("/propose?context={at.editor}")
    tab.type("Keys", written)
    at.reserve(tab.texts(css(".showcase"))[0], at.desktop, "Read")
    expect taken_keys(at) == [written]
  })
}

test "the form reads arrows, the number pad and no-break spaces as lists write them"
    with scenarios, test_tabs {
  play(() => {
    at = open_office()
    tab = at.ann.open_tab("/propose?context={at.editor}")
    for (written, meant) in [
      ("Ctrl+Numpad 5", "Ctrl+Num5"),
      ("ctrl+numpad5", "Ctrl+Num5"),
      ("upArrow", "Up"),
      ("Left Arrow Alt", "Left then Alt"),
      ("Left Alt+F", "Alt+F"),
      ("Ctrl+K\u{a0}then\u{a0}S", "Ctrl+K then S"),
    ] {
      tab.type("Keys", written)
      expect tab.texts(css(".showcase")) == [meant.replace("+", " + ")]
      expect saved_request(at, at.propose(written, at.editor, "Move")).keys == meant
    }

    expect at.propose("Ctrl\u{a0}Space", at.editor, "Complete") fails e
      and e.message == only_a_space_after("Ctrl")
  })
}

test "so does a tool's pasted list" with scenarios {
  play(() => {
    at = open_office()
    _ = at.eve.send(Server.tools.reserve_list(at.lector, at.desktop, "Insert+Down Arrow: Read on"))
    expect taken_keys(at) == ["Insert+Down"]
  })
}
