import test_tabs { css }
import server/scenarios { wait }
import ./helpers/controls { column }
import ./helpers/office { open_office, open_with_lectors_keys }
import ./main { play }

test "a tool can't take the same keys twice in a context, but another tool can" with scenarios {
  play(() => {
    at = open_office()
    at.reserve("Insert+T", at.desktop, "Read the title")
    expect at.reserve("ins + t", at.desktop, "Again") fails e
      and e.message == "Lector already takes Insert+T there."
    at.reserve("Insert+T", at.editor, "Read the file's name")
    lens = at.eve.send(Server.tools.add(ToolDetails { name: "Lens", kind: :magnifier }))
    at.eve.send(Server.tools.reserve(lens, at.desktop, "Insert+T", "Follow the title"))
    expect at.ann.send(Server.tools.list()).map(tool => tool.key_ids.size) == [2, 1]
  })
}

test "a tool is removed with its keys, unless it has gained some since it was seen" with scenarios {
  play(() => {
    at = open_office()
    stale = copy at.eve.send(Server.tools.list())[0]
    at.reserve("Insert+T", at.desktop, "Read the title")
    expect at.eve.send(Server.tools.remove(Seen.of(stale))) fails e
      and e.code == "changed_elsewhere"
    at.eve.send(Server.tools.remove(Seen.of(at.eve.send(Server.tools.list())[0])))
    expect at.eve.send(Server.tools.keys_of(at.lector)).is_empty()
  })
}

test "a team member can't free a tool's keys" with scenarios {
  play(() => {
    at = open_office()
    at.reserve("Insert+T", at.desktop, "Read the title")
    taken = at.ann.send(Server.tools.keys_of(at.lector))
    expect at.ann.send(Server.tools.release(taken[0].id)) fails e
      and e.message == "Only an accessibility engineer can record assistive tools and their keys."
  })
}

test "an engineer adds a tool, records keys, and sees what they intercept"
    with scenarios, test_tabs {
  play(() => {
    at = open_office()
    grow = at.settle("Super+= G", at.find_bar, "Grow")
    _ = at.propose("Super+=", at.terminal, "Larger text")
    tab = at.eve.open_tab("/tools")
    tab.click("Add a tool")
    tab.type("Name", "lector")
    tab.type("Kind", "magnifier")
    tab.click("Save")
    expect tab.is_visible("There's already a tool called Lector.")
    tab.type("Name", "Lens")
    tab.click("Save")

    tab.type("Keys it takes", "win+=")
    tab.type("Where", "Text editor")
    tab.type("What for", "Zoom in")
    tab.click("Record")
    expect tab.texts(css("tbody tr > *"))[..4] == ["Super + =", "Zoom in", "Text editor", "Grow"]
    expect tab.texts(css(".tool-list a"))
      == ["Lector Screen reader, 0 shortcuts", "Lens Magnifier, 1 shortcut"]
    expect at.standing(grow) == :intercepted

    tab.click("Free Super+= in Text editor")
    tab.click("Free them")
    expect at.standing(grow) == :in_effect
  })
}

test "an engineer can edit and remove a tool, and a member can only look"
    with scenarios, test_tabs {
  play(() => {
    at = open_office()
    at.reserve("Insert+T", at.desktop, "Read the title")
    ann = at.ann.open_tab("/tools")
    expect ann.is_visible("Read the title")
    for control in ["Add a tool", "Edit tool", "Record", "Free Insert+T in Whole desktop"] {
      expect not ann.is_visible(control)
    }

    tab = at.eve.open_tab("/tools")
    tab.click("Edit tool")
    tab.type("Name", "Orator")
    tab.click("Save")
    expect tab.texts(css(".tool-list a")) == ["Orator Screen reader, 1 shortcut"]
    tab.click("Remove tool")
    tab.click("Remove it")
    expect tab.has_text(css(".empty"), "No tools have been recorded yet")
  })
}

test "a pasted list is recorded whole or not at all, without repeats" with scenarios, test_tabs {
  play(() => {
    at = open_office()
    at.reserve("Insert+T", at.desktop, "Read the title")
    tab = at.eve.open_tab("/tools")
    tab.click("Paste a list")
    list = "ins+t: Title\n\nInsert+F12\tTime: now\nInsert+Space H: History"
    tab.type("Keys, and what they do", "{list}\nInsert+Nope: Nothing")
    tab.click("Record them all")
    expect tab.is_visible("Line 5: There's no key called “nope”.")
    expect at.eve.send(Server.tools.keys_of(at.lector)).size == 1

    tab.type("Keys, and what they do", list)
    tab.click("Record them all")
    expect tab.is_visible("Recorded 2 new shortcuts.")
    expect column(tab, 2) == ["Time: now", "History", "Read the title"]
  })
}

test "a tool's keys name 20 of the proposals that they catch, approved first, and count the rest"
    with scenarios, test_tabs {
  play(() => {
    at = open_office()
    for letter in "ABCDEFGHIJKLMNOPQRSTUV".chars { _ = at.propose("G {letter}", at.editor, "Wait") }
    _ = at.settle("G Z", at.editor, "Settled")
    at.reserve("G", at.desktop, "Next graphic")
    tab = at.ann.open_tab("/tools")
    expect tab.count(css("tbody a")) == 20 and tab.texts(css("tbody a"))[0] == "Settled"
    expect tab.is_visible("and 3 more")
  })
}

test "a key that catches over 20 doesn't name proposals from another context" with scenarios {
  play(() => {
    at = open_with_lectors_keys()
    for number in 1..=3 { _ = at.settle("G F{number}", at.editor, "In the editor") }
    waiting = List.filled_by(
      25,
      number => at.propose("G {number / 10} {number % 10}", at.web, "On the web"),
    )
    at.reserve("G", at.web, "Next graphic")
    [_, _, _, taken] = at.ann.send(Server.tools.keys_of(at.lector)) else panic("not listed")
    expect taken.caught_count == 25 and taken.caught.map(it => it.id) == waiting[..20]
  })
}

test "the keys that an engineer is typing stay with their tool when another is added"
    with scenarios, test_tabs {
  play(() => {
    at = open_office()
    tab = at.eve.open_tab("/tools")
    tab.type("Keys it takes", "Insert+T")
    _ = at.eve.send(Server.tools.add(ToolDetails { name: "Amplifier", kind: :magnifier }))
    wait(5s)
    expect tab.texts(css("main h2")) == ["Lector"]
    tab.type("What for", "Read the title")
    tab.click("Record")
    expect at.eve.send(Server.tools.keys_of(at.lector)).size == 1
  })
}

// Tools are listed by name, and these fall on both sides of Lector.
type ToolName = amplifier | lector | orator | zoom

test "the screen stays on its tool, whatever is added or renamed" (
  changes: [(Bool, u8, ToolName); 4],
) with scenarios, test_tabs {
  set_time_limit(2m)
  play(() => {
    at = open_office()
    tab = at.eve.open_tab("/tools")
    for (is_new, pick, name) in changes {
      all = at.eve.send(Server.tools.list())
      if all.any(it => it.details.name.lower_ascii() == name.name) { continue }
      (renamed, details) =
        (all[Int(pick) % all.size], ToolDetails { name: name.name, kind: :other })
      if is_new {
        _ = at.eve.send(Server.tools.add(details))
      } else {
        _ = at.eve.send(Server.tools.update(renamed.id, Edit.of(renamed.details, details)))
      }

      wait(2s)
      expect tab.count(css(".tool-list a")) == all.size + if is_new { 1 } else { 0 }
      expect tab.attribute(css(".tool-list [aria-current]"), "href") == "/tools?tool={at.lector}"
    }
  })
}

test "a tool isn't removed if one of its keys was swapped for another since it was seen"
    with scenarios {
  play(() => {
    at = open_office()
    at.reserve("Insert+T", at.desktop, "Read the title")
    stale = copy at.eve.send(Server.tools.list())[0]
    at.eve.send(Server.tools.release(at.eve.send(Server.tools.keys_of(at.lector))[0].id))
    at.reserve("F7", at.desktop, "List the links")
    expect at.eve.send(Server.tools.remove(Seen.of(stale))) fails e
      and e.code == "changed_elsewhere"
  })
}

test "a tool is removed just when it has the keys that it had when it was seen" (toggles: [Bool; 4])
    with scenarios {
  play(() => {
    at = open_office()
    at.reserve("F1", at.desktop, "Help")
    stale = copy at.eve.send(Server.tools.list())[0]
    seen_keys = at.eve.send(Server.tools.keys_of(at.lector))

    // Each step frees F1 or F2 if the tool has it, and otherwise records it.
    for step, is_first in toggles {
      (written, taken) =
        (if is_first { "F1" } else { "F2" }, at.eve.send(Server.tools.keys_of(at.lector)))
      match taken.first_where(it => spell(it.keys) == written) {
        some(found) => at.eve.send(Server.tools.release(found.id))
        none => at.reserve(written, at.desktop, "Step {step}")
      }
    }

    is_unchanged = at.eve.send(Server.tools.keys_of(at.lector)) == seen_keys
    removal = Server.tools.remove(Seen.of(stale))
    if is_unchanged {
      at.eve.send(removal)
    } else {
      expect at.eve.send(removal) fails e and e.code == "changed_elsewhere"
    }
  })
}
