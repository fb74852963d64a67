import tasks
import test_tabs { css, role }
import server/scenarios
import ./decisions
import ./helpers/accounts { engineer }
import ./helpers/delays { Delay, hold_back }
import ./helpers/office { Office, open_office }
import ./helpers/sample_lists { findings }
import ./history
import ./main { play }

test "an engineer starts the tree, and adds a context inside another" with scenarios, test_tabs {
  play(() => {
    eve = engineer("eve")
    tab = eve.open_tab("/contexts")
    tab.type("Name of the top context", "Whole desktop")
    tab.click("Start the tree")
    tab.type("New context inside Whole desktop", " Files ")
    tab.click("Add context")
    expect tab.texts(css("[role=treeitem]")) == ["Whole desktop", "Files"]

    tab.type("New context inside Whole desktop", "FILES")
    tab.click("Add context")
    expect tab.is_visible("There's already a context called Files.")
    expect eve.send(Server.contexts.add(none, "Phone")) fails e
      and e.message == "There's already a top context. Add this one inside it."
  })
}

fn seen_context(at: Office, id: Str) -> Seen<ListedContext> {
  Seen.of(
    at.eve.send(Server.contexts.list()).first_where(it => it.id == id) else panic("not listed")
  )
}

test "an engineer renames a context, moves it and removes it" with scenarios, test_tabs {
  play(() => {
    at = open_office()
    tab = at.eve.open_tab("/contexts?context={at.find_bar}")
    tab.type("Name", "Search box")
    tab.click("Rename")
    expect tab.is_visible("Whole desktop › Text editor › Search box")
    tab.type("Move it into", "Terminal")
    tab.click("Move")
    expect tab.is_visible("Whole desktop › Terminal › Search box")
    tab.click("Remove Search box")
    tab.click("Remove it")
    expect tab.texts(css("[role=treeitem]"))
      == ["Whole desktop", "Terminal", "Text editor", "Web content"]
  })
}

test "a renamed context has its new name everywhere but in the histories"
    with scenarios, test_tabs {
  play(() => {
    at = open_office()
    save = at.settle("Ctrl+S", at.editor, "Save")
    _ = at.eve.send(Server.contexts.rename(at.editor, Edit.of("Text editor", "Notepad")))
    tab = at.ann.open_tab("/proposals/{save}")
    expect tab.texts(css(".verdict strong")) == ["In effect"]
      and tab.is_visible("Whole desktop › Notepad")
    expect at.ann.send(Server.history.events(save)).items.map(event => event.deed)
      == [:proposed("Ctrl+S for “Save” in Text editor"), :approved]
    expect findings(at, "Ctrl+S\tSave\tnotepad\nF2\tRename\tText editor")
      == ["1 repeats Save", "2 is bad: There's no context called “Text editor”."]
  })
}

test "a refused move names the older shortcut first, whichever would be inside" with scenarios {
  play(() => {
    at = open_office()
    _ = at.settle("Ctrl+S", at.editor, "Save")
    _ = at.settle("Ctrl+S then F", at.web, "Search")
    for (moved, parent) in [(copy at.editor, copy at.web), (copy at.web, copy at.editor)] {
      expect at.eve.send(Server.contexts.move(seen_context(at, moved), parent)) fails e
        and e.message
          == "That move would make two approved shortcuts clash: “Save” (Ctrl+S) and “Search” (Ctrl+S then F). Revoke one first."
    }
  })
}

test "a move takes along what's inside, and can't make two approved shortcuts clash"
    with scenarios {
  play(() => {
    at = open_office()
    (clear, save) =
      (at.settle("Ctrl+K", at.terminal, "Clear"), at.settle("Ctrl+K S", at.find_bar, "Save"))
    moving = Server.contexts.move(seen_context(at, at.editor), at.terminal)
    expect at.eve.send(moving) fails e
      and e.message.contains("clash: “Clear” (Ctrl+K) and “Save” (Ctrl+K then S).")
    expect seen_context(at, at.editor).value.parent_id == at.desktop

    at.eve.send(Server.decisions.revoke(at.seen(clear), "The editor is moving in."))
    at.reserve("Ctrl+K", at.terminal, "Read the line")
    expect at.standing(save) == :in_effect
    at.eve.send(moving)
    expect at.standing(save) == :intercepted
  })
}

test "a move and an approval at the same moment can't make a clash between them" (
  delays: [Delay; 2],
) with scenarios {
  set_time_limit(2m)
  play(() => {
    (at, fay) = (open_office(), engineer("fay"))
    _ = at.settle("Ctrl+K", at.terminal, "Clear")
    (link, editor) = (at.seen(at.propose("Ctrl+K", at.editor, "Link")), seen_context(at, at.editor))
    simulate(only: [], () => {
      replies = tasks.map_index(2, i => {
        hold_back(delays[i])
        if i == 0 {
          fay.post_call(Server.decisions.approve(link))
        } else {
          at.eve.post_call(Server.contexts.move(editor, at.terminal))
        }
      })

      expect replies.count(reply => reply.status() == 200) == 1
      expect replies.count(reply => reply.contains("“Clear”")) == 1
    })
  })
}

test "a context can't go inside itself, or be removed while it's in use" with scenarios {
  play(() => {
    at = open_office()
    (editor, terminal) = (seen_context(at, at.editor), seen_context(at, at.terminal))
    for inside in [copy at.editor, copy at.find_bar] {
      expect at.eve.send(Server.contexts.move(editor, inside)) fails e
        and e.message == "Text editor can't go inside itself."
    }

    expect at.eve.send(Server.contexts.remove(editor)) fails e
      and e.message.contains("other contexts inside it")
    _ = at.propose("Ctrl+L", at.terminal, "Clear")
    expect at.eve.send(Server.contexts.remove(terminal)) fails e
      and e.message.contains("while a proposal")

    at.eve.send(Server.contexts.remove(seen_context(at, at.find_bar)))
    expect at.propose("F3", at.find_bar, "Next") fails e
      and e.message == "That context has been removed. Choose another."
  })
}

test "a context can be dragged into another, but not by a team member" with scenarios, test_tabs {
  play(() => {
    at = open_office()
    for (person, parent_id) in [(copy at.ann, copy at.editor), (copy at.eve, copy at.terminal)] {
      tab = person.open_tab("/contexts")
      tab.drag(role(:treeitem, "Find bar"), role(:treeitem, "Terminal"))
      expect seen_context(at, at.find_bar).value.parent_id == parent_id
    }

    expect at.ann.send(Server.contexts.move(seen_context(at, at.find_bar), at.editor)) fails e
      and e.message == "Only an accessibility engineer can arrange contexts."
  })
}
