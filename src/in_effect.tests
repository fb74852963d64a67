import test_tabs { BrowserTab, css, open_tab, role }
import server/scenarios { becomes_true }
import ./decisions
import ./helpers/office { open_office }
import ./main { play }

fn table_rows(tab: BrowserTab) -> List<Text> {
  tab.texts(css("tbody tr > *")).chunks(4).map(cells => cells.join(" | "))
}

test "a visitor sees a context's own keys and those from around it, and no others"
    with scenarios, test_tabs {
  play(() => {
    at = open_office()
    _ = at.settle("F1", at.desktop, "Help")
    _ = at.settle("F7", at.editor, "Spelling")
    _ = at.settle("F2", at.terminal, "Rename the tab")
    at.eve.send(Server.decisions.revoke(at.seen(at.settle("F4", at.editor, "Fold")), "Unused."))
    waiting = at.propose("F5", at.editor, "Reload")
    at.reserve("F7", at.find_bar, "List the matches")

    tab = open_tab("/")
    expect table_rows(tab) == ["F1 | Help | Writing | Whole desktop"]
    tab.click(role(:treeitem, "Text editor"))
    expect table_rows(tab)
      == ["F1 | Help | Writing | Whole desktop", "F7 | Spelling | Writing | Text editor"]
    tab.click(role(:treeitem, "Find bar"))
    expect table_rows(tab) == [
      "F1 | Help | Writing | Whole desktop",
      "F7 | List the matches | Lector | Find bar",
      "F7 | Spelling Intercepted by Lector | Writing | Text editor",
    ]
    expect tab.is_visible("2 approved for teams (1 intercepted), and 1 taken by assistive tools.")

    at.approve(waiting)
    expect becomes_true(30s, () => table_rows(tab).has("F5 | Reload | Writing | Text editor"))
  })
}

test "a new server says how to begin" with scenarios, test_tabs {
  play(() => { expect open_tab("/").is_visible("The register is empty") })
}

test "the keyboard shows who has each key, for each set of modifiers" with scenarios, test_tabs {
  play(() => {
    at = open_office()
    _ = at.settle("Ctrl+K S", at.desktop, "Save all")
    _ = at.settle("Ctrl+K T", at.desktop, "Theme")
    _ = at.settle("Ctrl+J", at.desktop, "Join lines")
    at.reserve("Ctrl+J", at.desktop, "Jump")
    at.reserve("Insert+Num5", at.desktop, "Read this word")

    tab = open_tab("/")
    expect tab.texts(role(:tab)) == ["Ctrl 4", "Insert 1"]
    expect tab.texts(css(".keyboard .held")) == ["Ctrl", "Ctrl"]
    expect tab.texts(css(".keyboard .team")) == ["K …"]
    expect tab.texts(css(".keyboard .intercepted")) == ["J"]
    tab.click("Ctrl+K then S: Save all, Ctrl+K then T: Theme")
    expect tab.texts(css(".caption p"))
      == ["Ctrl + K then S Save all Writing", "Ctrl + K then T Theme Writing"]

    tab.click("Insert 1")
    expect tab.texts(css(".keyboard .tool")) == ["5"] and tab.count(css(".keyboard button")) == 1
  })
}
