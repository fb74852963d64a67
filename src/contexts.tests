import test_tabs { css }
import server/scenarios
import ./main { play }
import ./people { engineer }

test "an engineer starts the tree, and adds a context inside another" with scenarios, test_tabs {
  play(() => {
    eve = engineer("eve")
    tab = eve.open_tab("/contexts")
    tab.type("Name of the top context", "Desktop")
    tab.click("Start the tree")
    tab.type("New context inside Desktop", " Files ")
    tab.click("Add context")
    expect tab.texts(css("[role=treeitem]")) == ["Desktop", "Files"]

    tab.type("New context inside Desktop", "FILES")
    tab.click("Add context")
    expect tab.is_visible("There's already a context called Files.")
    expect eve.send(Server.contexts.add(none, "Phone")) fails e
      and e.message == "There's already a top context. Add this one inside it."
  })
}
