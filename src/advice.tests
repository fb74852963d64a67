// Scenes on the forms for proposing and revising.
import test_tabs { css, role }
import server/scenarios { wait }
import /share/key_parser
import /share/keys { spell }
import ./decisions
import ./helpers/controls { choose }
import ./helpers/office { open_office }
import ./main { play }
import ./queue
import ./tools

test "keys are checked as they're typed, and free ones are offered" with scenarios, test_tabs {
  play(() => {
    at = open_office()
    at.reserve("Ctrl+K", at.editor, "Next link")
    _ = at.propose("Alt+K", at.desktop, "Keep")
    tab = at.ann.open_tab("/proposals")
    tab.click("Propose a shortcut")
    expect tab.value("Team") == "Writing" and at.eve.open_tab("/propose").value("Team") == ""
    tab.type("What it does", "Save the search")
    tab.type("Keys", "control+k, s")
    expect tab.is_visible("Choose a context to check these keys in.")
    choose(tab, "Context", "Terminal")
    expect tab.texts(css(".verdict strong")) == ["Clear"]
    choose(tab, "Context", "Find bar")
    expect tab.texts(css(".verdict strong")) == ["Unreachable"]
    expect tab.texts(css(".alternatives button"))
      == ["Ctrl + Shift + K then S", "Alt + Shift + K then S", "Super + K then S"]

    tab.click("Use Ctrl+Shift+K then S")
    tab.set_network(:lost_reply(1), only: "/_calls/proposing/propose")
    tab.click("Send for approval")
    wait(45s)
    expect tab.texts(css("h1")) == ["Save the search"]
      and tab.texts(css(".verdict strong")) == ["Clear"]
    expect at.ann.send(Server.queue.list()).size == 2
  })
}

test "a mistake in the keys is explained, and what was typed stays" with scenarios, test_tabs {
  play(() => {
    at = open_office()
    tab = at.ann.open_tab("/propose?context={at.editor}&keys=F9")
    expect tab.value("Context") == "Text editor" and tab.value("Keys") == "F9"
    tab.type("What it does", "Peel")
    tab.type("Team", "Fruit")
    tab.type("Keys", "Ctrl+Banana")
    tab.click("Send for approval")
    expect tab.texts(css(".field-error")) == ["There's no key called “banana”."]
    expect tab.value("What it does") == "Peel" and tab.value("Team") == "Fruit"
  })
}

test "a declined proposal is revised, and doesn't clash with itself" with scenarios, test_tabs {
  play(() => {
    at = open_office()
    link = at.propose("Ctrl+K", at.editor, "Link")
    tab = at.ann.open_tab("/proposals/{link}")
    tab.click("Revise")
    expect tab.value("Context") == "Text editor" and tab.texts(css(".verdict strong")) == ["Clear"]
    at.eve.send(Server.decisions.decline(at.seen(link), "Keep that as a prefix."))
    tab.type("Keys", "ctrl+k l")
    tab.click("Send for approval")
    expect tab.is_visible("Ctrl+K then L for “Link” in Text editor") and at.standing(link) == :clear
  })
}

test "a revision is refused if the proposal was approved meanwhile" with scenarios, test_tabs {
  play(() => {
    at = open_office()
    link = at.propose("Ctrl+K", at.editor, "Link")
    tab = at.ann.open_tab("/proposals/{link}/revise")
    tab.type("Keys", "Tab")
    at.approve(link)
    tab.click("Send for approval")
    expect tab.is_visible("This has been approved. To change it, withdraw it first.")
  })
}

test "keys can be pressed in place of written, and Esc or Tab ends that" with scenarios, test_tabs {
  play(() => {
    at = open_office()
    at.reserve("Insert+T", at.desktop, "Read the title")
    tab = at.ann.open_tab("/propose?context={at.editor}")
    tab.click("Press them")
    tab.key_down("Insert")
    tab.press("t")
    tab.key_up("Insert")
    tab.press("ctrl+s")
    expect tab.has_text(css("#keys-hint"), "Listening")
    tab.press(each("escape", "tab"))
    expect not tab.has_text(css("#keys-hint"), "Listening")
    expect tab.value("Keys") == "Insert+T then Ctrl+S"
    expect tab.texts(css(".verdict strong")) == ["Unreachable"]
  })
}

test "a tool's keys aren't left out for having the id of what's being revised" with scenarios {
  play(() => {
    at = open_office()
    at.reserve("F7", at.desktop, "List the links")
    id = copy at.ann.send(Server.tools.keys_of(at.lector))[0].id
    expect at.ann.send(Server.advice.try_keys(id, at.editor, "F7")) is :judged(found)
      and found.verdict.standing == :unreachable
  })
}

test "Shift+Insert can be pressed as a step, but Ctrl alone isn't heard" with scenarios, test_tabs {
  play(() => {
    tab = open_office().ann.open_tab("/propose")
    tab.click("Press them")
    tab.press("ctrl")
    tab.press("shift+Insert")
    tab.press("t")
    expect tab.value("Keys") == "Shift+Insert then T"
  })
}

// A test's tab has no Caps Lock key.
type Held = ctrl | alt | shift | meta | insert
type MainKey = t | f7 | insert

test "pressing keys gives the same sequence as writing them" (steps: [(List<Held>, MainKey); 3])
    with scenarios, test_tabs {
  set_time_limit(2m)
  play(() => {
    tab = open_office().ann.open_tab("/propose")
    tab.click("Press them")
    var written = List<Text>()
    for (held, main_key) in steps {
      var names = List<Text>()
      for name in held.map(it => it.name) + [main_key.name] {
        if not names.has(name) { names.push(name) }
      }

      // People let go in either order.
      for name in names { tab.key_down(name) }
      for name in if held.size % 2 == 0 { names.reversed() } else { names } { tab.key_up(name) }
      written.push(names.join("+"))
    }

    expect tab.value("Keys") == spell(key_parser.parse(written.join(" then ")))
  })
}
