// A tool hears every key first, so it can take a sequence at any of its steps.
import test_tabs { css, open_tab }
import server/scenarios
import /share/keys { spell }
import ./advice { Judged }
import ./helpers/controls { column }
import ./helpers/office { Office, open_with_lectors_keys }
import ./main { play }
import ./tools

test "a sequence can't be approved if a screen reader takes its second step" with scenarios {
  play(() => {
    at = open_with_lectors_keys()
    id = at.propose("Ctrl+K then Insert+T", at.editor, "Retitle")
    expect at.standing(id) == :unreachable
    expect at.approve(id) fails e and e.message.contains("Lector takes Insert+T")
  })
}

fn judged(at: Office, keys: Str, context_id: Str) -> Judged {
  :judged(found) = at.ann.send(Server.advice.try_keys("", context_id, keys)) else panic("mistyped")
  found
}

test "each screen shows which step is caught, and by what" with scenarios, test_tabs {
  play(() => {
    at = open_with_lectors_keys()
    tab = at.eve.open_tab("/propose?context={at.editor}")
    tab.type("Keys", "Ctrl+K then Insert+T")
    expect tab.texts(css(".verdict strong")) == ["Unreachable"]
    expect tab.texts(css(".alternatives button"))[0] == "Ctrl + K then Ctrl + T"

    tab.visit("/proposals/{at.propose("Ctrl+K then Insert+T", at.editor, "Retitle")}")
    expect tab.texts(css(".verdict strong")) == ["Unreachable"]
    expect tab.texts(css(".actions > *")) == ["Decline"]
    expect tab.texts(css(".conflict figcaption")) == [
      "Lector takes Insert+T for “Read the title” in Whole desktop. That gets the keys first, so this can never be reached. It's caught at step 2.",
    ]
    expect tab.texts(css(".conflict dd")) == ["Ctrl + K then Insert + T", "Insert + T"]
    expect tab.texts(css(".conflict .marked")) == ["Insert + T", "Insert + T"]

    tab.visit("/proposals")
    expect tab.texts(css("tbody tr > *"))[4..6]
      == ["Unreachable", "Lector Insert+T in Whole desktop"]
    tab.visit("/tools")
    expect column(tab, 1)[2] == "Insert + T"
    expect column(tab, 4) == ["", "", "Retitle"]
  })
}

test "the key caps mark just the steps that a tool's sequence shares" with scenarios, test_tabs {
  play(() => {
    at = open_with_lectors_keys()
    tab = at.ann.open_tab("/propose?context={at.editor}")
    marked = css(".conflict .marked")
    tab.type("Keys", "G then Insert+Space then T then X")
    expect tab.texts(marked) == ["Insert + Space", "T", "Insert + Space", "T"]
    expect tab.has_text(css("figcaption"), "That fires before this sequence is finished")
    tab.type("Keys", "G then Insert+Space")
    expect tab.texts(marked) == ["Insert + Space", "Insert + Space"]
    expect tab.has_text(css("figcaption"), "These keys are taken as the start of that sequence")
  })
}

test "what a caught step does goes by the contexts, and it's one clash" with scenarios {
  play(() => {
    at = open_with_lectors_keys()
    expect judged(at, "Ctrl+K then H", at.web).verdict.standing == :unreachable
    expect judged(at, "Ctrl+K then H", at.desktop).verdict.standing == :blocked
    expect judged(at, "Ctrl+K then H", at.editor).verdict.standing == :clear
    twice = judged(at, "G then H then H", at.web).verdict
    expect twice.conflict_count == 1 and twice.conflicts.size == 1
    expect twice.conflicts[0].explanation.ends_with("It's caught at step 2.")
  })
}

test "the rest of a sequence has to equal, begin or be begun by a tool's keys" with scenarios {
  play(() => {
    at = open_with_lectors_keys()
    for keys in ["G then Insert+Space", "G then Insert+Space then T then X", "A B C D Insert+T"] {
      expect judged(at, keys, at.editor).verdict.standing == :unreachable
    }

    for keys in ["G then T", "G then Insert", "G then Insert+Space then J"] {
      expect judged(at, keys, at.editor).verdict.standing == :clear
    }
  })
}

test "proposals only clash at the start, and stay approved when a tool takes a step"
    with scenarios, test_tabs {
  play(() => {
    at = open_with_lectors_keys()
    ids = [
      at.propose("Ctrl+K then Ctrl+S", at.editor, "Save all"),
      at.propose("Ctrl+S", at.editor, "Save"),
    ]
    expect ids.all(id => at.standing(id) == :clear)
    for id in ids { at.approve(id) }

    at.reserve("Ctrl+S", at.desktop, "Speak")
    expect ids.all(id => at.standing(id) == :intercepted)
    tab = open_tab("/?context={at.editor}")
    expect column(tab, 2).filter(it => it.starts_with("Save"))
      == ["Save all Intercepted by Lector", "Save Intercepted by Lector"]

    speak = at.eve.send(Server.tools.keys_of(at.lector)).first_where(it => it.purpose == "Speak")
    at.eve.send(Server.tools.release(speak?.id else panic("not listed")))
    expect ids.all(id => at.standing(id) == :in_effect)
    tab.reload()
    expect column(tab, 2).filter(it => it.starts_with("Save")) == ["Save all", "Save"]
  })
}

test "suggestions vary the earliest disputed step, even if that clash isn't explained"
    with scenarios {
  play(() => {
    at = open_with_lectors_keys()
    expect judged(at, "G then H then X", at.web).alternatives.map(it => spell(it))
      == ["G then Ctrl+H then X", "G then Ctrl+Shift+H then X", "G then Alt+H then X"]
    expect judged(at, "G then H then H", at.web).alternatives.is_empty()

    // Another second step would settle all of these 21 clashes, but one of them is at the first.
    for letter in "ABCDEFGIJKLMNOPQRST".chars { at.reserve("H then {letter}", at.web, "Jump") }
    _ = at.propose("G then H", at.web, "Go home")
    found = judged(at, "G then H", at.web)
    expect found.verdict.conflict_count == 21 and found.verdict.conflicts.all(it => it.step == 1)
    expect found.alternatives.is_empty()
  })
}
