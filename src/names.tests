import calls { Edit, Seen }
import test_tabs { css }
import server/scenarios
import ./contexts
import ./helpers/office { Office, asking, open_office }
import ./main { play }
import ./proposing { Request }
import ./tools { ToolDetails }

test "other spaces don't make another name" with scenarios {
  play(() => {
    at = open_office()
    for name in ["Text  editor", "Text\u{a0}editor"] {
      expect at.eve.send(Server.contexts.add(at.desktop, name)) fails e
        and e.message == "There's already a context called Text editor."
    }

    find_bar = at.eve.send(Server.contexts.list()).first_where(it => it.id == at.find_bar)
    at.eve.send(Server.contexts.remove(Seen.of(find_bar else panic("not listed"))))
    id = at.eve.send(Server.contexts.add(at.editor, "Find   bar"))
    expect at.eve.send(Server.contexts.list()).any(it => it.id == id and it.name == "Find bar")
  })
}

test "U+200B alone isn't a name or a purpose" with scenarios {
  play(() => {
    (at, unseen) = (open_office(), "\u{200b}")
    no_name = "Enter a name of up to 60 characters."
    expect at.eve.send(Server.contexts.add(at.desktop, unseen)) fails e and e.message == no_name
    expect at.eve.send(Server.tools.add(ToolDetails { name: unseen, kind: :other })) fails e
      and e.message == no_name
    request = Request { ..asking("F1", at.editor, "Help"), team: unseen }
    expect at.ann.send(Server.proposing.propose(request)) fails e and e.message == no_name
    expect at.propose("F1", at.editor, unseen) fails e
      and e.message == "Say what it does, in up to 100 characters."
  })
}

test "a form says which field is empty" with scenarios, test_tabs {
  play(() => {
    at = open_office()
    tab = at.eve.open_tab("/propose?context={at.editor}&keys=F1")
    tab.type("What it does", "Help")
    tab.type("Team", "Writing")
    field = each("What it does", "Team")
    tab.type(field, "\u{200b}")
    tab.click("Send for approval")
    expect tab.count(css(".field-error")) == 1 and tab.attribute(field, "aria-invalid") == "true"
  })
}

type Piece =
  | letter
  | space
  | no_break
  | narrow
  | figure
  | tab
  | u200b
  | u200c
  | u200d
  | u2060
  | ufeff

table written(piece: Piece) -> Str {
  :letter   => "x"
  :space    => " "
  :no_break => "\u{a0}"
  :narrow   => "\u{202f}"
  :figure   => "\u{2007}"
  :tab      => "\t"
  :u200b    => "\u{200b}"
  :u200c    => "\u{200c}"
  :u200d    => "\u{200d}"
  :u2060    => "\u{2060}"
  :ufeff    => "\u{feff}"
}

fn is_gap(piece: Piece) -> Bool { piece is :space | :no_break | :narrow | :figure | :tab }

fn context_name(at: Office, id: Str) -> Text? {
  at.ann.send(Server.contexts.list()).first_where(it => it.id == id)?.name
}

fn tool_name(at: Office, id: Str) -> Text? {
  at.ann.send(Server.tools.list()).first_where(it => it.id == id)?.details.name
}

fn tool(name: Str) -> ToolDetails { ToolDetails { name, kind: :screen_reader } }

test "each run of spaces in a context's or a tool's name is saved as one" (pieces: [Piece; 8])
    with scenarios {
  var typed = "", saved = ""
  for i, piece in pieces {
    typed += written(piece)
    if not is_gap(piece) {
      saved += written(piece)
    } else if i == 0 or not is_gap(pieces[i - 1]) {
      saved += " "
    }
  }

  play(() => {
    at = open_office()
    added = at.eve.send(Server.contexts.add(at.desktop, "A{typed}z"))
    _ = at.eve.send(Server.contexts.rename(at.editor, Edit.of("Text editor", "B{typed}z")))
    expect context_name(at, added) == "A{saved}z" and context_name(at, at.editor) == "B{saved}z"
    expect at.eve.send(Server.contexts.rename(added, Edit.of("A{saved}z", "b{typed}z"))) fails e
      and e.message == "There's already a context called B{saved}z."

    lens = at.eve.send(Server.tools.add(tool("A{typed}z")))
    _ = at.eve.send(Server.tools.update(at.lector, Edit.of(tool("Lector"), tool("B{typed}z"))))
    expect tool_name(at, lens) == "A{saved}z" and tool_name(at, at.lector) == "B{saved}z"
    expect at.eve.send(Server.tools.add(tool("b{typed}z"))) fails e
      and e.message == "There's already a tool called B{saved}z."
  })
}

test "a new name or purpose is refused just when there's nothing in it to see" (pieces: [Piece; 3])
    with scenarios {
  // The types refuse ordinary blanks before a call is made, so this has U+2060 at its start. A tab
  // would end the keys in a pasted line.
  typed = "\u{2060}" + pieces.map(piece => written(piece)).filter(it => it != "\t").join("")
  play(() => {
    at = open_office()
    was = asking("F1", at.editor, "Help")
    (first, second) = (at.propose("F1", at.editor, "Help"), at.propose("F1", at.editor, "Help"))
    (no_team, no_purpose) = (Request { ..was, team: typed }, Request { ..was, purpose: typed })
    replies = [
      at.eve.post_call(Server.contexts.add(at.desktop, typed)),
      at.eve.post_call(
        Server.contexts.rename(at.editor, Edit.of("Text editor", "\u{200c}{typed}"))
      ),
      at.eve.post_call(Server.tools.add(tool(typed))),
      at.eve.post_call(
        Server.tools.update(at.lector, Edit.of(tool("Lector"), tool("\u{200c}{typed}")))
      ),
      at.eve.post_call(Server.tools.reserve(at.lector, at.desktop, "F2", typed)),
      at.eve.post_call(Server.tools.reserve_list(at.lector, at.desktop, "F3: {typed}")),
      at.ann.post_call(Server.proposing.propose(no_team)),
      at.ann.post_call(Server.proposing.propose(no_purpose)),
      at.ann.post_call(Server.proposing.revise(first, Edit.of(was, no_team))),
      at.ann.post_call(Server.proposing.revise(second, Edit.of(was, no_purpose))),
    ]
    for reply in replies {
      expect if pieces.has(:letter) { reply.status() == 200 } else { reply.contains("characters.") }
    }
  })
}
