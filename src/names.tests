import calls { Seen }
import server/scenarios
import ./contexts
import ./main { play }
import ./office { asking, open_reading_room }
import ./proposing { Request }
import ./tools { ToolDetails }

test "other spaces don't make another name" with scenarios {
  play(() => {
    (at, _) = open_reading_room()
    for name in ["Text  editor", "Text\u{a0}editor"] {
      expect at.eve.send(Server.contexts.add(at.desktop, name)) fails e
        and e.message == "There's already a context called Text editor."
    }

    find_bar = at.eve.send(Server.contexts.list()).first_where(it => it.id == at.find_bar)
    at.eve.send(Server.contexts.remove(Seen.of(find_bar else panic("not listed"))))
    id = at.eve.send(Server.contexts.add(at.editor, "Find   bar"))
    expect at.eve.send(Server.contexts.list()).any(it => it.id == id and it.name == "Find bar")
  })
}

test "U+200B alone isn't a name or a purpose" with scenarios {
  play(() => {
    ((at, _), unseen) = (open_reading_room(), "\u{200b}")
    no_name = "Enter a name of up to 60 characters."
    expect at.eve.send(Server.contexts.add(at.desktop, unseen)) fails e and e.message == no_name
    expect at.eve.send(Server.tools.add(ToolDetails { name: unseen, kind: :other })) fails e
      and e.message == no_name
    request = Request { ..asking("F1", at.editor, "Help"), team: unseen }
    expect at.ann.send(Server.proposing.propose(request)) fails e and e.message == no_name
    expect at.propose("F1", at.editor, unseen) fails e
      and e.message == "Say what it does, in up to 100 characters."
  })
}
