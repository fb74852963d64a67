import server/scenarios
import ./main { play }
import ./office { open_office }

test "a tool can't take the same keys twice in a context, but another tool can" with scenarios {
  play(() => {
    at = open_office()
    at.reserve("Insert+T", at.desktop, "Read the title")
    expect at.reserve("ins + t", at.desktop, "Again") fails e
      and e.message == "Lector already takes Insert+T there."
    at.reserve("Insert+T", at.editor, "Read the file's name")
    lens = at.eve.send(Server.tools.add(ToolDetails { name: "Lens", kind: :magnifier }))
    at.eve.send(Server.tools.reserve(lens, at.desktop, "Insert+T", "Follow the title"))
    expect at.ann.send(Server.tools.list()).map(tool => tool.key_count) == [2, 1]
  })
}

test "a tool is removed with its keys, unless it has gained some since it was seen" with scenarios {
  play(() => {
    at = open_office()
    stale = copy at.eve.send(Server.tools.list())[0]
    at.reserve("Insert+T", at.desktop, "Read the title")
    expect at.eve.send(Server.tools.remove(Seen.of(stale))) fails e
      and e.code == "changed_elsewhere"
    at.eve.send(Server.tools.remove(Seen.of(at.eve.send(Server.tools.list())[0])))
    expect at.eve.send(Server.tools.keys_of(at.reader)).is_empty()
  })
}

test "a team member can't free a tool's keys" with scenarios {
  play(() => {
    at = open_office()
    at.reserve("Insert+T", at.desktop, "Read the title")
    taken = at.ann.send(Server.tools.keys_of(at.reader))
    expect at.ann.send(Server.tools.release(taken[0].id)) fails e
      and e.message == "Only an accessibility engineer can record assistive tools and their keys."
  })
}
