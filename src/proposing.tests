import server/scenarios { kill, start }
import ./main { play }
import ./office { asking, open_office }

test "a proposal's standing follows the register, and its author's changes" with scenarios {
  play(() => {
    at = open_office()
    link = at.propose("Ctrl+K", at.editor, "Insert a link")
    expect at.standing(link) == :clear
    save = at.propose("Ctrl+K S", at.find_bar, "Save the search")
    expect at.standing(link) == :contested
    at.ann.send(Server.proposing.withdraw(at.seen(save)))
    expect at.standing(link) == :clear and at.standing(save) == :withdrawn
    at.reserve("Ctrl+K", at.desktop, "Next link")
    expect at.standing(link) == :unreachable

    was = at.ann.send(Server.proposals.one(save)).request
    _ = at.ann.send(Server.proposing.revise(save, Edit.of(was, Request { ..was, keys: "alt+s" })))
    expect at.standing(save) == :clear
    expect at.eve.send(Server.history.events(save)).items.map(event => event.deed) == [
      :proposed("Ctrl+K then S for “Save the search” in Find bar"),
      :withdrew,
      :revised("Alt+S for “Save the search” in Find bar"),
    ]
  })
}

test "only its author can revise or withdraw a proposal" with scenarios {
  play(() => {
    at = open_office()
    link = at.propose("Ctrl+K", at.editor, "Link")
    change = Edit.of(asking("Ctrl+K", at.editor, "Link"), asking("F1", at.editor, "Link"))
    refusal = "Only the person who made a proposal can change it."
    expect at.eve.send(Server.proposing.revise(link, change)) fails e and e.message == refusal
    expect at.eve.send(Server.proposing.withdraw(at.seen(link))) fails e and e.message == refusal
  })
}

test "a proposal is made once, even if it's sent again after a restart" with scenarios {
  play(() => {
    at = open_office()
    same_call = at.ann.with_header("idempotency-key", "first")
    id = same_call.send(Server.proposing.propose(asking("Ctrl+K", at.editor, "Link")))
    kill()
    start([])
    expect same_call.send(Server.proposing.propose(asking("Ctrl+K", at.editor, "Link"))) == id
    expect at.standing(id) == :clear
  })
}

test "the history shows a change of team or note" with scenarios {
  play(() => {
    at = open_office()
    was = Request { ..asking("Ctrl+K", at.editor, "Link"), note: "Lector's makers agreed." }
    id = at.ann.send(Server.proposing.propose(was))
    change = Edit.of(was, Request { ..was, team: "Design", note: "" })
    _ = at.ann.send(Server.proposing.revise(id, change))
    expect at.eve.send(Server.history.events(id)).items[1].deed == :revised("""
      Ctrl+K for “Link” in Editor
      The team was Writing, and is now Design.
      The note was: Lector's makers agreed.
      """)
  })
}
