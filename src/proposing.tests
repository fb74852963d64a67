import server/scenarios { kill, start }
import ./contexts
import ./helpers/office { asking, open_office }
import ./main { play }

test "a proposal's standing follows the register, and its author's changes" with scenarios {
  play(() => {
    at = open_office()
    link = at.propose("Ctrl+K", at.editor, "Insert a link")
    expect at.standing(link) == :clear
    save = at.propose("Ctrl+K S", at.find_bar, "Save the search")
    expect at.standing(link) == :contested
    at.ann.send(Server.proposing.withdraw(at.seen(save)))
    expect at.standing(link) == :clear and at.standing(save) == :withdrawn
    at.reserve("Ctrl+K", at.desktop, "Next link")
    expect at.standing(link) == :unreachable

    was = at.ann.send(Server.proposals.one(save)).request
    _ = at.ann.send(Server.proposing.revise(save, Edit.of(was, Request { ..was, keys: "alt+s" })))
    expect at.standing(save) == :clear
    expect at.eve.send(Server.history.events(save)).items.map(event => event.deed) == [
      :proposed("Ctrl+K then S for “Save the search” in Find bar"),
      :withdrew,
      :revised("Alt+S for “Save the search” in Find bar"),
    ]
  })
}

test "only its author can revise or withdraw a proposal" with scenarios {
  play(() => {
    at = open_office()
    link = at.propose("Ctrl+K", at.editor, "Link")
    change = Edit.of(asking("Ctrl+K", at.editor, "Link"), asking("F1", at.editor, "Link"))
    refusal = "Only the person who made a proposal can change it."
    expect at.eve.send(Server.proposing.revise(link, change)) fails e and e.message == refusal
    expect at.eve.send(Server.proposing.withdraw(at.seen(link))) fails e and e.message == refusal
  })
}

test "a proposal is made once, even if it's sent again after a restart" with scenarios {
  play(() => {
    at = open_office()
    same_call = at.ann.with_header("idempotency-key", "first")
    id = same_call.send(Server.proposing.propose(asking("Ctrl+K", at.editor, "Link")))
    kill()
    start([])
    expect same_call.send(Server.proposing.propose(asking("Ctrl+K", at.editor, "Link"))) == id
    expect at.standing(id) == :clear
  })
}

test "the history shows a change of team or note" with scenarios {
  play(() => {
    at = open_office()
    was = Request { ..asking("Ctrl+K", at.editor, "Link"), note: "Lector's makers agreed." }
    id = at.ann.send(Server.proposing.propose(was))
    change = Edit.of(was, Request { ..was, team: "Design", note: "" })
    _ = at.ann.send(Server.proposing.revise(id, change))
    expect at.eve.send(Server.history.events(id)).items[1].deed == :revised("""
      Ctrl+K for “Link” in Text editor
      The team was Writing, and is now Design.
      The note was: Lector's makers agreed.
      """)
  })
}

// Gives each field a value that no other revision has, if `changes` picks it.
fn revised(was: Request, changes: [Bool; 5], number: Int, context_id: Str) -> Request {
  var now = copy was
  if changes[0] { now.purpose = "Purpose {number}" }
  if changes[1] { now.team = "Team {number}" }
  if changes[2] { now.context_id = Text(context_id) }
  if changes[3] { now.keys = "F{number + 2}" }
  if changes[4] {
    now.note = if was.note.is_empty() or changes[0] { "Note {number}" } else { "" }
  }

  now
}

test "whatever a revision replaces can still be read in the history" (revisions: [[Bool; 5]; 3])
    with scenarios {
  play(() => {
    at = open_office()
    var was = asking("F1", at.editor, "Help")
    id = at.ann.send(Server.proposing.propose(was))
    for number, changes in revisions {
      place = at.eve.send(Server.contexts.add(at.desktop, "Place {number}"))
      trail = at.eve.send(Server.proposals.one(id)).trail
      now = at.ann.send(
        Server.proposing.revise(id, Edit.of(was, revised(was, changes, number, place)))
      )
      entries = at.eve.send(Server.history.events(id)).items.map(event => match event.deed {
        :proposed(words) | :revised(words) => words
        else => ""
      })

      // A new field won't compile until it's listed here.
      Request { purpose, team, context_id, keys, note } = was
      readable = entries.join("\n")
      expect purpose == now.purpose or readable.contains(purpose)
      expect team == now.team or readable.contains(team)
      expect context_id == now.context_id or readable.contains(trail[trail.size - 1])
      expect keys == now.keys or readable.contains(keys)
      expect note == now.note or readable.contains(note)
      was = now
    }
  })
}
