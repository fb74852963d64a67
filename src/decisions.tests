import calls { Edit }
import tasks
import server/scenarios { anonymous }
import ./helpers/accounts { engineer, invited, signed_in }
import ./helpers/delays { Delay, hold_back }
import ./helpers/office { asking, open_office }
import ./main { play }
import ./people
import ./proposing
import ./tools

test "only an accessibility engineer can decide, and not once they've lost the role"
    with scenarios {
  play(() => {
    (at, admin, (former, former_id)) =
      (open_office(), signed_in("admin"), invited("fay", :engineer))
    admin.send(Server.people.set_role(former_id, :member))
    link = at.propose("Ctrl+K", at.editor, "Link")
    refusal = "Only an accessibility engineer can decide on a proposal."
    for person in [copy at.ann, admin, former] {
      expect person.send(Server.decisions.approve(at.seen(link))) fails e and e.message == refusal
      expect person.send(Server.decisions.decline(at.seen(link), "No")) fails e
        and e.message == refusal
      expect person.send(Server.decisions.revoke(at.seen(link), "No")) fails e
        and e.message == refusal
    }

    expect anonymous().send(Server.decisions.approve(at.seen(link))) fails e
      and e.kind is :signed_out
    at.approve(link)
    expect at.standing(link) == :in_effect
  })
}

test "of three clashing proposals that are approved at the same moment, just one is" (
  delays: [Delay; 3],
) with scenarios {
  set_time_limit(2m)
  play(() => {
    at = open_office()
    engineers = [copy at.eve, engineer("fay"), engineer("gus")]
    ids = [
      at.propose("Ctrl+K", at.desktop, "Search"),
      at.propose("Ctrl+K S", at.editor, "Save all"),
      at.propose("Ctrl+K S", at.find_bar, "Save the search"),
    ]
    seen = ids.map(id => at.seen(id))
    simulate(only: [], () => {
      replies = tasks.map_index(3, i => {
        hold_back(delays[i])
        engineers[i].post_call(Server.decisions.approve(seen[i]))
      })

      expect replies.count(reply => reply.status() == 200) == 1
      expect replies.count(reply => reply.contains("can't be approved. Writing already has")) == 2
      expect ids.count(id => at.standing(id) == :in_effect) == 1
    })
  })
}

test "an approval lasts through a crash, and still stops its rival" with scenarios {
  set_time_limit(2m)
  play(() => {
    at = open_office()
    (link, save) =
      (at.propose("Ctrl+K", at.editor, "Link"), at.propose("Ctrl+K S", at.editor, "Save"))
    (same_call, seen) = (at.eve.with_header("idempotency-key", "first"), at.seen(link))
    _ = simulate(() => same_call.post_call(Server.decisions.approve(seen)))
    same_call.send(Server.decisions.approve(seen))
    expect at.eve.send(Server.history.events(link)).items.size == 2
    expect at.approve(save) fails e and e.message.starts_with("“Save” can't be approved.")
  })
}

test "a tool's keys stop an approval, even in one inner context, until they're freed"
    with scenarios {
  play(() => {
    at = open_office()
    at.reserve("F7", at.find_bar, "List the matches")
    spell = at.propose("F7", at.desktop, "Check spelling")
    expect at.approve(spell) fails e
      and e.message.contains("Lector takes F7 for “List the matches” in Find bar.")
    at.eve.send(Server.tools.release(at.eve.send(Server.tools.keys_of(at.lector))[0].id))
    at.approve(spell)

    at.reserve("F7", at.desktop, "List the links")
    expect at.standing(spell) == :intercepted
  })
}

test "an engineer can't approve a revision that they haven't seen" with scenarios {
  play(() => {
    at = open_office()
    link = at.propose("Ctrl+K", at.editor, "Link")
    (stale, first, second) =
      (at.seen(link), asking("Ctrl+K", at.editor, "Link"), asking("Tab", at.desktop, "Link"))
    _ = at.ann.send(Server.proposing.revise(link, Edit.of(first, second)))
    expect at.eve.send(Server.decisions.approve(stale)) fails e and e.code == "changed_elsewhere"

    at.approve(link)
    expect at.ann.send(Server.proposing.revise(link, Edit.of(second, first))) fails e
      and e.message == "This has been approved. To change it, withdraw it first."
  })
}

test "revoking or withdrawing an approved shortcut frees its keys" with scenarios {
  play(() => {
    at = open_office()
    (link, save) =
      (at.settle("Ctrl+K", at.editor, "Link"), at.propose("Ctrl+K S", at.editor, "Save"))
    if each(true, false) {
      at.eve.send(Server.decisions.revoke(at.seen(link), "Needed as a prefix."))
      expect at.approve(link) fails e and e.message == "This has already been declined."
    } else {
      at.ann.send(Server.proposing.withdraw(at.seen(link)))
      expect at.approve(link) fails e and e.message == "This has been withdrawn."
    }

    at.approve(save)
  })
}
