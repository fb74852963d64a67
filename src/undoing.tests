// Scenes on undoing a withdrawal.
import calls { Edit, Seen }
import tasks
import test_tabs { css }
import server/scenarios { anonymous, kill, start, wait }
import ./account { signed_in }
import ./decisions
import ./groups { later_deeds, named, standings, ticked }
import ./history
import ./in_effect
import ./lists { findings }
import ./main { play }
import ./office { Delay, Office, asking, clear_lines, hold_back, open_office }
import ./people { member }
import ./proposals { Version }
import ./proposing { Request }
import ./ticking { faults, reach }

const all_three: [Str; 3] = ["Save", "Link", "Back"]

fn save_request(at: Office) -> Request {
  Request { ..asking("Ctrl+S", at.editor, "Save"), note: "As everywhere" }
}

// Ann has proposed Save, Link and Back, and has then withdrawn those that are named.
fn with_withdrawn(purposes: [Str]) -> Office {
  at = open_office()
  _ = at.ann.send(Server.proposing.propose(save_request(at)))
  _ = at.propose("Ctrl+K", at.editor, "Link")
  _ = at.propose("Alt+Left", at.editor, "Back")
  if not purposes.is_empty() { at.ann.send(Server.groups.withdraw(ticked(at, purposes))) }
  at
}

fn version_of(at: Office, purpose: Str) -> Version { ticked(at, [purpose])[0] }

fn undo(at: Office, purpose: Str) {
  at.ann.send(Server.proposing.undo_withdrawal(Seen.of(version_of(at, purpose))))
}

// Ann revises Save to Ctrl+D, and withdraws it again.
fn revise_and_withdraw(at: Office) {
  (id, was) = (version_of(at, "Save").id, save_request(at))
  _ = at.ann.send(Server.proposing.revise(id, Edit.of(was, Request { ..was, keys: "Ctrl+D" })))
  at.ann.send(Server.proposing.withdraw(at.seen(id)))
}

// ## One at a time

test "an undo keeps the terms and the discussion, even days later and after a restart"
    with scenarios {
  play(() => {
    at = with_withdrawn(["Save"])
    id = version_of(at, "Save").id
    at.eve.send(Server.history.comment(id, "A pity."))
    kill()
    start([])
    wait(72h)
    undo(at, "Save")
    expect at.ann.send(Server.proposals.one(id)).request == save_request(at)
    expect later_deeds(at, "Save")
      == [("ann", :withdrew), ("eve", :commented("A pity.")), ("ann", :undid_withdrawal)]
    expect at.standing(id) == :clear
  })
}

test "a waiting proposal that has since asked for the keys doesn't stop an undo" with scenarios {
  play(() => {
    at = with_withdrawn(["Link"])
    _ = member("bo").send(Server.proposing.propose(asking("Ctrl+K then Ctrl+C", at.editor, "Copy")))
    undo(at, "Link")
    expect standings(at, ["Link", "Copy"]) == [:contested, :contested]
  })
}

test "an undo doesn't bring back an approval, even for an engineer" with scenarios {
  play(() => {
    at = open_office()
    author = if each(true, false) { at.eve } else { at.ann }
    id = author.send(Server.proposing.propose(save_request(at)))
    at.approve(id)
    author.send(Server.proposing.withdraw(at.seen(id)))
    author.send(Server.proposing.undo_withdrawal(at.seen(id)))
    expect at.standing(id) == :clear
    expect anonymous().send(Server.in_effect.keys(at.editor)).is_empty()
    at.approve(id)
    expect at.standing(id) == :in_effect
  })
}

test "an approved shortcut or a tool that has taken the freed keys keeps them" with scenarios {
  play(() => {
    at = with_withdrawn([])
    at.eve.send(Server.groups.approve(ticked(at, ["Save", "Link"])))
    at.ann.send(Server.groups.withdraw(ticked(at, ["Save", "Link"])))
    _ = at.settle("Ctrl+S", at.desktop, "Search")
    at.reserve("Ctrl+K", at.find_bar, "Next link")
    for purpose in ["Save", "Link"] {
      undo(at, purpose)
      expect at.approve(version_of(at, purpose).id) fails e and e.kind is :invalid
    }

    expect standings(at, ["Save", "Link", "Search"]) == [:unreachable, :blocked, :in_effect]
  })
}

test "only its author can undo a withdrawal, alone or in a group" with scenarios {
  play(() => {
    at = with_withdrawn(["Save"])
    alone = Server.proposing.undo_withdrawal(Seen.of(version_of(at, "Save")))
    together = Server.groups.undo_withdrawal(ticked(at, ["Save"]))
    refusal = "Only the person who made a proposal can change it."
    for person in [member("bo"), copy at.eve, signed_in("admin")] {
      expect person.send(alone) fails e and e.message == refusal
      expect person.send(together) fails e and e.message.ends_with(refusal)
    }

    expect anonymous().send(alone) fails e and e.kind is :signed_out
    expect anonymous().send(together) fails e and e.kind is :signed_out
    expect later_deeds(at, "Save") == [("ann", :withdrew)]
  })
}

test "an undo is refused unless the proposal is withdrawn, and is as it was shown" with scenarios {
  play(() => {
    at = with_withdrawn(["Save"])
    shown = Seen.of(version_of(at, "Save"))
    revise_and_withdraw(at)
    expect at.ann.send(Server.proposing.undo_withdrawal(shown)) fails e
      and e.code == "changed_elsewhere"

    at.eve.send(Server.decisions.decline(Seen.of(version_of(at, "Link")), "No."))
    expect undo(at, "Link") fails e
      and e.message == "This was declined, and not withdrawn. To ask again, revise it."
    expect undo(at, "Back") fails e and e.message == "This isn't withdrawn."
    at.approve(version_of(at, "Back").id)
    expect undo(at, "Back") fails e and e.message == "This isn't withdrawn."
    expect standings(at, all_three) == [:withdrawn, :declined, :in_effect]
  })
}

test "of two undos at the same moment, just one succeeds" (delays: [Delay; 2]) with scenarios {
  set_time_limit(2m)
  play(() => {
    at = with_withdrawn(["Save"])
    call = Server.proposing.undo_withdrawal(Seen.of(version_of(at, "Save")))
    simulate(only: [], () => {
      statuses = tasks.map_index(2, i => {
        hold_back(delays[i])
        at.ann.post_call(call).status()
      })

      expect statuses.sorted() == [200, 403]
      expect later_deeds(at, "Save") == [("ann", :withdrew), ("ann", :undid_withdrawal)]
    })
  })
}

// ## In a group

fn undo_group(at: Office, purposes: [Str]) {
  at.ann.send(Server.groups.undo_withdrawal(ticked(at, purposes)))
}

test "a group is refused whole, and the refusal names each that isn't withdrawn" with scenarios {
  play(() => {
    at = with_withdrawn(["Save"])
    at.eve.send(Server.decisions.decline(Seen.of(version_of(at, "Link")), "No."))
    before = at.listed()
    expect undo_group(at, all_three) fails e and e.message == """
      Nothing was done, because of 2 proposals.
      “Link” (Ctrl+K in Text editor): This was declined, and not withdrawn. To ask again, revise it.
      “Back” (Alt+Left in Text editor): This isn't withdrawn.
      """
    expect at.listed() == before and standings(at, ["Save"]) == [:withdrawn]
  })
}

test "someone else's proposal stops a group, even beside the caller's own" with scenarios {
  play(() => {
    at = with_withdrawn(["Save"])
    id = at.eve.send(Server.proposing.propose(asking("F1", at.editor, "Help")))
    at.eve.send(Server.proposing.withdraw(at.seen(id)))
    expect at.eve.send(Server.groups.undo_withdrawal(ticked(at, ["Help", "Save"]))) fails e
      and named(e.message) == ["Save"]
    expect standings(at, ["Help", "Save"]) == [:withdrawn, :withdrawn]
  })
}

test "two that were each approved for the same keys come back contested" with scenarios {
  play(() => {
    at = open_office()
    for purpose in ["Save", "Search"] {
      at.ann.send(Server.proposing.withdraw(at.seen(at.settle("Ctrl+S", at.editor, purpose))))
    }

    undo_group(at, ["Save", "Search"])
    expect standings(at, ["Save", "Search"]) == [:contested, :contested]
  })
}

test "each undo counts toward the day's limit, and they all have to fit" with scenarios {
  set_time_limit(2m)
  play(() => {
    at = with_withdrawn(all_three)
    _ = at.send_list(clear_lines(492))
    expect undo_group(at, all_three) fails e and e.message.contains("you have 2 left today")
    expect standings(at, all_three) == [:withdrawn, :withdrawn, :withdrawn]
    undo_group(at, ["Save", "Link"])
    expect undo_group(at, ["Back"]) fails e and e.message.contains("you have 0 left today")
    expect undo(at, "Back") fails e and e.message.starts_with("You've made 500")
    expect standings(at, all_three) == [:clear, :clear, :withdrawn]
  })
}

test "a crash leaves all of a group undone or none of it" with scenarios {
  set_time_limit(2m)
  play(() => {
    at = with_withdrawn(["Save", "Back"])
    same_call = at.ann.with_header("idempotency-key", "first")
    undoing = Server.groups.undo_withdrawal(ticked(at, ["Save", "Back"]))
    _ = simulate(() => same_call.post_call(undoing))
    expect standings(at, ["Save"]) == standings(at, ["Back"])
    same_call.send(undoing)
    for purpose in ["Save", "Back"] {
      expect later_deeds(at, purpose) == [("ann", :withdrew), ("ann", :undid_withdrawal)]
    }
  })
}

// ## On a proposal's page

test "an author undoes a withdrawal with one press, and an engineer can then approve it"
    with scenarios, test_tabs {
  play(() => {
    at = with_withdrawn([])
    id = version_of(at, "Save").id
    tab = at.ann.open_tab("/proposals/{id}")
    tab.click("Withdraw")
    tab.click("Withdraw it")
    expect tab.texts(css(".actions > *")) == ["Revise", "Undo withdrawal"]

    tab.click("Undo withdrawal")
    expect tab.address() == "/proposals/{id}" and tab.is_visible("As everywhere")
    expect tab.texts(css(".verdict strong")) == ["Clear"]
    expect tab.texts(css(".deed"))
      == ["ann proposed it", "ann withdrew it", "ann undid the withdrawal"]
    expect tab.texts(css(".actions > *")) == ["Revise", "Withdraw"]
    expect tab.is_focused(css(".actions"))
    expect at.listed().size == 3
    at.approve(id)
    expect at.standing(id) == :in_effect
  })
}

test "the page says that an approval isn't back, and who has the keys now"
    with scenarios, test_tabs {
  play(() => {
    at = open_office()
    id = at.settle("Ctrl+S", at.editor, "Save")
    at.ann.send(Server.proposing.withdraw(at.seen(id)))
    _ = at.settle("Ctrl+S", at.desktop, "Search")
    tab = at.ann.open_tab("/proposals/{id}")
    tab.click("Undo withdrawal")
    expect tab.is_visible("It's back in the queue. Any earlier approval has to be given again.")
    expect tab.texts(css(".verdict strong")) == ["Unreachable"]
    expect tab.texts(css(".conflict dt")) == ["This proposal", "Search"]
  })
}

test "only the author of a withdrawn proposal sees the button" with scenarios, test_tabs {
  play(() => {
    at = with_withdrawn(["Save"])
    for person in [member("bo"), copy at.eve, signed_in("admin")] {
      tab = person.open_tab("/proposals/{version_of(at, "Save").id}")
      expect tab.texts(css(".verdict strong")) == ["Withdrawn"]
      expect tab.count(css(".actions > *")) == 0
    }

    link = version_of(at, "Link")
    at.eve.send(Server.decisions.decline(Seen.of(link), "No."))
    expect at.ann.open_tab("/proposals/{link.id}").texts(css(".actions > *")) == ["Revise"]
  })
}

test "a press is stopped if the proposal has changed since its page was shown"
    with scenarios, test_tabs {
  play(() => {
    at = with_withdrawn(["Save"])
    tab = at.ann.open_tab("/proposals/{version_of(at, "Save").id}")
    revise_and_withdraw(at)
    wait(2s)
    tab.click("Undo withdrawal")
    expect tab.has_text(css("body"), "changed") and standings(at, ["Save"]) == [:withdrawn]

    wait(2s)
    tab.click("Undo withdrawal")
    expect tab.texts(css(".verdict strong")) == ["Clear"]
    expect tab.texts(css(".showcase .keys")) == ["Ctrl + D"]
  })
}

// ## In the list of proposals

test "after a restart, the withdrawn ones are found and put back by keyboard alone"
    with scenarios, test_tabs {
  play(() => {
    at = with_withdrawn(all_three)
    _ = at.propose("F1", at.editor, "Help")
    kill()
    start([])
    tab = at.ann.open_tab("/proposals")
    reach(tab, "Filter by Standing", "enter")
    reach(tab, "Withdrawn", "space")
    tab.press("escape")
    reach(tab, "Select all", "enter")
    reach(tab, "Undo withdrawal", "enter")
    expect tab.is_visible("Undo the withdrawal of 3 proposals?")
    expect tab.has_text(css("dialog"), "Any earlier approval has to be given again.")
    reach(tab, "Put back 3 proposals", "enter")
    expect tab.is_visible("Undid the withdrawal of 3 proposals.") and tab.is_focused(css("#group"))
    expect standings(at, all_three) == [:clear, :clear, :clear]
    expect findings(at, "Ctrl+S: Save") == ["1 repeats Save"]
  })
}

test "one that has changed since it was ticked is refused, until it's ticked again"
    with scenarios, test_tabs {
  play(() => {
    at = with_withdrawn(["Save"])
    tab = at.ann.open_tab("/proposals")
    tab.click("Tick Save")
    revise_and_withdraw(at)
    wait(2s)
    tab.click("Undo withdrawal")
    tab.click("Put back 1 proposal")
    expect faults(tab) is [fault]
      and fault.starts_with("“Save” (Ctrl+D in Text editor): It has changed since it was ticked.")

    for _ in 0..2 { tab.click("Tick Save") }
    tab.click("Undo withdrawal")
    tab.click("Cancel")
    expect standings(at, ["Save"]) == [:withdrawn]
    tab.click("Undo withdrawal")
    tab.click("Put back 1 proposal")
    expect standings(at, ["Save"]) == [:clear]
    expect at.ann.send(Server.proposals.one(version_of(at, "Save").id)).request.keys == "Ctrl+D"
  })
}
