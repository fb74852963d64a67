// Scenes on undoing a withdrawal.
import calls { Edit, Seen }
import tasks
import test_tabs { css }
import server/scenarios { anonymous, kill, start, wait }
import ./decisions
import ./groups
import ./helpers/accounts { member, signed_in }
import ./helpers/controls { group_faults, tab_to }
import ./helpers/delays { Delay, hold_back }
import ./helpers/office { Office, asking, at_fault, open_office }
import ./helpers/sample_lists { clear_lines, findings }
import ./history
import ./in_effect
import ./main { play }
import ./proposals { Version }
import ./proposing { Request }

const all_three: [Str; 3] = ["Save", "Link", "Back"]

fn save_request(at: Office) -> Request {
  Request { ..asking("Ctrl+S", at.editor, "Save"), note: "As everywhere" }
}

// Ann has proposed Save, Link and Back, and has then withdrawn those that are named.
fn open_with_withdrawn(purposes: [Str]) -> Office {
  at = open_office()
  _ = at.ann.send(Server.proposing.propose(save_request(at)))
  _ = at.propose("Ctrl+K", at.editor, "Link")
  _ = at.propose("Alt+Left", at.editor, "Back")
  if not purposes.is_empty() {
    at.ann.send(Server.groups.withdraw(at.versions_of(purposes)))
  }

  at
}

fn undo(at: Office, purpose: Str) {
  at.ann.send(Server.proposing.undo_withdrawal(Seen.of(at.version_of(purpose))))
}

// Ann revises Save to Ctrl+D, and withdraws it again.
fn revise_and_withdraw(at: Office) {
  (id, was) = (at.version_of("Save").id, save_request(at))
  _ = at.ann.send(Server.proposing.revise(id, Edit.of(was, Request { ..was, keys: "Ctrl+D" })))
  at.ann.send(Server.proposing.withdraw(at.seen(id)))
}

// ## One at a time

test "an undo keeps the terms and the discussion, even days later and after a restart"
    with scenarios {
  play(() => {
    at = open_with_withdrawn(["Save"])
    id = at.version_of("Save").id
    at.eve.send(Server.history.comment(id, "A pity."))
    kill()
    start([])
    wait(72h)
    undo(at, "Save")
    expect at.ann.send(Server.proposals.one(id)).request == save_request(at)
    expect at.later_deeds("Save")
      == [("ann", :withdrew), ("eve", :commented("A pity.")), ("ann", :undid_withdrawal)]
    expect at.standing(id) == :clear
  })
}

test "a waiting proposal that has since asked for the keys doesn't stop an undo" with scenarios {
  play(() => {
    at = open_with_withdrawn(["Link"])
    _ = member("bo").send(Server.proposing.propose(asking("Ctrl+K then Ctrl+C", at.editor, "Copy")))
    undo(at, "Link")
    expect at.standings(["Link", "Copy"]) == [:contested, :contested]
  })
}

test "an undo doesn't bring back an approval, even for an engineer" with scenarios {
  play(() => {
    at = open_office()
    author = if each(true, false) { at.eve } else { at.ann }
    id = author.send(Server.proposing.propose(save_request(at)))
    at.approve(id)
    author.send(Server.proposing.withdraw(at.seen(id)))
    author.send(Server.proposing.undo_withdrawal(at.seen(id)))
    expect at.standing(id) == :clear
    expect anonymous().send(Server.in_effect.keys(at.editor)).is_empty()
    at.approve(id)
    expect at.standing(id) == :in_effect
  })
}

test "an approved shortcut or a tool that has taken the freed keys keeps them" with scenarios {
  play(() => {
    at = open_with_withdrawn([])
    at.eve.send(Server.groups.approve(at.versions_of(["Save", "Link"])))
    at.ann.send(Server.groups.withdraw(at.versions_of(["Save", "Link"])))
    _ = at.settle("Ctrl+S", at.desktop, "Search")
    at.reserve("Ctrl+K", at.find_bar, "Next link")
    for purpose in ["Save", "Link"] {
      undo(at, purpose)
      expect at.approve(at.version_of(purpose).id) fails e and e.kind is :invalid
    }

    expect at.standings(["Save", "Link", "Search"]) == [:unreachable, :blocked, :in_effect]
  })
}

test "only its author can undo a withdrawal, alone or in a group" with scenarios {
  play(() => {
    at = open_with_withdrawn(["Save"])
    alone = Server.proposing.undo_withdrawal(Seen.of(at.version_of("Save")))
    together = Server.groups.undo_withdrawal(at.versions_of(["Save"]))
    refusal = "Only the person who made a proposal can change it."
    for person in [member("bo"), copy at.eve, signed_in("admin")] {
      expect person.send(alone) fails e and e.message == refusal
      expect person.send(together) fails e and e.message.ends_with(refusal)
    }

    expect anonymous().send(alone) fails e and e.kind is :signed_out
    expect anonymous().send(together) fails e and e.kind is :signed_out
    expect at.later_deeds("Save") == [("ann", :withdrew)]
  })
}

test "an undo is refused unless the proposal is withdrawn, and is as it was shown" with scenarios {
  play(() => {
    at = open_with_withdrawn(["Save"])
    shown = Seen.of(at.version_of("Save"))
    revise_and_withdraw(at)
    expect at.ann.send(Server.proposing.undo_withdrawal(shown)) fails e
      and e.code == "changed_elsewhere"

    at.eve.send(Server.decisions.decline(Seen.of(at.version_of("Link")), "No."))
    expect undo(at, "Link") fails e
      and e.message == "This was declined, and not withdrawn. To ask again, revise it."
    expect undo(at, "Back") fails e and e.message == "This isn't withdrawn."
    at.approve(at.version_of("Back").id)
    expect undo(at, "Back") fails e and e.message == "This isn't withdrawn."
    expect at.standings(all_three) == [:withdrawn, :declined, :in_effect]
  })
}

test "of two undos at the same moment, just one succeeds" (delays: [Delay; 2]) with scenarios {
  set_time_limit(2m)
  play(() => {
    at = open_with_withdrawn(["Save"])
    call = Server.proposing.undo_withdrawal(Seen.of(at.version_of("Save")))
    simulate(only: [], () => {
      statuses = tasks.map_index(2, i => {
        hold_back(delays[i])
        at.ann.post_call(call).status()
      })

      expect statuses.sorted() == [200, 403]
      expect at.later_deeds("Save") == [("ann", :withdrew), ("ann", :undid_withdrawal)]
    })
  })
}

// ## In a group

fn undo_group(at: Office, purposes: [Str]) {
  at.ann.send(Server.groups.undo_withdrawal(at.versions_of(purposes)))
}

test "a group is refused whole, and the refusal names each that isn't withdrawn" with scenarios {
  play(() => {
    at = open_with_withdrawn(["Save"])
    at.eve.send(Server.decisions.decline(Seen.of(at.version_of("Link")), "No."))
    before = at.listed()
    expect undo_group(at, all_three) fails e and e.message == """
      Nothing was done, because of 2 proposals.
      “Link” (Ctrl+K in Text editor): This was declined, and not withdrawn. To ask again, revise it.
      “Back” (Alt+Left in Text editor): This isn't withdrawn.
      """
    expect at.listed() == before and at.standings(["Save"]) == [:withdrawn]
  })
}

test "someone else's proposal stops a group, even beside the caller's own" with scenarios {
  play(() => {
    at = open_with_withdrawn(["Save"])
    id = at.eve.send(Server.proposing.propose(asking("F1", at.editor, "Help")))
    at.eve.send(Server.proposing.withdraw(at.seen(id)))
    expect at.eve.send(Server.groups.undo_withdrawal(at.versions_of(["Help", "Save"]))) fails e
      and at_fault(e.message) == ["Save"]
    expect at.standings(["Help", "Save"]) == [:withdrawn, :withdrawn]
  })
}

test "two that were each approved for the same keys come back contested" with scenarios {
  play(() => {
    at = open_office()
    for purpose in ["Save", "Search"] {
      at.ann.send(Server.proposing.withdraw(at.seen(at.settle("Ctrl+S", at.editor, purpose))))
    }

    undo_group(at, ["Save", "Search"])
    expect at.standings(["Save", "Search"]) == [:contested, :contested]
  })
}

test "each undo counts toward the day's limit, and they all have to fit" with scenarios {
  set_time_limit(2m)
  play(() => {
    at = open_with_withdrawn(all_three)
    _ = at.send_list(clear_lines(492))
    expect undo_group(at, all_three) fails e and e.message.contains("you have 2 left today")
    expect at.standings(all_three) == [:withdrawn, :withdrawn, :withdrawn]
    undo_group(at, ["Save", "Link"])
    expect undo_group(at, ["Back"]) fails e and e.message.contains("you have 0 left today")
    expect undo(at, "Back") fails e and e.message.starts_with("You've made 500")
    expect at.standings(all_three) == [:clear, :clear, :withdrawn]
  })
}

test "a crash leaves all of a group undone or none of it" with scenarios {
  set_time_limit(2m)
  play(() => {
    at = open_with_withdrawn(["Save", "Back"])
    same_call = at.ann.with_header("idempotency-key", "first")
    undoing = Server.groups.undo_withdrawal(at.versions_of(["Save", "Back"]))
    _ = simulate(() => same_call.post_call(undoing))
    expect at.standings(["Save"]) == at.standings(["Back"])
    same_call.send(undoing)
    for purpose in ["Save", "Back"] {
      expect at.later_deeds(purpose) == [("ann", :withdrew), ("ann", :undid_withdrawal)]
    }
  })
}

// ## On a proposal's page

test "an author undoes a withdrawal with one press, and an engineer can then approve it"
    with scenarios, test_tabs {
  play(() => {
    at = open_with_withdrawn([])
    id = at.version_of("Save").id
    tab = at.ann.open_tab("/proposals/{id}")
    tab.click("Withdraw")
    tab.click("Withdraw it")
    expect tab.texts(css(".actions > *")) == ["Revise", "Undo withdrawal"]

    tab.click("Undo withdrawal")
    expect tab.address() == "/proposals/{id}" and tab.is_visible("As everywhere")
    expect tab.texts(css(".verdict strong")) == ["Clear"]
    expect tab.texts(css(".deed"))
      == ["ann proposed it", "ann withdrew it", "ann undid the withdrawal"]
    expect tab.texts(css(".actions > *")) == ["Revise", "Withdraw"]
    expect tab.is_focused(css(".actions"))
    expect at.listed().size == 3
    at.approve(id)
    expect at.standing(id) == :in_effect
  })
}

test "the page says that an approval isn't back, and who has the keys now"
    with scenarios, test_tabs {
  play(() => {
    at = open_office()
    id = at.settle("Ctrl+S", at.editor, "Save")
    at.ann.send(Server.proposing.withdraw(at.seen(id)))
    _ = at.settle("Ctrl+S", at.desktop, "Search")
    tab = at.ann.open_tab("/proposals/{id}")
    tab.click("Undo withdrawal")
    expect tab.is_visible("It's back in the queue. Any earlier approval has to be given again.")
    expect tab.texts(css(".verdict strong")) == ["Unreachable"]
    expect tab.texts(css(".conflict dt")) == ["This proposal", "Search"]
  })
}

test "only the author of a withdrawn proposal sees the button" with scenarios, test_tabs {
  play(() => {
    at = open_with_withdrawn(["Save"])
    for person in [member("bo"), copy at.eve, signed_in("admin")] {
      tab = person.open_tab("/proposals/{at.version_of("Save").id}")
      expect tab.texts(css(".verdict strong")) == ["Withdrawn"]
      expect tab.count(css(".actions > *")) == 0
    }

    link = at.version_of("Link")
    at.eve.send(Server.decisions.decline(Seen.of(link), "No."))
    expect at.ann.open_tab("/proposals/{link.id}").texts(css(".actions > *")) == ["Revise"]
  })
}

test "a press is stopped if the proposal has changed since its page was shown"
    with scenarios, test_tabs {
  play(() => {
    at = open_with_withdrawn(["Save"])
    tab = at.ann.open_tab("/proposals/{at.version_of("Save").id}")
    revise_and_withdraw(at)
    wait(2s)
    tab.click("Undo withdrawal")
    expect tab.has_text(css("body"), "changed") and at.standings(["Save"]) == [:withdrawn]

    wait(2s)
    tab.click("Undo withdrawal")
    expect tab.texts(css(".verdict strong")) == ["Clear"]
    expect tab.texts(css(".showcase .keys")) == ["Ctrl + D"]
  })
}

// ## In the list of proposals

test "after a restart, the withdrawn ones are found and put back by keyboard alone"
    with scenarios, test_tabs {
  play(() => {
    at = open_with_withdrawn(all_three)
    _ = at.propose("F1", at.editor, "Help")
    kill()
    start([])
    tab = at.ann.open_tab("/proposals")
    tab_to(tab, "Filter by Standing", "enter")
    tab_to(tab, "Withdrawn", "space")
    tab.press("escape")
    tab_to(tab, "Select all", "enter")
    tab_to(tab, "Undo withdrawal", "enter")
    expect tab.is_visible("Undo the withdrawal of 3 proposals?")
    expect tab.has_text(css("dialog"), "Any earlier approval has to be given again.")
    tab_to(tab, "Put back 3 proposals", "enter")
    expect tab.is_visible("Undid the withdrawal of 3 proposals.") and tab.is_focused(css("#group"))
    expect at.standings(all_three) == [:clear, :clear, :clear]
    expect findings(at, "Ctrl+S: Save") == ["1 repeats Save"]
  })
}

test "one that has changed since it was ticked is refused, until it's ticked again"
    with scenarios, test_tabs {
  play(() => {
    at = open_with_withdrawn(["Save"])
    tab = at.ann.open_tab("/proposals")
    tab.click("Tick Save")
    revise_and_withdraw(at)
    wait(2s)
    tab.click("Undo withdrawal")
    tab.click("Put back 1 proposal")
    expect group_faults(tab) is [fault]
      and fault.starts_with("“Save” (Ctrl+D in Text editor): It has changed since it was ticked.")

    for _ in 0..2 { tab.click("Tick Save") }
    tab.click("Undo withdrawal")
    tab.click("Cancel")
    expect at.standings(["Save"]) == [:withdrawn]
    tab.click("Undo withdrawal")
    tab.click("Put back 1 proposal")
    expect at.standings(["Save"]) == [:clear]
    expect at.ann.send(Server.proposals.one(at.version_of("Save").id)).request.keys == "Ctrl+D"
  })
}
