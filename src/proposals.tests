// Scenes on the screens that show proposals.
import test_tabs { css }
import server/scenarios { becomes_true, wait }
import ./helpers/accounts { engineer }
import ./helpers/office { open_office }
import ./history
import ./main { play }

test "a proposal's page shows what intercepts it, and where they overlap"
    with scenarios, test_tabs {
  play(() => {
    at = open_office()
    at.reserve("Ctrl+K", at.desktop, "Next link")
    tab = at.eve.open_tab("/proposals/{at.propose("Ctrl+K S", at.find_bar, "Save the search")}")
    expect tab.is_visible("Proposed by ann for Writing")
      and tab.is_visible("Whole desktop › Text editor › Find bar")
    expect tab.texts(css(".verdict strong")) == ["Unreachable"]
    expect tab.texts(css(".conflict dt")) == ["This proposal", "Lector"]
    expect tab.texts(css(".conflict dd")) == ["Ctrl + K then S", "Ctrl + K"]
    expect tab.texts(css(".conflict .marked")) == ["Ctrl + K", "Ctrl + K"]
    expect tab.texts(css(".actions > *")) == ["Decline"]

    tab.click("Decline")
    tab.type("Tell the team why", "Lector needs it.")
    tab.click("Decline it")
    expect tab.texts(css(".verdict strong")) == ["Declined"] and tab.is_visible("Lector needs it.")
  })
}

test "the author follows a discussion, an approval and a revocation" with scenarios, test_tabs {
  play(() => {
    at = open_office()
    address = "/proposals/{at.propose("Ctrl+K", at.editor, "Link")}"
    (ann, eve) = (at.ann.open_tab(address), at.eve.open_tab(address))
    expect ann.texts(css(".actions > *")) == ["Revise", "Withdraw"]
    ann.type("Your comment", "We ship on Friday.")
    ann.click("Comment")
    eve.set_network(:lost_reply(1), only: "/_calls/decisions/approve")
    eve.click("Approve")
    wait(45s)
    expect ann.texts(css(".verdict strong")) == ["In effect"]

    eve.click("Revoke")
    eve.type("Tell the team why", "It's needed as a prefix.")
    eve.click("Revoke it")
    wait(15s)
    expect ann.texts(css(".deed"))
      == ["ann proposed it", "ann commented", "eve approved it", "eve revoked its approval"]
  })
}

test "an author withdraws a proposal, once they've confirmed" with scenarios, test_tabs {
  play(() => {
    at = open_office()
    id = at.settle("Ctrl+K", at.editor, "Link")
    tab = at.ann.open_tab("/proposals/{id}")
    tab.click("Withdraw")
    tab.click("Cancel")
    expect at.standing(id) == :in_effect
    tab.click("Withdraw")
    tab.click("Withdraw it")
    expect tab.texts(css(".verdict strong")) == ["Withdrawn"]
  })
}

test "the engineer who loses a race is told who has the keys" with scenarios, test_tabs {
  play(() => {
    at = open_office()
    (link, save) =
      (at.propose("Ctrl+K", at.editor, "Link"), at.propose("Ctrl+K S", at.editor, "Save"))
    (eve, fay) =
      (at.eve.open_tab("/proposals/{link}"), engineer("fay").open_tab("/proposals/{save}"))
    eve.click("Approve")
    fay.click("Approve")

    // Fay confirms first, on a slow connection, and Eve's request overtakes hers.
    fay.set_network(:late_request(2s))
    fay.click("Approve this one")
    eve.click("Approve this one")
    refusal = "“Save” can't be approved. Writing already has Ctrl+K for “Link” in Text editor."
    expect becomes_true(10s, () => fay.has_text(css("body"), refusal))
    expect at.standing(link) == :in_effect and at.standing(save) == :unreachable
  })
}

test "a long history is shown 100 entries at a time, and none is left out"
    with scenarios, test_tabs {
  play(() => {
    at = open_office()
    id = at.propose("Ctrl+K", at.editor, "Link")
    remarks = List.filled_by(200, number => Text("Remark {number}"))
    for remark in remarks { at.ann.send(Server.history.comment(id, remark)) }

    (tab, entries) = (at.eve.open_tab("/proposals/{id}"), css(".history .written"))
    expect tab.texts(entries) == remarks[100..] and not tab.is_visible("Show the latest entries")
    tab.click("Show earlier entries")
    expect tab.texts(entries) == remarks[..100]
    tab.click("Show earlier entries")
    expect tab.texts(css(".deed")) == ["ann proposed it"]
    expect not tab.is_visible("Show earlier entries")
    tab.click("Show the latest entries")
    expect tab.texts(entries) == remarks[100..]

    tab.click("Show earlier entries")
    tab.type("Your comment", "Enough.")
    tab.click("Comment")
    expect tab.texts(entries) == remarks[101..] + ["Enough."]
  })
}
