import calls { Edit }
import tasks
import server/scenarios { anonymous }
import ./helpers/accounts { engineer, signed_in }
import ./helpers/delays { Delay, hold_back }
import ./helpers/office { asking, at_fault }
import ./helpers/sample_lists {
  checked_a, clear_lines, findings, list_a, open_with_h_and_lock, open_with_list_a,
}
import ./history
import ./main { play }
import ./reach { Standing }

test "a group is approved unless two of it clash, or one can't be approved alone" with scenarios {
  play(() => {
    at = open_with_list_a()
    before = at.listed()
    expect at.eve.send(Server.groups.approve(at.versions_of([
      "Save", "Insert a link", "Comment out",
    ]))) fails e and e.message == """
      Nothing was done, because of 2 proposals.
      “Insert a link” (Ctrl+K in Text editor): It clashes with “Comment out” (Ctrl+K then Ctrl+C in Text editor), which is also ticked.
      “Comment out” (Ctrl+K then Ctrl+C in Text editor): It clashes with “Insert a link” (Ctrl+K in Text editor), which is also ticked.
      """
    expect at.eve.send(Server.groups.approve(at.versions_of(["Save", "Help"]))) fails e
      and at_fault(e.message) == ["Help"]
      and e.message.contains("Lector takes H for “Next heading” in Web content.")
    expect at.listed() == before

    at.eve.send(Server.groups.approve(at.versions_of(["Save", "Insert a link", "Back"])))
    for purpose in ["Save", "Insert a link", "Back"] {
      expect at.later_deeds(purpose) == [("eve", :approved)]
    }

    expect at.standings(["Save", "Insert a link", "Back", "Comment out"])
      == [:in_effect, :in_effect, :in_effect, :unreachable]
  })
}

test "only an engineer approves or declines a group" with scenarios {
  play(() => {
    at = open_with_list_a()
    group = at.versions_of(["Save", "Back"])
    for person in [copy at.ann, signed_in("admin")] {
      expect person.send(Server.groups.approve(group)) fails e and e.kind is :forbidden
      expect person.send(Server.groups.decline(group, "No.")) fails e and e.kind is :forbidden
    }

    expect anonymous().send(Server.groups.withdraw(group)) fails e and e.kind is :signed_out
    expect at.standings(["Save", "Back"]) == [:clear, :clear]
  })
}

test "a revision since it was ticked stops any action on a group, and a comment doesn't"
    with scenarios {
  play(() => {
    at = open_with_list_a()
    group = at.versions_of(["Back", "Save"])
    change = Edit.of(asking("Ctrl+S", at.editor, "Save"), asking("Ctrl+D", at.editor, "Save"))
    _ = at.ann.send(Server.proposing.revise(group[1].id, change))
    at.ann.send(Server.history.comment(group[0].id, "Any news?"))
    expect at.eve.send(Server.groups.approve(group)) fails e and at_fault(e.message) == ["Save"]
    expect at.eve.send(Server.groups.decline(group, "No.")) fails e
      and at_fault(e.message) == ["Save"]
    expect at.ann.send(Server.groups.withdraw(group)) fails e and at_fault(e.message) == ["Save"]
    expect at.standings(["Save", "Back"]) == [:clear, :clear]
  })
}

test "a group is declined with one reason, or withdrawn by its author" with scenarios {
  play(() => {
    at = open_with_list_a()
    at.eve.send(Server.groups.decline(at.versions_of(["Help", "Leave"]), " Taken. "))
    for purpose in ["Help", "Leave"] {
      expect at.later_deeds(purpose) == [("eve", :declined("Taken."))]
    }

    expect at.ann.send(Server.groups.withdraw(at.versions_of(["Insert a link", "Lock"]))) fails e
      and at_fault(e.message) == ["Lock"]
      and e.message.ends_with("Only the person who made a proposal can change it.")
    expect at.standings(["Insert a link", "Lock"]) == [:contested, :in_effect]

    // Declining a group doesn't revoke.
    expect at.eve.send(Server.groups.decline(at.versions_of(["Save", "Lock"]), "No.")) fails e
      and at_fault(e.message) == ["Lock"]

    at.ann.send(Server.groups.withdraw(at.versions_of(["Save", "Back"])))
    for purpose in ["Save", "Back"] { expect at.later_deeds(purpose) == [("ann", :withdrew)] }
    expect findings(at, list_a)
      == checked_a[..1] + ["2 repeats Insert a link", "4 repeats Comment out"] + checked_a[3..]
  })
}

test "a group names 1 to 500 proposals that exist, and each just once" with scenarios {
  play(() => {
    at = open_with_list_a()
    save = at.version_of("Save")
    for count in [0, 2] {
      body = List.filled(count, Text("\{\"id\":\"{save.id}\",\"revision\":1}")).join(",")
      expect at.eve.post("/_calls/groups/approve", "\{\"group\":[{body}]}").status() == 400
    }

    expect at.eve.send(Server.groups.approve([save, Version { id: "gone", revision: 1 }])) fails e
      and e.message.ends_with("An unknown proposal: That proposal isn't in the register.")
    expect at.standings(["Save"]) == [:clear]
  })
}

expect Group.of(List.filled_by(500, n => Version { id: "{n}", revision: 1 })) is not none
expect Group.of(List.filled_by(501, n => Version { id: "{n}", revision: 1 })) is none

test "a refusal names 20 proposals, and counts the rest" with scenarios {
  play(() => {
    (at, count) = (open_with_h_and_lock(), each(20, 23))
    _ = at.send_list(clear_lines(count) + "\nF1: Help")
    at.reserve("F9", at.desktop, "Read")
    expect at.eve.send(Server.groups.approve(at.listed()[1..].map(it => it.version))) fails e
      and at_fault(e.message) == List.filled_by(20, n => Text("Act {n}"))
      and e.message.starts_with("Nothing was done, because of {count} proposals.")
      and e.message.ends_with(if count == 20 { "It's caught at step 1." } else { "\nAnd 3 more." })
  })
}

test "each withdrawal counts toward the day's limit, and they all have to fit" with scenarios {
  set_time_limit(2m)
  play(() => {
    at = open_with_h_and_lock()
    _ = at.send_list(clear_lines(498))
    versions = at.listed()[1..].map(it => it.version)
    expect at.ann.send(Server.groups.withdraw(versions[..3])) fails e
      and e.message.contains("you have 2 left today")
    at.ann.send(Server.groups.withdraw(versions[..2]))
    expect at.listed().count(it => it.verdict.standing is :withdrawn) == 2
    expect at.propose("F1", at.editor, "Help") fails e and e.kind is :forbidden
  })
}

test "of two clashing groups that are approved at the same moment, just one is" (delays: [Delay; 2])
    with scenarios {
  set_time_limit(2m)
  play(() => {
    at = open_with_list_a()
    engineers = [copy at.eve, engineer("fay")]
    purposes: [[Str; 2]; 2] = [["Save", "Insert a link"], ["Back", "Comment out"]]
    groups = purposes.map(pair => at.versions_of(pair))
    simulate(only: [], () => {
      approved = tasks.map_index(2, i => {
        hold_back(delays[i])
        engineers[i].post_call(Server.groups.approve(groups[i])).status() == 200
      })

      expect approved[0] != approved[1]
      for i, pair in purposes {
        expect at.standings(pair)
          == if approved[i] {
            [Standing.in_effect, :in_effect]
          } else {
            [Standing.clear, :unreachable]
          }
      }
    })
  })
}

test "a crash leaves all of a group approved or none of it" with scenarios {
  set_time_limit(2m)
  play(() => {
    at = open_with_list_a()
    same_call = at.eve.with_header("idempotency-key", "first")
    approval = Server.groups.approve(at.versions_of(["Save", "Back"]))
    _ = simulate(() => same_call.post_call(approval))
    expect at.standings(["Save"]) == at.standings(["Back"])
    same_call.send(approval)
    for purpose in ["Save", "Back"] { expect at.later_deeds(purpose) == [("eve", :approved)] }
  })
}
