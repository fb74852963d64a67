import tasks
import server/scenarios { anonymous, wait }
import /share/keys { spell }
import ./helpers/accounts { member }
import ./helpers/delays { Delay, hold_back }
import ./helpers/office { Office }
import ./helpers/sample_lists {
  checked_a, clear_lines, findings, five_lines, list_a, open_with_h_and_lock,
}
import ./history
import ./main { play }
import ./proposals

// The proposals that came after Lock.
fn added(at: Office) -> List<Text> {
  at.listed()[1..]
    .map(it => "{it.purpose}: {spell(it.keys)} in {it.context}, {it.verdict.standing.name}")
}

const sent_a: List<Text> = [
  "Save: Ctrl+S in Text editor, clear",
  "Insert a link: Ctrl+K in Text editor, contested",
  "Comment out: Ctrl+K then Ctrl+C in Text editor, contested",
  "Help: H in Whole desktop, blocked",
  "Leave: Super+L then X in Text editor, unreachable",
  "Back: Alt+Left in Web content, clear",
]

test "each new line becomes an ordinary proposal, and a second sending adds none" with scenarios {
  play(() => {
    at = open_with_h_and_lock()
    sent = at.ann.send(Server.lists.send(Pasted { ..at.pasted(list_a), note: " From our sheet. " }))
    expect added(at) == sent_a and sent.skipped == 1
    expect at.listed()[1..].map(it => it.version.id) == sent.ids
    for id in sent.ids {
      shown = at.eve.send(Server.proposals.one(id))
      expect (shown.author, shown.request.team, shown.request.note)
        == ("ann", "Writing", "From our sheet.")
      expect at.eve.send(Server.history.events(id)).items is [event]
        and event.person == "ann"
        and event.deed is :proposed(words)
        and words.contains(shown.request.purpose)
    }

    expect at.eve.send(Server.lists.send(at.pasted(list_a, team: " WRITING")))
      == Sent { ids: [], skipped: 7 }
    expect added(at) == sent_a
  })
}

test "a bad line, or a bad field, refuses the whole list" with scenarios {
  play(() => {
    at = open_with_h_and_lock()
    expect at.send_list(five_lines) fails e
      and e.field == "list"
      and e.message.starts_with(
        "Nothing was sent, since 4 lines are bad. Line 1: There's only a space"
      )
    expect at.send_list("F5: Reload\n\nF6: ") fails e
      and e.message
        == "Nothing was sent, since 1 line is bad. Line 3: Say what it does, in up to 100 characters."
    expect at.ann.send(Server.lists.send(at.pasted(list_a, team: "\u{200b}"))) fails e
      and e.field == "team"
    expect at.ann.send(Server.lists.send(Pasted {
      ..at.pasted(list_a),
      context_id: "gone",
    })) fails e and e.field == "context_id"

    expect anonymous().send(Server.lists.send(at.pasted(list_a))) fails e and e.kind is :signed_out
    expect added(at).is_empty()
  })
}

test "a list can have 500 lines that aren't blank, and no more" with scenarios {
  set_time_limit(2m)
  play(() => {
    at = open_with_h_and_lock()
    expect at.eve.send(Server.lists.send(at.pasted(clear_lines(501)))) fails e
      and e.message == "Paste up to 500 lines at a time."
    expect added(at).is_empty()
    expect at.send_list(clear_lines(500).replace("\n", "\r\n \t\r\n")).ids.size == 500
  })
}

test "a list has to fit in what's left of the day's limit, and skipped lines are free"
    with scenarios {
  set_time_limit(2m)
  play(() => {
    (at, bo) = (open_with_h_and_lock(), member("bo"))
    _ = at.send_list(clear_lines(495))
    expect at.send_list(list_a) fails e and e.message.contains("you have 5 left today")
    expect added(at).size == 495
    expect at.send_list(clear_lines(500)).ids.size == 5
    expect at.send_list(clear_lines(500)).skipped == 500

    _ = bo.send(Server.lists.send(at.pasted(clear_lines(494), team: "Media")))
    expect bo.send(Server.lists.send(at.pasted(list_a))).ids.size == 6
    expect at.send_list("F1: Help") fails e and e.message.contains("you have 0 left today")
    wait(15h)
    expect at.send_list("F1: Help").ids.size == 1
  })
}

test "two members who send a list at the same moment add it once" (delays: [Delay; 2])
    with scenarios {
  set_time_limit(2m)
  play(() => {
    at = open_with_h_and_lock()
    members = [copy at.ann, member("bo")]
    simulate(only: [], () => {
      counts = tasks.map_index(2, i => {
        hold_back(delays[i])
        members[i].send(Server.lists.send(at.pasted(list_a))).ids.size
      })

      expect counts.sorted() == [0, 6] and added(at) == sent_a
    })
  })
}

test "a crash leaves all of a list or none of it" with scenarios {
  set_time_limit(2m)
  play(() => {
    at = open_with_h_and_lock()
    same_call = at.ann.with_header("idempotency-key", "first")
    _ = simulate(() => same_call.post_call(Server.lists.send(at.pasted(list_a))))
    expect added(at).is_empty() or added(at) == sent_a
    expect same_call.send(Server.lists.send(at.pasted(list_a))).ids.size == 6
    expect added(at) == sent_a
  })
}

// ## Checking

test "a check says what each line would become, and saves nothing" with scenarios {
  play(() => {
    at = open_with_h_and_lock()
    expect findings(at, list_a) == checked_a and added(at).is_empty()
    expect at.send_list(list_a).ids.size == 6
    expect findings(at, list_a) == [
      "1 repeats Save", "2 repeats Insert a link", "4 repeats Comment out", "5 repeats Help",
      "6 repeats Leave", "7 repeats Save", "8 repeats Back",
    ]

    for_shell = findings(at, list_a, team: "Shell")
    expect for_shell.filter(it => it.contains("repeats")) == ["7 repeats line 1"]
    expect for_shell[..2] == [
      "1 is Ctrl+S in Text editor, contested, by Writing's Save of 1",
      "2 is Ctrl+K in Text editor, contested, by Writing's Insert a link of 3",
    ]
    expect added(at) == sent_a
  })
}

test "a check says why each bad line is bad, and is refused to a visitor" with scenarios {
  play(() => {
    at = open_with_h_and_lock()
    expect findings(at, five_lines) == [
      "1 is bad: There's only a space after Ctrl. Use + for keys held together, or “then” for one after another.",
      "2 is bad: There's no context called “Nowhere”.",
      "3 is bad: Put a tab or a colon between the keys and what they do.",
      "4 is bad: There's a fourth cell. Give only keys, a purpose and a context.",
      "5 is F5 in Text editor, clear",
    ]
    expect anonymous().send(Server.lists.check(at.pasted(list_a))) fails e and e.kind is :signed_out
    expect findings(at, clear_lines(501)) fails e
      and e.message == "Paste up to 500 lines at a time."
  })
}

test "spaces around a cell, and empty cells at the end, make no difference" with scenarios {
  play(() => {
    at = open_with_h_and_lock()
    for line in [
      "F1:Go: on",
      " F1 :  go: ON \t \t\t\t",
      "\u{a0}F1\u{a0}\t\u{a0}Go: on\u{a0}\t\u{a0}\t\u{200b}",
      "F1\tGo: on\t text\u{a0}Editor \t\t\r",
    ] {
      expect findings(at, "F1\tGo: on\n{line}\n")
        == ["1 is F1 in Text editor, clear", "2 repeats line 1"]
    }

    no_purpose = "Say what it does, in up to 100 characters."
    for (line, reason) in [
      ("\tF1\tGo", "There's no context called “Go”."),
      ("\tGo", "Enter some keys, such as Ctrl+Shift+K."),
      ("F1\t\u{200b}\tText editor", no_purpose),
      ("F1: {"é".repeat(101)}", no_purpose),
      ("F1\tGo\t\textra", "There's a fourth cell. Give only keys, a purpose and a context."),
    ] {
      expect findings(at, line) == ["1 is bad: {reason}"]
    }

    expect findings(at, "F1:  {"é".repeat(100)} ") == ["1 is F1 in Text editor, clear"]
  })
}

test "a line is only skipped if its keys, context, purpose and team all match" with scenarios {
  play(() => {
    at = open_with_h_and_lock()
    list = "Win+L\tLOCK\tWhole desktop\nWin+L: Lock\nWin+L\tLeave\tWhole desktop\nWin+L X\tLock\tWhole desktop"
    expect findings(at, list, team: "shell").map(it => it.contains("repeats Lock"))
      == [true, false, false, false]
    expect findings(at, list).all(it => it.contains("unreachable"))
  })
}

test "no text makes a check panic" (cells: List<List<Text>>) with scenarios {
  list = cells.map(line => line.join("\t")).join("\nF1\t")
  is_too_long = list.lines().count(line => not line.is_blank()) > 500
  play(() => {
    var refusal = ""
    _ = findings(open_with_h_and_lock(), list) catch e { refusal = e.message }
    expect refusal == if is_too_long { "Paste up to 500 lines at a time." } else { "" }
  })
}
