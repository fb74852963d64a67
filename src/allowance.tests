import tasks
import server/scenarios { kill, start, wait }
import ./helpers/accounts { member }
import ./helpers/office { Office, open_office }
import ./history
import ./main { play }

// Ann makes a proposal and comments on it, which leaves her one more entry today. Returns its id.
fn use_all_but_one(at: Office) -> Text {
  id = at.propose("F1", at.editor, "Help")
  for _ in 0..498 { at.ann.send(Server.history.comment(id, "Any news?")) }
  id
}

test "one member can't fill the register" with scenarios {
  set_time_limit(2m)
  play(() => {
    at = open_office()
    id = use_all_but_one(at)
    _ = at.propose("F2", at.editor, "Rename")
    expect at.propose("F3", at.editor, "Find") fails e and e.kind is :forbidden
    expect at.ann.send(Server.history.comment(id, "Well?")) fails e and e.kind is :forbidden
  })
}

test "the allowance is each person's own, lasts through a restart, and comes back the next day"
    with scenarios {
  set_time_limit(2m)
  play(() => {
    at = open_office()
    comment = Server.history.comment(use_all_but_one(at), "Well?")

    // Only one of these gets the last entry.
    statuses = tasks.map([1, 2, 3], _ => at.ann.post_call(comment).status())
    expect statuses.sorted() == [200, 403, 403]
    member("bo").send(comment)

    kill()
    start([])
    wait(14h)
    expect at.ann.send(comment) fails e
      and e.message
        == "You've made 500 proposals, changes and comments today. You can go on at midnight UTC."
    wait(1h)
    at.ann.send(comment)
  })
}
