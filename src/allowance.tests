import server/scenarios
import ./history
import ./main { play }
import ./office { Office, open_office }

// Ann makes a proposal and comments on it, which leaves her one more entry today. Returns its id.
fn use_all_but_one(at: Office) -> Text {
  id = at.propose("F1", at.editor, "Help")
  for _ in 0..498 { at.ann.send(Server.history.comment(id, "Any news?")) }
  id
}

test "one member can't fill the register" with scenarios {
  set_time_limit(2m)
  play(() => {
    at = open_office()
    id = use_all_but_one(at)
    _ = at.propose("F2", at.editor, "Rename")
    expect at.propose("F3", at.editor, "Find") fails e and e.kind is :forbidden
    expect at.ann.send(Server.history.comment(id, "Well?")) fails e and e.kind is :forbidden
  })
}
