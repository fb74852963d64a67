// These tests break each rule on purpose. The mutations never do, so nothing else would notice if a
// rule were weakened or removed.

// The desktop contains an editor and a terminal.
fn sample() -> State {
  var db = State {}
  put_context(edit db, "desktop")
  put_context(edit db, "desktop/editor")
  put_context(edit db, "desktop/terminal")
  db
}

fn put_context(edit db: State, steps: Str) {
  path = steps.split('/').list().map(step => Text(step))
  id = copy path[path.size - 1]
  db.contexts.put(id, Context { name: id, path })
}

// Returns the name of the rule that stops this edit of the sample, or "" if none does.
fn broken_by(user_id: Str, role: Role, make_edit: fn(edit State)) -> Text {
  before = sample()
  var after = copy before, tx = saved_state.fake_tx(user_id, Moment.epoch(), role.rank)
  make_edit(edit after)
  saved_state.run_rules(before, after, edit tx)
  if tx.broken_rule is some(rule) { "{rule.text()}" } else { "" }
}

test "only an admin can set someone else's name" {
  expect broken_by("ann", :member, db => db.names.put("ann", "Ann")) == ""
  expect broken_by("bo", :admin, db => db.names.put("ann", "Ann")) == ""
  expect broken_by("bo", each(:member, :engineer), db => db.names.put("ann", "Ann"))
    == "only an admin can set someone else's name"
}

test "only an engineer changes contexts" {
  expect broken_by("eve", :engineer, db => put_context(edit db, "desktop/files")) == ""
  expect broken_by("bo", each(:member, :admin), db => put_context(edit db, "desktop/files"))
    == "only an engineer changes contexts"
}

test "the contexts form one tree" {
  rule = "the contexts form one tree"
  wrong = each("phone", "desktop/missing/find", "editor/find", "desktop/editor/desktop")
  expect broken_by("eve", :engineer, db => put_context(edit db, wrong)) == rule
  expect broken_by("eve", :engineer, db => db.contexts.remove("desktop")) == rule
}
