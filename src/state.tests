// These tests break each rule on purpose. The mutations never do, so nothing else would notice if a
// rule were weakened or removed.
import /share/key_parser
import /share/keys { Sequence }

// The desktop contains an editor and a terminal, and a screen reader takes F7 in the terminal.
fn sample() -> State {
  var db = State {}
  put_context(edit db, "desktop")
  put_context(edit db, "desktop/editor")
  put_context(edit db, "desktop/terminal")
  db.tools.put("reader", Tool { name: "Reader", kind: :screen_reader })
  reserve(edit db, "F7", "terminal")
  db
}

fn reserve(edit db: State, written: Str, context_id: Str, tool_id: Str = "reader") {
  db.reservations.put(written, Reservation {
    tool_id,
    context_id,
    keys: sequence(written),
    purpose: "Read",
  })
}

fn sequence(written: Str) -> Sequence {
  key_parser.parse(written) catch _ { panic("mistyped keys") }
}

fn put_context(edit db: State, steps: Str) {
  path = steps.split('/').list().map(step => Text(step))
  id = copy path[path.size - 1]
  db.contexts.put(id, Context { name: id, path })
}

// Returns the name of the rule that stops this edit of the sample, or "" if none does.
fn broken_by(user_id: Str, role: Role, make_edit: fn(edit State)) -> Text {
  before = sample()
  var after = copy before, tx = saved_state.fake_tx(user_id, Moment.epoch(), role.rank)
  make_edit(edit after)
  saved_state.run_rules(before, after, edit tx)
  if tx.broken_rule is some(rule) { "{rule.text()}" } else { "" }
}

test "only an admin can set someone else's name" {
  expect broken_by("ann", :member, db => db.names.put("ann", "Ann")) == ""
  expect broken_by("bo", :admin, db => db.names.put("ann", "Ann")) == ""
  expect broken_by("bo", each(:member, :engineer), db => db.names.put("ann", "Ann"))
    == "only an admin can set someone else's name"
}

test "only an engineer changes contexts" {
  expect broken_by("eve", :engineer, db => put_context(edit db, "desktop/files")) == ""
  expect broken_by("bo", each(:member, :admin), db => put_context(edit db, "desktop/files"))
    == "only an engineer changes contexts"
}

test "the contexts form one tree" {
  rule = "the contexts form one tree"
  wrong = each("phone", "desktop/missing/find", "editor/find", "desktop/editor/desktop")
  expect broken_by("eve", :engineer, db => put_context(edit db, wrong)) == rule
  expect broken_by("eve", :engineer, db => db.contexts.remove("desktop")) == rule
}

test "only an engineer changes tools" {
  (rule, role) = ("only an engineer changes tools", each(Role.member, Role.admin))
  expect broken_by("eve", :engineer, db => reserve(edit db, "F8", "editor")) == ""
  expect broken_by("bo", role, db => reserve(edit db, "F8", "editor")) == rule
  expect broken_by("bo", role, db => db.reservations.remove("F7")) == rule
  expect broken_by("bo", role, db => db.tools.put("lens", Tool { name: "Lens", kind: :other }))
    == rule
}

test "no shortcut loses its context or tool" {
  rule = "no shortcut loses its context or tool"
  expect broken_by("eve", :engineer, db => reserve(edit db, "F8", "missing")) == rule
  expect broken_by("eve", :engineer, db => reserve(edit db, "F8", "editor", "missing")) == rule
  expect broken_by("eve", :engineer, db => db.contexts.remove("terminal")) == rule
  expect broken_by("eve", :engineer, db => db.tools.remove("reader")) == rule
}
