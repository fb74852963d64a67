// These tests break each rule on purpose. The mutations never do, so nothing else would notice if a
// rule were weakened or removed.
import time
import /share/key_parser
import ./rows { Status, Terms }

// The desktop contains an editor and a terminal, and a screen reader takes F7 in the terminal.
// Ann has Ctrl+K approved in each of those two, and has four more waiting and two closed.
fn sample() -> State {
  var db = State {}
  put_context(edit db, "desktop")
  put_context(edit db, "desktop/editor")
  put_context(edit db, "desktop/terminal")
  db.tools.put("lector", Tool { name: "Lector", kind: :screen_reader })
  reserve(edit db, "F7", "terminal")
  put_proposal(edit db, "link", "Ctrl+K", "editor", :approved)
  put_proposal(edit db, "clear", "Ctrl+K", "terminal", :approved)
  put_proposal(edit db, "longer", "Ctrl+K S", "desktop", :waiting)
  put_proposal(edit db, "spell", "F7", "desktop", :waiting)
  put_proposal(edit db, "later", "G H F7", "desktop", :waiting)
  put_proposal(edit db, "help", "F1", "desktop", :waiting)
  put_proposal(edit db, "refused", "F4", "desktop", :declined)
  put_proposal(edit db, "dropped", "F5", "desktop", :withdrawn)
  db
}

fn put_proposal(edit db: State, id: Str, written: Str, context_id: Str, status: Status) {
  terms = Terms { purpose: "Act", team: "Apps", context_id, keys: sequence(written), note: "" }
  db.proposals.put(id, Proposal {
    author_id: "ann",
    terms,
    status,
    revision: (db.proposals.get(id)?.revision else 0) + 1,
    changed_at: Moment.epoch(),
  })

  record(edit db, id, "ann")
}

fn set_status(edit db: State, id: Str, status: Status, user_id: Str) {
  expect db.proposals.update(id, proposal => {
    proposal.status = status
    proposal.revision += 1
  })

  record(edit db, id, user_id)
}

fn record(edit db: State, id: Str, user_id: Str) {
  record_uncounted(edit db, id, user_id)
  entries = allowance.used(db, user_id, Moment.epoch()) + 1
  db.usage.put(user_id, Usage { day: time.date(Moment.epoch()), entries })
}

fn record_uncounted(edit db: State, id: Str, user_id: Str) {
  event = Private(user_id, Event { deed: :commented("Done"), at: Moment.epoch() })
  db.history.put((id, "{db.history.count_under(id)}"), event)
}

fn reserve(edit db: State, written: Str, context_id: Str, tool_id: Str = "lector") {
  db.reservations.put(written, Reservation {
    tool_id,
    context_id,
    keys: sequence(written),
    purpose: "Read",
  })
}

fn sequence(written: Str) -> Sequence {
  key_parser.parse(written) catch _ { panic("mistyped keys") }
}

fn put_context(edit db: State, steps: Str) {
  path = steps.split('/').list().map(step => Text(step))
  id = copy path[path.size - 1]
  db.contexts.put(id, Context { name: id, path })
}

// Returns the name of the rule that stops this edit of the sample, or "" if none does.
fn broken_by(user_id: Str, role: Role, make_edit: fn(edit State)) -> Text {
  before = sample()
  var after = copy before, tx = saved_state.fake_tx(user_id, Moment.epoch(), role.rank)
  make_edit(edit after)
  saved_state.run_rules(before, after, edit tx)
  if tx.broken_rule is some(rule) { "{rule.text()}" } else { "" }
}

test "only an admin can set someone else's name" {
  expect broken_by("ann", :member, db => db.names.put("ann", "Ann")) == ""
  expect broken_by("bo", :admin, db => db.names.put("ann", "Ann")) == ""
  expect broken_by("bo", each(:member, :engineer), db => db.names.put("ann", "Ann"))
    == "only an admin can set someone else's name"
}

fn put_tool(edit db: State, name: Str) { db.tools.put("lector", Tool { name, kind: :other }) }

test "a new name or purpose doesn't look empty" {
  (rule, blank) = ("a new name or purpose doesn't look empty", "\u{200b} \u{2060}")
  expect broken_by("eve", :engineer, db => put_context(edit db, "desktop/{blank}")) == rule
  expect broken_by("eve", :engineer, db => put_tool(edit db, blank)) == rule
  expect broken_by("eve", :engineer, db => {
    _ = db.reservations.update("F7", it => { it.purpose = blank })
  }) == rule

  is_team = each(true, false)
  expect broken_by("ann", :member, db => {
    _ = db.proposals.update("help", it => {
      if is_team { it.terms.team = blank } else { it.terms.purpose = blank }
    })
  }) == rule
}

test "a new context's or tool's name has single spaces" {
  (rule, name) = ("a new context's or tool's name has single spaces", each("a  b", "a\u{a0}b"))
  expect broken_by("eve", :engineer, db => put_context(edit db, "desktop/{name}")) == rule
  expect broken_by("eve", :engineer, db => put_tool(edit db, name)) == rule
  expect broken_by("eve", :engineer, db => put_tool(edit db, "a b")) == ""
}

test "only an engineer changes contexts" {
  expect broken_by("eve", :engineer, db => put_context(edit db, "desktop/files")) == ""
  expect broken_by("bo", each(:member, :admin), db => put_context(edit db, "desktop/files"))
    == "only an engineer changes contexts"
}

test "the contexts form one tree" {
  rule = "the contexts form one tree"
  wrong = each("phone", "desktop/missing/find", "editor/find", "desktop/editor/desktop")
  expect broken_by("eve", :engineer, db => put_context(edit db, wrong)) == rule
  expect broken_by("eve", :engineer, db => db.contexts.remove("desktop")) == rule
}

test "a context can't move and leave its children behind" {
  expect broken_by("eve", :engineer, db => {
    put_context(edit db, "machine")
    put_context(edit db, "machine/desktop")
  }) == "the contexts form one tree"
}

test "the contexts that a server starts on have to form one tree" {
  var saved = sample()
  expect tree.stays_one(State {}, saved)
  put_context(edit saved, each("phone", "desktop/missing/find", "desktop/editor/desktop"))
  expect not tree.stays_one(State {}, saved)
}

test "only an engineer changes tools" {
  (rule, role) = ("only an engineer changes tools", each(Role.member, Role.admin))
  expect broken_by("eve", :engineer, db => reserve(edit db, "F8", "editor")) == ""
  expect broken_by("bo", role, db => reserve(edit db, "F8", "editor")) == rule
  expect broken_by("bo", role, db => db.reservations.remove("F7")) == rule
  expect broken_by("bo", role, db => db.tools.put("lens", Tool { name: "Lens", kind: :other }))
    == rule
}

test "no shortcut loses its context or tool" {
  rule = "no shortcut loses its context or tool"
  expect broken_by("eve", :engineer, db => reserve(edit db, "F8", "missing")) == rule
  expect broken_by("eve", :engineer, db => reserve(edit db, "F8", "editor", "missing")) == rule
  expect broken_by("eve", :engineer, db => db.contexts.remove("terminal")) == rule
  expect broken_by("eve", :engineer, db => db.tools.remove("lector")) == rule
}

test "no proposal loses its context" {
  rule = "no shortcut loses its context or tool"
  expect broken_by("ann", :member, db => put_proposal(edit db, "new", "F2", "missing", :waiting))
    == rule
  expect broken_by("eve", :engineer, db => db.contexts.remove("editor")) == rule
}

test "only an engineer approves or declines" {
  (id, status) =
    each(("help", Status.approved), ("help", Status.declined), ("link", Status.declined))
  expect broken_by("eve", :engineer, db => set_status(edit db, id, status, "eve")) == ""
  expect broken_by("ann", each(:member, :admin), db => set_status(edit db, id, status, "ann"))
    == "only an engineer approves or declines"
}

test "no two approved proposals clash, by an approval or by a move" {
  rule = "no two approved proposals clash"
  expect broken_by("eve", :engineer, db => set_status(edit db, "longer", :approved, "eve")) == rule
  expect broken_by("eve", :engineer, db => put_context(edit db, "desktop/editor/terminal")) == rule
}

test "the approved proposals that a server starts on can't clash" {
  var saved = sample()
  expect approvals.adds_no_clash(State {}, saved)
  (written, context_id) =
    each(("Ctrl+K", "editor"), ("Ctrl+K S", "desktop"), ("Ctrl+K S", "editor"))
  put_proposal(edit saved, "rival", written, context_id, :approved)
  expect not approvals.adds_no_clash(State {}, saved)
}

test "nothing is approved over a tool's keys" {
  expect broken_by("eve", :engineer, db => set_status(edit db, "spell", :approved, "eve"))
    == "nothing is approved over a tool's keys"
  expect broken_by("eve", :engineer, db => reserve(edit db, "Ctrl+K", "desktop")) == ""
  expect broken_by("eve", :engineer, db => set_status(edit db, "later", :approved, "eve"))
    == "nothing is approved over a tool's keys"
}

test "what's approved isn't edited" {
  id = each("link", "help", "new")
  expect broken_by("ann", :engineer, db => put_proposal(edit db, id, "F2", "editor", :approved))
    == "what's approved isn't edited"
}

test "a proposal is its author's" {
  (rule, id) = ("a proposal is its author's", each("help", "new"))
  expect broken_by("ann", :member, db => put_proposal(edit db, id, "F2", "editor", :waiting)) == ""
  expect broken_by("eve", :engineer, db => put_proposal(edit db, id, "F2", "editor", :waiting))
    == rule
  expect broken_by("eve", :engineer, db => set_status(edit db, "link", :withdrawn, "eve")) == rule
  expect broken_by("ann", :member, db => db.proposals.remove("help")) == rule
}

test "a closed proposal is only reopened" {
  id = each("refused", "dropped")
  expect broken_by("ann", :member, db => set_status(edit db, id, :waiting, "ann")) == ""
  status = each(Status.approved, Status.declined)
  expect broken_by("eve", :engineer, db => set_status(edit db, id, status, "eve"))
    == "a closed proposal is only reopened"
}

test "history is complete, and isn't forged or rewritten" {
  rule = "history isn't forged or rewritten"
  expect broken_by("bo", :member, db => record(edit db, "help", "ann")) == rule
  expect broken_by("ann", :admin, db => db.history.remove(("help", "0"))) == rule
  expect broken_by("ann", :member, db => {
    _ = db.proposals.update("help", it => { it.status = :withdrawn })
  }) == "every change to a proposal is in its history"
}

test "each change to a proposal is a new revision" {
  expect broken_by("ann", :member, db => {
    _ = db.proposals.update("help", it => { it.terms.keys = sequence("F2") })
    record(edit db, "help", "ann")
  }) == "each change to a proposal is a new revision"
}

fn record_many(edit db: State, user_id: Str, count: Int) {
  for _ in 0..count { record(edit db, "help", user_id) }
}

test "only an engineer adds over 500 entries a day" {
  (rule, role) = ("only an engineer adds over 500 entries a day", each(Role.member, Role.admin))
  expect broken_by("bo", role, db => record_many(edit db, "bo", 500)) == ""
  expect broken_by("bo", role, db => record_many(edit db, "bo", 501)) == rule
  expect broken_by("eve", :engineer, db => record_many(edit db, "eve", 501)) == ""
  expect broken_by("bo", role, db => record_uncounted(edit db, "help", "bo")) == rule
  expect broken_by(each("ann", "bo"), role, db => db.usage.remove("ann")) == rule
}
