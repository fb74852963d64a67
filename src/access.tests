import calls { Seen }
import server/access_test { Customer }
import server/scenarios { Reply, TestClient, anonymous }
import server/two_worlds
import ./advice
import ./contexts
import ./decisions
import ./groups
import ./helpers/accounts { engineer, invited, member, signed_in }
import ./helpers/office { Office, asking, open_office }
import ./history
import ./lists
import ./main { play }
import ./people
import ./proposals
import ./proposing { Request }
import ./tools { ToolDetails }

// Everyone works on the same register, so this tests the roles: it fails if someone can use a route
// that isn't listed for theirs, including one that's added later.
test "each role is refused the routes that aren't for it" with scenarios {
  set_time_limit(5m)
  access_test.run(with_top_context, set_up_users, [
    :shared("/*"),
    :shared_reply("/_calls/contexts/list"),  // Anyone can view the keys in effect in a context.
    :shared_reply("/_calls/in_effect/keys"),
    :shared_input("/_calls/in_effect/keys", "context_id"),
  ])
}

// This plays a scene twice, changing only a secret, and fails if any route then sends an outsider
// something different.
test "only an admin can tell what a member's email address is" with scenarios {
  set_time_limit(5m)
  two_worlds.run(play, worlds => {
    (admin, (bo, _)) = (signed_in("admin"), invited("bo"))
    at = open_office()
    _ = worlds.secretly_either(
      owner: admin,
      outsiders: [bo, anonymous()],
      () => admin.post_call(Server.people.invite("Al", "al@example.com", :member)),
      () => admin.post_call(Server.people.invite("Al", "amy@example.com", :member)),
    )
    _ = bo.send(Server.proposing.propose(asking("F1", at.editor, "Help")))
    _ = bo.send(Server.advice.try_keys("", at.editor, "F1"))
    _ = bo.send(Server.lists.check(at.pasted("F1: Help\nF2: Rename")))
    sent = bo.send(Server.lists.send(at.pasted("F1: Help\nF2: Rename")))
    bo.send(Server.groups.withdraw([at.seen(sent.ids[0]).value]))
    bo.send(Server.groups.undo_withdrawal([at.seen(sent.ids[0]).value]))
    expect anonymous().send(Server.advice.try_keys("", at.editor, "F1")) fails _
  })
}

test "a visitor can't tell what's waiting, who asked for what, or what was said" with scenarios {
  set_time_limit(5m)
  two_worlds.run(play, worlds => {
    at = open_office()
    _ = worlds.secretly_either(
      owner: at.ann,
      outsiders: [anonymous()],
      () => work_in_private(at, at.ann, "F2", "Pelican"),
      () => work_in_private(at, at.eve, "F3", "Ostrich"),
    )
    expect anonymous().send(Server.advice.try_keys("", at.desktop, "F2")) fails e
      and e.kind is :signed_out
  })
}

// Only the approved shortcut's keys, purpose, team and context are the same each time.
fn work_in_private(at: Office, author: TestClient, keys: Str, code_name: Str) -> Reply {
  help = author.send(Server.proposing.propose(Request {
    ..asking("F1", at.desktop, "Help"),
    note: code_name,
  }))

  at.approve(help)
  author.send(Server.history.comment(help, code_name))
  author.post_call(Server.proposing.propose(asking(keys, at.desktop, code_name)))
}

test "a visitor can't tell that anything was declined, withdrawn or revoked" with scenarios {
  set_time_limit(5m)
  two_worlds.run(play, worlds => {
    at = open_office()
    _ = at.settle("F1", at.desktop, "Help")
    _ = worlds.secretly(owner: at.ann, outsiders: [anonymous()], () => close_three_proposals(at))
    expect anonymous().send(Server.advice.try_keys("", at.desktop, "F2")) fails e
      and e.kind is :signed_out
  })
}

fn close_three_proposals(at: Office) -> Reply {
  at.eve.send(Server.decisions.decline(at.seen(at.propose("F1", at.editor, "Pelican")), "Taken."))
  at.eve.send(Server.decisions.revoke(at.seen(at.settle("F2", at.desktop, "Ostrich")), "Unused."))
  at.ann.post_call(Server.proposing.withdraw(at.seen(at.propose("F3", at.desktop, "Heron"))))
}

const not_for_visitors = """
  /_calls/* except /_calls/session /_calls/sign_out /_calls/reset/* /_calls/account/join
  /_calls/account/sign_in /_calls/account/me /_calls/contexts/list /_calls/in_effect/keys
  """

const only_for_engineers = """
  /_calls/* except /_calls/session /_calls/sign_out /_calls/reset/* /_calls/account/*
  /_calls/people/* /_calls/contexts/list /_calls/tools/list /_calls/tools/keys_of /_calls/in_effect/keys
  /_calls/proposals/* /_calls/proposing/* /_calls/history/* /_calls/queue/list /_calls/advice/*
  /_calls/lists/* /_calls/groups/withdraw /_calls/groups/undo_withdrawal
  """

fn with_top_context(scene: fn()) {
  play(() => {
    expect engineer("founder").post_call(Server.contexts.add(none, "Whole desktop")).status() == 200
    scene()
  })
}

// This is called for each of two users, on one server.
fn set_up_users(name: Str) -> Customer {
  (teammate, signed_out, admin) = (member(name), member("old-{name}"), signed_in("admin"))
  expect signed_out.post("/_calls/sign_out", "").status() == 204
  (eve, (leaver, leaver_id)) = (engineer("eve-{name}"), invited("left-{name}", :engineer))
  admin.send(Server.people.set_disabled(leaver_id, true))
  top = eve.send(Server.contexts.list()).first_where(it => it.parent_id is none)?.id
  context = eve.send(Server.contexts.add(top, "{name}'s window"))
  tool = eve.send(Server.tools.add(ToolDetails { name: "{name}'s reader", kind: :screen_reader }))
  eve.send(Server.tools.reserve(tool, context, "Insert+{name[..1]}", "Read to {name}"))
  for author in [copy eve, copy teammate] {
    _ = author.send(Server.proposing.propose(asking("Ctrl+{name[..1]}", context, "Greet {name}")))
  }

  wave =
    teammate.send(Server.proposing.propose(asking("Alt+{name[..1]}", context, "Wave to {name}")))
  eve.send(Server.decisions.approve(Seen.of(eve.send(Server.proposals.one(wave)).version)))
  eve.send(
    Server.decisions.revoke(Seen.of(eve.send(Server.proposals.one(wave)).version), "Unused.")
  )
  Customer {
    people: [eve, copy teammate],
    staff: [copy admin],
    staff_only: ["/_calls/people/*"],
    refused: [
      (signed_out, not_for_visitors),
      (leaver, not_for_visitors),
      (teammate, only_for_engineers),
      (admin, only_for_engineers),
    ],
  }
}
