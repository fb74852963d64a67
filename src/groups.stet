// Acting on many proposals at once. Each mutation looks for all that's at fault, so that it can say
// so, and then takes the single action on each proposal in turn. A refusal saves none of them.
import calls { Seen }
import server/backend { Tx, User }
import /share/keys { spell }
import /share/ticking { max_ticked }
import ./access { Action }
import ./allowance
import ./clash { Binding, clashes }
import ./decisions
import ./facts
import ./history
import ./proposals { Version }
import ./proposing
import ./register
import ./roles { Role }
import ./rows { Message, Status, Terms }
import ./state { State }

// Each proposal as it was when it was ticked.
pub type Group = List<Version>
  where 1 <= it.size <= max_ticked and Set.of(it.map(version => copy version.id)).size == it.size,
    "Tick from 1 to 500 different proposals."

export mutation approve(user: User, edit db: State, edit tx: Tx, group: Group) {
  claim succeeds
    == (are_all_allowed(:approve, old db, user, group) and has_no_clash_within(old db, group))
  claim if succeeds { are_just_these_made(:approved, old db, db, group) }

  access.check_engineer(user, "decide on a proposal")
  check_none_is_at_fault(:approve, db, user, group)
  for done, version in group {
    invariant are_just_these_made(:approved, old db, db, group[..done])
    invariant history.keeps_up(old db, db)

    decisions.approve(user, edit db, edit tx, Seen.of(version))
  }
}

export mutation decline(user: User, edit db: State, edit tx: Tx, group: Group, reason: Message) {
  claim succeeds == are_all_allowed(:decline, old db, user, group)
  claim if succeeds { are_just_these_made(:declined, old db, db, group) }

  access.check_engineer(user, "decide on a proposal")
  check_none_is_at_fault(:decline, db, user, group)
  for done, version in group {
    invariant are_just_these_made(:declined, old db, db, group[..done])
    invariant history.keeps_up(old db, db)

    decisions.decline(user, edit db, edit tx, Seen.of(version), reason)
  }
}

export mutation withdraw(user: User, edit db: State, edit tx: Tx, group: Group) {
  claim if succeeds { are_all_allowed(:withdraw, old db, user, group) }
  claim if succeeds { are_just_these_made(:withdrawn, old db, db, group) }

  check_none_is_at_fault(:withdraw, db, user, group)
  allowance.check_room(db, user, tx.now, group.size)
  for done, version in group {
    invariant are_just_these_made(:withdrawn, old db, db, group[..done])
    invariant history.keeps_up(old db, db)

    proposing.withdraw(user, edit db, edit tx, Seen.of(version))
  }
}

export mutation undo_withdrawal(user: User, edit db: State, edit tx: Tx, group: Group) {
  spec do_all_fit = allowance.has_room(old db, user, old tx.now, group.size)
  claim succeeds == (are_all_allowed(:undo_withdrawal, old db, user, group) and do_all_fit)
  claim if succeeds { are_just_these_made(:waiting, old db, db, group) }

  check_none_is_at_fault(:undo_withdrawal, db, user, group)
  allowance.check_room(db, user, tx.now, group.size)
  for done, version in group {
    invariant are_just_these_made(:waiting, old db, db, group[..done])
    invariant history.keeps_up(old db, db)
    invariant allowance.has_room(db, user, tx.now, group.size - done)

    proposing.undo_withdrawal(user, edit db, edit tx, Seen.of(version))
  }
}

// ## What the claims say

spec fn are_all_allowed(action: Action, db: State, user: User, group: [Version]) -> Bool {
  every version in group { is_allowed_alone(action, db, user, version) }
}

spec fn is_allowed_alone(action: Action, db: State, user: User, seen: Version) -> Bool {
  saved = db.proposals.row(seen.id) else return false
  saved.revision == seen.revision and match action {
    :approve => decisions.is_approvable(db, user, seen)
    :decline => user.role == Role.engineer.rank and saved.status == :waiting
    :withdraw => saved.author_id == user.id and saved.status is :waiting | :approved
    :undo_withdrawal => proposing.is_undoable(db, user, seen)
    :revise | :revoke => false
  }
}

spec fn has_no_clash_within(db: State, group: [Version]) -> Bool {
  every one in group {
    every other in group { one.id == other.id or not do_clash(db, one.id, other.id) }
  }
}

spec fn do_clash(db: State, id: Text, other_id: Text) -> Bool {
  db.proposals.row(id) is some(one)
    and db.proposals.row(other_id) is some(other)
    and clashes(
      db.binding(one.terms.keys, one.terms.context_id),
      db.binding(other.terms.keys, other.terms.context_id),
    )
}

// Each of the group has that status and the terms that it had, and no other proposal has changed.
spec fn are_just_these_made(status: Status, before: State, after: State, group: [Version]) -> Bool {
  every id: Text {
    if any version in group { version.id == id } {
      before.proposals.row(id) is some(was)
        and after.proposals.row(id) is some(now)
        and now.status == status
        and now.terms == was.terms
    } else {
      after.proposals.row(id) == before.proposals.row(id)
    }
  }
}

// ## Refusals

const max_named = 20

// `clashes_with` has the id of another in the group.
type Fault = refused(Text) | changed | keys_are_taken | clashes_with(Text)

// The message has a line for each proposal that it names.
fn check_none_is_at_fault(action: Action, db: State, user: User, group: [Version]) {
  proved require action is :approve | :decline | :withdraw | :undo_withdrawal
  claim succeeds
    == (are_all_allowed(action, db, user, group)
      and if action == :approve { has_no_clash_within(db, group) })

  waiting = waiting_in(db, group)
  var faults = List<(Text, Fault)>()
  for done, version in group {
    invariant faults.is_empty()
      == every it in group[..done] { is_faultless(action, db, user, it, waiting) }

    if fault_of(action, db, user, version, waiting) is some(fault) {
      faults.push((version.id, fault))
    }
  }

  if faults.is_empty() { return }

  var message: Text =
    "Nothing was done, because of {faults.size.with_noun("proposal", "proposals")}."
  for (id, fault) in faults[..min(faults.size, max_named)] {
    message += "\n{name_of(db, id)}: {explained(db, user, id, fault)}"
  }

  if faults.size > max_named { message += "\nAnd {faults.size - max_named} more." }
  fail calls.invalid(message)
}

fn waiting_in(db: State, group: [Version]) -> List<(Text, Binding)> {
  claim has_the_waiting(db, group, result)

  group.filter_map(version => {
    saved = try db.proposals.get(version.id)
    if saved.status is not :waiting { return none }
    some((copy version.id, db.binding(saved.terms.keys, saved.terms.context_id)))
  })
}

spec fn has_the_waiting(db: State, group: [Version], waiting: [(Text, Binding)]) -> Bool {
  (every (id, binding) in waiting {
    facts.held(db, :waiting, id) == binding and any version in group { version.id == id }
  })
    and every version in group {
      if facts.held(db, :waiting, version.id) is not none {
        any found in waiting { found.0 == version.id }
      }
    }
}

spec fn is_faultless(
  action: Action,
  db: State,
  user: User,
  version: Version,
  waiting: [(Text, Binding)],
) -> Bool {
  is_allowed_alone(action, db, user, version)
    and if action == :approve {
      every (id, _) in waiting { id == version.id or not do_clash(db, version.id, id) }
    }
}

fn fault_of(
  action: Action,
  db: State,
  user: User,
  version: Version,
  waiting: [(Text, Binding)],
) -> Fault? {
  proved require action is :approve | :decline | :withdraw | :undo_withdrawal
  proved require every (id, binding) in waiting { facts.held(db, :waiting, id) == binding }
  claim (result is none) == is_faultless(action, db, user, version, waiting)

  saved = access.proposal_to(action, db, user, version.id) catch refusal {
    return :refused(refusal.message)
  }

  if saved.revision != version.revision { return :changed }
  if action is not :approve { return none }
  if not decisions.are_keys_free(db, version.id, saved.terms) { return :keys_are_taken }

  wanted = db.binding(saved.terms.keys, saved.terms.context_id)
  (rival_id, _) =
    try waiting.first_where(((id, other)) => id != version.id and clashes(wanted, other))
  :clashes_with(rival_id)
}

// A verdict reads all that's waiting for the same keys, so only those that are named get one.
fn explained(db: State, user: User, id: Str, fault: Fault) -> Text {
  match fault {
    :refused(reason) => reason
    :changed =>
      "It has changed since it was ticked. To accept it as it is now, untick it and tick it again."
    :keys_are_taken => decisions.worst_obstacle(db, user, id, access.proposal(db, user, id).terms)
    :clashes_with(rival_id) => "It clashes with {name_of(db, rival_id)}, which is also ticked."
  }
}

// Two proposals may have the same purpose.
fn name_of(db: State, id: Str) -> Text {
  Terms { purpose, keys: sequence, context_id, .. } =
    db.proposals.get(id)?.terms else return "An unknown proposal"
  "“{purpose}” ({spell(sequence)} in {register.context_name(db, context_id)})"
}
