// Acting on many proposals at once. Each mutation looks for all that's at fault, so that it can say
// so, and then takes the single action on each proposal in turn. A refusal saves none of them.
import calls { Seen }
import server/backend { Tx, User }
import /share/keys { spell }
import /share/ticking { max_ticked }
import ./access { Action }
import ./allowance
import ./clash { Binding, clashes }
import ./decisions
import ./proposals { Version }
import ./proposing
import ./register
import ./rows { Message, Terms }
import ./state { State }

// Each proposal as it was when it was ticked.
pub type Group = List<Version>
  where 1 <= it.size <= max_ticked and Set.of(it.map(version => copy version.id)).size == it.size,
    "Tick from 1 to 500 different proposals."

export mutation approve(user: User, edit db: State, edit tx: Tx, group: Group) {
  access.check_engineer(user, "decide on a proposal")
  check_none_is_at_fault(:approve, db, user, group)
  for version in group { decisions.approve(user, edit db, edit tx, Seen.of(version)) }
}

export mutation decline(user: User, edit db: State, edit tx: Tx, group: Group, reason: Message) {
  access.check_engineer(user, "decide on a proposal")
  check_none_is_at_fault(:decline, db, user, group)
  for version in group {
    decisions.decline(user, edit db, edit tx, Seen.of(version), reason)
  }
}

export mutation withdraw(user: User, edit db: State, edit tx: Tx, group: Group) {
  check_none_is_at_fault(:withdraw, db, user, group)
  allowance.check_room(db, user, tx.now, group.size)
  for version in group { proposing.withdraw(user, edit db, edit tx, Seen.of(version)) }
}

// ## Refusals

const max_named = 20

// `clashes_with` has the id of another in the group.
type Fault = refused(Text) | changed | keys_are_taken | clashes_with(Text)

// The message has a line for each proposal that it names.
fn check_none_is_at_fault(action: Action, db: State, user: User, group: [Version]) {
  waiting = waiting_in(db, group)
  faults = group.filter_map(version => {
    some((copy version.id, try fault_of(action, db, user, version, waiting)))
  })

  if faults.is_empty() { return }

  var message: Text =
    "Nothing was done, because of {faults.size.with_noun("proposal", "proposals")}."
  for (id, fault) in faults[..min(faults.size, max_named)] {
    message += "\n{name_of(db, id)}: {explained(db, user, id, fault)}"
  }

  if faults.size > max_named { message += "\nAnd {faults.size - max_named} more." }
  fail calls.invalid(message)
}

fn waiting_in(db: State, group: [Version]) -> List<(Text, Binding)> {
  group.filter_map(version => {
    saved = try db.proposals.get(version.id)
    if saved.status is not :waiting { return none }
    some((copy version.id, db.binding(saved.terms.keys, saved.terms.context_id)))
  })
}

fn fault_of(
  action: Action,
  db: State,
  user: User,
  version: Version,
  waiting: [(Text, Binding)],
) -> Fault? {
  saved = access.proposal_to(action, db, user, version.id) catch refusal {
    return :refused(refusal.message)
  }

  if saved.revision != version.revision { return :changed }
  if action is not :approve { return none }
  if not decisions.are_keys_free(db, version.id, saved.terms) { return :keys_are_taken }

  wanted = db.binding(saved.terms.keys, saved.terms.context_id)
  (rival_id, _) =
    try waiting.first_where(((id, other)) => id != version.id and clashes(wanted, other))
  :clashes_with(rival_id)
}

// A verdict reads all that's waiting for the same keys, so only those that are named get one.
fn explained(db: State, user: User, id: Str, fault: Fault) -> Text {
  match fault {
    :refused(reason) => reason
    :changed =>
      "It has changed since it was ticked. To accept it as it is now, untick it and tick it again."
    :keys_are_taken => decisions.worst_obstacle(db, user, id, access.proposal(db, user, id).terms)
    :clashes_with(rival_id) => "It clashes with {name_of(db, rival_id)}, which is also ticked."
  }
}

// Two proposals may have the same purpose.
fn name_of(db: State, id: Str) -> Text {
  Terms { purpose, keys: sequence, context_id, .. } =
    db.proposals.get(id)?.terms else return "An unknown proposal"
  "“{purpose}” ({spell(sequence)} in {register.context_name(db, context_id)})"
}
