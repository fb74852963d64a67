// What an accessibility engineer decides about a proposal.
import calls { Seen }
import unicode
import server/backend { Tx, User }
import ./facts
import ./history
import ./proposals { Version }
import ./register
import ./rivals
import ./roles { Role }
import ./rows { Message, Proposal, Terms }
import ./state { State }

// Changes take effect one at a time, so of two clashing approvals, the second sees the first.
export mutation approve(user: User, edit db: State, edit tx: Tx, seen: Seen<Version>) {
  // The rules in state.stet would also be kept by refusing everyone.
  claim succeeds == is_approvable(old db, user, seen.value)
  claim if succeeds {
    db.proposals.row(seen.value.id) is some(approved)
      and approved.status == :approved
      and (old db).proposals.row(seen.value.id)?.terms == approved.terms
  }

  saved = proposals.as_seen(:approve, db, user, seen)
  check_keys_are_free(db, user, seen.value.id, saved.terms)
  history.save(
    edit db,
    edit tx,
    user,
    seen.value.id,
    Proposal { ..saved, status: :approved },
    :approved,
  )
}

// An engineer has seen the latest revision of a proposal that's shown as clear or contested.
pub spec fn is_approvable(db: State, user: User, seen: Version) -> Bool {
  saved = db.proposals.row(seen.id) else return false
  wanted = db.binding(saved.terms.keys, saved.terms.context_id)
  user.role == Role.engineer.rank
    and saved.revision == seen.revision
    and facts.standing(db, seen.id, saved.status, wanted) is :clear | :contested
}

fn check_keys_are_free(db: State, user: User, id: Str, terms: Terms) {
  spec wanted = db.binding(terms.keys, terms.context_id)
  claim succeeds == (facts.standing(db, id, :waiting, wanted) is :clear | :contested)

  if not are_keys_free(db, id, terms) {
    fail calls.invalid("“{terms.purpose}” can't be approved. {worst_obstacle(db, user, id, terms)}")
  }
}

pub fn are_keys_free(db: State, id: Str, terms: Terms) -> Bool {
  not rivals.is_reserved(db, terms) and not rivals.any_is_approved(db, id, terms)
}

// Explains why a waiting proposal's keys aren't free.
pub fn worst_obstacle(db: State, user: User, id: Str, terms: Terms) -> Text {
  verdict = register.verdict(db, user, id, :waiting, db.binding(terms.keys, terms.context_id))
  verdict.conflicts[0].explanation
}

export mutation decline(
  user: User,
  edit db: State,
  edit tx: Tx,
  seen: Seen<Version>,
  reason: Message,
) {
  declined = Proposal { ..proposals.as_seen(:decline, db, user, seen), status: :declined }
  history.save(edit db, edit tx, user, seen.value.id, declined, :declined(unicode.trim(reason)))
}

// Takes back an approval, which frees its keys.
export mutation revoke(
  user: User,
  edit db: State,
  edit tx: Tx,
  seen: Seen<Version>,
  reason: Message,
) {
  declined = Proposal { ..proposals.as_seen(:revoke, db, user, seen), status: :declined }
  history.save(edit db, edit tx, user, seen.value.id, declined, :revoked(unicode.trim(reason)))
}
