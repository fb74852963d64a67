// What a team member does with their own proposals.
import calls { Edit, Seen }
import unicode
import server/backend { Tx, User }
import /share/keys { spell }
import ./access
import ./allowance
import ./history
import ./inputs
import ./proposals { Version }
import ./register
import ./rows { Name, Note, Proposal, Purpose, Terms }
import ./state { State }

// A proposal's terms as they are in its form.
pub data Request { purpose: Purpose, team: Name, context_id: Text?, keys: Text, note: Note }

pub fn request_of(terms: Terms) -> Request {
  Terms { purpose, team, context_id, keys: sequence, note } = terms
  Request { purpose, team, context_id, keys: spell(sequence), note }
}

// A purpose or a team that a revision leaves as it `was` isn't checked again.
pub fn terms_of(db: State, request: Request, was: Terms? = none) -> Terms {
  Request { purpose, team, .. } = request
  Terms {
    purpose: if was?.purpose == purpose { purpose } else { inputs.purpose(purpose) },
    team: if was?.team == team { team } else { inputs.name(team, "team") },
    context_id: inputs.context_id(db, request.context_id),
    keys: inputs.sequence(request.keys),
    note: unicode.trim(request.note),
  }
}

fn in_words(db: State, terms: Terms) -> Text {
  "{spell(terms.keys)} for “{terms.purpose}” in {register.context_name(db, terms.context_id)}"
}

// Only the latest team and note are kept with a proposal, so this gives the ones that are replaced.
fn revision_in_words(db: State, was: Terms, now: Terms) -> Text {
  var words = in_words(db, now)
  if now.team != was.team { words += "\nThe team was {was.team}, and is now {now.team}." }
  if now.note != was.note {
    words += if was.note.is_empty() { "\nA note was added." } else { "\nThe note was: {was.note}" }
  }

  words
}

// Returns the new proposal's id.
export mutation propose(user: User, edit db: State, edit tx: Tx, request: Request) -> Text {
  terms = terms_of(db, request)
  add(edit db, edit tx, user, terms)
}

// Saves a new proposal, and returns its id.
pub fn add(edit db: State, edit tx: Tx, user: User, terms: Terms) -> Text {
  id = tx.new_id()
  if db.proposals.has(id) { panic("a new id is in use") }
  proposal = Proposal {
    author_id: user.id,
    terms,
    status: :waiting,
    revision: 0,
    changed_at: tx.now,
  }

  history.save(edit db, edit tx, user, id, proposal, :proposed(in_words(db, terms)))
  id
}

// This also brings back a proposal that was declined or withdrawn.
export mutation revise(
  user: User,
  edit db: State,
  edit tx: Tx,
  id: Text,
  request: Edit<Request>,
) -> Request {
  saved = access.proposal_to(:revise, db, user, id)
  terms = terms_of(db, request.over(request_of(saved.terms)), was: saved.terms)
  revised = Proposal { ..saved, terms, status: :waiting }
  if revised != saved {
    history.save(
      edit db,
      edit tx,
      user,
      id,
      revised,
      :revised(revision_in_words(db, saved.terms, terms)),
    )
  }

  request_of(terms)
}

export mutation withdraw(user: User, edit db: State, edit tx: Tx, seen: Seen<Version>) {
  saved = proposals.as_seen(:withdraw, db, user, seen)
  history.save(
    edit db,
    edit tx,
    user,
    seen.value.id,
    Proposal { ..saved, status: :withdrawn },
    :withdrew,
  )
}

// One that was approved comes back waiting too, since only an engineer can approve. So nothing that
// has taken its keys meanwhile needs to stop it.
export mutation undo_withdrawal(user: User, edit db: State, edit tx: Tx, seen: Seen<Version>) {
  claim succeeds
    == (is_undoable(old db, user, seen.value) and allowance.has_room(old db, user, old tx.now, 1))
  claim if succeeds {
    db.proposals.row(seen.value.id) is some(now)
      and now.status == :waiting
      and (old db).proposals.row(seen.value.id)?.terms == now.terms
  }

  // Whatever has its keys now keeps them.
  claim every id: Text {
    id == seen.value.id or db.proposals.row(id) == (old db).proposals.row(id)
  }

  reopened = Proposal { ..proposals.as_seen(:undo_withdrawal, db, user, seen), status: :waiting }
  history.save(edit db, edit tx, user, seen.value.id, reopened, :undid_withdrawal)
}

// Its author has seen the latest revision of a proposal that's withdrawn.
pub spec fn is_undoable(db: State, user: User, seen: Version) -> Bool {
  saved = db.proposals.row(seen.id) else return false
  saved.author_id == user.id and saved.revision == seen.revision and saved.status == :withdrawn
}
