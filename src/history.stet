// What has been done to each proposal, and said about it.
import unicode
import server/backend { Tx, User }
import server/private_rows { Private }
import ./access
import ./account
import ./allowance
import ./rows { Deed, Event, Message, Proposal }
import ./state { State }

pub data ShownEvent { person: Text, deed: Deed, at: Moment }

// `items` has the oldest first. `earlier` is the cursor for the events before those, if there are
// any.
pub data ShownEvents { items: List<ShownEvent>, earlier: Text? }

// The cursor "" gives the latest events.
export query events(user: User, db: State, id: Text, cursor: Text = "") -> ShownEvents {
  page = access.history(db, user, id, cursor)
  items = page.items.reversed().map(((person_id, event)) => ShownEvent {
    person: account.name_of(db, person_id),
    deed: event.deed,
    at: event.at,
  })

  ShownEvents { items, earlier: page.next }
}

export mutation comment(user: User, edit db: State, edit tx: Tx, id: Text, message: Message) {
  _ = access.proposal(db, user, id)
  record(edit db, edit tx, user, id, :commented(unicode.trim(message)))
}

// Saves the next revision of a proposal, along with the deed that led to it.
pub fn save(edit db: State, edit tx: Tx, user: User, id: Str, changed: Proposal, deed: Deed) {
  claim if succeeds { keeps_up(old db, db) }

  db.proposals.put(id, Proposal { ..changed, revision: changed.revision + 1, changed_at: tx.now })
  record(edit db, edit tx, user, id, deed)
}

// What's true after any number of saves, which the loops for lists and groups rest on.
pub spec fn keeps_up(before: State, after: State) -> Bool {
  every id: Text {
    (was, now) = (before.history.count_in(:under(id)), after.history.count_in(:under(id)))
    if after.proposals.row(id) == before.proposals.row(id) { now >= was } else { now > was }
  }
}

fn record(edit db: State, edit tx: Tx, user: User, proposal_id: Str, deed: Deed) {
  allowance.spend(edit db, user, tx.now)
  db.history.insert((proposal_id, tx.new_id()), Private(tx.user_id, Event { deed, at: tx.now }))
}
