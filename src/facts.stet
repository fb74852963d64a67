// What the saved rows say about a shortcut. The claims on the queries are in these terms, which go
// through every row, and share none of the code that looks rows up.
import ./clash { Binding, begins, clashes, first_catch, intercepts }
import ./reach { Entry, Holder, Standing, Verdict }
import ./rows { Status }
import ./state { State }

// The keys that a tool takes, or that an approved or a waiting proposal has, under this id.
pub spec fn held(db: State, holder: Holder, id: Text) -> Binding? {
  if holder == :tool {
    taken = db.reservations.row(id) else return none
    return db.binding(taken.keys, taken.context_id)
  }

  proposal = db.proposals.row(id) else return none
  if (holder, proposal.status) is not (:approved, :approved) | (:waiting, :waiting) { return none }
  db.binding(proposal.terms.keys, proposal.terms.context_id)
}

// Whether an entry is in the register, with that holder, those keys and that context.
pub spec fn is_saved(db: State, entry: Entry) -> Bool {
  held(db, entry.holder, entry.id) == entry.binding
}

// Whether that's a tool's keys that intercept `wanted`, or a proposal other than `own_id` that
// clashes with it.
pub spec fn is_rival(db: State, own_id: Text, wanted: Binding, holder: Holder, id: Text) -> Bool {
  other = held(db, holder, id) else return false
  if holder == :tool { intercepts(other, wanted) } else { id != own_id and clashes(wanted, other) }
}

pub spec fn has_rival(db: State, own_id: Text, wanted: Binding, holder: Holder) -> Bool {
  any id: Text { is_rival(db, own_id, wanted, holder, id) }
}

// The same, for a rival whose context is or contains that of `wanted`.
pub spec fn has_rival_throughout(db: State, own_id: Text, wanted: Binding, holder: Holder) -> Bool {
  any id: Text {
    is_rival(db, own_id, wanted, holder, id)
      and held(db, holder, id) is some(other)
      and begins(other.path, wanted.path)
  }
}

pub spec fn standing(db: State, own_id: Text, status: Status, wanted: Binding) -> Standing {
  match status {
    :declined => :declined
    :withdrawn => :withdrawn
    :approved if has_rival(db, own_id, wanted, :tool) => :intercepted
    :approved => :in_effect
    :waiting if has_rival_throughout(db, own_id, wanted, :tool) => :unreachable
    :waiting if has_rival_throughout(db, own_id, wanted, :approved) => :unreachable
    :waiting if has_rival(db, own_id, wanted, :tool) => :blocked
    :waiting if has_rival(db, own_id, wanted, :approved) => :blocked
    :waiting if has_rival(db, own_id, wanted, :waiting) => :contested
    :waiting => :clear
  }
}

// The standing is right, and each conflict that's explained is with a rival that's in the register,
// at the earliest step that they dispute.
pub spec fn is_right(
  db: State,
  own_id: Text,
  status: Status,
  wanted: Binding,
  verdict: Verdict,
) -> Bool {
  verdict.standing == standing(db, own_id, status, wanted) and every conflict in verdict.conflicts {
    is_saved(db, conflict.other)
      and is_rival(db, own_id, wanted, conflict.other.holder, conflict.other.id)
      and if conflict.other.holder == :tool {
        first_catch(conflict.other.binding, wanted) == conflict.step
      } else {
        conflict.step == 0
      }
  }
}

// The same, for a proposal as it's saved.
pub spec fn is_verdict_on(db: State, id: Text, verdict: Verdict) -> Bool {
  saved = db.proposals.row(id) else return false
  is_right(db, id, saved.status, db.binding(saved.terms.keys, saved.terms.context_id), verdict)
}
