// Proposals as the page shows them. How each one stands is worked out when it's asked for, and is
// never saved, so it can't be out of date.
import calls { Seen }
import server/backend { User }
import /share/keys { Sequence }
import ./access { Action }
import ./account
import ./facts
import ./proposing { Request, request_of }
import ./reach { Verdict }
import ./register
import ./rows { Proposal }
import ./state { State }

// Which proposal someone decided on, and which revision of it they were looking at.
pub data Version { id: Text, revision: Int }

// Returns the proposal if `user` may do `action` to it, and it's still as they saw it.
pub fn as_seen(action: Action, db: State, user: User, seen: Seen<Version>) -> Proposal {
  claim if succeeds {
    db.proposals.row(seen.value.id) == result and result.revision == seen.value.revision
  }

  saved = access.proposal_to(action, db, user, seen.value.id)
  seen.check_unchanged(Version { id: seen.value.id, revision: saved.revision })
  saved
}

// `trail` has the names of the contexts, from the top one down to the proposal's own.
pub data ShownProposal {
  version: Version,
  request: Request,
  keys: Sequence,
  trail: List<Text>,
  author: Text,
  verdict: Verdict,
  allowed: List<Action>,
}

export query one(user: User, db: State, id: Text) -> ShownProposal {
  claim succeeds == db.proposals.has(id)
  claim if succeeds and db.proposals.row(id) is some(shown) {
    result.version.revision == shown.revision
      and result.keys == shown.terms.keys
      and result.request.context_id == shown.terms.context_id
  }

  claim if succeeds {
    result.version.id == id and facts.is_verdict_on(db, id, result.verdict)
  }

  saved = access.proposal(db, user, id)
  wanted = db.binding(saved.terms.keys, saved.terms.context_id)
  ShownProposal {
    version: Version { id, revision: saved.revision },
    request: request_of(saved.terms),
    keys: saved.terms.keys,
    trail: wanted.path.map(context_id => register.context_name(db, context_id)),
    author: account.name_of(db, saved.author_id),
    verdict: register.verdict(db, user, id, saved.status, wanted),
    allowed: access.allowed(user, saved),
  }
}
