// The list of every proposal, with how each one stands.
import server/backend { User }
import /share/keys { Sequence }
import ./access
import ./account
import ./facts
import ./proposals { Version }
import ./reach { Verdict }
import ./register
import ./state { State }

// The verdict explains only the worst conflict.
pub data Listed {
  version: Version,
  purpose: Text,
  team: Text,
  author: Text,
  context: Text,
  keys: Sequence,
  verdict: Verdict,
  may_approve: Bool,
}

// An engineer can approve from the list, so a row has to show the revision that it names.
spec fn shows_its_revision(db: State, listed: Listed) -> Bool {
  saved = db.proposals.row(listed.version.id) else return false
  listed.version.revision == saved.revision
    and listed.keys == saved.terms.keys
    and listed.purpose == saved.terms.purpose
    and db.contexts.row(saved.terms.context_id)?.name == listed.context
}

// Gives the newest first.
export query list(user: User, db: State) -> List<Listed> {
  claim succeeds
    and result.map(it => it.version.id) == db.proposals.entries().map(it => it.0).reversed()
  claim succeeds and every one in result { facts.is_verdict_on(db, one.version.id, one.verdict) }
  claim succeeds and every one in result { shows_its_revision(db, one) }

  var lookup = register.Lookup(), listed = List<Listed>()
  for (id, saved) in access.proposals(db, user).reversed() {
    invariant lookup.is_from(db)
    invariant every one in listed { facts.is_verdict_on(db, one.version.id, one.verdict) }
    invariant every one in listed { shows_its_revision(db, one) }

    terms = saved.terms
    wanted = db.binding(terms.keys, terms.context_id)
    verdict = lookup.verdict(db, user, id, saved.status, wanted, 1)
    prove facts.is_verdict_on(db, id, verdict)
    listed.push(Listed {
      version: Version { id, revision: saved.revision },
      purpose: terms.purpose,
      team: terms.team,
      author: account.name_of(db, saved.author_id),
      context: register.context_name(db, terms.context_id),
      keys: terms.keys,
      verdict,
      may_approve: access.allowed(user, saved).has(:approve),
    })
  }

  listed
}
