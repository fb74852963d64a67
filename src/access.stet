// Who may do what. Queries and mutations get their rows from these functions, and don't test the
// user themselves.
import calls
import server/backend { User }
import server/private_rows
import server/store { Page }
import ./privacy { published }
import ./roles { Role }
import ./rows { Context, Event, Proposal, Reservation, Status, Terms, Tool, start_of }
import ./state { State }

pub fn is_engineer(user: User) -> Bool { user.role == Role.engineer.rank }

// `task` finishes the sentence that anyone else is refused with.
pub fn check_engineer(user: User, task: Str) {
  if not is_engineer(user) {
    fail calls.forbidden("Only an accessibility engineer can {task}.")
  }
}

// ## What anyone may see
// Every later function takes a User, so a query for visitors can only call these.

pub fn context(db: State, id: Str) -> Context {
  db.contexts.get(id) else fail calls.not_found("That context isn't in the register.")
}

pub fn contexts(db: State) -> List<(Text, Context)> { db.contexts.all().to_list() }

pub fn reservations_in(db: State, context_id: Str) -> List<(Text, Reservation)> {
  db.reservations.all_with_key(it => it.context, context_id).to_list()
}

// Gives only their terms, and leaves out the note, which is for the engineers.
pub fn approved_in(db: State, context_id: Str) -> List<(Text, Terms)> {
  claim every (id, terms) in result {
    published(db, id) == terms and terms.context_id == context_id
  }

  claim every id: Text {
    if published(db, id) is some(terms) and terms.context_id == context_id {
      any found in result { found.0 == id }
    }
  }

  claim result.strictly_sorted((a, b) => a.0 < b.0)

  all = db.proposals.all_with_key(it => it.context, context_id).to_list()
  prove all.strictly_sorted((a, b) => a.0 < b.0)
  approved = all.filter(((_, saved)) => saved.status is :approved)
  prove every id: Text {
    if published(db, id)?.context_id == context_id {
      any found in approved { found.0 == id }
    }
  }

  approved.map(((id, saved)) => (id, Terms { ..saved.terms, note: "" }))
}

// ## Tools

pub fn tool(db: State, _user: User, id: Str) -> Tool {
  db.tools.get(id) else fail calls.not_found("That tool isn't in the register.")
}

pub fn tools(db: State, _user: User) -> List<(Text, Tool)> { db.tools.all().to_list() }

pub fn reservations_of(db: State, _user: User, tool_id: Str) -> List<(Text, Reservation)> {
  db.reservations.all_with_key(it => it.tool, tool_id).to_list()
}

pub fn reservations_starting(db: State, _user: User, start: Str) -> List<(Text, Reservation)> {
  db.reservations.all_with_key(it => it.start, start).to_list()
}

// ## Proposals
// Everyone who is signed in may see them all.

pub fn proposal(db: State, _user: User, id: Str) -> Proposal {
  db.proposals.get(id) else fail calls.not_found("That proposal isn't in the register.")
}

pub fn proposals(db: State, _user: User) -> List<(Text, Proposal)> { db.proposals.all().to_list() }

pub fn proposals_starting(db: State, _user: User, start: Str) -> List<(Text, Proposal)> {
  claim every (id, saved) in result { db.proposals.row(id) == saved }
  claim every id: Text {
    if db.proposals.row(id) is some(saved) and start_of(saved.terms.keys) == start {
      any found in result { found.0 == id }
    }
  }

  db.proposals.all_with_key(it => it.start, start).to_list()
}

pub fn proposals_with_step(db: State, _user: User, step: Str) -> List<(Text, Proposal)> {
  claim every (id, saved) in result { db.proposals.row(id) == saved }
  claim every id: Text {
    if db.proposals.row(id) is some(saved) and any it in saved.terms.keys { it.text() == step } {
      any found in result { found.0 == id }
    }
  }

  db.proposals.all_with_key(it => it.step, step).to_list()
}

// Gives a page of events, newest first, each with the id of whoever did it. This is the only way to
// look inside one, and it takes someone who is signed in.
pub fn history(db: State, _user: User, proposal_id: Str, cursor: Str) -> Page<(Text, Event)> {
  // A history only grows, so reading all of one would stop its page from opening in the end.
  claim result.items.size <= 100

  db.history.all().under(proposal_id).reversed().page<(Text, Event)>(cursor, 100, (_, stored) => {
    event = stored.read(private_rows.read_as(stored.owner)) else panic("it's read as its owner")
    some((copy stored.owner, copy event))
  })
}

pub fn is_author(user: User, saved: Proposal) -> Bool { saved.author_id == user.id }

pub type Action = revise | withdraw | undo_withdrawal | approve | decline | revoke

// Returns the proposal if `user` may do `action` to it. Otherwise the page shows why they may not.
pub fn proposal_to(action: Action, db: State, user: User, id: Str) -> Proposal {
  saved = proposal(db, user, id)
  if refusal(user, saved, action) is some(reason) { fail calls.forbidden(reason) }
  saved
}

// The page offers only these.
pub fn allowed(user: User, saved: Proposal) -> List<Action> {
  Action.all.filter(action => refusal(user, saved, action) is none)
}

fn refusal(user: User, saved: Proposal, action: Action) -> Str? {
  if wrong_person(action, is_author(user, saved), is_engineer(user)) is some(reason) {
    return reason
  }

  wrong_status(action, saved.status)
}

table wrong_person(action: Action, by_author: Bool, by_engineer: Bool) -> Str? {
  :revise or :withdraw or :undo_withdrawal | false | _     => "Only the person who made a proposal can change it."
  :approve or :decline or :revoke          | _     | false => "Only an accessibility engineer can decide on a proposal."
  _                                        | _     | _     => none
}

table wrong_status(action: Action, status: Status) -> Str? {
  :revise              | :approved  => "This has been approved. To change it, withdraw it first."
  :revise              | _          => none
  :undo_withdrawal     | :withdrawn => none
  :undo_withdrawal     | :declined  => "This was declined, and not withdrawn. To ask again, revise it."
  :undo_withdrawal     | _          => "This isn't withdrawn."
  :withdraw or :revoke | :approved  => none
  :revoke              | :waiting   => "This isn't approved."
  _                    | :waiting   => none
  _                    | :approved  => "This has already been approved."
  _                    | :declined  => "This has already been declined."
  _                    | :withdrawn => "This has been withdrawn."
}
