// Who may do what. Queries and mutations get their rows from these functions, and don't test the
// user themselves.
import calls
import server/backend { User }
import ./roles { Role }
import ./rows { Context, Reservation, Tool }
import ./state { State }

pub fn is_engineer(user: User) -> Bool { user.role == Role.engineer.rank }

// `task` finishes the sentence that anyone else is refused with.
pub fn check_engineer(user: User, task: Str) {
  if not is_engineer(user) {
    fail calls.forbidden("Only an accessibility engineer can {task}.")
  }
}

// ## Contexts
// Anyone may see them, even a visitor.

pub fn context(db: State, id: Str) -> Context {
  db.contexts.get(id) else fail calls.not_found("That context isn't in the register.")
}

pub fn contexts(db: State) -> List<(Text, Context)> { db.contexts.all().to_list() }

// ## Tools

pub fn tool(db: State, _user: User, id: Str) -> Tool {
  db.tools.get(id) else fail calls.not_found("That tool isn't in the register.")
}

pub fn tools(db: State, _user: User) -> List<(Text, Tool)> { db.tools.all().to_list() }

pub fn reservations_of(db: State, _user: User, tool_id: Str) -> List<(Text, Reservation)> {
  db.reservations.all_with_key(it => it.tool, tool_id).to_list()
}
