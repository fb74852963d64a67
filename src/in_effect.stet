// The keys that are in effect in a context, which anyone may see.
import server/backend { User }
import ./access
import ./clash { clashes }
import ./reach { Entry }
import ./register
import ./state { State }

// `intercepted_by` names the tools that take an approved shortcut's keys in this context.
pub data ActiveKeys { entry: Entry, intercepted_by: List<Text> = [] }

// Gives what applies in a context, from itself and those that contain it. None means the top one.
export query keys(_user: User?, db: State, context_id: Text?) -> List<ActiveKeys> by anyone {
  place = if context_id is some(id) { access.context(db, id).path } else { db.child_ids("") }
  taken = place
    .flat_map(outer => access.reservations_in(db, outer))
    .map(((id, row)) => register.tool_entry(db, id, row))
  approved = place
    .flat_map(outer => access.approved_in(db, outer))
    .map(((id, row)) => register.team_entry(db, id, :approved, row.terms))

  taken.map(entry => ActiveKeys { entry })
    + approved.map(entry => ActiveKeys { entry, intercepted_by: interceptors(entry, taken) })
}

fn interceptors(shortcut: Entry, taken: [Entry]) -> List<Text> {
  var names = List<Text>()
  for tool in taken {
    if clashes(shortcut.binding, tool.binding) and not names.has(tool.owner) {
      names.push(tool.owner)
    }
  }

  names
}
