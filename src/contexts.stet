// The tree of contexts, which accessibility engineers arrange.
import calls
import unicode
import server/backend { Tx, User }
import ./access
import ./rows { Context, Name }
import ./state { State }

pub data ListedContext { key id: Text, name: Name, parent_id: Text? }

fn listed(id: Str, context: Context) -> ListedContext {
  ListedContext { id, name: context.name, parent_id: context.parent_id() }
}

export query list(_user: User?, db: State) -> List<ListedContext> by anyone {
  all = access.contexts(db).map(((id, context)) => listed(id, context))
  all.sorted_by(context => unicode.name_key(context.name))
}

// Only the first context has no parent. Returns the new context's id.
export mutation add(user: User, edit db: State, edit tx: Tx, parent_id: Text?, name: Name) -> Text {
  access.check_engineer(user, "arrange contexts")
  if parent_id is none and db.contexts.size() > 0 {
    fail calls.invalid("There's already a top context. Add this one inside it.")
  }

  var path = if parent_id is some(parent) { access.context(db, parent).path } else { List<Text>() }
  id = tx.new_id()
  check_name_is_free(db, name, id)
  path.push(id)
  db.contexts.insert(id, Context { name: unicode.trim(name), path })
  id
}

// Names are unique in the whole tree, so that "in Find bar" is never ambiguous.
fn check_name_is_free(db: State, name: Str, own_id: Str) {
  (id, other) = db.contexts.find(it => it.name, unicode.name_key(unicode.trim(name))) else return
  if id != own_id {
    fail calls.invalid("There's already a context called {other.name}.", field: "name")
  }
}
