// What the server saves, and the rules that every change has to follow. Rows are held in memory,
// and each change is synced to a log on disk before the reply is sent.
import server/members
import server/saved_state
import server/store
import ./roles { Role }
import ./rows { Context, ContextIndexes, Reservation, ReservationIndexes, Tool, UserName }
import ./rules

pub type State {
  // By user id. Show these to others, and not email addresses.
  pub names: store.Table<Text, UserName> = store.Table(),
  pub contexts: store.Table<Text, Context, store.InMemory, ContextIndexes> = store.Table(),
  pub tools: store.Table<Text, Tool> = store.Table(),
  pub reservations: store.Table<Text, Reservation, store.InMemory, ReservationIndexes> =
    store.Table(),
}

pub State is store.Tables

pub const database = saved_state.Database<State>.new()

// Users sign in with an email address that they've shown is theirs. Their session is in a cookie.
pub const store_options: saved_state.Options = saved_state.Options {
  members: members.Options {
    token_transport: :cookie,
    names: :confirmed_emails,
    top_role: Role.admin.rank,  // An admin who leaves can be removed by another.
  },
}

pub State is saved_state.Stored {
  keeps_members = true
  keeps_jobs = true
  staff_role = Role.admin.rank  // This is the lowest rank for an export that takes `Staff`.

  // These say how rows may change. If one is broken, nothing is saved.
  fn rules(before: State, after: State, edit tx: saved_state.Tx) {
    State { names, contexts, tools, reservations } = after
    is_engineer = tx.role == Role.engineer.rank

    only_own_name = names.all_changes(before.names, (member_id, _, _) => member_id == tx.user_id)
    tx.guard_rule(
      "only an admin can set someone else's name",
      only_own_name or tx.role >= Role.admin.rank,
    )

    engineers_arrange = contexts.all_changes(before.contexts, (_, _, _) => is_engineer)
    kept_engineers_arrange = tx.keeps_rule("only an engineer changes contexts", engineers_arrange)
    proved require kept_engineers_arrange

    engineers_record = tools.all_changes(before.tools, (_, _, _) => is_engineer)
      and reservations.all_changes(before.reservations, (_, _, _) => is_engineer)
    kept_engineers_record = tx.keeps_rule("only an engineer changes tools", engineers_record)
    proved require kept_engineers_record
  }

  // These say how rows agree with each other, whoever saved them.
  fn invariants(before: State, after: State, edit checks: saved_state.Checks) {
    checks.guard_rule("the contexts form one tree", rules.is_one_tree(before, after))
    checks.guard_rule("no shortcut loses its context or tool", rules.has_no_orphans(before, after))
  }
}

pub fn State.path_of(self, context_id: Str) -> List<Text> {
  @contexts.get(context_id)?.path else []
}

pub fn State.child_ids(self, context_id: Str) -> List<Text> {
  @contexts.all_with_key(it => it.parent, context_id).keys()
}

pub fn State.has_shortcuts_in(self, context_id: Str) -> Bool {
  @reservations.count_by(it => it.context, context_id) > 0
}
