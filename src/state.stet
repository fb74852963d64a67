// What the server saves, and the rules that every change has to follow. Rows are held in memory,
// and each change is synced to a log on disk before the reply is sent.
import server/members
import server/private_rows { Private }
import server/saved_state
import server/store
import /share/keys { Sequence }
import ./allowance
import ./approvals
import ./clash { Binding }
import ./references
import ./roles { Role }
import ./rows {
  Context, ContextIndexes, Event, Proposal, ProposalIndexes, Reservation, ReservationIndexes, Tool,
  Usage, UserName,
}
import ./rules
import ./tree

pub type State {
  // By user id. Show these to others, and not email addresses.
  pub names: store.Table<Text, UserName> = store.Table(),
  pub contexts: store.Table<Text, Context, store.InMemory, ContextIndexes> = store.Table(),
  pub tools: store.Table<Text, Tool> = store.Table(),
  pub reservations: store.Table<Text, Reservation, store.InMemory, ReservationIndexes> =
    store.Table(),
  pub proposals: store.Table<Text, Proposal, store.InMemory, ProposalIndexes> = store.Table(),

  // By the proposal's id and then the event's. An event's owner is whoever did it.
  pub history: store.Table<(Text, Text), Private<Event>> = store.Table(),
  pub usage: store.Table<Text, Usage> = store.Table(),  // by user id
}

pub State is store.Tables

pub const database = saved_state.Database<State>.new()

// Users sign in with an email address that they've shown is theirs. Their session is in a cookie.
pub const store_options: saved_state.Options = saved_state.Options {
  members: members.Options {
    token_transport: :cookie,
    names: :confirmed_emails,
    top_role: Role.admin.rank,  // An admin who leaves can be removed by another.
  },
}

pub State is saved_state.Stored {
  keeps_members = true
  keeps_jobs = true
  staff_role = Role.admin.rank  // This is the lowest rank for an export that takes `Staff`.

  // These say how rows may change. If one is broken, nothing is saved.
  fn rules(before: State, after: State, edit tx: saved_state.Tx) {
    State { names, contexts, tools, reservations, proposals, history, usage } = after
    is_engineer = tx.role == Role.engineer.rank

    only_own_name = names.all_changes(before.names, (member_id, _, _) => member_id == tx.user_id)
    tx.guard_rule(
      "only an admin can set someone else's name",
      only_own_name or tx.role >= Role.admin.rank,
    )

    tx.guard_rule(
      "a new name or purpose doesn't look empty",
      rules.adds_nothing_blank(before, after),
    )
    tx.guard_rule(
      "a new context's or tool's name has single spaces",
      rules.adds_only_single_spaces(before, after),
    )

    engineers_arrange = contexts.all_changes(before.contexts, (_, _, _) => is_engineer)
    kept_engineers_arrange = tx.keeps_rule("only an engineer changes contexts", engineers_arrange)
    proved require kept_engineers_arrange

    engineers_record = tools.all_changes(before.tools, (_, _, _) => is_engineer)
      and reservations.all_changes(before.reservations, (_, _, _) => is_engineer)
    kept_engineers_record = tx.keeps_rule("only an engineer changes tools", engineers_record)
    proved require kept_engineers_record

    engineers_decide = proposals.all_new_values(
      before.proposals,
      it => it.status,
      status => { is_engineer or status is :waiting | :withdrawn },
    )
    kept_engineers_decide = tx.keeps_rule("only an engineer approves or declines", engineers_decide)
    proved require kept_engineers_decide

    kept_tools_first =
      tx.keeps_rule("nothing is approved over a tool's keys", rules.spares_tools(before, after))
    proved require kept_tools_first

    kept_terms =
      tx.keeps_rule("what's approved isn't edited", rules.approves_unedited(before, after))
    proved require kept_terms

    kept_authors =
      tx.keeps_rule("a proposal is its author's", rules.respects_authors(before, after, tx.user_id))
    proved require kept_authors

    kept_closed =
      tx.keeps_rule("a closed proposal is only reopened", rules.reopens_first(before, after))
    proved require kept_closed

    is_honest = history.all_changes(before.history, (_, old_event, new_event) => {
      old_event is none and new_event?.owner == tx.user_id
    })

    kept_history = tx.keeps_rule("history isn't forged or rewritten", is_honest)
    proved require kept_history

    is_recorded = proposals.all_changes(before.proposals, (id, _, _) => {
      history.count_under(id) > before.history.count_under(id)
    })

    kept_record = tx.keeps_rule("every change to a proposal is in its history", is_recorded)
    proved require kept_record

    // A decision names the revision that was seen, so no two forms of a proposal may share one.
    is_renumbered = proposals.all_changes(before.proposals, (_, was, now) => match (was, now) {
      (some(earlier), some(proposal)) => proposal.revision > earlier.revision
      else => true
    })

    kept_revisions = tx.keeps_rule("each change to a proposal is a new revision", is_renumbered)
    proved require kept_revisions

    used = allowance.used(after, tx.user_id, tx.now)
    added = history.size() - before.history.size()
    is_counted = used == allowance.used(before, tx.user_id, tx.now) + added
    is_allowed = usage.all_changes(before.usage, (member_id, _, _) => member_id == tx.user_id)
      and (is_engineer or (is_counted and (added == 0 or used <= 500)))
    kept_allowance = tx.keeps_rule("only an engineer adds over 500 entries a day", is_allowed)
    proved require kept_allowance

    // No change needs the guards in `invariants` to stop it. This never runs.
    if not tx.skips_proof {
      proved require if tree.is_one(before) { tree.is_one(after) }
      proved require if references.are_whole(before) { references.are_whole(after) }
      proved require if is_sound(before) { approvals.no_two_clash(after) }
    }
  }

  // These say how rows agree with each other, whoever saved them.
  fn invariants(before: State, after: State, edit checks: saved_state.Checks) {
    checks.guard_rule("the contexts form one tree", tree.stays_one(before, after))
    checks.guard_rule("no shortcut loses its context or tool", references.stay_whole(before, after))
    checks.guard_rule("no two approved proposals clash", approvals.adds_no_clash(before, after))

    // Those guards look only at what changed. It's proved that this is enough for all of the rows,
    // including those that the server starts on.
    proved require if tree.is_one(before) and checks.have_passed() { tree.is_one(after) }
    proved require if references.are_whole(before) and checks.have_passed() {
      references.are_whole(after)
    }

    proved require if is_sound(before) and checks.have_passed() { approvals.no_two_clash(after) }
  }
}

// An empty register has all three, and the claims above say that each is then kept.
pub spec fn is_sound(db: State) -> Bool {
  tree.is_one(db) and references.are_whole(db) and approvals.no_two_clash(db)
}

pub proof fn starts_sound() { claim is_sound(State {}) }

pub fn State.path_of(self, context_id: Str) -> List<Text> {
  @contexts.get(context_id)?.path else []
}

pub fn State.binding(self, sequence: Sequence, context_id: Str) -> Binding {
  // The rules and the code both call this, so only these claims would notice a mistake in it.
  claim result.keys == sequence
  claim if @contexts.row(context_id) is some(context) { result.path == context.path }

  Binding { keys: sequence, path: @path_of(context_id) }
}

pub fn State.child_ids(self, context_id: Str) -> List<Text> {
  @contexts.all_with_key(it => it.parent, context_id).keys()
}

pub fn State.has_shortcuts_in(self, context_id: Str) -> Bool {
  @reservations.count_by(it => it.context, context_id) > 0
    or @proposals.count_by(it => it.context, context_id) > 0
}
