// The assistive tools, and the keys that they take for themselves.
import calls { Edit, Seen }
import unicode
import server/backend { Tx, User }
import /share/keys { Sequence, spell }
import ./access
import ./clash { intercepts }
import ./inputs
import ./reach { Entry }
import ./register
import ./rows { Name, Purpose, Reservation, Tool, ToolKind, start_of }
import ./state { State }
import ./tool_lines

pub data ToolDetails { name: Name, kind: ToolKind }
pub data ListedTool { key id: Text, details: ToolDetails, key_ids: List<Text> }
pub data Caught { key id: Text, purpose: Text, is_approved: Bool }

// These keys intercept `caught_count` waiting and approved proposals. `caught` has the first few,
// starting with those that are approved.
pub data TakenKeys {
  key id: Text,
  keys: Sequence,
  purpose: Text,
  context: Text,
  caught: List<Caught>,
  caught_count: Int,
}

const max_named = 20
const engineers_task = "record assistive tools and their keys"

fn details_of(tool: Tool) -> ToolDetails { ToolDetails { name: tool.name, kind: tool.kind } }

fn listed(db: State, id: Str, tool: Tool) -> ListedTool {
  ListedTool {
    id,
    details: details_of(tool),
    key_ids: db.reservations.all_with_key(it => it.tool, id).keys(),
  }
}

export query list(user: User, db: State) -> List<ListedTool> {
  all = access.tools(db, user).map(((id, tool)) => listed(db, id, tool))
  all.sorted_by(tool => unicode.name_key(tool.details.name))
}

export query keys_of(user: User, db: State, id: Text) -> List<TakenKeys> {
  // Members can make any number of proposals, which mustn't multiply the size of this reply.
  claim if succeeds {
    every taken in result { taken.caught.size == min(taken.caught_count, 20) }
  }

  claim if succeeds {
    every taken in result { names_what_it_catches(db, taken) }
  }

  var entries_by_start = Map<Text, List<Entry>>(), all = List<TakenKeys>()
  for (reservation_id, reservation) in access.reservations_of(db, user, id) {
    invariant every start, entries in entries_by_start {
      register.has_proposed_with_step(db, start, entries)
    }

    invariant every taken in all {
      taken.caught.size == min(taken.caught_count, 20) and names_what_it_catches(db, taken)
    }

    start = start_of(reservation.keys)
    if not entries_by_start.has(start) {
      entries_by_start[start] = register.proposed_with_step(db, user, start)
    }

    all.push(taken_keys(db, reservation_id, reservation, entries_by_start[start]))
  }

  all
}

spec fn catches(db: State, taken: Reservation, id: Text) -> Bool {
  db.proposals.row(id) is some(proposal)
    and proposal.status is :waiting | :approved
    and intercepts(
      db.binding(taken.keys, taken.context_id),
      db.binding(proposal.terms.keys, proposal.terms.context_id),
    )
}

// It names only proposals that these keys catch. If it leaves one out, it counts more than it
// names, and if that one is approved, so are all those that it names.
spec fn names_what_it_catches(db: State, shown: TakenKeys) -> Bool {
  taken = db.reservations.row(shown.id) else return false
  shown.keys == taken.keys
    and (every named in shown.caught { catches(db, taken, named.id) })
    and every id: Text {
      if catches(db, taken, id) and every named in shown.caught { named.id != id } {
        shown.caught_count > shown.caught.size
          and if is_approved(db, id) {
            every named in shown.caught { is_approved(db, named.id) }
          }
      }
    }
}

spec fn is_approved(db: State, id: Text) -> Bool { db.proposals.row(id)?.status == :approved }

fn taken_keys(db: State, id: Str, taken: Reservation, entries: [Entry]) -> TakenKeys {
  proved require db.reservations.row(id) == taken
  proved require register.has_proposed_with_step(db, start_of(taken.keys), entries)
  claim if succeeds {
    result.caught.size == min(result.caught_count, 20) and names_what_it_catches(db, result)
  }

  caught = caught_by(db, taken, entries).sorted_by(it => not it.is_approved)
  TakenKeys {
    id,
    keys: taken.keys,
    purpose: taken.purpose,
    context: access.context(db, taken.context_id).name,
    caught: caught[..min(caught.size, max_named)],
    caught_count: caught.size,
  }
}

fn caught_by(db: State, taken: Reservation, entries: [Entry]) -> List<Caught> {
  proved require register.has_proposed_with_step(db, start_of(taken.keys), entries)
  claim every id: Text {
    (any caught in result { caught.id == id }) == catches(db, taken, id)
  }

  claim every caught in result { caught.is_approved == is_approved(db, caught.id) }

  binding = db.binding(taken.keys, taken.context_id)
  entries.filter(entry => intercepts(binding, entry.binding)).map(entry => Caught {
    id: entry.id,
    purpose: entry.purpose,
    is_approved: entry.holder == :approved,
  })
}

export mutation add(user: User, edit db: State, edit tx: Tx, details: ToolDetails) -> Text {
  access.check_engineer(user, engineers_task)
  id = tx.new_id()
  db.tools.insert(id, checked_tool(db, id, details))
  id
}

export mutation update(
  user: User,
  edit db: State,
  id: Text,
  details: Edit<ToolDetails>,
) -> ToolDetails {
  access.check_engineer(user, engineers_task)
  tool = checked_tool(db, id, details.over(details_of(access.tool(db, user, id))))
  db.tools.put(id, tool)
  details_of(tool)
}

fn checked_tool(db: State, own_id: Str, details: ToolDetails) -> Tool {
  is_same_name = db.tools.get(own_id)?.name == details.name
  name = if is_same_name { details.name } else { inputs.single_spaced_name(details.name) }
  for row in db.tools.all() {
    if row.key() != own_id and unicode.name_key(row.value().name) == unicode.name_key(name) {
      fail calls.invalid("There's already a tool called {row.value().name}.", field: "name")
    }
  }

  Tool { name, kind: details.kind }
}

// The tool's keys go with it.
export mutation remove(user: User, edit db: State, seen: Seen<ListedTool>) {
  access.check_engineer(user, engineers_task)
  id = seen.value.id
  seen.check_unchanged(listed(db, id, access.tool(db, user, id)))
  for key in db.reservations.all_with_key(it => it.tool, id).keys() { db.reservations.remove(key) }
  db.tools.remove(id)
}

// This isn't refused for clashing with an approved shortcut, since the tool takes the keys anyway.
export mutation reserve(
  user: User,
  edit db: State,
  edit tx: Tx,
  id: Text,
  context_id: Text?,
  keys: Text,
  purpose: Purpose,
) {
  access.check_engineer(user, engineers_task)
  tool = access.tool(db, user, id)
  reservation = Reservation {
    tool_id: id,
    context_id: inputs.context_id(db, context_id),
    keys: inputs.sequence(keys),
    purpose: inputs.purpose(purpose),
  }

  if is_recorded(db, reservation) {
    fail calls.invalid("{tool.name} already takes {spell(reservation.keys)} there.", field: "keys")
  }

  db.reservations.insert(tx.new_id(), reservation)
}

// Records all of a list, or none of it. `context_id` is for the lines that name no context. It
// skips keys that are already there, and returns how many were new.
export mutation reserve_list(
  user: User,
  edit db: State,
  edit tx: Tx,
  id: Text,
  context_id: Text?,
  list: Text,
) -> Int {
  access.check_engineer(user, engineers_task)
  _ = access.tool(db, user, id)
  chosen_id = inputs.context_id(db, context_id)
  var added = 0
  for line in tool_lines.read_all(db, list, chosen_id) {
    reservation = Reservation {
      tool_id: id,
      context_id: line.context_id,
      keys: line.keys,
      purpose: line.purpose,
    }

    if is_recorded(db, reservation) { continue }
    db.reservations.insert(tx.new_id(), reservation)
    added += 1
  }

  added
}

fn is_recorded(db: State, wanted: Reservation) -> Bool {
  db.reservations.all_with_key(it => it.start, start_of(wanted.keys)).values().any(it => {
    it.tool_id == wanted.tool_id and it.context_id == wanted.context_id and it.keys == wanted.keys
  })
}

// A reservation is never edited, so its id says all that the engineer saw.
export mutation release(user: User, edit db: State, id: Text) {
  access.check_engineer(user, engineers_task)
  db.reservations.remove(id)
}
