// Turns saved rows into the entries that reach.stet judges.
import server/backend { User }
import /share/keys { Sequence }
import ./access
import ./clash { Binding }
import ./facts
import ./reach { Entry, Holder, Verdict }
import ./rows { Proposal, Reservation, Status, Terms, start_of }
import ./state { State }

pub fn tool_entry(db: State, id: Str, taken: Reservation) -> Entry {
  Entry {
    id,
    holder: :tool,
    binding: db.binding(taken.keys, taken.context_id),
    purpose: taken.purpose,
    owner: db.tools.get(taken.tool_id)?.name else panic("a reservation's tool exists"),
    context: context_name(db, taken.context_id),
  }
}

pub fn team_entry(db: State, id: Str, holder: Holder, terms: Terms) -> Entry {
  Entry {
    id,
    holder,
    binding: db.binding(terms.keys, terms.context_id),
    purpose: terms.purpose,
    owner: terms.team,
    context: context_name(db, terms.context_id),
  }
}

pub fn context_name(db: State, id: Str) -> Text {
  db.contexts.get(id)?.name else panic("a shortcut's context exists")
}

fn taken_starting(db: State, user: User, start: Str) -> List<Entry> {
  claim has_taken_starting(db, start, result)

  access.reservations_starting(db, user, start).map(((id, taken)) => tool_entry(db, id, taken))
}

fn proposed_starting(db: State, user: User, start: Str) -> List<Entry> {
  claim has_proposed_starting(db, start, result)

  open_entries(db, access.proposals_starting(db, user, start))
}

// Leaves out the proposals that were declined or withdrawn.
fn open_entries(db: State, proposals: [(Text, Proposal)]) -> List<Entry> {
  proved require every (id, saved) in proposals { db.proposals.row(id) == saved }
  claim every entry in result { entry.holder != :tool and facts.is_saved(db, entry) }
  claim every (id, _) in proposals {
    every holder: Holder {
      if holder != :tool and facts.held(db, holder, id) is not none {
        any entry in result { entry.holder == holder and entry.id == id }
      }
    }
  }

  proposals.filter_map(((id, proposal)) => match proposal.status {
    :approved => some(team_entry(db, id, :approved, proposal.terms))
    :waiting => some(team_entry(db, id, :waiting, proposal.terms))
    :declined | :withdrawn => none
  })
}

// The waiting and approved proposals that have this combination at any step, oldest first.
pub fn proposed_with_step(db: State, user: User, step: Str) -> List<Entry> {
  claim has_proposed_with_step(db, step, result)

  open_entries(db, access.proposals_with_step(db, user, step))
}

// Each entry is a proposal in the register, and none that has this step is left out.
pub spec fn has_proposed_with_step(db: State, step: Text, entries: [Entry]) -> Bool {
  (every entry in entries { entry.holder != :tool and facts.is_saved(db, entry) })
    and every holder: Holder {
      every id: Text {
        if holder != :tool
            and facts.held(db, holder, id) is some(binding)
            and any it in binding.keys { it.text() == step } {
          any entry in entries { entry.holder == holder and entry.id == id }
        }
      }
    }
}

spec fn has_taken_starting(db: State, start: Text, entries: [Entry]) -> Bool {
  (every entry in entries { facts.is_saved(db, entry) }) and misses_none(db, start, :tool, entries)
}

spec fn has_proposed_starting(db: State, start: Text, entries: [Entry]) -> Bool {
  (every entry in entries { facts.is_saved(db, entry) })
    and misses_none(db, start, :approved, entries)
    and misses_none(db, start, :waiting, entries)
}

spec fn misses_none(db: State, start: Text, holder: Holder, entries: [Entry]) -> Bool {
  every id: Text {
    if facts.held(db, holder, id) is some(binding) and start_of(binding.keys) == start {
      any entry in entries { entry.holder == holder and entry.id == id }
    }
  }
}

// The entries that one query has looked up so far, by the combination that they start with.
pub type Lookup { taken: Map<Text, List<Entry>> = Map(), proposed: Map<Text, List<Entry>> = Map() }

pub fn Lookup.new() -> Lookup { Lookup {} }

pub spec fn Lookup.is_from(self, db: State) -> Bool {
  (every start, entries in @taken { has_taken_starting(db, start, entries) })
    and every start, entries in @proposed { has_proposed_starting(db, start, entries) }
}

spec fn Lookup.covers(self, sequence: Sequence) -> Bool {
  @proposed.has(start_of(sequence)) and every step in sequence { @taken.has(step.text()) }
}

fn Lookup.load(edit self, db: State, user: User, sequence: Sequence) {
  proved require @is_from(db)
  claim @is_from(db) and @covers(sequence)

  start = start_of(sequence)
  if not @proposed.has(start) { @proposed[start] = proposed_starting(db, user, start) }
  for done, step in sequence {
    invariant @is_from(db) and @proposed.has(start)
    invariant every i in 0..done { @taken.has(sequence[i].text()) }

    if not @taken.has(step.text()) { @taken[step.text()] = taken_starting(db, user, step.text()) }
  }
}

// All that could be in the way of these keys, in any context, and each just once: the tools' keys
// that start with any of the steps, and the proposals that have the same start. They're borrowed,
// since the list of proposals may ask for thousands at every row.
fn Lookup.candidates(self, sequence: Sequence) -> List<read Entry> {
  from self

  proved require @covers(sequence)
  claim every entry in result {
    @proposed[start_of(sequence)].has(entry)
      or any step in sequence { @taken[step.text()].has(entry) }
  }

  claim every entry in @proposed[start_of(sequence)] { result.has(entry) }
  claim every step in sequence {
    every entry in @taken[step.text()] { result.has(entry) }
  }

  var entries = List<read Entry>()
  for position, step in sequence {
    invariant every entry in entries {
      any it in sequence { @taken[it.text()].has(entry) }
    }

    invariant every i in 0..position {
      every entry in @taken[sequence[i].text()] { entries.has(entry) }
    }

    if sequence[..position].has(step) { continue }
    for entry in @taken[step.text()] { entries.push(entry) }
  }

  for entry in @proposed[start_of(sequence)] { entries.push(entry) }
  entries
}

// Each entry is in the register, and nothing that could be in the way of these keys is left out.
spec fn has_all_for(db: State, sequence: Sequence, entries: [read Entry]) -> Bool {
  (every entry in entries { facts.is_saved(db, entry) }) and every holder: Holder {
    every id: Text {
      if facts.held(db, holder, id) is some(other)
          and (other.keys[0] == sequence[0] or (holder == :tool and sequence.has(other.keys[0]))) {
        any entry in entries { entry.holder == holder and entry.id == id }
      }
    }
  }
}

// Judging a shortcut among its candidates is as good as judging it among them all.
proof fn candidates_are_enough(
  db: State,
  own_id: Text,
  status: Status,
  wanted: Binding,
  entries: [read Entry],
  judged: Verdict,
) {
  require has_all_for(db, wanted.keys, entries)
  require reach.is_judged(own_id, status, wanted, entries, judged)
  claim facts.is_right(db, own_id, status, wanted, judged)
}

const max_explained = 20

// Explains up to `limit` of the conflicts.
pub fn Lookup.verdict(
  edit self,
  db: State,
  user: User,
  own_id: Str,
  status: Status,
  wanted: Binding,
  limit: Size = max_explained,
) -> Verdict {
  proved require @is_from(db)
  claim @is_from(db) and facts.is_right(db, own_id, status, wanted, result)

  @load(db, user, wanted.keys)
  entries = @candidates(wanted.keys)
  judged = reach.judge(own_id, status, wanted, entries, limit)
  prove has_all_for(db, wanted.keys, entries)
  proof candidates_are_enough(db, own_id, status, wanted, entries, judged)
  judged
}

pub fn Lookup.first_disputed_step(
  edit self,
  db: State,
  user: User,
  own_id: Str,
  wanted: Binding,
) -> Size? {
  proved require @is_from(db)
  claim @is_from(db)

  @load(db, user, wanted.keys)
  reach.first_disputed_step(own_id, wanted, @candidates(wanted.keys))
}

pub fn verdict(db: State, user: User, own_id: Str, status: Status, wanted: Binding) -> Verdict {
  claim facts.is_right(db, own_id, status, wanted, result)

  var lookup = Lookup()
  lookup.verdict(db, user, own_id, status, wanted)
}
