// Works out whether a shortcut can be reached, and what intercepts it if not.
import /share/keys { spell }
import ./clash { Binding, begins, clashes, fires, first_catch }
import ./rows { Status }

// Who has some keys, or wants them.
pub type Holder = tool | approved | waiting

// A tool's keys or a proposal. `owner` is the name of the tool or the team.
pub data Entry {
  key id: Text,
  holder: Holder,
  binding: Binding,
  purpose: Text,
  owner: Text,
  context: Text,
}

// A proposal doesn't clash with itself. A tool's keys are never that proposal, whatever their id.
fn Entry.is_proposal(self, id: Str) -> Bool { @holder != :tool and @id == id }

// The earliest step of `wanted`, counting from 0, that an entry has or wants. Only a tool listens
// after the first.
pub fn disputed_step(wanted: Binding, other: Entry) -> Size? {
  if other.holder == :tool { return first_catch(other.binding, wanted) }
  if clashes(wanted, other.binding) { 0 } else { none }
}

// What an entry does to a shortcut that it clashes with, worst first.
pub type Effect = swallows_everywhere | swallows_in_places | competes

pub fn effect_on(wanted: Binding, other: Entry) -> Effect? {
  claim (result is none) == (disputed_step(wanted, other) is none)
  claim (result == :competes) == (clashes(wanted, other.binding) and other.holder == :waiting)
  claim if result is some(:swallows_everywhere | :swallows_in_places) {
    (result == :swallows_everywhere) == begins(other.binding.path, wanted.path)
  }

  if disputed_step(wanted, other) is none { return none }
  if other.holder == :waiting { return :competes }
  if other.binding.applies_in(wanted.path) { :swallows_everywhere } else { :swallows_in_places }
}

// A shortcut is only called unreachable if there's nowhere that it would work: the other one is
// listening in every context where it applies.
pub proof fn unreachable_means_everywhere(wanted: Binding, other: Entry, place: [Text]) {
  claim if effect_on(wanted, other) == :swallows_everywhere and fires(wanted, place, wanted.keys) {
    fires(other.binding, place, other.binding.keys)
  }
}

// `step` is where the dispute starts, counting from 0.
pub data Conflict { effect: Effect, other: Entry, step: Size, explanation: Text }

// Gives the worst first, and a tool before a proposal. An approved shortcut can only be hurt by a
// tool, and one that was declined or withdrawn by nothing.
fn obstacles(
  own_id: Str,
  status: Status,
  wanted: Binding,
  entries: [read Entry],
) -> List<(Effect, Size)> {
  claim every (effect, position) in result {
    position < entries.size and harm(own_id, status, wanted, entries[position]) == effect
  }

  claim every other in entries {
    if harm(own_id, status, wanted, other) is some(effect) {
      result.size > 0 and Int(result[0].0) <= Int(effect)
    }
  }

  claim every i in 1..result.size { Int(result[i - 1].0) <= Int(result[i].0) }

  var found = List<(Effect, Size)>()
  for position, other in entries {
    invariant every i in 0..position {
      if harm(own_id, status, wanted, entries[i]) is some(effect) {
        any one in found { one.0 == effect }
      }
    }

    if other.is_proposal(own_id) or not can_hurt(other.holder, status) { continue }
    if effect_on(wanted, other) is some(effect) { found.push((effect, position)) }
  }

  found.sorted_by(((effect, position)) => (Int(effect), Int(entries[position].holder)))
}

table can_hurt(holder: Holder, status: Status) -> Bool {
  _     | :waiting  => true
  :tool | :approved => true
  _     | _         => false
}

// How a proposal stands, in the order in which they need an engineer's attention.
pub type Standing =
  | intercepted
  | clear
  | contested
  | unreachable
  | blocked
  | in_effect
  | declined
  | withdrawn

table standing(status: Status, worst: Effect?) -> Standing {
  :waiting   | none                       => :clear
  :waiting   | some(:competes)            => :contested
  :waiting   | some(:swallows_in_places)  => :blocked
  :waiting   | some(:swallows_everywhere) => :unreachable
  :approved  | none                       => :in_effect
  :approved  | _                          => :intercepted
  :declined  | _                          => :declined
  :withdrawn | _                          => :withdrawn
}

// `conflicts` has the worst few of `conflict_count`.
pub data Verdict { standing: Standing, conflicts: List<Conflict>, conflict_count: Int }

pub spec fn harm(own_id: Text, status: Status, wanted: Binding, other: Entry) -> Effect? {
  if other.is_proposal(own_id) or not can_hurt(other.holder, status) { return none }
  effect_on(wanted, other)
}

// The standing goes by the worst harm that any entry does, and each conflict is with one that does
// some.
pub spec fn is_judged(
  own_id: Text,
  status: Status,
  wanted: Binding,
  entries: [read Entry],
  verdict: Verdict,
) -> Bool {
  worst: Effect? = if any other in entries {
    harm(own_id, status, wanted, other) == :swallows_everywhere
  } {
    Effect.swallows_everywhere
  } else if any other in entries { harm(own_id, status, wanted, other) == :swallows_in_places } {
    Effect.swallows_in_places
  } else if any other in entries { harm(own_id, status, wanted, other) == :competes } {
    Effect.competes
  } else {
    none
  }

  verdict.standing == standing(status, worst) and every conflict in verdict.conflicts {
    entries.has(conflict.other)
      and harm(own_id, status, wanted, conflict.other) == conflict.effect
      and disputed_step(wanted, conflict.other) == conflict.step
  }
}

// Judges a shortcut among `entries`, and explains up to `limit` of its conflicts.
pub fn judge(
  own_id: Str,
  status: Status,
  wanted: Binding,
  entries: [read Entry],
  limit: Size,
) -> Verdict {
  claim if status == :waiting {
    (result.standing == :clear) == every other in entries {
      (other.holder != :tool and other.id == own_id) or disputed_step(wanted, other) is none
    }
  }

  claim is_judged(own_id, status, wanted, entries, result)
  claim result.conflict_count
    == entries.count(other => harm(own_id, status, wanted, other) is not none)
  claim result.conflicts.size == min(limit, result.conflict_count)
  claim every i in 1..result.conflicts.size {
    Int(result.conflicts[i - 1].effect) <= Int(result.conflicts[i].effect)
  }

  found = obstacles(own_id, status, wanted, entries)
  Verdict {
    standing: standing(status, found.first().map(worst => worst.0)),
    conflicts: found[..min(limit, found.size)].map(
      ((effect, position)) => conflict_with(wanted, entries[position], effect)
    ),
    conflict_count: found.size,
  }
}

// The earliest step of a waiting shortcut that any of `entries` disputes, however little harm that
// one does.
pub fn first_disputed_step(own_id: Str, wanted: Binding, entries: [read Entry]) -> Size? {
  entries
    .filter_map(other => if other.is_proposal(own_id) {
      none
    } else {
      disputed_step(wanted, other)
    })
    .min()
}

fn conflict_with(wanted: Binding, other: Entry, effect: Effect) -> Conflict {
  step = disputed_step(wanted, other) else panic("it has an effect")
  var explanation: Text = "{describe(other)} {consequence(wanted.keys.size - step, other, effect)}"
  if other.holder == :tool and wanted.keys.size > 1 {
    explanation += " It's caught at step {step + 1}."
  }

  Conflict { effect, other, step, explanation }
}

fn describe(entry: Entry) -> Text {
  verb = match entry.holder {
    :tool => "takes"
    :approved => "already has"
    :waiting => "has asked for"
  }

  "{entry.owner} {verb} {spell(entry.binding.keys)} for “{entry.purpose}” in {entry.context}."
}

// `steps_left` counts the shortcut's steps from where the dispute starts.
fn consequence(steps_left: Int, other: Entry, effect: Effect) -> Text {
  cause = if other.binding.keys.size < steps_left {
    "That fires before this sequence is finished"
  } else if other.binding.keys.size > steps_left {
    "These keys are taken as the start of that sequence"
  } else {
    "That gets the keys first"
  }

  match effect {
    :swallows_everywhere => "{cause}, so this can never be reached."
    :swallows_in_places => "{cause}, so this can't be reached there."
    :competes => "Only one of the two can be approved."
  }
}
