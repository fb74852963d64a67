// A slow, plain model of SPEC.md and NOTES.md. It shares no code with the server: it has parents in
// place of paths, and spells keys as text.
import ./reach { Standing }

// Each letter is one step of a sequence, so one begins another just when its text does.
pub table Keys | written: Str {
  g            | "G"
  g_g          | "G then G"
  g_h          | "G then H"
  g_h_g        | "G then H then G"
  h            | "H"
  h_g          | "H then G"
}

pub table Place | label: Str {
  desktop       | "Whole desktop"
  editor        | "Text editor"
  find_bar      | "Find bar"
  terminal      | "Terminal"
}

pub table Aid | label: Str {
  lector      | "Lector"
  lens        | "Lens"
}

// Eve is an accessibility engineer, and Ann isn't.
pub type Person = ann | eve

pub table Wording | written: Str {
  cut             | "Cut"
  loud_cut        | "CUT"
  join            | "Join"
}

// A line of a pasted list, which needn't name a place.
pub data Line { keys: Keys, wording: Wording, place: Place? }

pub type Lines = List<Line> where it.size <= 6
pub type Picks = List<u8> where 1 <= it.size <= 3
pub type Decision = approve | decline | withdraw | undo

// A u8 picks one of the proposals, or for `release`, one of the tools' keys.
pub type Step =
  | propose(Person, Keys, Place)
  | revise(u8, Keys, Place)
  | withdraw(u8)
  | undo(u8)
  | approve(u8)
  | decline(u8)
  | revoke(u8)
  | send_list(Person, Lines, Place)
  | group(Decision, Picks)
  | reserve(Aid, Keys, Place)
  | reserve_list(Aid, Lines, Place)
  | release(u8)
  | add_tool(Aid)
  | remove_tool(Aid)
  | add_context(Place, Place?)
  | move(Place, Place)
  | remove_context(Place)

pub type Stage = taken | asked | granted | declined | withdrawn

// No two have the same purpose and `position`, which is among the proposals. `owner` is the tool or
// the author.
pub data Shortcut {
  position: Int? = none,
  purpose: Text,
  owner: Text,
  keys: Keys,
  place: Place,
  stage: Stage,
  history: List<Text> = [],
}

pub data Node { place: Place, parent: Place? }

// It starts as `open_twins` leaves the office.
pub data Model {
  tree: List<Node> = [
    Node { place: :desktop, parent: none },
    Node { place: :editor, parent: Place.desktop },
    Node { place: :find_bar, parent: Place.editor },
    Node { place: :terminal, parent: Place.desktop },
  ],
  aids: List<Aid> = [Aid.lector],
  proposals: List<Shortcut> = [],
  taken: List<Shortcut> = [],
}

pub fn Model.has(self, place: Place) -> Bool { @tree.any(it => it.place == place) }

pub fn Model.parent(self, place: Place) -> Place? {
  (try @tree.first_where(it => it.place == place)).parent
}

pub fn Model.contains(self, outer: Place, inner: Place) -> Bool {
  outer == inner or (@parent(inner) is some(parent) and @contains(outer, parent))
}

fn start_alike(a: Str, b: Str) -> Bool { a.starts_with(b) or b.starts_with(a) }

// The steps of a proposal, counted from 1, at which `other` has or wants the same keys. A tool
// listens at every step, and another proposal only at the first.
pub fn disputed_steps(proposal: Shortcut, other: Shortcut) -> List<Int> {
  steps = proposal.keys.written.split_text(" then ").list()
  var disputed = List<Int>()
  for skipped in 0..if other.stage is :taken { steps.size } else { 1 } {
    if start_alike(steps[skipped..].join(" then "), other.keys.written) {
      disputed.push(skipped + 1)
    }
  }

  disputed
}

pub fn Model.rivals(self, one: Shortcut) -> List<Shortcut> {
  (@taken + @proposals).filter(other => {
    steps = if one.stage is :taken {
      disputed_steps(other, one)
    } else {
      disputed_steps(one, other)
    }

    (other.purpose, other.position) != (one.purpose, one.position)
      and other.stage is :taken | :asked | :granted
      and not steps.is_empty()
      and (@contains(one.place, other.place) or @contains(other.place, one.place))
  })
}

pub fn Model.standing(self, one: Shortcut) -> Standing {
  rivals = @rivals(one)
  holders = rivals.filter(it => it.stage is :taken | :granted)
  if one.stage is :declined { return :declined }
  if one.stage is :withdrawn { return :withdrawn }
  if one.stage is :granted {
    return if holders.is_empty() { :in_effect } else { :intercepted }
  }

  if holders.any(it => @contains(it.place, one.place)) { return :unreachable }
  if not holders.is_empty() { return :blocked }
  if rivals.is_empty() { :clear } else { :contested }
}

pub fn picked(shortcuts: [Shortcut], pick: u8) -> Shortcut? {
  if shortcuts.is_empty() { none } else { shortcuts[Int(pick) % shortcuts.size] }
}

// The step that takes a group's decision on just one proposal.
pub fn alone(decision: Decision, pick: u8) -> Step {
  match decision {
    :approve => :approve(pick)
    :decline => :decline(pick)
    :withdraw => :withdraw(pick)
    :undo => :undo(pick)
  }
}

// The one who may take a step.
pub fn Model.whose(self, step: Step) -> Person {
  match step {
    :propose(author, _, _) | :send_list(author, _, _) => author
    :group(decision, picks) => @whose(alone(decision, picks[0]))
    :revise(pick, _, _) | :withdraw(pick) | :undo(pick)
      if picked(@proposals, pick)?.owner == "ann" => :ann
    else => :eve
  }
}

// Returns what a step leads to, or none if it has to be refused. `purpose` is for a new shortcut.
pub fn Model.after(self, step: Step, purpose: Str) -> Model? {
  var next = copy self
  person = @whose(step).name
  match step {
    :propose(_, keys, place) if @has(place) => next.proposals.push(Shortcut {
      position: @proposals.size,
      purpose,
      owner: person,
      keys,
      place,
      stage: :asked,
      history: ["{person} proposed"],
    })
    :send_list(author, lines, usual) if @has(usual) => for line in lines {
      place = line.place else usual
      if not next.has_open(line.keys, place, line.wording.written) {
        next = try next.after(:propose(author, line.keys, place), line.wording.written)
      }
    }
    :group(decision, picks) => for pick in picks {
      if @whose(alone(decision, pick)) != @whose(step) { return none }
      next = try next.after(alone(decision, pick), purpose)
    }
    :revise(pick, _, _)
        | :withdraw(pick)
        | :undo(pick)
        | :approve(pick)
        | :decline(pick)
        | :revoke(pick) => {
      was = try picked(@proposals, pick)
      (now, deed) = try @changed(was, step)
      if now != was {
        next.proposals[Int(pick) % @proposals.size] = Shortcut {
          ..now,
          history: was.history + ["{person} {deed}"],
        }
      }
    }
    :reserve(aid, keys, place) if @aids.has(aid) and @has(place) => {
      if @is_taken(aid, keys, place) { return none }
      next.taken.push(Shortcut { purpose, owner: aid.label, keys, place, stage: :taken })
    }
    :reserve_list(aid, lines, usual) if @aids.has(aid) and @has(usual) => for i, line in lines {
      place = line.place else usual
      if not next.is_taken(aid, line.keys, place) {
        next = try next.after(:reserve(aid, line.keys, place), "{purpose}, line {i + 1}")
      }
    }
    :release(pick) => {
      freed = try picked(@taken, pick)
      next.taken.retain(it => it != freed)
    }
    :add_tool(aid) if not @aids.has(aid) => next.aids.push(aid)
    :remove_tool(aid) if @aids.has(aid) => {
      next.aids.retain(it => it != aid)
      next.taken.retain(it => it.owner != aid.label)
    }
    :add_context(place, none) if @tree.is_empty() => next.tree.push(Node { place, parent: none })
    :add_context(place, some(parent)) if @has(parent) and not @has(place) =>
      next.tree.push(Node { place, parent })
    :move(place, parent) if @has(place) and @has(parent) and not @contains(place, parent) => {
      next.tree = @tree.map(it => if it.place == place { Node { place, parent } } else { it })
      if next.has_clashing_approvals() { return none }
    }
    :remove_context(place) if @has(place) and not @is_in_use(place) =>
      next.tree.retain(it => it.place != place)
    else => return none
  }

  next
}

// What a step makes of a proposal, and what its history calls that.
fn Model.changed(self, was: Shortcut, step: Step) -> (Shortcut, Text)? {
  match (step, was.stage) {
    (:revise(_, keys, place), :asked | :declined | :withdrawn) if @has(place) =>
      (Shortcut { ..was, keys, place, stage: :asked }, "revised")
    (:withdraw(_), :asked | :granted) => (Shortcut { ..was, stage: :withdrawn }, "withdrew")
    (:undo(_), :withdrawn) => (Shortcut { ..was, stage: :asked }, "undid")
    (:approve(_), :asked) if @standing(was) is :clear | :contested =>
      (Shortcut { ..was, stage: :granted }, "approved")
    (:decline(_), :asked) => (Shortcut { ..was, stage: :declined }, "declined")
    (:revoke(_), :granted) => (Shortcut { ..was, stage: :declined }, "revoked")
    else => none
  }
}

fn Model.is_taken(self, aid: Aid, keys: Keys, place: Place) -> Bool {
  @taken.any(it => it.owner == aid.label and it.keys == keys and it.place == place)
}

// Every proposal is for the same team.
fn Model.has_open(self, keys: Keys, place: Place, purpose: Str) -> Bool {
  @proposals.any(it => {
    it.stage is :asked | :granted
      and (it.keys, it.place, it.purpose.lower_ascii()) == (keys, place, purpose.lower_ascii())
  })
}

fn Model.has_clashing_approvals(self) -> Bool {
  @proposals.any(one => one.stage is :granted and @rivals(one).any(it => it.stage is :granted))
}

fn Model.is_in_use(self, place: Place) -> Bool {
  @tree.any(it => it.parent == place) or (@taken + @proposals).any(it => it.place == place)
}
