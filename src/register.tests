// Compares the whole server with the plain model, over generated histories.
import calls { Edit, Seen }
import server/scenarios { Reply }
import ./contexts { ListedContext }
import ./decisions
import ./groups { Group }
import ./helpers/office { Office, asking, open_office }
import ./lists
import ./main { play }
import ./model { Aid, Decision, Keys, Line, Lines, Model, Picks, Person, Place, Step, picked }
import ./proposals { Version }
import ./proposing
import ./screens
import ./team_lines { Pasted }
import ./tools { ListedTool, ToolDetails }

// What people have on their screens. It keeps what has been removed, so that a step can name that.
pub data Known {
  contexts: Map<Text, ListedContext> = Map(),
  tools: Map<Text, ListedTool> = Map(),
  reservation_ids: Map<Text, Text> = Map(),
  versions: List<Version> = [],
}

// A server and the model, which have taken the same steps.
pub data Twins {
  at: Office,
  model: Model = Model {},
  known: Known = Known {},
  steps_taken: Int = 0,
}

// The model leaves out Web content, since drawn steps meet more often among four contexts.
pub fn open_twins() -> Twins {
  var twins = Twins { at: open_office() }
  twins.look()
  twins.at.eve.send(Server.contexts.remove(Seen.of(twins.known.contexts["Web content"])))
  expect twins.take_step(:add_tool(:lens))
  twins
}

fn Twins.look(edit self) {
  for context in @at.ann.send(Server.contexts.list()) { @known.contexts[context.name] = context }
  @known.versions = @at.listed().map(listed => copy listed.version)
  for tool in @at.ann.send(Server.tools.list()) {
    @known.tools[tool.details.name] = tool
    for taken in @at.ann.send(Server.tools.keys_of(tool.id)) {
      @known.reservation_ids[taken.purpose] = taken.id
    }
  }
}

fn Twins.id_of(self, place: Place) -> Text { @known.contexts[place.label].id }

fn Twins.version(self, pick: u8) -> Version? {
  @known.versions[try (try picked(@model.proposals, pick)).position]
}

fn Twins.seen(self, pick: u8) -> Seen<Version>? { Seen.of(try @version(pick)) }

fn Twins.pasted(self, lines: [Line], usual: Place) -> Pasted {
  texts: List<Text> =
    lines.map(it => "{it.keys.written}\t{it.wording.written}\t{it.place?.label else ""}")
  Pasted { ..@at.pasted(texts.join("\n")), context_id: @id_of(usual) }
}

// Each of a tool's keys needs a purpose of its own, so a line's wording picks how it's laid out.
fn tools_list(lines: [Line], purpose: Str) -> Text {
  var text = ""
  for i, line in lines {
    (written, words) = (line.keys.written, Text("{purpose}, line {i + 1}"))
    text += match (line.wording, line.place?.label) {
      (:cut, label) => "{written}\t{words}\t{label else ""}\n"
      (:loud_cut, label) => " {written} \t {words} \t {(label else "").upper_ascii()} \t\t\r\n\n"
      (:join, some(label)) => "{written}\t{words}\t{label.replace(" ", "\u{a0} ")}\n"
      (:join, none) => "{written}: {words}\n"
    }
  }

  text
}

// Sends a step to the server. It's none if there's nothing for the step to pick.
pub fn Twins.post(self, person: Person, step: Step, purpose: Str) -> Reply? {
  client = if person is :eve { @at.eve } else { @at.ann }
  match step {
    :propose(_, keys, place) =>
      client.post_call(Server.proposing.propose(asking(keys.written, @id_of(place), purpose)))
    :revise(pick, keys, place) => {
      was = try picked(@model.proposals, pick)
      change = Edit.of(
        asking(was.keys.written, @id_of(was.place), was.purpose),
        asking(keys.written, @id_of(place), was.purpose),
      )
      client.post_call(Server.proposing.revise((try @version(pick)).id, change))
    }
    :withdraw(pick) => client.post_call(Server.proposing.withdraw(try @seen(pick)))
    :undo(pick) => client.post_call(Server.proposing.undo_withdrawal(try @seen(pick)))
    :approve(pick) => client.post_call(Server.decisions.approve(try @seen(pick)))
    :decline(pick) => client.post_call(Server.decisions.decline(try @seen(pick), "No."))
    :revoke(pick) => client.post_call(Server.decisions.revoke(try @seen(pick), "No."))
    :send_list(_, lines, usual) => client.post_call(Server.lists.send(@pasted(lines, usual)))
    :group(decision, picks) => {
      group = try Group.of(picks.filter_map(pick => @version(pick)))
      match decision {
        :approve => client.post_call(Server.groups.approve(group))
        :decline => client.post_call(Server.groups.decline(group, "No."))
        :withdraw => client.post_call(Server.groups.withdraw(group))
        :undo => client.post_call(Server.groups.undo_withdrawal(group))
      }
    }
    :reserve(aid, keys, place) => client.post_call(
      Server.tools.reserve(@known.tools[aid.label].id, @id_of(place), keys.written, purpose)
    )
    :reserve_list(aid, lines, usual) => client.post_call(
      Server.tools.reserve_list(
        @known.tools[aid.label].id,
        @id_of(usual),
        tools_list(lines, purpose),
      )
    )
    :release(pick) => client.post_call(
      Server.tools.release(@known.reservation_ids[(try picked(@model.taken, pick)).purpose])
    )
    :add_tool(aid) =>
      client.post_call(Server.tools.add(ToolDetails { name: aid.label, kind: :other }))
    :remove_tool(aid) => client.post_call(Server.tools.remove(Seen.of(@known.tools[aid.label])))
    :add_context(place, parent) =>
      client.post_call(Server.contexts.add(parent.map(it => @id_of(it)), place.label))
    :move(place, parent) =>
      client.post_call(Server.contexts.move(Seen.of(@known.contexts[place.label]), @id_of(parent)))
    :remove_context(place) =>
      client.post_call(Server.contexts.remove(Seen.of(@known.contexts[place.label])))
  }
}

// A 500 isn't a refusal: it means that only a guard stopped the change.
pub fn is_accepted(reply: Reply?) -> Bool {
  status = reply?.status() else return false
  expect status is 200 | 400 | 403 | 404 | 409 | 422
  status == 200
}

// The server has to refuse a step from the wrong person, and from the right one just when the model
// does. Returns whether the step was accepted.
pub fn Twins.take_step(edit self, step: Step) -> Bool {
  @steps_taken += 1
  (person, purpose) = (@model.whose(step), Text("Act {@steps_taken}"))
  if step is not :propose(_, _, _) | :send_list(_, _, _) {
    expect not is_accepted(@post(if person is :eve { :ann } else { :eve }, step, purpose))
  }

  next = @model.after(step, purpose)
  expect is_accepted(@post(person, step, purpose)) == (next is not none)
  @model = next else return false
  @look()
  true
}

pub fn Twins.compare(self) {
  (shown, expected) = (screens.shown(@at), screens.expected(@model))
  expect shown.filter(it => not expected.has(it)) == expected.filter(it => not shown.has(it))
  expect shown == expected
}

// Short histories seldom get as far as an approval that something else runs into.
type History = List<Step> where 20 <= it.size <= 40

test "the server agrees with a plain model" (first: [(Keys, Place, Bool); 4], steps: History)
    with scenarios {
  set_time_limit(5m)
  play(() => {
    var twins = open_twins()
    for position, (keys, place, is_approved) in first {
      expect twins.take_step(:propose(:ann, keys, place))
      if is_approved { _ = twins.take_step(:approve(u8(position))) }
    }

    for step in steps {
      if twins.take_step(step) { twins.compare() }
    }

    twins.compare()
  })
}

// The rounds leave approved and closed proposals for the later lists to run into.
test "they agree on lists and groups, and a list is sent just as it was checked" (
  taken: (Keys, Place),
  rounds: [([Line; 5], Place, [(Decision, Picks); 3]); 3],
) with scenarios {
  set_time_limit(5m)
  play(() => {
    var twins = open_twins()
    expect twins.take_step(:reserve(:lector, taken.0, taken.1))
    for (lines, usual, groups) in rounds {
      twins.check_and_send(lines.map(line => copy line), usual)
      for (decision, picks) in groups { _ = twins.take_step(:group(decision, picks)) }
      twins.compare()
    }
  })
}

// With the find bar removed, some lists name a context that isn't there.
test "they agree on where each line of a tool's list is recorded" (
  has_find_bar: Bool,
  lists: [(Aid, [Line; 4], Place); 3],
) with scenarios {
  set_time_limit(5m)
  play(() => {
    var twins = open_twins()
    if not has_find_bar { expect twins.take_step(:remove_context(:find_bar)) }
    for (aid, lines, usual) in lists {
      _ = twins.take_step(:reserve_list(aid, lines.map(line => copy line), usual))
      twins.compare()
    }
  })
}

// A history seldom undoes a withdrawal after others have taken the keys that it freed.
test "they agree on undoing withdrawals, whatever has happened since" (
  proposed: [(Keys, Place); 6],
  meanwhile: [Step; 3],
  picks: Picks,
) with scenarios {
  set_time_limit(5m)
  play(() => {
    var twins = open_twins()
    for position, (keys, place) in proposed {
      expect twins.take_step(:propose(:ann, keys, place))
      _ = twins.take_step(:approve(u8(position)))
      if position == 2 { expect twins.take_step(:group(:withdraw, [0, 1, 2])) }
    }

    for step in meanwhile { _ = twins.take_step(step) }
    _ = twins.take_step(:group(:undo, picks.map(pick => pick % 4)))
    twins.compare()
    for position in 0..4 { _ = twins.take_step(:undo(u8(position))) }
    twins.compare()
  })
}

fn Twins.check_and_send(edit self, lines: Lines, usual: Place) {
  previews = @at.ann.send(Server.lists.check(@pasted(lines, usual))).new
  earlier = @model.proposals.size
  expect @take_step(:send_list(:ann, lines, usual))
  added = @at.listed()[earlier..]
  expect added.size == previews.size
  for i, shown in previews {
    sent = added[i]
    expect (shown.keys, shown.purpose, shown.context) == (sent.keys, sent.purpose, sent.context)
    expect shown.verdict.standing == sent.verdict.standing
    expect shown.verdict.conflict_count == sent.verdict.conflict_count
    expect shown.verdict.conflicts.map(it => it.explanation)
      == sent.verdict.conflicts.map(it => it.explanation)

    rival =
      added.find_where(other => sent.verdict.conflicts.any(it => it.other.id == other.version.id))
    expect shown.rival_line == rival.map(at => previews[at].number)
  }
}

// A few generated histories can miss a pair of sequences, so this goes through them all.
test "they agree on what any keys of a tool do to every sequence" with scenarios {
  set_time_limit(5m)
  (taken, place) = (each(Keys.all), each(Place.desktop, Place.find_bar, Place.terminal))
  play(() => {
    var twins = open_twins()
    for keys in Keys.all { expect twins.take_step(:propose(:ann, keys, :editor)) }
    expect twins.take_step(:reserve(:lector, taken, place))
    twins.compare()
    for position in reverse 0..Keys.all.size { _ = twins.take_step(:approve(u8(position))) }
    twins.compare()

    // This catches some that have been approved.
    expect twins.take_step(:reserve(:lens, :g, :editor))
    twins.compare()
  })
}

// A history seldom has a key that catches more proposals than it names.
test "they agree on which proposals a crowded key names" (
  others: [(Keys, Place, Bool); 12],
  place: Place,
) with scenarios {
  set_time_limit(5m)
  play(() => {
    var twins = open_twins()
    for (keys, other_place, is_approved) in others {
      for _ in 0..2 { expect twins.take_step(:propose(:ann, :h_g, place)) }
      expect twins.take_step(:propose(:ann, keys, other_place))
      if is_approved {
        _ = twins.take_step(:approve(u8(twins.model.proposals.size - 1)))
      }
    }

    for keys in [Keys.g, Keys.h, Keys.h_g] {
      expect twins.take_step(:reserve(:lector, keys, place))
    }

    twins.compare()
  })
}

// A generated history has proposals from the start, so it can't empty the tree.
test "they agree as the register is emptied, and started again under another top" with scenarios {
  history: List<(Step, Bool)> = [
    (:reserve(:lector, :g, :terminal), true),
    (:reserve(:lens, :g, :terminal), true),
    (:release(0), true),
    (:remove_context(:terminal), false),
    (:remove_tool(:lens), true),
    (:reserve(:lens, :g, :terminal), false),
    (:remove_context(:terminal), true),
    (:remove_context(:editor), false),
    (:remove_context(:find_bar), true),
    (:remove_context(:editor), true),
    (:add_context(:editor, none), false),
    (:remove_context(:desktop), true),
    (:add_context(:editor, Place.desktop), false),
    (:add_context(:editor, none), true),
    (:add_context(:desktop, Place.editor), true),
    (:propose(:eve, :g, :desktop), true),
    (:revise(0, :g, :terminal), false),
    (:withdraw(0), true),
    (:remove_context(:desktop), false),
    (:revise(0, :g_h, :editor), true),
    (:remove_context(:desktop), true),
    (:approve(0), true),
  ]
  play(() => {
    var twins = open_twins()
    for (step, is_allowed) in history {
      expect twins.take_step(step) == is_allowed
      twins.compare()
    }
  })
}
