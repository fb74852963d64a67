// All that the server's queries show, and all that the model says they should, as lines of text.
import server/scenarios { anonymous }
import /share/keys { spell }
import ./contexts
import ./helpers/office { Office }
import ./history
import ./in_effect
import ./model { Model, Place, Shortcut, disputed_steps }
import ./proposals
import ./queue
import ./rows { Deed }
import ./tools

pub fn shown(at: Office) -> List<Text> {
  (shown_contexts() + shown_tools(at) + shown_proposals(at)).sorted()
}

pub fn expected(model: Model) -> List<Text> {
  (expected_contexts(model) + expected_tools(model) + expected_proposals(model)).sorted()
}

fn in_any_order(texts: [Text]) -> Text { "[{texts.sorted().join(", ")}]" }

fn in_words(one: Shortcut) -> Text { "{one.purpose}, {one.keys.written} in {one.place.label}" }

// ## The tree, and the keys in effect

fn shown_contexts() -> List<Text> {
  listed = anonymous().send(Server.contexts.list())
  shown_in_effect("the top", none) + listed.flat_map(context => {
    parent = listed.first_where(it => it.id == context.parent_id)?.name else "nothing"
    shown_in_effect(context.name, context.id) + ["{context.name} is in {parent}"]
  })
}

fn expected_contexts(model: Model) -> List<Text> {
  var lines = List<Text>()
  for node in model.tree {
    lines.push("{node.place.label} is in {node.parent?.label else "nothing"}")
    lines.append(expected_in_effect(model, node.place.label, node.place))
    if node.parent is none {
      lines.append(expected_in_effect(model, "the top", node.place))
    }
  }

  lines
}

fn shown_in_effect(label: Str, context_id: Text?) -> List<Text> {
  anonymous().send(Server.in_effect.keys(context_id)).map(active => {
    entry = active.entry
    words = "{entry.purpose}, {spell(entry.binding.keys)} in {entry.context}"
    "{label} has {words} for {entry.owner}, intercepted by {in_any_order(active.intercepted_by)}"
  })
}

fn expected_in_effect(model: Model, label: Str, place: Place) -> List<Text> {
  here = (model.taken + model.proposals).filter(
    it => it.stage is :taken | :granted and model.contains(it.place, place)
  )
  here.map(one => {
    rivals = model.rivals(one).filter(it => one.stage is :granted and here.has(it))
    aids = model.aids.map(aid => Text(aid.label)).filter(aid => rivals.any(it => it.owner == aid))
    owner = if one.stage is :taken { one.owner } else { "Writing" }
    "{label} has {in_words(one)} for {owner}, intercepted by {in_any_order(aids)}"
  })
}

// ## Tools

fn shown_tools(at: Office) -> List<Text> {
  at.ann.send(Server.tools.list()).flat_map(tool => {
    lines: List<Text> = at.ann.send(Server.tools.keys_of(tool.id)).map(taken => {
      words = "{taken.purpose}, {spell(taken.keys)} in {taken.context}"
      caught = "{taken.caught_count}: {taken.caught.map(it => it.purpose).join(", ")}"
      "{tool.details.name} takes {words}, catching {caught}"
    })

    lines + ["{tool.details.name} has {tool.key_ids.size} keys"]
  })
}

fn expected_tools(model: Model) -> List<Text> {
  counts: List<Text> =
    model.aids.map(aid => "{aid.label} has {model.taken.count(it => it.owner == aid.label)} keys")
  counts + model.taken.map(one => {
    rivals = model.rivals(one)
    caught = rivals.filter(it => it.stage is :granted) + rivals.filter(it => it.stage is :asked)
    named = caught[..min(caught.size, 20)].map(it => it.purpose).join(", ")
    Text("{one.owner} takes {in_words(one)}, catching {caught.size}: {named}")
  })
}

// ## Proposals, in the queue and on their own pages

fn shown_proposals(at: Office) -> List<Text> {
  var lines = List<Text>()
  for position, listed in at.ann.send(Server.queue.list()).reversed() {
    (id, verdict) = (listed.version.id, listed.verdict)
    words = "{listed.purpose}, {spell(listed.keys)} in {listed.context}"
    lines.push("{position} is {words} by {listed.author}")
    lines.push("{position} is {verdict.standing.name}, with {verdict.conflict_count} conflicts")

    page = at.ann.send(Server.proposals.one(id)).verdict
    clashes: List<Text> = page.conflicts.map(it => "{it.other.purpose} at step {it.step + 1}")
    lines.push("{position} is {page.standing.name} for {explained(clashes)}")

    events: List<Text> =
      at.ann.send(Server.history.events(id)).items.map(it => "{it.person} {verb(it.deed)}")
    lines.push("{position} has the history {events.join(", ")}")
  }

  lines
}

fn expected_proposals(model: Model) -> List<Text> {
  var lines = List<Text>()
  for position, one in model.proposals {
    standing = model.standing(one).name
    conflicts =
      model.rivals(one).filter(it => (one.stage, it.stage) is (:asked, _) | (:granted, :taken))
    clashes: List<Text> = conflicts.map(it => "{it.purpose} at step {disputed_steps(one, it)[0]}")
    lines.push("{position} is {in_words(one)} by {one.owner}")
    lines.push("{position} is {standing}, with {conflicts.size} conflicts")
    lines.push(
      "{position} is {standing} for {explained(clashes[..min(clashes.size, max_explained)])}"
    )
    lines.push("{position} has the history {one.history.join(", ")}")
  }

  lines
}

const max_explained = 20

// NOTES.md doesn't say which of two equally bad clashes a full page leaves out.
fn explained(purposes: [Text]) -> Text {
  if purposes.size == max_explained { "a full page" } else { in_any_order(purposes) }
}

table verb(deed: Deed) -> Str {
  :proposed(_)      => "proposed"
  :revised(_)       => "revised"
  :approved         => "approved"
  :declined(_)      => "declined"
  :revoked(_)       => "revoked"
  :withdrew         => "withdrew"
  :undid_withdrawal => "undid"
  :commented(_)     => "commented"
}
