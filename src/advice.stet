// Helps someone who is writing a proposal.
import unicode
import server/backend { User }
import /share/key_parser
import /share/keys { Sequence, combine }
import ./access
import ./facts
import ./reach { Verdict }
import ./register
import ./state { State }

// `alternatives` are similar keys that are clear, if these aren't.
pub data Judged { keys: Sequence, verdict: Verdict, alternatives: List<Sequence> }

pub type Trial = incomplete(Text) | judged(Judged)

// Says how a proposal with these keys would stand. `own_id` is the one that's being revised, or "".
export query try_keys(
  user: User,
  db: State,
  own_id: Text,
  context_id: Text,
  written: Text,
) -> Trial {
  claim if key_parser.parse(written) returns meant and db.contexts.has(context_id) {
    succeeds and result is :judged(judged) and judged.keys == meant
  }

  claim if succeeds and result is :judged(judged) {
    facts.is_right(db, own_id, :waiting, db.binding(judged.keys, context_id), judged.verdict)
      and every other in judged.alternatives {
        facts.standing(db, own_id, :waiting, db.binding(other, context_id)) == :clear
      }
  }

  sequence = key_parser.parse(written) catch problem { return :incomplete(problem.reason) }
  if not db.contexts.has(context_id) {
    return :incomplete("Choose a context to check these keys in.")
  }

  wanted = db.binding(sequence, context_id)
  var lookup = register.Lookup()
  verdict = lookup.verdict(db, user, own_id, :waiting, wanted)
  var alternatives = if verdict.standing is :clear {
    List<Sequence>()
  } else {
    step = lookup.first_disputed_step(db, user, own_id, wanted) else panic("it isn't clear")
    variations(sequence, step)
  }

  alternatives.retain(
    other => lookup.verdict(db, user, own_id, :waiting, db.binding(other, context_id)).standing
      is :clear
  )
  alternatives.truncate(3)
  :judged(Judged { keys: sequence, verdict, alternatives })
}

// Ctrl+Alt isn't offered, since many keyboards type characters with it.
const usual_modifiers: List<List<Text>> = [
  ["Ctrl"],
  ["Ctrl", "Shift"],
  ["Alt"],
  ["Alt", "Shift"],
  ["Super"],
  ["Super", "Shift"],
]

// The same sequence, with other modifiers held at one step.
fn variations(sequence: Sequence, step: Size) -> List<Sequence> {
  usual_modifiers.filter_map(held => {
    var steps: List<keys.Combination> = copy sequence
    steps[step] = try combine(held + [copy sequence[step].key])
    Sequence.of(steps)
  })
}

// `usual` is the team that this person last proposed for, or "".
pub data Teams { names: List<Text>, usual: Text }

export query teams(user: User, db: State) -> Teams {
  var names = Map<Text, Text>(), usual = ""
  for (_, proposal) in access.proposals(db, user) {
    names[unicode.name_key(proposal.terms.team)] = proposal.terms.team
    if access.is_author(user, proposal) { usual = proposal.terms.team }
  }

  Teams { names: names.values().sorted(), usual }
}

// Each way that a team's name has been written, whatever its case.
export query spellings(user: User, db: State, team: Text) -> List<Text> {
  wanted = unicode.name_key(team)
  var found = Set<Text>()
  for (_, proposal) in access.proposals(db, user) {
    if unicode.name_key(proposal.terms.team) == wanted { _ = found.add(proposal.terms.team) }
  }

  found.into_list()
}
