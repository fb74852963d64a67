// Compares the whole server with a slow, plain model of the brief, over generated histories. The
// model shares no code with the server: it has parents in place of paths, and spells keys as text.
import calls { Seen }
import server/scenarios { anonymous }
import ./contexts
import ./decisions
import ./in_effect
import ./main { play }
import ./office { Office, open_office }
import ./queue
import ./reach { Standing }

// Each letter is one step of a sequence, so one begins another just when its text does.
table Keys | written: Str {
  g        | "G"
  g_g      | "G G"
  g_h      | "G H"
  g_h_g    | "G H G"
}

type Place = desktop | editor | find_bar | terminal

type Step =
  | propose(Keys, Place)
  | reserve(Keys, Place)
  | approve(u8)
  | revoke(u8)
  | move(Place, Place)

type Stage = taken | asked | granted | closed

data Shortcut { id: Text, keys: Keys, place: Place, stage: Stage }

data Model {
  parents: List<Place?> = [none, Place.desktop, Place.editor, Place.desktop],
  shortcuts: List<Shortcut> = [],
}

fn Model.contains(self, outer: Place, inner: Place) -> Bool {
  outer == inner or (@parents[Int(inner)] is some(parent) and @contains(outer, parent))
}

fn Model.rivals(self, one: Shortcut) -> List<Shortcut> {
  @shortcuts.filter(other => {
    (a, b) = (one.keys.written, other.keys.written)
    other != one
      and (a.starts_with(b) or b.starts_with(a))
      and (@contains(one.place, other.place) or @contains(other.place, one.place))
  })
}

fn Model.standing(self, one: Shortcut) -> Standing {
  rivals = @rivals(one)
  holders = rivals.filter(it => it.stage is :taken | :granted)
  if one.stage is :closed { return :declined }
  if one.stage is :granted {
    return if holders.is_empty() { :in_effect } else { :intercepted }
  }

  if holders.any(it => @contains(it.place, one.place)) { return :unreachable }
  if not holders.is_empty() { return :blocked }
  if rivals.any(it => it.stage is :asked) { :contested } else { :clear }
}

fn Model.proposals(self) -> List<Shortcut> { @shortcuts.filter(it => it.stage != :taken) }

fn id_of(at: Office, place: Place) -> Text {
  [at.desktop, at.editor, at.find_bar, at.terminal][Int(place)]
}

// Each of these takes a step on the server too, which has to refuse it just when the model does.

fn Model.reserve(edit self, at: Office, keys: Keys, place: Place) {
  taken = Shortcut { id: "", keys, place, stage: :taken }
  expect (at.reserve(keys.written, id_of(at, place), "Read") fails _) == @shortcuts.has(taken)
  if not @shortcuts.has(taken) { @shortcuts.push(taken) }
}

fn Model.decide(edit self, at: Office, pick: u8, stage: Stage) {
  if @proposals().is_empty() { return }
  chosen = copy @proposals()[Int(pick) % @proposals().size]
  (call, is_allowed) = if stage is :granted {
    (Server.decisions.approve(at.seen(chosen.id)), @standing(chosen) is :clear | :contested)
  } else {
    (Server.decisions.revoke(at.seen(chosen.id), "No."), chosen.stage is :granted)
  }

  expect (at.eve.send(call) fails _) != is_allowed
  if is_allowed { @shortcuts[@shortcuts.find(chosen) else never].stage = stage }
}

fn Model.move(edit self, at: Office, place: Place, parent: Place) {
  var moved = copy self
  moved.parents[Int(place)] = parent
  is_allowed = not @contains(place, parent) and @shortcuts.all(one => {
    one.stage != :granted or moved.rivals(one).all(other => other.stage != :granted)
  })

  listed = at.eve.send(Server.contexts.list()).filter(it => it.id == id_of(at, place))
  expect (at.eve.send(Server.contexts.move(Seen.of(listed[0]), id_of(at, parent))) fails _)
    != is_allowed
  if is_allowed { self = moved }
}

fn Model.compare(self, at: Office) {
  expect at.ann.send(Server.queue.list()).map(it => it.verdict.standing).reversed()
    == @proposals().map(it => @standing(it))
  for place in Place.all {
    here = @shortcuts.filter(it => it.stage is :taken | :granted and @contains(it.place, place))
    shown = anonymous().send(Server.in_effect.keys(id_of(at, place)))
    expect shown.size == here.size
    for one in here.filter(it => it.stage is :granted) {
      is_intercepted = @rivals(one).any(other => here.has(other))
      expect shown.any(
        it => it.entry.id == one.id and it.intercepted_by.is_empty() != is_intercepted
      )
    }
  }
}

test "the server agrees with a plain model" (first: [(Keys, Place); 4], steps: List<Step>)
    with scenarios {
  set_time_limit(5m)
  play(() => {
    at = open_office()
    var model = Model {}
    for step in first.map(((keys, place)) => Step.propose(keys, place)) + steps {
      match step {
        :propose(keys, place) => model.shortcuts.push(Shortcut {
          id: at.propose(keys.written, id_of(at, place), "Act"),
          keys,
          place,
          stage: :asked,
        })
        :reserve(keys, place) => model.reserve(at, keys, place)
        :approve(pick) => model.decide(at, pick, :granted)
        :revoke(pick) => model.decide(at, pick, :closed)
        :move(place, parent) => model.move(at, place, parent)
      }
    }

    model.compare(at)
  })
}
