// Several people act at once, from screens that they all loaded beforehand. Their replies, and all
// that's shown afterward, have to be what the model gives for some order of the same steps.
import tasks
import server/scenarios
import ./helpers/delays { Delay, hold_back }
import ./main { play }
import ./model { Line, Model, Place, Step, picked }
import ./register { Twins, is_accepted, open_twins }
import ./screens

fn check_race(steps: [Step], delays: [Delay]) {
  play(() => {
    var twins = open_twins()
    for step in opening { expect twins.take_step(step) }
    accepted = simulate(only: [], () => tasks.map_index(steps.size, i => {
      hold_back(delays[i])
      is_accepted(twins.post(twins.model.whose(steps[i]), steps[i], "Race {i}"))
    }))

    shown = screens.shown(twins.at)
    expect orders(steps.size).any(order => {
      replayed(twins.model, steps, order, accepted) is some(model)
        and screens.expected(model) == shown
    })
  })
}

fn orders(count: Int) -> List<List<Int>> {
  if count == 0 { return [List<Int>()] }
  orders(count - 1)
    .flat_map(shorter => List.filled_by(count, at => shorter[..at] + [count - 1] + shorter[at..]))
}

// It's none unless the model accepts the same steps, when they're taken in this order.
fn replayed(seen: Model, steps: [Step], order: [Int], accepted: [Bool]) -> Model? {
  var model = copy seen
  for i in order {
    next = if is_out_of_date(seen, model, steps[i]) {
      none
    } else {
      model.after(steps[i], "Race {i}")
    }

    if accepted[i] != (next is not none) { return none }
    model = next else continue
  }

  model
}

fn is_out_of_date(seen: Model, now: Model, step: Step) -> Bool {
  match step {
    :withdraw(pick) | :undo(pick) | :approve(pick) | :decline(pick) | :revoke(pick) =>
      picked(seen.proposals, pick) != picked(now.proposals, pick)
    :group(_, picks) =>
      picks.any(pick => picked(seen.proposals, pick) != picked(now.proposals, pick))
    :revise(pick, _, _) => {
      (was, is_now) = (picked(seen.proposals, pick), picked(now.proposals, pick))
      (was?.keys, was?.place) != (is_now?.keys, is_now?.place)
    }
    :move(place, _) | :remove_context(place) => seen.parent(place) != now.parent(place)
    :remove_tool(aid) =>
      seen.taken.count(it => it.owner == aid.label) != now.taken.count(it => it.owner == aid.label)
    else => false
  }
}

// Proposal 0 is approved. 1, 2 and 3 clash with each other, and with 0 if the editor moves into the
// terminal. 4 clashes with them all, and 5 and 6 with none. 7 and 8 are withdrawn, and 7 had
// been approved for the keys that 5 wants. Nothing is in the find bar.
const opening: List<Step> = [
  :propose(:ann, :g, :terminal),
  :approve(0),
  :propose(:ann, :g, :editor),
  :propose(:ann, :g_h, :editor),
  :propose(:ann, :g_h_g, :editor),
  :propose(:ann, :g, :desktop),
  :propose(:ann, :h, :editor),
  :propose(:ann, :h_g, :terminal),
  :propose(:ann, :h, :editor),
  :approve(7),
  :propose(:ann, :g_g, :editor),
  :group(:withdraw, [7, 8]),
]

const pasted: List<Line> = [
  Line { keys: :g_g, wording: :cut, place: none },
  Line { keys: :h, wording: :join, place: Place.find_bar },
]

const races: List<List<Step>> = [
  [:approve(1), :approve(2), :approve(3)],
  [:approve(1), :approve(1), :decline(1)],
  [:approve(1), :move(:editor, :terminal), :revoke(0)],
  [:approve(4), :withdraw(0), :approve(2)],
  [:approve(1), :revise(1, :g, :terminal), :withdraw(1)],
  [:approve(2), :reserve(:lector, :g, :find_bar), :move(:find_bar, :terminal)],
  [:move(:editor, :terminal), :move(:terminal, :find_bar), :move(:find_bar, :desktop)],
  [:remove_context(:find_bar), :propose(:ann, :h_g, :find_bar), :move(:terminal, :find_bar)],
  [:remove_tool(:lens), :reserve(:lens, :g, :find_bar), :remove_context(:find_bar)],
  [:group(:approve, [5, 1]), :group(:approve, [6, 2]), :group(:withdraw, [0, 6])],
  [:group(:approve, [6, 5]), :group(:decline, [3, 5]), :reserve(:lens, :h, :find_bar)],
  [:undo(7), :approve(5), :revise(7, :h_g, :editor)],
  [:group(:undo, [7, 8]), :group(:undo, [8]), :undo(7)],
  [
    :send_list(:ann, pasted, :editor),
    :send_list(:eve, pasted, :editor),
    :remove_context(:find_bar),
  ],
]

test "three steps that touch the same rows take effect in some order" (pick: u8, delays: [Delay; 3])
    with scenarios {
  set_time_limit(5m)
  check_race(races[Int(pick) % races.size], delays)
}

test "so do any three of those steps" (picks: [u8; 3], delays: [Delay; 3]) with scenarios {
  set_time_limit(5m)
  steps = races.flat_map(race => race)
  check_race(picks.map(pick => steps[Int(pick) % steps.size]), delays)
}
