// A picture of the keyboard that shows who has each key, for one set of modifiers at a time.
import icons { Icon }
import widgets/tabs
import ../../share/keys { spell }
import ../../src/in_effect { ActiveKeys }
import ./entry_labels { Owner, Purpose }
import ./key_caps { KeyCaps }
import ./keyboard_layout { Cap, caps }

pub view Keyboard(active: [ActiveKeys]) {
  var picked: List<Text>? = none
  live layers = layers_of(active)
  live held = if @picked is some(picked) and @layers.has(picked) {
    picked
  } else {
    busiest(active, @layers)
  }

  <div class="card stack">
    <tabs.Tabs
      id="layers"
      aria-label="Modifiers held"
      items={@layers}
      selected={@held}
      on.select={@picked = value}
    >
      view label(layer) {
        if layer.is_empty() { "No modifier" } else { {layer.join("+")} }
        " " <span class="badge">"{in_layer(active, layer).size}"</span>
      }
    </tabs.Tabs>
    <tabs.Panel id="layers">
      <Layer held={@held} active={in_layer(active, @held)} key={@held.join("+")}/>
    </tabs.Panel>
  </div>
}

// Each set of modifiers that some shortcut starts with, simplest first.
fn layers_of(active: [ActiveKeys]) -> List<List<Text>> {
  var layers = List<List<Text>>()
  for it in active {
    if not layers.has(it.entry.binding.keys[0].held) { layers.push(it.entry.binding.keys[0].held) }
  }

  layers.sorted_by(layer => (layer.size, layer.join("+")))
}

fn in_layer(active: [ActiveKeys], held: [Text]) -> List<ActiveKeys> {
  active.filter(it => it.entry.binding.keys[0].held == held)
}

fn busiest(active: [ActiveKeys], layers: [List<Text>]) -> List<Text> {
  layers.max_by(layer => in_layer(active, layer).size) else []
}

fn starting_on(active: [ActiveKeys], name: Str) -> List<ActiveKeys> {
  active.filter(it => it.entry.binding.keys[0].key == name)
}

view Layer(held: [Text], active: [ActiveKeys]) {
  var pressed = ""
  live needs_pad =
    caps.any(cap => cap.is_on_number_pad() and not starting_on(active, cap.name).is_empty())

  <div class="scroller">
    <div class="keyboard" class.with-pad={@needs_pad}>
      for i, cap in caps key i {
        if cap.is_on_number_pad() and not @needs_pad { continue }
        <div
          class="place"
          style.grid-row-start={cap.row}
          style.grid-column-start={cap.column}
          style.grid-column-end={cap.column + cap.width}
        >
          users = starting_on(active, cap.name)
          if users.is_empty() {
            <span class="cap" class.held={held.has(cap.name)} aria-hidden="true">
              {cap.legend()}
            </span>
          } else {
            <UsedKey
              cap={cap}
              users={users}
              aria-pressed={@pressed == cap.name}
              on.click={@pressed = cap.name}
            />
          }
        </div>
      }
    </div>
  </div>
  <div class="caption" role="status">
    for user in starting_on(active, @pressed) key user.entry.id {
      <p class="row">
        <KeyCaps steps={user.entry.binding.keys}/> <Purpose active={user}/> <small>
          <Owner entry={user.entry}/>
        </small>
      </p>
    }
  </div>
  <Legend/>
}

view UsedKey(cap: Cap, users: [ActiveKeys], ...button) {
  is_taken = users.any(it => it.entry.holder is :tool)
  uses = users.map(it => "{spell(it.entry.binding.keys)}: {it.entry.purpose}")

  <button
    class="plain cap"
    class.team={not is_taken}
    class.tool={is_taken}
    class.intercepted={users.any(it => not it.intercepted_by.is_empty())}
    aria-label={uses.join(", ")}
    ...
  >
    {cap.legend()}
    if is_taken { <Icon name={icons.accessibility} class="sign"/> }
    if users.any(it => it.entry.binding.keys.size > 1) { <span class="more">"…"</span> }
  </button>
}

view Legend() {
  <ul class="legend" aria-hidden="true">
    <li><span class="cap team"></span>"Approved"</li>
    <li><span class="cap tool"></span>"Assistive tool"</li>
    <li><span class="cap intercepted"></span>"Approved, but intercepted"</li>
    <li><b>"…"</b>"Starts a sequence"</li>
    <li class="end">"Select a key to see what it does."</li>
  </ul>
}
