// A field for a key sequence, which can be written out or pressed.
import editing { Draft }
import icons { Icon }
import ../../share/keys { Combination, combine, max_steps, spell }
import ./key_presses { combination_of, modifiers_down }
import ./layout { Field }

pub view KeysField(edit written: Draft<Text>) {
  var is_listening = false
  var steps = List<Combination>()
  var also_held = List<Text>()

  // Keys such as Shift+Insert, which are a step of their own unless another key joins them.
  var pending: Combination? = none

  fn listen() {
    (@is_listening, @steps, @also_held, @pending) = (true, [], [], none)
    Window.focus("keys")
  }

  fn hear(press: KeyEvent) {
    if not @is_listening { return }
    step = combination_of(press, @also_held)

    // Tab always moves on, so that nobody who uses a keyboard is trapped here.
    if step?.text() is some("Tab" | "Shift+Tab") { return }

    press.prevent_default()
    if press.repeat { return }
    if press.code is "Insert" | "CapsLock" { @also_held.push(press.code) }
    is_modifier = press.key is "Control" | "Alt" | "Shift" | "Meta" or @also_held.has(press.code)
    @pending = if is_modifier { combine(modifiers_down(press, @also_held)) } else { none }
    if step is some(pressed) { add(pressed) }
  }

  // Ctrl alone isn't heard, since people tap it to silence a screen reader.
  fn let_go(release: KeyEvent) {
    if not @is_listening or not @also_held.has(release.code) { return }
    @also_held.retain(name => name != release.code)
    if @pending.take() is some(step) { add(step) }
  }

  fn add(step: Combination) {
    if step.text() != "Esc" {
      @steps.push(step)
      @written.set(spell(@steps))
    }

    @is_listening = step.text() != "Esc" and @steps.size < max_steps
  }

  <div>
    <div class="add-row">
      <Field
        label="Keys"
        id="keys"
        value={edit @written}
        placeholder="Such as Ctrl+K then S"
        aria-describedby="keys-hint"
        autocomplete="off"
        spellcheck="false"
        required
        on.keydown={hear(event)}
        on.keyup={let_go(event)}
        on.blur={@is_listening = false}
      />
      <button type="button" on.click={listen()}><Icon name={icons.circle_dot}/>"Press them"</button>
    </div>
    <small id="keys-hint" role="status" class={if @is_listening { "listening" } else { "muted" }}>
      if @is_listening {
        "Listening. Press each combination in turn, and then Esc or Tab. Write out any that your browser or system takes."
      } else {
        "Join keys with +, and put “then” between the steps of a sequence."
      }
    </small>
  </div>
}
