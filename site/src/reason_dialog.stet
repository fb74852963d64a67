// Asks an engineer why they're declining or revoking.
import widgets/dialog
import ../../src/rows { Message }

pub view ReasonDialog(title: Str, accept: Str, suggested: Str = "", on.send: Message, on.close) {
  action send(reason: Message) {
    skip if running

    await on.send(reason)
  }

  <dialog.Dialog aria-label={title} on.close={on.close()}>
    <form on.submit={send(form)}>
      <h2>{title}</h2>
      <label>
        "Tell the team why"
        <textarea name="reason" rows="3" value={suggested} required autofocus></textarea>
      </label>
      <footer>
        <button type="button" on.click={on.close()}>"Cancel"</button>
        <button class="danger">{accept}</button>
      </footer>
    </form>
  </dialog.Dialog>
}
