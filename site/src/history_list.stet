// A proposal's history, and the form that adds a comment to it.
import avatar { Avatar }
import widgets/relative_time { RelativeTime }
import ../../src/history { ShownEvents }
import ../../src/rows { Deed }

// `cursor` says which page of the history is shown, and is "" for the latest.
pub view HistoryList(events: ShownEvents, edit cursor: Text) {
  if events.earlier is some(earlier) {
    <button on.click={@cursor = earlier}>"Show earlier entries"</button>
  }
  <ol class="history">
    for i, shown in events.items key i {
      (verb, words) = in_words(shown.deed)
      <li>
        <Avatar name={shown.person}/>
        <div>
          <p>
            <span class="deed"><b>{shown.person}</b>" {verb}"</span>" "
            <RelativeTime at={shown.at} is_past={true}/>
          </p>
          if not words.is_empty() { <p class="written">{words}</p> }
        </div>
      </li>
    }
  </ol>
  if not @cursor.is_empty() {
    <button on.click={@cursor = ""}>"Show the latest entries"</button>
  }
}

fn in_words(deed: Deed) -> (Text, Text) {
  match deed {
    :proposed(terms) => ("proposed it", terms)
    :revised(terms) => ("revised it", terms)
    :approved => ("approved it", "")
    :declined(reason) => ("declined it", reason)
    :revoked(reason) => ("revoked its approval", reason)
    :withdrew => ("withdrew it", "")
    :undid_withdrawal => ("undid the withdrawal", "")
    :commented(message) => ("commented", message)
  }
}

pub view CommentForm(proposal_id: Str, on.sent) {
  <form
    on.submit={
      await Server.history.comment(proposal_id, form)
      form.reset()
      await on.sent()
    }
  >
    <textarea
      name="message"
      aria-label="Your comment"
      placeholder="Add to the discussion"
      required
    ></textarea>
    <div class="row"><button class="end">"Comment"</button></div>
  </form>
}
