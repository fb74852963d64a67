// A proposal's history, and the form that adds a comment to it.
import avatar { Avatar }
import widgets/relative_time { RelativeTime }
import ../../src/history { ShownEvent }
import ../../src/rows { Deed }

pub view HistoryList(events: [ShownEvent]) {
  <ol class="history">
    for i, shown in events key i {
      (verb, words) = in_words(shown.deed)
      <li>
        <Avatar name={shown.person}/>
        <div>
          <p>
            <span class="deed"><b>{shown.person}</b>" {verb}"</span>" "
            <RelativeTime at={shown.at} is_past={true}/>
          </p>
          if not words.is_empty() { <p class="written">{words}</p> }
        </div>
      </li>
    }
  </ol>
}

fn in_words(deed: Deed) -> (Text, Text) {
  match deed {
    :proposed(terms) => ("proposed it", terms)
    :revised(terms) => ("revised it", terms)
    :approved => ("approved it", "")
    :declined(reason) => ("declined it", reason)
    :revoked(reason) => ("revoked its approval", reason)
    :withdrew => ("withdrew it", "")
    :commented(message) => ("commented", message)
  }
}

pub view CommentForm(proposal_id: Str) {
  <form
    on.submit={
      await Server.history.comment(proposal_id, form)
      form.reset()
    }
  >
    <textarea
      name="message"
      aria-label="Your comment"
      placeholder="Add to the discussion"
      required
    ></textarea>
    <div class="row"><button class="end">"Comment"</button></div>
  </form>
}
