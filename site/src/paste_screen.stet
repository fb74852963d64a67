// Proposing a team's whole list at once.
import drafts
import editing { Draft }
import router
import extra/data_table { Query }
import widgets/toasts
import ../../src/advice
import ../../src/contexts
import ../../src/lists { Checked }
import ../../src/team_lines { Pasted }
import ./kept_draft { CancelButton, kept_draft }
import ./layout { Shell }
import ./list_report { ListReport }
import ./request_fields { ContextField, NoteField, TeamField }

// Which of the form's buttons was pressed. Enter presses the first.
type Intent = check | send

view PasteScreen() at "/paste" in Shell {
  live all = await Server.contexts.list()
  live teams = await Server.advice.teams()
  live kept = kept_draft("list", usual_team: @teams.usual)
  var draft = Draft<Pasted>.blank().preset((edit new) => {
    if not @kept.starting_team.is_empty() { new.team.set(@kept.starting_team) }
  })

  var last_check: (Pasted, Checked)? = none

  // Returns the team, if its list was sent.
  fn submit(pasted: Pasted, intent: Intent) -> Text? {
    @last_check = none
    if intent is :check {
      checked = await Server.lists.check(pasted)
      @last_check = (pasted, checked)
      Window.focus("report")
      return none
    }

    sent = await Server.lists.send(pasted)
    added = sent.ids.size.with_noun("proposal", "proposals")
    toasts.show("Added {added}, and skipped {sent.skipped}.", kind: :success)
    pasted.team
  }

  <title>"Paste a list"</title>
  <main class="flow">
    <hgroup>
      <h1>"Paste a list"</h1>
      <p>"Propose up to 500 of a team's shortcuts at once. Checking them saves nothing."</p>
    </hgroup>
    if @all.is_empty() {
      <p class="empty">
        "There's nowhere to put a shortcut until an accessibility engineer adds a context."
      </p>
    } else {
      <form
        class="card pasting"
        edits={edit @draft}
        key={1}
        on.submit={
          if await submit(form) is some(team) {
            form.reset()
            spellings = await Server.advice.spellings(team)
            router.push("/proposals?filter={filter_by(spellings)}")
          }
        }
      >
        <div class="with-aside">
          <ListField list={edit @draft.list}/>
          <div class="stack">
            <TeamField team={edit @draft.team} teams={@teams.names}/>
            <ContextField label="Default context" context_id={edit @draft.context_id} all={@all}/>
            <NoteField note={edit @draft.note}/>
          </div>
        </div>
        <div class="draft-status" hidden={@kept.needs_no_notice}>
          <drafts.Autosave name={@kept.draft_name}/>
        </div>
        <footer>
          <CancelButton on.cancel={router.push("/proposals")}/>
          <button name="intent" value="check">"Check the list"</button>
          <button name="intent" value="send" class="primary">"Send for approval"</button>
        </footer>
      </form>
      if @last_check is some((pasted, checked)) {
        if @draft.value() == pasted {
          <ListReport id="report" list={pasted.list} checked={checked}/>
        } else {
          <p class="empty">"The form has changed since it was checked."</p>
        }
      }
    }
  </main>
}

// The list of proposals has a choice for each way that a team's name is written.
fn filter_by(teams: [Text]) -> Text {
  var query = Query {}
  for team in teams { query = query.with_filter("team", team, true) }
  query.filter
}

view ListField(edit list: Draft<Text>) {
  <div>
    <label>
      "Shortcuts, one to a line"
      <textarea
        class="pasted"
        value={edit @list}
        placeholder="Ctrl+S: Save\nCtrl+K then Ctrl+C: Comment out"
        aria-describedby="list-hint"
        spellcheck="false"
        wrap="off"
        required
      ></textarea>
    </label>
    <small id="list-hint" class="muted">
      "Copy a spreadsheet's columns for the keys, what they do and, if you like, the context. Or write “keys: what they do”."
    </small>
  </div>
}
