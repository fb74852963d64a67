// Making a proposal, and revising one.
import drafts
import editing { Draft }
import router
import ../../src/advice
import ../../src/contexts
import ../../src/proposals
import ../../src/proposing { Request }
import ./kept_draft { CancelButton, kept_draft }
import ./layout { Shell }
import ./request_fields { LiveCheck, RequestFields }

// A link can fill in the context and the keys.
view ProposeScreen(context: Text? = none, keys: Text = "") at "/propose" in Shell {
  live all = await Server.contexts.list()
  live teams = await Server.advice.teams()
  live kept = kept_draft("proposal", usual_team: @teams.usual)
  var draft = Draft<Request>.blank().preset((edit new) => {
    new.context_id.set(context)
    new.keys.set(keys)
    if not @kept.starting_team.is_empty() { new.team.set(@kept.starting_team) }
  })

  <title>"Propose a shortcut"</title>
  <main class="flow">
    <h1>"Propose a shortcut"</h1>
    if @all.is_empty() {
      <p class="empty">
        "There's nowhere to put a shortcut until an accessibility engineer adds a context."
      </p>
    } else {
      <div class="with-aside even">
        <form
          class="card"
          edits={edit @draft}
          key={1}
          on.submit={
            id = await Server.proposing.propose(form)
            router.push("/proposals/{id}")
          }
        >
          <RequestFields request={edit @draft} all={@all} teams={@teams.names}/>
          <div class="draft-status" hidden={@kept.needs_no_notice}>
            <drafts.Autosave name={@kept.draft_name}/>
          </div>
          <footer>
            <CancelButton on.cancel={router.push("/proposals")}/>
            <button class="primary">"Send for approval"</button>
          </footer>
        </form>
        <LiveCheck request={edit @draft} own_id=""/>
      </div>
    }
  </main>
}

view ReviseScreen(id: Text) at "/proposals/{id}/revise" in Shell {
  live proposal = await Server.proposals.one(id)
  live all = await Server.contexts.list()
  live teams = await Server.advice.teams()
  live kept = kept_draft("revision")
  var draft = Draft.of(@proposal.request)

  <title>"Revise a proposal"</title>
  <main class="flow">
    <h1>"Revise a proposal"</h1>
    <div class="with-aside even">
      <form
        class="card"
        edits={edit @draft}
        key={id}
        on.submit={
          await Server.proposing.revise(id, form)
          router.push("/proposals/{id}")
        }
      >
        <RequestFields request={edit @draft} all={@all} teams={@teams.names}/>
        <div class="draft-status" hidden={@kept.needs_no_notice}>
          <drafts.Autosave name={@kept.draft_name}/>
        </div>
        <footer>
          <CancelButton on.cancel={router.push("/proposals/{id}")}/>
          <button class="primary">"Send for approval"</button>
        </footer>
      </form>
      <LiveCheck request={edit @draft} own_id={id}/>
    </div>
  </main>
}
