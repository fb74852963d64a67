// One proposal: how it stands, what can be done with it, and its history.
import calls
import widgets/dialog
import widgets/toasts
import ../../src/decisions
import ../../src/history
import ../../src/proposals { ShownProposal }
import ../../src/proposing
import ./context_tree { Trail }
import ./history_list { CommentForm, HistoryList }
import ./key_caps { KeyCaps }
import ./layout { Shell }
import ./reason_dialog { ReasonDialog }
import ./verdict { Conflicts, VerdictBanner }

view ProposalScreen(id: Text, edit history_page: Text = "") at "/proposals/{id}" in Shell {
  live proposal = await Server.proposals.one(id)
  live events = await Server.history.events(id, @history_page)
  live request = @proposal.request

  <title>{@request.purpose}</title>
  <main class="flow">
    <header>
      <hgroup>
        <h1>{@request.purpose}</h1>
        <p>"Proposed by {@proposal.author} for {@request.team}"</p>
      </hgroup>
      <Actions proposal={@proposal}/>
    </header>
    <div class="with-aside">
      <div class="stack">
        <div class="card stack showcase">
          <KeyCaps steps={@proposal.keys}/>
          <p class="muted">"in " <Trail names={@proposal.trail}/></p>
          if not @request.note.is_empty() { <p class="written">{@request.note}</p> }
        </div>
        <VerdictBanner standing={@proposal.verdict.standing}/>
        <Conflicts verdict={@proposal.verdict} steps={@proposal.keys}/>
      </div>
      <aside tabindex="-1" class="stack">
        <h2>"History"</h2>
        <HistoryList events={@events} cursor={edit @history_page}/>
        <CommentForm proposal_id={id} on.sent={@history_page = ""}/>
      </aside>
    </div>
  </main>
}

type Question = why_decline | why_revoke

view Actions(proposal: ShownProposal) {
  live decision = calls.deciding_on(proposal.version)
  live standing = proposal.verdict.standing
  var question: Question? = none

  action approve() {
    skip if running

    detail = "The proposals that clash with it can't be approved afterward."
    if @standing is :contested
        and not await dialog.confirm(
          "Give it these keys?",
          detail: detail,
          accept: "Approve this one",
        ) {
      return
    }

    await Server.decisions.approve(@decision.seen)
  }

  action withdraw() {
    skip if running

    detail = "Its keys will be free for other teams."
    if await dialog.confirm(
      "Withdraw this shortcut?",
      detail: detail,
      accept: "Withdraw it",
      is_destructive: true,
    ) {
      await Server.proposing.withdraw(@decision.seen)
    }
  }

  action undo_withdrawal() {
    skip if running

    await Server.proposing.undo_withdrawal(@decision.seen)
    toasts.show(
      "It's back in the queue. Any earlier approval has to be given again.",
      kind: :success,
    )
  }

  <div class="row actions" tabindex="-1">
    if proposal.allowed.has(:revise) {
      <a class="button" href="/proposals/{proposal.version.id}/revise">"Revise"</a>
    }
    if proposal.allowed.has(:withdraw) { <button on.click={withdraw()}>"Withdraw"</button> }
    if proposal.allowed.has(:undo_withdrawal) {
      <button on.click={undo_withdrawal()}>"Undo withdrawal"</button>
    }
    if proposal.allowed.has(:decline) {
      <button on.click={@question = :why_decline}>"Decline"</button>
    }
    if proposal.allowed.has(:revoke) {
      <button on.click={@question = :why_revoke}>"Revoke"</button>
    }
    if proposal.allowed.has(:approve) and @standing is :clear | :contested {
      <button class="primary" on.click={approve()}>"Approve"</button>
    }
  </div>
  if @question is some(question) {
    verb = if question is :why_decline { "Decline" } else { "Revoke" }
    <ReasonDialog
      title="{verb} this shortcut"
      accept="{verb} it"
      on.close={@question = none}
      on.send={
        match question {
          :why_decline => await Server.decisions.decline(@decision.seen, value)
          :why_revoke => await Server.decisions.revoke(@decision.seen, value)
        }
        if @question == question { @question = none }
      }
    />
  }
}
