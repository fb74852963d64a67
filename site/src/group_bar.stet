// What can be done with the proposals that are ticked.
import calls { CallError }
import widgets/dialog
import widgets/toasts
import ../../src/groups { Group }
import ../../src/proposals { Version }
import ../../src/rows { Message }
import ./reason_dialog { ReasonDialog }
import ./ticks { ticking }

type Act = approve | decline(Message) | withdraw | undo_withdrawal

// `matching` has the rows that the search and the filters match, on every page.
pub view GroupBar(ticks: ticking, matching: [Version], is_engineer: Bool) {
  live matching_ids = Set.of(matching.map(version => copy version.id))
  live strays = ticks.versions.filter(version => not @matching_ids.has(version.id))
  live counted = ticks.versions.size.with_noun("proposal", "proposals")
  var is_asking_why = false

  // This is offered again after a refusal.
  var last_reason = ""
  var refusal = ""

  // A refusal stays while they work through it, and goes with the last tick.
  task forget_refusal {
    run while ticks.versions.is_empty()

    @refusal = ""
  }

  fn act(chosen: Act) {
    group = Group.of(ticks.versions) else return
    @refusal = ""
    done = await send(chosen, group) catch error {
      if error.kind is not :invalid | :forbidden { fail error }
      @refusal = error.message
      return
    }

    toasts.show("{done} {group.size.with_noun("proposal", "proposals")}.", kind: :success)
    ticks.untick(group)
    @last_reason = ""
  }

  action approve() {
    skip if running

    detail = "Any that clash with them can't be approved afterward."
    if await dialog.confirm("Approve {@counted}?", detail: detail, accept: "Approve {@counted}") {
      await act(:approve)
    }
  }

  action withdraw() {
    skip if running

    if await dialog.confirm(
      "Withdraw {@counted}?",
      detail: "Their keys will be free for other teams.",
      accept: "Withdraw {@counted}",
      is_destructive: true,
    ) {
      await act(:withdraw)
    }
  }

  action undo_withdrawal() {
    skip if running

    if await dialog.confirm(
      "Undo the withdrawal of {@counted}?",
      detail: "They'll be back in the queue. Any earlier approval has to be given again.",
      accept: "Put back {@counted}",
    ) {
      await act(:undo_withdrawal)
    }
  }

  <div class="stack" id="group" role="group" aria-label="Ticked proposals" tabindex="-1">
    <div class="row">
      <button on.click={ticks.tick_only(matching)}>"Select all"</button>
      <span role="status">"{ticks.versions.size} ticked. {ticks.shortfall}"</span>
      if not ticks.versions.is_empty() {
        <button class="ghost" on.click={ticks.clear()}>"Untick all"</button>
        <div class="row end">
          <button on.click={withdraw()}>"Withdraw ticked"</button>
          <button on.click={undo_withdrawal()}>"Undo withdrawal"</button>
          if is_engineer {
            <button on.click={@is_asking_why = true}>"Decline ticked"</button>
            <button class="primary" on.click={approve()}>"Approve ticked"</button>
          }
        </div>
      }
    </div>
    if not @strays.is_empty() {
      <p class="row">
        "The search and filters no longer match {@strays.size} of the ticked proposals."
        <button class="small" on.click={ticks.untick(@strays)}>"Untick those"</button>
      </p>
    }
    if not @refusal.is_empty() { <Refusal message={@refusal}/> }
    if @is_asking_why {
      <ReasonDialog
        title="Decline {@counted}"
        accept="Decline them"
        suggested={@last_reason}
        on.close={@is_asking_why = false}
        on.send={
          @last_reason = value
          await act(:decline(value))
          @is_asking_why = false
        }
      />
    }
  </div>
}

// Returns the words for what was done.
fn send(chosen: Act, group: Group) -> Text {
  match chosen {
    :approve => {
      await Server.groups.approve(group)
      "Approved"
    }
    :decline(reason) => {
      await Server.groups.decline(group, reason)
      "Declined"
    }
    :withdraw => {
      await Server.groups.withdraw(group)
      "Withdrew"
    }
    :undo_withdrawal => {
      await Server.groups.undo_withdrawal(group)
      "Undid the withdrawal of"
    }
  }
}

// Each line after the first is about a proposal that's at fault.
view Refusal(message: Str) {
  (summary, faults) = message.cut('\n')

  <div class="alert danger refusal" role="alert">
    <strong>{summary}</strong>
    if faults is some(lines) {
      <ul>
        for i, line in lines.lines() key i { <li>{line}</li> }
      </ul>
    }
  </div>
}
