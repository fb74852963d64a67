// The assistive tools, with the selected one's keys beside them.
import calls
import editing { Draft }
import icons { Icon }
import router
import widgets/dialog
import ../../src/account
import ../../src/contexts { ListedContext }
import ../../src/rows { ToolKind }
import ../../src/tools { ListedTool, ToolDetails }
import ./layout { Field, Shell }
import ./tool_keys { PasteList, ReserveForm, TakenKeysTable }

view ToolsScreen(tool: Text = "") at "/tools" in Shell {
  live all = await Server.tools.list()
  live all_contexts = await Server.contexts.list()
  live is_engineer = await Server.account.is_engineer()
  var last_shown = ""
  live chosen = chosen_or_first(@all, if tool.is_empty() { @last_shown } else { tool })
  var is_adding = false

  // If the address names no tool, this keeps the one that's shown when another comes to sort first.
  task remember_choice {
    restart on @chosen

    @last_shown = @chosen?.id else ""
  }

  <title>"Assistive tools"</title>
  <main class="flow">
    <header>
      <hgroup>
        <h1>"Assistive tools"</h1>
        <p>"These take some keys for themselves, before any feature can hear them."</p>
      </hgroup>
      if @is_engineer {
        <button on.click={@is_adding = true}><Icon name={icons.plus}/>"Add a tool"</button>
      }
    </header>
    if @chosen is some(chosen) {
      <div class="with-side">
        <ToolList all={@all} chosen_id={chosen.id}/>
        <div class="stack" key={chosen.id}>
          <ToolHeading tool={chosen} all_contexts={@all_contexts} is_engineer={@is_engineer}/>
          if @is_engineer { <ReserveForm tool_id={chosen.id} all={@all_contexts}/> }
          <TakenKeysTable tool_id={chosen.id} is_engineer={@is_engineer}/>
        </div>
      </div>
    } else {
      <p class="empty">
        "No tools have been recorded yet, so proposals are only checked against each other."
      </p>
    }
  </main>
  if @is_adding { <AddTool on.close={@is_adding = false}/> }
}

fn chosen_or_first(all: [ListedTool], id: Str) -> ListedTool? {
  all.get(all.find_where(it => it.id == id) else 0)
}

view ToolList(all: [ListedTool], chosen_id: Str) {
  <nav class="tool-list" aria-label="Assistive tools">
    for tool in all {
      <a
        class="two-lines"
        href="/tools?tool={tool.id}"
        aria-current={if tool.id == chosen_id { "page" }}
      >
        {tool.details.name} " "
        <small>
          "{tool.details.kind.label}, {tool.key_ids.size.with_noun("shortcut", "shortcuts")}"
        </small>
      </a>
    }
  </nav>
}

view ToolHeading(tool: ListedTool, all_contexts: [ListedContext], is_engineer: Bool) {
  live decision = calls.deciding_on(tool)
  var is_editing = false
  var is_pasting = false

  action remove() {
    skip if running

    detail = "All of its keys will be free for teams to take."
    if await dialog.confirm(
      "Remove {tool.details.name}?",
      detail: detail,
      accept: "Remove it",
      is_destructive: true,
    ) {
      await Server.tools.remove(@decision.seen)
    }
  }

  <div class="row">
    <h2>{tool.details.name}</h2>
    <span class="badge">{tool.details.kind.label}</span>
    if is_engineer {
      <div class="row end">
        <button class="ghost" on.click={@is_pasting = true}>"Paste a list"</button>
        <button class="ghost" on.click={@is_editing = true}>"Edit tool"</button>
        <button class="ghost" on.click={remove()}>"Remove tool"</button>
      </div>
    }
  </div>
  if @is_pasting {
    <PasteList tool_id={tool.id} all={all_contexts} on.close={@is_pasting = false}/>
  }
  if @is_editing { <EditTool tool={tool} on.close={@is_editing = false}/> }
}

view AddTool(on.close) {
  var draft = Draft<ToolDetails>.blank().preset((edit new) => new.kind.set(:screen_reader))

  <dialog.Dialog aria-label="New tool" on.close={on.close()}>
    <form
      edits={edit @draft}
      key={1}
      on.submit={
        id = await Server.tools.add(form)
        router.push("/tools?tool={id}")
        on.close()
      }
    >
      <h2>"New tool"</h2>
      <ToolFields details={edit @draft} on.cancel={on.close()}/>
    </form>
  </dialog.Dialog>
}

view EditTool(tool: ListedTool, on.close) {
  var draft = Draft.of(tool.details)

  <dialog.Dialog aria-label="Edit {tool.details.name}" on.close={on.close()}>
    <form
      edits={edit @draft}
      key={tool.id}
      on.submit={
        await Server.tools.update(tool.id, form)
        on.close()
      }
    >
      <h2>"Edit {tool.details.name}"</h2>
      <ToolFields details={edit @draft} on.cancel={on.close()}/>
    </form>
  </dialog.Dialog>
}

view ToolFields(edit details: Draft<ToolDetails>, on.cancel) {
  <Field label="Name" value={edit @details.name} required autofocus autocomplete="off"/>
  <label>
    "Kind"
    <select value={edit @details.kind}>
      for kind in ToolKind.all key kind { <option value={kind.name}>{kind.label}</option> }
    </select>
  </label>
  <footer>
    <button type="button" on.click={on.cancel()}>"Cancel"</button>
    <button class="primary">"Save"</button>
  </footer>
}
