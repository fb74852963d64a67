// The keys that one tool takes, and the form that records more.
import fields
import icons { Icon }
import extra/data_table { DataTable, column }
import widgets/combobox
import widgets/dialog
import widgets/toasts
import ../../share/keys { spell }
import ../../src/contexts { ListedContext }
import ../../src/tools { TakenKeys }
import ./context_tree { chosen_or_top, options_for }
import ./key_caps { KeyCaps }
import ./key_table { KeyRow, key_row, key_table, keys_column }
import ./layout { Field }

pub view ReserveForm(tool_id: Str, all: [ListedContext]) {
  <form
    class="card add-row"
    on.submit={
      // allow(unchecked-edit): This only adds, and the top context is just a suggestion.
      await Server.tools.reserve(tool_id, form)
      form.reset()
    }
  >
    <Field
      label="Keys it takes"
      name="keys"
      placeholder="Such as Insert+T"
      autocomplete="off"
      spellcheck="false"
      required
    />
    <Field label="What for" name="purpose" autocomplete="off" required/>
    <WhereField all={all}/>
    <button class="primary">"Record"</button>
  </form>
}

pub view PasteList(tool_id: Str, all: [ListedContext], on.close) {
  <dialog.Dialog aria-label="Record many keys" on.close={on.close()}>
    <form
      on.submit={
        // allow(unchecked-edit): This only adds, and the top context is just a suggestion.
        added = await Server.tools.reserve_list(tool_id, form)
        toasts.show("Recorded {added.with_noun("new shortcut", "new shortcuts")}.", kind: :success)
        on.close()
      }
    >
      <h2>"Record many keys"</h2>
      <p class="muted">
        "Write one to a line, or paste two columns from a spreadsheet. A third column can name a line's context. Lines without one go to the context under Where."
      </p>
      <div>
        <label>
          "Keys, and what they do"
          <textarea
            name="list"
            rows="8"
            placeholder="Insert+T: Read the title\nInsert+Space then H: Speech history"
            required
            autofocus
          ></textarea>
        </label>
      </div>
      <WhereField all={all}/>
      <footer>
        <button type="button" on.click={on.close()}>"Cancel"</button>
        <button class="primary">"Record them all"</button>
      </footer>
    </form>
  </dialog.Dialog>
}

// Most of a tool's keys work everywhere, so this starts at the top context.
view WhereField(all: [ListedContext]) {
  var typed = ""
  live top = chosen_or_top(all, "").map(it => combobox.Option { value: it.id, label: it.name })

  <div>
    <label>
      "Where"
      <combobox.SearchableSelect
        name="context_id"
        options={options_for(all, @typed)}
        initial={@top}
        on.search={@typed = value}
        required
      />
    </label>
  </div>
}

// What the table sorts, filters and searches by, beside the keys.
data Details { purpose: Text, context: Text, caught: Text }

Details is fields.Fields

fn row_of(taken: TakenKeys) -> KeyRow<Details> {
  caught = taken.caught.map(it => it.purpose).join(", ")
  key_row(taken.id, taken.keys, Details { purpose: taken.purpose, context: taken.context, caught })
}

fn columns() -> List<data_table.Column> {
  [
    keys_column(),
    column("purpose", "What it does", cell_class: "wrap"),
    column("context", "Context", filter: true, cell_class: "wrap"),
    column("caught", "Intercepts", cell_class: "wrap"),
    data_table.actions_column("Free"),
  ]
}

pub view TakenKeysTable(tool_id: Str, is_engineer: Bool) {
  live all = Server.tools.keys_of(tool_id)
  live by_id = Map.of(@all else [], taken => (taken.id, taken))
  live rows = @all.map(loaded => loaded.map(taken => row_of(taken)))
  live keyed = key_table(@rows, columns(), "keys")

  if @all.failure is some(failure) {
    <p class="alert danger">{failure.message}</p>
  } else {
    <DataTable
      table={@keyed.table}
      label="Taken keys"
      empty="No keys have been recorded for this tool."
    >
      view cell(row, field) {
        if @by_id.get(row.id) is some(taken) {
          <Cell taken={taken} field={field} is_engineer={is_engineer}/>
        }
      }
    </DataTable>
  }
}

view Cell(taken: TakenKeys, field: Str, is_engineer: Bool) {
  match field {
    "keys" => <KeyCaps steps={taken.keys}/>
    "purpose" => "{taken.purpose}"
    "context" => "{taken.context}"
    "caught" => <div class="two-lines">
      for proposal in taken.caught { <a href="/proposals/{proposal.id}">{proposal.purpose}</a> }
      if taken.caught_count > taken.caught.size {
        <small>"and {taken.caught_count - taken.caught.size} more"</small>
      }
    </div>
    else => if is_engineer { <ReleaseButton taken={taken}/> }
  }
}

view ReleaseButton(taken: TakenKeys) {
  <button
    class="ghost icon small"
    aria-label="Free {spell(taken.keys)} in {taken.context}"
    on.click={
      detail = "Only do this if the tool no longer takes these keys."
      if await dialog.confirm(
        "Free {spell(taken.keys)}?",
        detail: detail,
        accept: "Free them",
        is_destructive: true,
      ) {
        await Server.tools.release(taken.id)
      }
    }
  >
    <Icon name={icons.trash_2}/>
  </button>
}
