// The keys in effect in a context. This is the first screen, and needs no account.
import fields
import icons { Icon }
import router
import extra/data_table { DataTable, column }
import extra/tree_view
import ../../src/contexts
import ../../src/in_effect { ActiveKeys }
import ../../src/reach { Entry }
import ./context_tree { chosen_or_top, outline_of }
import ./entry_labels { Owner, Purpose }
import ./key_caps { KeyCaps }
import ./key_table { KeyRow, key_row, key_table, keys_column }
import ./keyboard { Keyboard }
import ./layout { Shell }

view KeysScreen(context: Text? = none) at "/" in Shell {
  live all = await Server.contexts.list()
  live active = await Server.in_effect.keys(context)
  live chosen = chosen_or_top(@all, context else "")
  live outline = outline_of(@all)
  live tree = tree_view.tree(
    @outline,
    selected: @chosen?.id,
    selects_branches: true,
    on.select: router.push("/?context={value}"),
  )

  <main class="flow">
    if @chosen is some(chosen) {
      <title>"Keys in {chosen.name}"</title>
      <header>
        <hgroup><h1>"Keys in {chosen.name}"</h1><p>{summary(@active)}</p></hgroup>
        <a class="button primary" href="/propose?context={chosen.id}">
          <Icon name={icons.plus}/>"Propose one here"
        </a>
      </header>
      <div class="with-side">
        <tree_view.Rows tree={@tree} label="Context tree" class="side-tree"/>
        <div class="stack" key={chosen.id}>
          if not @active.is_empty() { <Keyboard active={@active}/> }
          <ActiveTable active={@active}/>
        </div>
      </div>
    } else {
      <GettingStarted/>
    }
  </main>
}

fn summary(active: [ActiveKeys]) -> Text {
  taken = active.count(it => it.entry.holder is :tool)
  intercepted = active.count(it => not it.intercepted_by.is_empty())
  warning = if intercepted > 0 { " ({intercepted} intercepted)" } else { "" }
  "{active.size - taken} approved for teams{warning}, and {taken} taken by assistive tools."
}

view GettingStarted() {
  <hgroup>
    <h1>"The register is empty"</h1>
    <p>"It catches shortcuts that a screen reader or another sequence would swallow."</p>
  </hgroup>
  <ol class="steps">
    <li class="card">
      <h2>"Name the engineers"</h2>
      <p>"An admin makes someone an accessibility engineer, under People."</p>
    </li>
    <li class="card">
      <h2>"Map the system"</h2>
      <p>
        "That engineer arranges the contexts in a tree, and records the keys that assistive tools take."
      </p>
    </li>
    <li class="card">
      <h2>"Propose shortcuts"</h2>
      <p>
        "Teams see at once whether their keys can be reached. Once approved, they show up here."
      </p>
    </li>
  </ol>
}

// What the table sorts, filters and searches by, beside the keys.
data Details { purpose: Text, owner: Text, context: Text }

Details is fields.Fields

fn row_of(active: ActiveKeys) -> KeyRow<Details> {
  Entry { id, binding, purpose, owner, context, .. } = active.entry
  key_row(id, binding.keys, Details { purpose, owner, context })
}

fn columns() -> List<data_table.Column> {
  [
    keys_column(),
    column("purpose", "What it does", cell_class: "wrap"),
    column("owner", "Belongs to", filter: true, cell_class: "wrap"),
    column("context", "Comes from", filter: true, cell_class: "wrap"),
  ]
}

view ActiveTable(active: [ActiveKeys]) {
  live by_id = Map.of(active, it => (it.entry.id, it))
  live rows = active.map(it => row_of(it))
  live keyed = key_table(@rows, columns(), "keys")

  <DataTable
    table={@keyed.table}
    label="Keys in effect here"
    empty="No keys are in effect here yet."
  >
    view cell(row, field) {
      if @by_id.get(row.id) is some(found) { <Cell active={found} field={field}/> }
    }
  </DataTable>
}

view Cell(active: ActiveKeys, field: Str) {
  match field {
    "keys" => <KeyCaps steps={active.entry.binding.keys}/>
    "purpose" => <Purpose active={active}/>
    "owner" => <Owner entry={active.entry}/>
    else => "{active.entry.context}"
  }
}
