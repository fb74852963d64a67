// Where engineers arrange the contexts.
import calls { Seen }
import extra/tree_view
import extra/tree_view/movable
import ../../src/account
import ../../src/contexts
import ./context_panel { ContextHeading, ContextPanel }
import ./context_tree { chosen_or_top, outline_of }
import ./layout { Field, Shell }

view ContextsScreen(edit context: Text = "") at "/contexts" in Shell {
  live all = await Server.contexts.list()
  live is_engineer = await Server.account.is_engineer()
  live chosen = chosen_or_top(@all, @context)
  live outline = outline_of(@all)
  live tree = tree_view.tree(
    @outline,
    selected: @chosen?.id,
    selects_branches: true,
    on.select: @context = value,
  )

  action move(id: Text, parent_id: Text?) {
    queue if running

    moved = copy (@all.first_where(it => it.id == id) else return)

    // allow(unchecked-edit): A drag is aimed at the tree as it's drawn at that moment.
    await Server.contexts.move(Seen.of(moved), parent_id)
  }

  <title>"Contexts"</title>
  <main class="flow">
    <header>
      <hgroup>
        <h1>"Contexts"</h1>
        <p>"A shortcut applies in its own context, and in every context inside that one."</p>
      </hgroup>
    </header>
    if @chosen is some(chosen) {
      <div class="with-side arranging">
        if @is_engineer {
          <div class="stack">
            <movable.Movable
              tree={@tree}
              label="Context tree"
              into_leaves
              on.move={move(value.id, value.parent)}
            />
            <small class="muted">"Drag a context onto another to move it there."</small>
          </div>
          <ContextPanel context={chosen} all={@all} key={chosen.id}/>
        } else {
          <tree_view.Rows tree={@tree} label="Context tree"/>
          <div class="card stack">
            <div class="row"><ContextHeading context={chosen} all={@all}/></div>
            <p class="muted">
              "Accessibility engineers arrange the contexts. Ask one if yours is missing."
            </p>
          </div>
        }
      </div>
    } else if @is_engineer {
      <StartTree/>
    } else {
      <p class="empty">"An accessibility engineer hasn't added any contexts yet."</p>
    }
  </main>
}

view StartTree() {
  <form class="card" on.submit={_ = await Server.contexts.add(none, form)}>
    <p>
      "Begin with the context that contains everything else. Apps, windows and dialogs go inside it."
    </p>
    <div class="add-row">
      <Field label="Name of the top context" name="name" value="Whole desktop" required/>
      <button class="primary">"Start the tree"</button>
    </div>
  </form>
}
