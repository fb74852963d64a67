// Where engineers arrange the contexts.
import extra/tree_view
import ../../src/account
import ../../src/contexts { ListedContext }
import ./context_tree { chosen_or_top, outline_of }
import ./layout { Field, Shell }

view ContextsScreen(edit context: Text = "") at "/contexts" in Shell {
  live all = await Server.contexts.list()
  live is_engineer = await Server.account.is_engineer()
  live chosen = chosen_or_top(@all, @context)
  live outline = outline_of(@all)
  live tree = tree_view.tree(
    @outline,
    selected: @chosen?.id,
    selects_branches: true,
    on.select: @context = value,
  )

  <title>"Contexts"</title>
  <main class="flow">
    <hgroup>
      <h1>"Contexts"</h1>
      <p>"A shortcut applies in its own context, and in every context inside that one."</p>
    </hgroup>
    if @chosen is some(chosen) {
      <div class="with-side arranging">
        <tree_view.Rows tree={@tree} label="Context tree"/>
        if @is_engineer { <AddInside parent={chosen} key={chosen.id}/> }
      </div>
    } else if @is_engineer {
      <StartTree/>
    } else {
      <p class="empty">"An accessibility engineer hasn't added any contexts yet."</p>
    }
  </main>
}

view StartTree() {
  <form class="card" on.submit={_ = await Server.contexts.add(none, form)}>
    <p>
      "Begin with the context that contains everything else. Apps, windows and dialogs go inside it."
    </p>
    <div class="add-row">
      <Field label="Name of the top context" name="name" value="Whole desktop" required/>
      <button class="primary">"Start the tree"</button>
    </div>
  </form>
}

view AddInside(parent: ListedContext) {
  <form
    class="add-row"
    on.submit={
      _ = await Server.contexts.add(parent.id, form)
      form.reset()
    }
  >
    <Field label="New context inside {parent.name}" name="name" required autocomplete="off"/>
    <button class="primary">"Add context"</button>
  </form>
}
