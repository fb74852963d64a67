// What an engineer can do to the context that's selected in the tree.
import calls
import editing { Draft }
import widgets/combobox
import widgets/dialog
import ../../src/contexts { ListedContext }
import ./context_tree { Trail, options_for, trail_to }
import ./layout { Field }

pub view ContextPanel(context: ListedContext, all: [ListedContext]) {
  live decision = calls.deciding_on(context)

  <div class="card stack">
    <div class="row">
      <ContextHeading context={context} all={all}/>
      <button
        class="ghost"
        aria-label="Remove {context.name}"
        on.click={
          if await dialog.confirm(
            "Remove {context.name}?",
            accept: "Remove it",
            is_destructive: true,
          ) {
            await Server.contexts.remove(@decision.seen)
          }
        }
      >
        "Remove"
      </button>
    </div>
    <AddInside parent={context}/>
    <Rename context={context}/>
    if context.parent_id is not none { <MoveInto context={context} all={all}/> }
  </div>
}

pub view ContextHeading(context: ListedContext, all: [ListedContext]) {
  <hgroup><h2>{context.name}</h2><p><Trail names={trail_to(all, context.id)}/></p></hgroup>
  <a class="button end" href="/?context={context.id}">"See its keys"</a>
}

view AddInside(parent: ListedContext) {
  <form
    class="add-row"
    on.submit={
      _ = await Server.contexts.add(parent.id, form)
      form.reset()
    }
  >
    <Field label="New context inside {parent.name}" name="name" required autocomplete="off"/>
    <button class="primary">"Add context"</button>
  </form>
}

view Rename(context: ListedContext) {
  var draft = Draft.of(context.name)

  <form
    class="add-row"
    edits={edit @draft}
    key={context.id}
    on.submit={await Server.contexts.rename(context.id, form)}
  >
    <Field label="Name" value={edit @draft} required/>
    <button>"Rename"</button>
  </form>
}

// This does what dragging does, for those who can't drag.
view MoveInto(context: ListedContext, all: [ListedContext]) {
  live decision = calls.deciding_on(context)
  live outside = all.filter(other => not trail_to(all, other.id).has(context.name))
  var typed = ""

  <form
    class="add-row"
    on.submit={
      await Server.contexts.move(@decision.seen, form)
      form.reset()
    }
  >
    <div>
      <label>
        "Move it into"
        <combobox.SearchableSelect
          name="parent_id"
          options={options_for(@outside, @typed)}
          on.search={@typed = value}
          required
        />
      </label>
    </div>
    <button>"Move"</button>
  </form>
}
