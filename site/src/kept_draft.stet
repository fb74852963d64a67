// Keeps what's entered in a form for proposing, so that Back finds the form as it was left.
import drafts
import router

// By each draft's name.
var starting_teams = Map<Text, Text>()

// `name` tells this form's draft from the others. Stet only allows a `drafts.Autosave` directly in
// its form, so each form draws its own with `draft_name`, and hides it if it `needs_no_notice`.
pub helper kept_draft(name: Text, usual_team: Text = "") {
  var has_come_back = router.arrival is :back_forward
  pub live draft_name = name

  // A draft only goes back into a form that starts as it did. So while there's one, this stays the
  // same, even if the person's usual team changes.
  pub live starting_team = if drafts.exists(name) {
    @starting_teams.get(name) else usual_team
  } else {
    usual_team
  }

  // Someone who has just gone Back to their draft needn't be told that it's there. They're still
  // told if it may have been sent, or if it couldn't be put back.
  pub live needs_no_notice = @has_come_back
    and drafts.all.any(it => it.has_form and it.status is :restored and it.unshown.is_empty())

  task remember_team {
    restart on @starting_team

    @starting_teams[name] = @starting_team
  }
}

// Erases the draft of the form that it's in, and then calls `on.cancel`.
pub view CancelButton(on.cancel) {
  <button
    type="button"
    on.click={
      form.reset()
      on.cancel()
    }
  >
    "Cancel"
  </button>
}
