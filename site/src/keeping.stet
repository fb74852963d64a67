// What the forms for proposing add to `drafts.Autosave`, so that Back finds them as they were left.
import drafts
import router

// By each form's name.
var suggested_teams = Map<Text, Text>()

// The team that a form starts with. A draft only goes back into a form that starts as it did, so
// this stays the same while there's one, even if the person's usual team changes.
pub helper suggestion(name: Text, usual: Text) {
  pub live team = if drafts.exists(name) { @suggested_teams.get(name) else usual } else { usual }

  task remember {
    restart on @team

    @suggested_teams[name] = @team
  }
}

// Someone who has just gone Back to their draft needn't be told that it's there. They're still told
// if it may have been sent, or if it couldn't be put back.
pub helper visit() {
  var has_come_back = router.arrival is :back_forward
  pub live is_as_left = @has_come_back
    and drafts.all.any(it => it.has_form and it.status is :restored and it.unshown.is_empty())
}
