// What the screens share.
import avatar { Avatar }
import drafts
import icons { Icon }
import router
import widgets/dialog
import widgets/toasts
import ../../src/account
import ./sign_in { SignInAgain }

// Goes around every screen.
pub view Layout(children: view()) {
  <title>"Shortcut Register"</title>
  if Server.session_ended { <SignInAgain/> }

  // An invisible screen keeps its typing and its scroll position.
  <div class.signed-out={Server.session_ended}>children()</div>
  <dialog.ConfirmDialog/>
  <toasts.ToastList/>

  // The last title wins, and the screen's may be private.
  if Server.session_ended { <title>"Sign in again"</title> }
}

// Adds the header, which a visitor gets too.
pub view Shell(children: view()) in Layout {
  live me = await Server.account.me()

  task live { await Server.follow_changes() }

  <div class="shell">
    <header>
      <a class="brand" href="/"><Icon name={icons.keyboard}/>"Shortcut Register"</a>
      <nav aria-label="Main">
        <a href="/" aria-current={if is_in("") { "page" }}>
          <Icon name={icons.command}/>"Key map"
        </a>
        if @me is some(me) {
          <a href="/proposals" aria-current={if is_in("proposals") { "page" }}>
            <Icon name={icons.inbox}/>"Proposals"
          </a>
          <a href="/tools" aria-current={if is_in("tools") { "page" }}>
            <Icon name={icons.accessibility}/>"Tools"
          </a>
          <a href="/contexts" aria-current={if is_in("contexts") { "page" }}>
            <Icon name={icons.list_tree}/>"Contexts"
          </a>
          if me.role is :admin {
            <a href="/people" aria-current={if is_in("people") { "page" }}>
              <Icon name={icons.users}/>"People"
            </a>
          }
        }
      </nav>
      <div class="row">
        if @me is some(me) {
          <a class="button ghost" href="/account" aria-label="{me.name}, your account">
            <Avatar name={me.name}/>
            <span class="wide-only">{me.name}</span>
          </a>
          <button class="ghost" on.click={sign_out()}>"Sign out"</button>
        } else {
          <a class="button" href="/proposals">"Sign in to propose"</a>
        }
      </div>
    </header>
    children()
  </div>
}

// The site's settings would erase the drafts too, but then say that one may have been saved.
fn sign_out() {
  for draft in drafts.all { drafts.discard(draft) }
  Server.sign_out("/")
}

// Goes around the screens for choosing a password.
pub view Lobby(children: view()) in Shell { <main class="lobby">children()</main> }

fn is_in(section: Str) -> Bool { (router.segments().first() else "") == section }

// An input and its label. If what's typed is refused, Stet puts the reason after the label, inside
// the div.
pub view Field(label: Str, ...input) {<div><label>{label} <input .../></label></div>}
