// The page. Each screen is a view with an address. To add one, write it in a file of its own and
// import that file here.
import calls { CallError }
import site
import ./layout { Shell }
import ./account_screen
import ./contexts_screen
import ./keys_screen
import ./paste_screen
import ./people_screen
import ./proposal_screen
import ./propose_screens
import ./queue_screen
import ./reset_screens
import ./sign_in { SignInForm }
import ./tools_screen

// What's left in a form mustn't be there for whoever signs in next.
const config = site.Config { erase_unsent_at_sign_out: true }

// This takes a screen's place if there's no such address, or if a query that the screen awaits is
// refused.
view ErrorPage(error: CallError) at else in Shell {
  <main class="lobby">
    // If a session has just ended, the layout is already offering a sign-in.
    if error.kind is :signed_out and not Server.session_ended {
      <SignInForm/>
    } else {
      <h1>{error.message}</h1>
      <a href="/">"Back to the register"</a>
    }
  </main>
}
