// The page. Each screen is a view with an address. To add one, write it in a file of its own and
// import that file here.
import calls { CallError }
import site
import ./layout { Layout }
import ./account_screen
import ./entry_screens
import ./guide_screen
import ./people_screen
import ./report_screens
import ./reset_screens
import ./review_screen
import ./sightings_screen
import ./sign_in { SignInForm }
import ./species_screen
import ./week_screen

// A draft may have a sensitive place, and the device may be shared.
const config = site.Config { erase_unsent_at_sign_out: true }

// This takes a screen's place if there's no such address, or if a query that the screen awaits is
// refused.
view ErrorPage(error: CallError) at else in Layout {
  // If a session has just ended, the layout is already offering a sign-in.
  if error.kind is :signed_out and not Server.session_ended {
    <SignInForm/>
  } else {
    <div class="empty">
      <h1>{error.message}</h1>
      <a href="/">"See what's about this week"</a>
    </div>
  }
}
