// The page. Each screen is a view with an address. To add one, write it in a file of its own and
// import that file here.
import calls { CallError }
import site
import ./layout { Doorway, Layout }
import ./account_screen
import ./allowance_screen
import ./contract_screen
import ./pay_run_screens
import ./people_screen
import ./report_screens
import ./reset_screens
import ./review_screens
import ./routine_screen
import ./sheet_screen
import ./sign_in { SignInForm }
import ./team_screens

// The page's settings, which an ordinary app leaves as they are.
const config = site.Config {}

// This takes a screen's place if there's no such address, or if a query that the screen awaits is
// refused.
view ErrorPage(error: CallError) at else in Layout {
  <Doorway>
    // If a session has just ended, the layout is already offering a sign-in.
    if error.kind is :signed_out and not Server.session_ended {
      <SignInForm/>
      <p class="muted">"New here? Ask payroll to invite you."</p>
    } else {
      <div class="card stack"><h1>{error.message}</h1><a href="/">"Go to your sheet"</a></div>
    }
  </Doorway>
}
