// The page. Each screen is a view with an address. To add one, write it in a file of its own and
// import that file here.
import calls { CallError }
import site
import ./layout { Layout }
import ./account_screen
import ./desk_screen
import ./editor_screens
import ./home_screen
import ./overview_screen
import ./people_screen
import ./problem_set_screen
import ./report_screen
import ./reset_screens
import ./scores_screen
import ./set_screens
import ./welcome { Welcome }

// A teacher's unsaved problem has hints and an answer, and a student may use the computer next.
const config = site.Config { erase_unsent_at_sign_out: true }

// This takes a screen's place if there's no such address, or if a query that the screen awaits is
// refused.
view ErrorPage(error: CallError) at else in Layout {
  // If a session has just ended, the layout is already offering a sign-in.
  if error.kind is :signed_out and not Server.session_ended {
    <Welcome/>
  } else {
    <div class="empty">
      <h1>{error.message}</h1>
      <a href="/">"Back to the problems"</a>
    </div>
  }
}
