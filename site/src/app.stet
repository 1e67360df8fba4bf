// The page. Each screen is a view with an address, in one of the files that's imported here.
import calls { CallError }
import site
import ./layout { Layout }
import ./account_screen
import ./home_screen
import ./job_form_screens
import ./job_screen
import ./logbook_screen
import ./paper_forms
import ./paste_screen
import ./people_screen
import ./qualification_screen
import ./qualify_screen
import ./reading
import ./reset_screens
import ./review_screen
import ./sign_in { Welcome }
import ../../src/review

const config = site.Config {}

// No screen can decide on a job without first checking that it hasn't changed since it was read.
claim before Server.review.confirm(_) { reading.Memory.check_one returned _ }
claim before Server.review.reject(_, _) { reading.Memory.check_one returned _ }
claim before Server.review.confirm_all(_) { reading.Memory.check_all returned _ }

// This takes a screen's place if there's no such address, or if a query that the screen awaits is
// refused.
view ErrorPage(error: CallError) at else in Layout {
  // If a session has just ended, the layout is already offering a sign-in.
  if error.kind is :signed_out and not Server.session_ended {
    <Welcome/>
  } else {
    <main class="flow narrow">
      <h1>{error.message}</h1>
      <p><a href="/">"Go to the first screen"</a></p>
    </main>
  }
}
