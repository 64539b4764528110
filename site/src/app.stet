// The page. Each screen is a view with an address, in one of the files that's imported here.
import calls { CallError }
import ./layout { Layout }
import ./account_screen
import ./board_screen
import ./departments_screen
import ./home_screen
import ./job_screen
import ./jobs_screen
import ./outstanding_screen
import ./people_screen
import ./proposal_screens
import ./reset_screens
import ./sign_in { SignInForm }
import ./store_screen
import ./stores_screen
import ./unsent

// This takes a screen's place if there's no such address, or if a query that the screen awaits is
// refused.
view ErrorPage(error: CallError) at else in Layout {
  // If a session has just ended, the layout is already offering a sign-in.
  if error.kind is :signed_out and not Server.session_ended {
    <main class="lobby"><SignInForm/></main>
  } else {
    <div class="lobby stack">
      <h1>{error.message}</h1>
      <a href="/">"Back to your work"</a>
    </div>
  }
}
