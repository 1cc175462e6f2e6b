// The page. Each screen is a view with an address, in a file that's imported here.
import calls { CallError }
import ./layout { Layout }
import ./sign_in { SignInForm }

// The screens.
import ./account_screen
import ./board_screen
import ./crew_screen
import ./fleet_screen
import ./load_screen
import ./queries
import ./report_screen
import ./reports_screen
import ./reset_screens
import ./shift_screen

// Its task sends the kept taps, on every screen.
import ./sending

// These are only for the claim below, which has to be in this file to cover the whole page.
import ./first_try
import ./keeping
import ./tap_notice

// A tap leaves the device only by its first try, by being sent later, or by being dismissed.
claim never uses keeping.forget except [
  first_try.try_at_once,
  sending.send_waiting,
  tap_notice.dismiss,
]

// This takes a screen's place if there's no such address, or if a query that the screen awaits is
// refused.
view ErrorPage(error: CallError) at else in Layout {
  // If a session has just ended, the layout is already offering a sign-in.
  if error.kind is :signed_out and not Server.session_ended {
    <main class="doorway"><SignInForm/></main>
  } else {
    <main class="doorway">
      <h1>{error.message}</h1>
      <a href="/">"Go to the board"</a>
    </main>
  }
}
