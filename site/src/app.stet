// The page. Each screen is a view with an address, in one of the files that's imported here.
import calls { CallError }
import site
import ./layout { Brand, Layout }
import ./account_screen
import ./apartment_screen
import ./join_screen
import ./morning_screen
import ./my_showers_screen
import ./reserve_screen
import ./reset_screens
import ./sign_in { Welcome }
import ./taps

// No screen saves on a second tap, including one that's added later.
claim before Server.mutations() { taps.begin_save() returned some(_) }

// The page's settings, which an ordinary app leaves as they are.
const config = site.Config {}

// This takes a screen's place if there's no such address, or if a query that the screen awaits is
// refused.
view ErrorPage(error: CallError) at else in Layout {
  // If a session has just ended, the layout is already offering a sign-in.
  if error.kind is :signed_out and not Server.session_ended {
    <Welcome/>
  } else {
    <main class="flow narrow">
      <Brand/>
      <h1>{error.message}</h1>
      <a href="/">"Go to the shower list"</a>
    </main>
  }
}
