// The page. Each screen is a view with an address. To add one, write it in a file of its own and
// import that file here.
import calls { CallError }
import site
import ./layout { Layout, VisitorFrame }
import ./account_screen
import ./home_screen
import ./join_screen
import ./parts_screen
import ./people_screen
import ./players_screen
import ./reset_screens
import ./sheet_screen
import ./show_screen
import ./shows_screen
import ./songs_screen
import ./welcome { Welcome }

// The page's settings, which an ordinary app leaves as they are.
const config = site.Config {}

// This takes a screen's place if there's no such address, or if a query that the screen awaits is
// refused. It's drawn inside whichever of that screen's layouts weren't refused themselves.
view ErrorPage(error: CallError) at else in Layout {
  // If a session has just ended, the layout is already offering a sign-in.
  if error.kind is :signed_out and not Server.session_ended {
    <VisitorFrame><Welcome/></VisitorFrame>
  } else {
    <div class="empty">
      <h1>{error.message}</h1>
      <a href="/">"Go to your bands"</a>
    </div>
  }
}
