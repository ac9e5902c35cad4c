// The page. Each screen is a view with an address, and is only served if its file is imported here.
import calls { CallError }
import messages
import site
import ./layout { Brand, Layout }
import ./account_screen
import ./correction_screen
import ./fleet_screen
import ./how_screen
import ./logbook_screen
import ./news_screen
import ./notice_screen
import ./office_screen
import ./people_screen
import ./report_screen
import ./reset_screens
import ./welcome { Welcome }

table Say | text: Literal? {
  back    | `Back to the news`
}

Say is translated

const config = site.Config {}

// This takes a screen's place if there's no such address, or if a query that the screen awaits is
// refused.
view ErrorPage(error: CallError) at else in Layout {
  // If a session has just ended, the layout is already offering a sign-in.
  if error.kind is :signed_out and not Server.session_ended {
    <Welcome/>
  } else {
    <main class="flow narrow">
      <Brand/>
      <h1>{error.message}</h1>
      <a href="/">{say(:back)}</a>
    </main>
  }
}
