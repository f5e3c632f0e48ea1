// The page. Each screen is a view with an address. To add one, write it in a file of its own and
// import that file here.
import calls { CallError }
import router
import site
import ../../src/account
import ./layout { Layout, Shell }
import ./account_screen
import ./ask_screen
import ./catalog_screen
import ./desk_screen
import ./dossier_screen
import ./entry_forms
import ./my_inquiries_screen
import ./own_inquiry_screen
import ./people_screen
import ./reset_screens
import ./source_forms
import ./source_screen
import ./subjects_screen
import ./wanted_screen
import ./welcome { Welcome }

// The page's settings, which an ordinary app leaves as they are.
const config = site.Config {}

view FrontPage() at "/" in Shell {
  live me = await Server.account.me()

  task go_on {
    router.replace(if @me.is_volunteer { "/desk" } else { "/inquiries" })
  }
}

// This takes a screen's place if there's no such address, or if a query that the screen awaits is
// refused.
view ErrorPage(error: CallError) at else in Layout {
  // If a session has just ended, the layout is already offering a sign-in.
  if error.kind is :signed_out and not Server.session_ended {
    <Welcome/>
  } else {
    <div class="stack error-page">
      <h1>{error.message}</h1>
      <a href="/">"Go to the front page"</a>
    </div>
  }
}
