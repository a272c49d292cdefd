// The page. Each screen is a view with an address, in one of the files that are imported here.
import calls { CallError }
import icons { Icon }
import site
import ./layout { Layout }
import ./account_screen
import ./field_forms
import ./fields_screen
import ./log_screen
import ./map_screen
import ./people_screen
import ./reset_screens
import ./second_looks_screen
import ./settings_screen
import ./welcome { Welcome }

const config = site.Config {}

// This takes a screen's place if there's no such address, or if a query that the screen awaits is
// refused.
view ErrorPage(error: CallError) at else in Layout {
  // If a session has just ended, the layout is already offering a sign-in.
  if error.kind is :signed_out and not Server.session_ended {
    <Welcome/>
  } else if error.code == "waiting" {
    <main class="flow narrow">
      <div class="empty">
        <Icon name={icons.fence}/>
        <h1>"You're at the gate"</h1>
        <p>
          "We keep find spots to ourselves, so an organizer has to let you in. This page will open by itself when they have."
        </p>
      </div>
    </main>
  } else {
    <main class="flow narrow">
      <h1>{error.message}</h1>
      <a href="/">"Go to the fields"</a>
    </main>
  }
}
