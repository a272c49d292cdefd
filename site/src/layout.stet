// What the screens share.
import avatar { Avatar }
import icons { Icon }
import router
import widgets/dialog
import widgets/toasts
import widgets/tooltips
import ../../src/account
import ../../src/people
import ./sign_in { SignInAgain }

// Goes around every screen, including the sign-in form.
pub view Layout(children: view()) {
  <title>"Empty or Just Unwalked"</title>
  if Server.session_ended { <SignInAgain/> }

  // An invisible screen keeps its typing and its scroll position.
  <div class.signed-out={Server.session_ended}>children()</div>
  <dialog.ConfirmDialog/>
  <toasts.ToastList/>
  <tooltips.Tooltips/>

  // The last title wins, and the screen's may be private.
  if Server.session_ended { <title>"Sign in again"</title> }
}

// Goes around the screens that need an account.
pub view Shell(children: view()) in Layout {
  live me = await Server.account.me()
  live section = router.segments().first() else "fields"

  task live { await Server.follow_changes() }

  <div class="shell">
    <header>
      <a class="brand" href="/"><Logo/>"Empty or Just Unwalked"</a>
      <nav>
        <a href="/" aria-current={if @section == "fields" { "page" }}>
          <Icon name={icons.map}/>
          "Fields"
        </a>
        if @me.role is :organizer { <PeopleLink is_current={@section == "people"}/> }
      </nav>
      <a class="row who" href="/account" aria-label="Your account">
        <Avatar name={@me.name}/>
        <span class="wide-only">{@me.name}</span>
      </a>
    </header>
    children()
  </div>
}

view PeopleLink(is_current: Bool) {
  live waiting = Server.people.count_at_gate()

  <a href="/people" aria-current={if is_current { "page" }}>
    <Icon name={icons.users}/>
    "People"
    if @waiting is some(count) and count > 0 {
      <span class="badge primary">"{count} waiting"</span>
    }
  </a>
}

// One square of each kind.
pub view Logo() {
  <span class="logo" aria-hidden="true">
    <span class="ground finds-3"></span>
    <span class="ground hatched"></span>
    <span class="ground furrowed"></span>
    <span class="ground cleared"></span>
  </span>
}

// Follows a square in a list of someone's claims.
pub view RunOutBadge() {
  <span class="badge danger"><Icon name={icons.clock_alert}/>"Claim has run out"</span>
}

// An input and its label. If what's typed is refused, Stet puts the reason after the label, inside
// the div.
pub view LabeledInput(label: Str, ...input) {<div><label>{label} <input .../></label></div>}
