// The frames that go around the screens.
import avatar { Avatar }
import icons { Icon }
import router
import widgets/dialog
import widgets/toasts
import ../../src/account
import ./sign_in { SignInAgain }

// Goes around every screen, including the sign-in form.
pub view Layout(children: view()) {
  <title>"Top Spot"</title>
  if Server.session_ended { <SignInAgain/> }

  // An invisible screen keeps its typing and its scroll position.
  <div class.signed-out={Server.session_ended}>children()</div>
  <dialog.ConfirmDialog/>
  <toasts.ToastList/>

  // The last title wins, and the screen's may be private.
  if Server.session_ended { <title>"Sign in again"</title> }
}

// Goes around the screens that a visitor can use.
pub view Plain(children: view()) in Layout { <main class="flow narrow">children()</main> }

// Goes around the screens that need an account.
pub view Shell(children: view()) in Layout {
  live name = await Server.account.my_name()
  live is_organizer = await Server.account.is_organizer()
  live section = router.segments().first() else ""

  // This is what makes a reveal or a result appear on everyone's screen at once.
  task live { await Server.follow_changes() }

  <div class="shell">
    <header>
      <a class="brand wordmark" href="/"><Logo/>"Top Spot"</a>
      <nav>
        <a href="/" aria-current={if @section == "" { "page" }}>
          <Icon name={icons.trophy}/>"Standings"
        </a>
        <a href="/matches" aria-current={if @section == "matches" { "page" }}>
          <Icon name={icons.swords}/>"Matches"
        </a>
        <a href="/athletes" aria-current={if @section == "athletes" { "page" }}>
          <Icon name={icons.biceps_flexed}/>"Ratings"
        </a>
        if @is_organizer {
          <a href="/people" aria-current={if @section == "people" { "page" }}>
            <Icon name={icons.users}/>"People"
          </a>
        }
      </nav>
      <div class="row">
        <a class="row account-link" href="/account" aria-label="Your account">
          <Avatar name={@name}/><span class="wide-only">{@name}</span>
        </a>
        <button class="ghost small" on.click={Server.sign_out("/")}>"Sign out"</button>
      </div>
    </header>
    <main class="flow">children()</main>
  </div>
}

pub view Logo() { <img class="logo" src="/icon.svg" alt=""/> }

// An input and its label. If what's typed is refused, Stet puts the reason after the label, inside
// the div.
pub view Field(label: Str, ...input) {<div><label>{label} <input .../></label></div>}
