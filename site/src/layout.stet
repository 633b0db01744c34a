// The frames that go around the screens.
import avatar { Avatar }
import icons { Icon }
import router
import widgets/dialog
import widgets/toasts
import ../../src/account
import ./sign_in { SignInAgain }

// Goes around every screen, including the sign-in form.
pub view Layout(children: view()) {
  <title>"Top Spot"</title>
  if Server.session_ended { <SignInAgain/> }

  // An invisible screen keeps its typing and its scroll position.
  <div class.signed-out={Server.session_ended}>children()</div>
  <dialog.ConfirmDialog/>
  <toasts.ToastList/>

  // The last title wins, and the screen's may be private.
  if Server.session_ended { <title>"Sign in again"</title> }
}

// Goes around the screens that a visitor can use.
pub view Plain(children: view()) in Layout { <main class="flow narrow">children()</main> }

// Goes around the screens that need an account.
pub view Shell(children: view()) in Layout {
  live name = await Server.account.my_name()
  live is_organizer = await Server.account.is_organizer()

  // This is what makes a reveal or a result appear on everyone's screen at once.
  task live { await Server.follow_changes() }

  <div class="shell">
    <header>
      <a class="brand wordmark" href="/"><Logo/>"Top Spot"</a>
      <nav>
        <NavLink section="" label="Home"><Icon name={icons.house}/></NavLink>
        <NavLink section="matches" label="Matches"><Icon name={icons.swords}/></NavLink>
        <NavLink section="crews" label="Standings"><Icon name={icons.trophy}/></NavLink>
        <NavLink section="athletes" label="Ratings"><Icon name={icons.biceps_flexed}/></NavLink>
        <NavLink section="rules" label="Rules"><Icon name={icons.book_open}/></NavLink>
        if @is_organizer {
          <NavLink section="people" label="People"><Icon name={icons.users}/></NavLink>
        }
      </nav>
      <div class="row">
        <a class="row account-link" href="/account" aria-label="Your account">
          <Avatar name={@name}/><span class="wide-only">{@name}</span>
        </a>
        <button class="ghost small" on.click={Server.sign_out("/")}>"Sign out"</button>
      </div>
    </header>
    <main class="flow">children()</main>
  </div>
}

// `section` is the first part of the address, which the screens under it share.
view NavLink(section: Str, label: Str, children: view()) {
  live is_current = (router.segments().first() else "") == section
  address: Href = if section.is_empty() { "/" } else { "/{section}" }  // A hole can't be empty.

  <a href={address} aria-current={if @is_current { "page" }}>
    children(){label}
  </a>
}

pub view Logo() { <img class="logo" src="/icon.svg" alt=""/> }

// An input and its label. If what's typed is refused, Stet puts the reason after the label, inside
// the div.
pub view Field(label: Str, ...input) {<div><label>{label} <input .../></label></div>}
