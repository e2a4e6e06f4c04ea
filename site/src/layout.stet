// What the screens share.
import avatar { Avatar }
import icons { Icon }
import router
import widgets/dialog
import widgets/menus
import widgets/toasts
import ../../src/account
import ./sign_in { SignInAgain }

// Goes around every screen.
pub view Layout(children: view()) {
  <title>"The River Is the Border"</title>
  if Server.session_ended { <SignInAgain/> }

  // An invisible screen keeps its typing and its scroll position.
  <div class.signed-out={Server.session_ended}>children()</div>
  <dialog.ConfirmDialog/>
  <toasts.ToastList/>

  // The last title wins, and the screen's may be private.
  if Server.session_ended { <title>"Sign in again"</title> }
}

// Goes around a screen that's just a form or a message.
pub view FormPage(children: view()) in Layout { <main class="flow narrow">children()</main> }

// Goes around the screens that have the top bar.
pub view Shell(children: view()) in Layout {
  live me = await Server.account.me()

  // Shows each move as it's made.
  task live { await Server.follow_changes() }

  <div class="shell">
    <header>
      <a class="brand" href="/"><Icon name={icons.waves}/>"The River Is the Border"</a>
      <nav>
        <a href="/" aria-current={current("")}><Icon name={icons.map}/>"Games"</a>
        <a href="/standings" aria-current={current("standings")}>
          <Icon name={icons.trophy}/>"Standings"
        </a>
        if @me.is_host {
          <a href="/host" aria-current={current("host")}><Icon name={icons.handshake}/>"Pair"</a>
          <a href="/people" aria-current={current("people")}><Icon name={icons.users}/>"People"</a>
        }
      </nav>
      <AccountMenu name={@me.name}/>
    </header>
    <main class="flow">children()</main>
  </div>
}

// The `aria-current` of the link to this section.
live section = router.segments().first() else ""

fn current(linked: Str) -> Literal? {
  if @section == linked { "page" } else { none }
}

view AccountMenu(name: Str) {
  <menus.Menu class="ghost" aria-label="Your account">
    view label() {
      <Avatar name={name}/> <span class="wide-only">{name}</span>
    }
    <menus.MenuLink href="/account">"Settings"</menus.MenuLink>
    <menus.MenuItem on.click={Server.sign_out("/")}>"Sign out"</menus.MenuItem>
  </menus.Menu>
}

// An input and its label. If what's typed is refused, Stet puts the reason after the label, inside
// the div.
pub view Field(label: Str, ...input) {<div><label>{label} <input .../></label></div>}
