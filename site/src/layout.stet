// What the screens share.
import avatar { Avatar }
import icons { Icon }
import router
import tab
import widgets/dialog
import widgets/menus
import widgets/toasts
import ../../src/account
import ./sign_in { SignInAgain }

// Goes around every screen.
view Layout(children: view()) {
  <title>"The River Is the Border"</title>
  if Server.session_ended { <SignInAgain/> }

  // An invisible screen keeps its typing and its scroll position.
  <div class.signed-out={Server.session_ended}>children()</div>
  <dialog.ConfirmDialog/>
  <toasts.ToastList/>

  // The last title wins, and the screen's may be private.
  if Server.session_ended { <title>"Sign in again"</title> }
}

// Adds the top bar.
pub view Shell(children: view()) in Layout {
  live me = await Server.account.me()

  // Shows each move as it's made.
  task live {
    run while @me is not none

    await Server.follow_changes()
  }

  // That rests while the tab is hidden, which is when its title has to say whose move it is.
  task keep_title_fresh {
    run while @me is not none and not tab.visible

    loop {
      await sleep(30s)
      Server.refresh()
    }
  }

  <div class="shell">
    <header>
      <a class="brand" href="/"><Icon name={icons.waves}/>"The River Is the Border"</a>
      <nav>
        if @me is not none { <NavLink href="/" icon={icons.map}>"Games"</NavLink> }
        <NavLink href="/practice" icon={icons.sprout}>"Practice"</NavLink>
        <NavLink href="/rules" icon={icons.book_open}>"Rules"</NavLink>
        if @me is not none {
          <NavLink href="/standings" icon={icons.trophy}>"Standings"</NavLink>
        }
        if @me?.is_host == true {
          <NavLink href="/host" icon={icons.handshake}>"Pair"</NavLink>
          <NavLink href="/people" icon={icons.users}>"People"</NavLink>
        }
      </nav>
      if @me is some(me) {
        <AccountMenu me={me}/>
      } else {
        <a class="button" href="/">"Play a friend"</a>
      }
    </header>
    <main class="flow">children()</main>
  </div>
}

view NavLink(href: Href, icon: icons.Drawing, children: view()) {
  <a href={href} aria-current={if "{href}" == "/{router.segments().join("/")}" { "page" }}>
    <Icon name={icon}/>
    children()
  </a>
}

view AccountMenu(me: account.Me) {
  <menus.Menu class="ghost" aria-label="Your account">
    view label() {
      <Avatar name={me.name}/> <span class="own-name wide-only">{me.name}</span>
    }
    <menus.MenuLink href="/account">"Settings"</menus.MenuLink>
    <menus.MenuItem on.click={Server.sign_out("/")}>"Sign out"</menus.MenuItem>
  </menus.Menu>
}

// An input and its label. If what's typed is refused, Stet puts the reason after the label, inside
// the div.
pub view Field(label: Str, ...input) {<div><label>{label} <input .../></label></div>}
