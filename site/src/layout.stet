// What the screens share.
import avatar { Avatar }
import icons { Icon }
import widgets/menus
import ../../src/account
import ./sign_in { SignInAgain }

// Goes around every screen.
pub view Layout(children: view()) {
  <title>"Enough Hot Water"</title>
  if Server.session_ended { <SignInAgain/> }

  // An invisible screen keeps its typing and its scroll position.
  <div class.signed-out={Server.session_ended}>children()</div>

  // The last title wins, and the screen's may be private.
  if Server.session_ended { <title>"Sign in again"</title> }
}

// Goes around the screens that need no account.
pub view Entrance(children: view()) in Layout {
  <main class="flow narrow"><Brand/>children()</main>
}

// Goes around the screens that need one.
pub view Shell(children: view()) in Layout {
  live name = await Server.account.my_name()

  // Shows what the other roommates do as they do it.
  task live { await Server.follow_changes() }

  <div class="shell">
    <header>
      <Brand/>
      <AccountMenu name={@name}/>
    </header>
    <main class="flow">children()</main>
  </div>
}

view AccountMenu(name: Str) {
  <menus.Menu aria-label="Account" class="ghost icon end">
    view label() { <Avatar name={name}/> }
    <menus.MenuLink href="/account">"Your account"</menus.MenuLink>
    <menus.MenuItem on.click={Server.sign_out("/")}>"Sign out"</menus.MenuItem>
  </menus.Menu>
}

pub view Brand() {
  <a class="brand" href="/"><Icon name={icons.shower_head}/>"Enough Hot Water"</a>
}

// An input and its label. If what's typed is refused, Stet puts the reason after the label, inside
// the div.
pub view Field(label: Str, hint: Str = "", ...input) {
  <div>
    <label>
      {label}
      <input aria-label={label} .../>
      if not hint.is_empty() { <small>{hint}</small> }
    </label>
  </div>
}
