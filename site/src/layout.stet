// What the screens share.
import avatar { Avatar }
import icons { Icon }
import router
import widgets/dialog
import widgets/menus
import widgets/toasts
import widgets/tooltips
import ../../share/days { LocalNow }
import ../../src/account
import ../../src/apartments { ClockReading, Household }
import ./local_time
import ./set_up { SetUp }
import ./sign_in { SignInAgain }

// Goes around every screen.
pub view Layout(children: view()) {
  <title>"Enough Hot Water"</title>
  if Server.session_ended { <SignInAgain/> }

  // An invisible screen keeps its typing and its scroll position.
  <div class.signed-out={Server.session_ended}>children()</div>

  // The last title wins, and the screen's may be private.
  if Server.session_ended { <title>"Sign in again"</title> }
}

// Goes around the screens that need no account.
pub view Entrance(children: view()) in Layout {
  <main class="flow narrow"><Brand/>children()</main>
}

// Goes around the screens that need one.
pub view Shell(children: view()) in Layout {
  live name = await Server.account.my_name()
  live household = await Server.apartments.mine()

  // Shows what the other roommates do as they do it.
  task live { await Server.follow_changes() }

  <div class="shell">
    <header>
      <Brand/>
      if @household is not none { <Navigation/> }
      <AccountMenu name={@name}/>
    </header>
    <main class="flow">children()</main>
  </div>
  <dialog.ConfirmDialog/>
  <toasts.ToastList/>
  <tooltips.Tooltips/>
}

// Goes around the screens that need an apartment.
pub view Indoors(children: view()) in Shell {
  live household = await Server.apartments.mine()
  live clock = await Server.apartments.clock()

  task keep_time {
    restart on @clock

    await local_time.set_by_server(@clock else return)
  }

  if @household is none { <SetUp/> } else { children() }
}

// What a screen that's `in Indoors` draws from, or none for someone who lives nowhere. A layout
// can't pass on its results, and only a screen can wait for fresh ones, so each awaits both
// queries.
pub fn at_home(found: Household?, clock: ClockReading?) -> (Household, LocalNow)? {
  (try found, local_time.now(try clock))
}

view Navigation() {
  live section = router.segments().first() else ""

  <nav>
    <a href="/" aria-current={if @section == "" { "page" }}>
      <Icon name={icons.sunrise}/>"Mornings"
    </a>
    <a href="/my-showers" aria-current={if @section == "my-showers" { "page" }}>
      <Icon name={icons.calendar_clock}/>"My showers"
    </a>
    <a href="/apartment" aria-current={if @section == "apartment" { "page" }}>
      <Icon name={icons.house}/>"Apartment"
    </a>
  </nav>
}

view AccountMenu(name: Str) {
  <menus.Menu aria-label="Account" class="ghost icon end">
    view label() { <Avatar name={name}/> }
    <menus.MenuLink href="/account">"Your account"</menus.MenuLink>
    <menus.MenuItem on.click={Server.sign_out("/")}>"Sign out"</menus.MenuItem>
  </menus.Menu>
}

pub view Brand() {
  <a class="brand" href="/"><Icon name={icons.shower_head}/>"Enough Hot Water"</a>
}

// An input and its label. If what's typed is refused, Stet puts the reason after the label, inside
// the div.
pub view Field(label: Str, hint: Str = "", ...input) {
  <div>
    <label>
      {label}
      <input aria-label={label} .../>
      if not hint.is_empty() { <small>{hint}</small> }
    </label>
  </div>
}
