// Who lives in the apartment, and the link that lets someone else in.
import avatar { Avatar }
import browser
import calls
import icons { Icon }
import widgets/dialog
import widgets/menus
import widgets/toasts
import ../../share/people { People, Roommate }
import ../../src/apartments { Household }
import ../../src/roommates
import ./taps

pub view RoommateList(household: Household) {
  <section class="card stack">
    <h2>"Roommates"</h2>
    <ul class="list roommates">
      for roommate in household.people.roommates {
        <RoommateRow household={household} roommate={roommate}/>
      }
    </ul>
    <div class="row"><MoveOutButton people={household.people}/></div>
  </section>
}

view RoommateRow(household: Household, roommate: Roommate) {
  <li>
    <Avatar name={roommate.name}/>
    <div class="name">
      {roommate.name}
      if roommate.id == household.people.me { <span class="muted">" (you)"</span> }
    </div>
    if roommate.id == household.keeper {
      <span class="badge primary">"Keeper"</span>
    } else if household.people.me == household.keeper {
      <KeepersMenu roommate={roommate}/>
    }
  </li>
}

view KeepersMenu(roommate: Roommate) {
  action hand_over() {
    skip if running

    detail = "They'll look after the tank's numbers and who lives here, in place of you."
    if await dialog.confirm(
      "Make {roommate.name} the keeper?",
      detail: detail,
      accept: "Hand over",
    ) {
      save = taps.begin_save() else return
      await Server.roommates.hand_over(roommate.id)
      save.succeeded()
    }
  }

  action remove() {
    skip if running

    detail = "This is for someone who has moved out. Their showers to come are freed, and the invitation link is replaced."
    if await dialog.confirm(
      "Remove {roommate.name}?",
      detail: detail,
      accept: "Remove",
      is_destructive: true,
    ) {
      save = taps.begin_save() else return
      await Server.roommates.remove(roommate.id)
      save.succeeded()
    }
  }

  <menus.Menu aria-label="Manage {roommate.name}" class="ghost icon">
    view label() { <Icon name={icons.ellipsis}/> }
    <menus.MenuItem on.click={hand_over()}>"Make keeper"</menus.MenuItem>
    <menus.MenuItem on.click={remove()}>"Remove from the apartment"</menus.MenuItem>
  </menus.Menu>
}

view MoveOutButton(people: People) {
  live decision = calls.deciding_on(people)

  fn move_out() {
    detail = if people.roommates.size == 1 {
      "You're the last one here, so the apartment will be deleted."
    } else {
      "Your showers to come are freed, and you'll need a new link to come back."
    }

    if await dialog.confirm(
      "Move out?",
      detail: detail,
      accept: "Yes, move out",
      is_destructive: true,
    ) {
      save = taps.begin_save() else return
      await Server.roommates.move_out(@decision.seen)
      save.succeeded()
    }
  }

  <button on.click={await move_out()}><Icon name={icons.log_out}/>"Move out"</button>
}

pub view InvitationCard(household: Household) {
  var origin = ""
  live link = "{@origin}/join/{household.invitation}"

  task find_origin { @origin = browser.window.location.origin }

  fn copy_link() {
    if await Clipboard.write(@link) {
      toasts.show("The link is copied.", kind: :success)
    } else {
      toasts.show("Select the link, and copy it by hand.", kind: :warning)
    }
  }

  fn replace_link() {
    detail = "The old one will stop working. Everyone who has moved in stays."
    if await dialog.confirm("Replace the link?", detail: detail, accept: "Replace") {
      save = taps.begin_save() else return
      await Server.roommates.replace_invitation()
      save.succeeded()
    }
  }

  <section class="card stack">
    <hgroup>
      <h2>"Invite a roommate"</h2>
      <p>"Anyone who has this link can move in and see the list."</p>
    </hgroup>
    <input aria-label="Invitation link" readonly value={@link} data-never-store=""/>
    <div class="row">
      <button on.click={await copy_link()}><Icon name={icons.link}/>"Copy link"</button>
      if household.people.me == household.keeper {
        <button class="ghost" on.click={await replace_link()}>"Replace link"</button>
      }
    </div>
  </section>
}
