// Who lives in the apartment, and the link that lets someone else in.
import avatar { Avatar }
import browser
import icons { Icon }
import widgets/dialog
import widgets/toasts
import ../../share/problems { Roommate }
import ../../src/apartments { Household }
import ../../src/roommates

pub view RoommateList(household: Household) {
  <section class="card stack">
    <h2>"Roommates"</h2>
    <ul class="list roommates">
      for roommate in household.people.roommates {
        <RoommateRow household={household} roommate={roommate}/>
      }
    </ul>
  </section>
}

view RoommateRow(household: Household, roommate: Roommate) {
  <li>
    <Avatar name={roommate.name}/>
    <div class="name">
      {roommate.name}
      if roommate.id == household.people.me { <span class="muted">" (you)"</span> }
    </div>
    if roommate.id == household.keeper { <span class="badge primary">"Keeper"</span> }
  </li>
}

pub view InvitationCard(household: Household) {
  var origin = ""
  live link = "{@origin}/join/{household.invitation}"

  task find_origin { @origin = browser.window.location.origin }

  fn copy_link() {
    if await Clipboard.write(@link) {
      toasts.show("The link is copied.", kind: :success)
    } else {
      toasts.show("Select the link, and copy it by hand.", kind: :warning)
    }
  }

  fn replace_link() {
    detail = "The old one will stop working. Everyone who has moved in stays."
    if await dialog.confirm("Replace the link?", detail: detail, accept: "Replace") {
      await Server.roommates.replace_invitation()
    }
  }

  <section class="card stack">
    <hgroup>
      <h2>"Invite a roommate"</h2>
      <p>"Anyone who has this link can move in and see the list."</p>
    </hgroup>
    <input aria-label="Invitation link" readonly value={@link} data-never-store=""/>
    <div class="row">
      <button on.click={await copy_link()}><Icon name={icons.link}/>"Copy link"</button>
      if household.people.me == household.keeper {
        <button class="ghost" on.click={await replace_link()}>"Replace link"</button>
      }
    </div>
  </section>
}
