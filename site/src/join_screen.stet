// Where an invitation link leads. A visitor is asked to sign in first, and then sees this.
import icons { Icon }
import router
import ../../src/roommates
import ./layout { Shell }
import ./taps

view JoinScreen(code: Text) at "/join/{code}" in Shell {
  live invitation = await Server.roommates.invitation(code)

  <title>"Move in"</title>
  <div class="card stack one-column">
    <Icon name={icons.door_open} class="emblem"/>
    <h1>{@invitation.apartment}</h1>
    if @invitation.is_home {
      <p>"You already live here. Send this link to a roommate who hasn't moved in yet."</p>
      <a class="button primary" href="/">"Go to the shower list"</a>
    } else {
      <p>
        "You're invited to the shower list that {@invitation.keeper} keeps. Your roommates will see your name and your showers."
      </p>
      <button
        class="primary"
        on.click={
          save = taps.begin_save() else return
          await Server.roommates.move_in(code)
          save.succeeded()
          router.replace("/")
        }
      >
        "Move in"
      </button>
    }
  </div>
}
