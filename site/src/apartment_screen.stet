// The apartment's settings and its people.
import ../../src/apartments
import ./layout { Indoors }
import ./roommate_list { InvitationCard, RoommateList }
import ./tank_settings { TankSettings }

view ApartmentScreen() at "/apartment" in Indoors {
  live found = await Server.apartments.mine()

  household = @found else return

  <title>{household.name}</title>
  <hgroup>
    <h1>{household.name}</h1>
    <p>"Its clock is on {household.time_zone.replace("_", " ")} time."</p>
  </hgroup>
  <div class="panels even">
    <TankSettings household={household}/>
    <div class="stack">
      <RoommateList household={household}/>
      <InvitationCard household={household}/>
    </div>
  </div>
}
