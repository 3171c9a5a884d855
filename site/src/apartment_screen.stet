// The apartment's settings and its people.
import ../../src/apartments
import ./layout { Indoors }
import ./roommate_list { InvitationCard, RoommateList }
import ./tank_settings { TankSettings }
import ./time_zone_settings { TimeZoneForm }

view ApartmentScreen() at "/apartment" in Indoors {
  live found = await Server.apartments.mine()

  household = @found else return

  <title>{household.name}</title>
  <hgroup>
    <h1>{household.name}</h1>
    <p>"Its clock is on {household.time_zone.replace("_", " ")} time."</p>
  </hgroup>
  <div class="panels even">
    <div class="stack">
      <TankSettings household={household}/>
      if household.people.me == household.keeper {
        <TimeZoneForm time_zone={household.time_zone}/>
      }
    </div>
    <div class="stack">
      <RoommateList household={household}/>
      <InvitationCard household={household}/>
    </div>
  </div>
}
