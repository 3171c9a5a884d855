// The apartment's settings and its people.
import ../../src/apartments
import ./layout { Indoors, at_home }
import ./roommate_list { InvitationCard, RoommateList }
import ./tank_settings { TankSettings }
import ./time_zone_settings { TimeZoneForm }

view ApartmentScreen() at "/apartment" in Indoors {
  live found = await Server.apartments.mine()
  live clock = await Server.apartments.clock()

  (household, now) = at_home(@found, @clock) else return

  <title>{household.name}</title>
  <hgroup>
    <h1>{household.name}</h1>
    <p>"Its clock is on {household.time_zone.replace("_", " ")} time."</p>
  </hgroup>
  <div class="panels even">
    <div class="stack">
      <TankSettings household={household} now={now}/>
      if household.people.me == household.keeper {
        <TimeZoneForm time_zone={household.time_zone}/>
      }
    </div>
    <div class="stack">
      <RoommateList household={household}/>
      <InvitationCard household={household}/>
    </div>
  </div>
}
