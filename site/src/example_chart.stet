// Shows a visitor what the app is for, with a morning that it would refuse.
import ../../share/people { People, Roommate }
import ../../share/tank { Tank }
import ../../share/water { Shower, Slot }
import ./tank_chart { TankChart }

const small_tank = Tank { capacity: 25, recovery: 20 }

const showers: List<Shower> = [
  Shower { owner: "Mo", slot: Slot { start: 6 * 60 + 45, minutes: 12 } },
  Shower { owner: "Ana", slot: Slot { start: 7 * 60 + 5, minutes: 15 } },
  Shower { owner: "Jo", slot: Slot { start: 7 * 60 + 35, minutes: 12 } },
]

const example_people = People {
  me: "Ana",
  roommates: showers.map(it => Roommate { id: it.owner, name: it.owner }),
}

pub view ExampleChart() {
  <div class="stack wide-only">
    <TankChart tank={small_tank} showers={showers} people={example_people}/>
    <p class="muted">
      "The bathroom is free at 7:05, but Ana's shower would leave Jo cold half an hour later."
    </p>
  </div>
}
