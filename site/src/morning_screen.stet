// The first screen.
import ../../src/apartments
import ./layout { Shell }
import ./set_up { SetUp }

view MorningScreen() at "/" in Shell {
  live household = await Server.apartments.mine()

  if @household is some(household) { <h1>{household.name}</h1> } else { <SetUp/> }
}
