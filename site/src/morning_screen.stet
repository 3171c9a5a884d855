// The first screen.
import ../../src/apartments
import ./layout { Indoors }

view MorningScreen() at "/" in Indoors {
  live found = await Server.apartments.mine()

  household = @found else return

  <h1>{household.name}</h1>
}
