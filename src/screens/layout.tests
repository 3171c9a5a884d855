// These run in Chromium, since the simulated browser has no layout.
import test_tabs { css }
import server/scenarios { TestClient }
import ../../share/water { slot, test_tank }
import ../account { joined }
import ../apartments { household }
import ../main { play }
import ../roommates { moved_in }
import ../showers { mondays, reserving }

with scenarios, test_tabs

// Both names are as long as they may be, with nowhere to break a line.
fn keeper_with_long_names() -> TestClient {
  ann = joined("w".repeat(40))
  ann.send(Server.apartments.set_up("W".repeat(60), "America/New_York", test_tank))
  ann.send(reserving([mondays], slot(7, 0, 15)))
  ann
}

test "a long apartment name wraps on a phone" {
  set_time_limit(2m)
  play(() => {
    tab = keeper_with_long_names().open_tab("/apartment")
    tab.resize(360, 800)
    expect not tab.overflows_horizontally(css("html"))
  })
}

test "no screen that shows a name scrolls sideways on a phone" {
  set_time_limit(2m)
  play(() => {
    ann = keeper_with_long_names()
    (bo, guest) = (moved_in("m".repeat(40), ann), joined("guest"))
    var too_wide = List<Text>()
    for (client, address) in [
      (copy bo, Text("/")),
      (copy bo, "/reserve?weekdays=monday"),
      (bo, "/apartment"),
      (guest, "/join/{household(ann).invitation}"),
    ] {
      tab = client.open_tab(address)
      tab.resize(360, 800)
      if tab.overflows_horizontally(css("html")) { too_wide.push(address) }
      tab.close()
    }

    expect too_wide.is_empty()
  })
}
