// These run in Chromium, since the simulated browser has no layout.
import test_tabs { css, open_blank_tab }
import server/scenarios { TestClient }
import ../../share/water { slot, test_tank }
import ../account { joined }
import ../apartments { household, keeper }
import ../main { play }
import ../roommates { moved_in }
import ../showers { mondays, on_march, reserving }

with scenarios, test_tabs

// Both names are as long as they may be, with nowhere to break a line.
fn keeper_with_long_names() -> TestClient {
  ann = joined("w".repeat(40))
  ann.send(Server.apartments.set_up("W".repeat(60), "America/New_York", test_tank))
  ann.send(reserving([mondays], slot(7, 0, 15)))
  ann
}

test "a long apartment name wraps on a phone" {
  set_time_limit(2m)
  play(() => {
    tab = keeper_with_long_names().open_tab("/apartment")
    tab.resize(360, 800)
    expect not tab.overflows_horizontally(css("html"))
  })
}

test "no screen that shows a name scrolls sideways on a phone" {
  set_time_limit(2m)
  play(() => {
    ann = keeper_with_long_names()
    (bo, guest) = (moved_in("m".repeat(40), ann), joined("guest"))
    var too_wide = List<Text>()
    for (client, address) in [
      (copy bo, Text("/")),
      (copy bo, "/reserve?weekdays=monday"),
      (bo, "/apartment"),
      (guest, "/join/{household(ann).invitation}"),
    ] {
      tab = client.open_tab(address)
      tab.resize(360, 800)
      if tab.overflows_horizontally(css("html")) { too_wide.push(address) }
      tab.close()
    }

    expect too_wide.is_empty()
  })
}

test "on a phone, both offers are above the verdict, with buttons that are big enough to tap" {
  set_time_limit(2m)
  play(() => {
    ann = keeper("ann")
    moved_in("bo", ann).send(reserving([on_march(22)], slot(7, 35, 20)))
    ann.open_tab("/", browser: "phone").close()  // which leaves that browser signed in
    tab = open_blank_tab(browser: "phone")
    tab.add_touch_screen()
    tab.resize(360, 740)
    tab.visit("/reserve?weekdays=monday")
    (buttons, verdict) =
      (tab.bounding_boxes(css(".offer button")), tab.bounding_box(css(".decision")))
    expect buttons.size == 2 and not tab.overflows_horizontally(css("html"))
    expect buttons.all(
      it => it.width >= 44.0 and it.height >= 44.0 and it.y + it.height <= verdict.y
    )

    tab.tap("Use 7:50")
    expect tab.is_checked("Skip Mar 22")
  })
}
