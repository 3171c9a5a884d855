// These run in Chromium, since the simulated browser has no layout.
import test_tabs { css }
import server/scenarios { TestClient }
import ../../share/water { slot, test_tank }
import ../account { joined }
import ../apartments { household }
import ../main { play, wait_until }
import ../roommates { moved_in }
import ../showers { mondays, on_march, reporting, reserving }
import ./households { ann_and_bo }
import ./pages { on_a_phone }

with scenarios, test_tabs

// Both names are as long as they may be, with nowhere to break a line.
fn keeper_with_long_names() -> TestClient {
  ann = joined("w".repeat(40))
  ann.send(Server.apartments.set_up("W".repeat(60), "America/New_York", test_tank))
  ann.send(reserving([mondays], slot(7, 0, 15)))
  ann
}

test "a long apartment name wraps on a phone" {
  set_time_limit(2m)
  play(() => {
    tab = keeper_with_long_names().open_tab("/apartment")
    tab.resize(360, 800)
    expect not tab.overflows_horizontally(css("html"))
  })
}

test "no screen that shows a name scrolls sideways on a phone" {
  set_time_limit(2m)
  play(() => {
    ann = keeper_with_long_names()
    (bo, guest) = (moved_in("m".repeat(40), ann), joined("guest"))
    var too_wide = List<Text>()
    for (client, address) in [
      (copy bo, Text("/")),
      (copy bo, "/reserve?weekdays=monday"),
      (bo, "/apartment"),
      (guest, "/join/{household(ann).invitation}"),
    ] {
      tab = client.open_tab(address)
      tab.resize(360, 800)
      if tab.overflows_horizontally(css("html")) { too_wide.push(address) }
      tab.close()
    }

    expect too_wide.is_empty()
  })
}

test "on a phone, both offers are above the verdict, with buttons that are big enough to tap" {
  set_time_limit(2m)
  play(() => {
    (ann, _) = ann_and_bo([on_march(22)], slot(7, 35, 20))
    tab = on_a_phone(ann, "/reserve?weekdays=monday", 360, 740)
    (buttons, verdict) =
      (tab.bounding_boxes(css(".offer button")), tab.bounding_box(css(".decision")))
    expect buttons.size == 2 and not tab.overflows_horizontally(css("html"))
    expect buttons.all(
      it => it.width >= 44.0 and it.height >= 44.0 and it.y + it.height <= verdict.y
    )

    tab.tap("Use 7:50")
    expect tab.is_checked("Skip Mar 22")
  })
}

// This is about as much as someone's own morning holds. They've missed one shower and had another,
// and a roommate has run over into the water for their third.
test "on a phone, today opens on the reader's own warning, offers and buttons, and then the list" {
  set_time_limit(2m)
  play(() => {
    ann = keeper_with_long_names()
    bo = moved_in("bo", ann)
    bo.send(reserving([on_march(1)], slot(6, 30, 2)))
    wait_until(6, 31)
    bo.send(reporting(slot(6, 30, 2), :missed))
    bo.send(reserving([on_march(1)], slot(6, 31, 2)))
    wait_until(6, 32)
    bo.send(reserving([on_march(1)], slot(7, 25, 10)))
    wait_until(7, 18)
    ann.send(reporting(slot(7, 0, 15), :out))

    tab = on_a_phone(bo, "/", 360, 640)
    (own, navigation) = (tab.bounding_box(css(".own-morning")), tab.bounding_box(css("nav")))
    buttons = tab.bounding_boxes(css(".own-morning button"))
    expect tab.count(css(".own-morning .verdict")) == 1 and buttons.size == 6
    expect buttons.all(it => it.width >= 44.0 and it.height >= 44.0)
    expect own.y + own.height <= navigation.y and not tab.overflows_horizontally(css("html"))
    expect tab.bounding_box(css(".lineup")).y < tab.bounding_box(css(".chart")).y
  })
}
