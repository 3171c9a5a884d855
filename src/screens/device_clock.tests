// The page goes by the server's time for the apartment, whatever its device believes.
import test_tabs { BrowserTab, css }
import time
import server/scenarios { TestClient, host, move_clock }
import ../../share/reports { Listing }
import ../../share/water { slot, test_tank }
import ../account { joined }
import ../apartments
import ../main { play }
import ../showers { reporting, reserving }
import ./reports as report_scenes { anns, wait_until, warnings }
import ./waiting { ann_bo_and_cy }

with scenarios, test_tabs

// Opens a tab on a device whose clock is this far ahead.
fn on_a_device(client: TestClient, address: Str, fast_by: Duration) -> BrowserTab {
  device = host("device")
  device.move_clock(fast_by)
  device.run_function(() => client.open_tab(address, browser: "device"))
}

fn offers(tab: BrowserTab) -> List<Text> { tab.texts(css(".way-out button")) }

test "a device that's five minutes fast doesn't put someone in the shower" {
  play(() => {
    (ann, bo, _) = ann_bo_and_cy()
    wait_until(6, 48)
    ann.send(reporting(anns, :out))
    tab = on_a_device(bo, "/", 5m)
    expect offers(tab) == ["8 minutes at 7:00", "3 minutes at 6:50"]
    expect warnings(tab) == ["You would run cold at 6:53, with 5 minutes to go."]
    expect tab.count(css(".own-shower")) == 0
    expect tab.texts(css(".lineup .badge")) == ["Reported", "Runs cold"]
  })
}

test "one that's two minutes slow offers a way out that's accepted" {
  play(() => {
    (ann, _, _) = ann_bo_and_cy()
    wait_until(6, 35)
    tab = on_a_device(ann, "/", -2m)
    tab.click("I missed it")
    expect offers(tab) == ["10 minutes now, at 6:35"]
    tab.click("10 minutes now, at 6:35")
    expect tab.is_visible("You have the shower 6:35–6:45 today.")
  })
}

// Some browsers have Havana an hour behind the server on this date.
test "so does one that has the apartment's zone an hour out" {
  play(() => {
    move_clock((time.parse("2027-01-09T10:00:01Z") else panic("that's a time")) - Clock.now())
    (ann, today) = (joined("Ann"), time.date(Clock.now()))
    ann.send(Server.apartments.set_up("The loft", "America/Havana", test_tank))
    ann.send(reserving([:date(today)], anns))
    move_clock(35m)
    ann.send(Server.showers.report(Listing { date: today, slot: anns, mark: :reserved }, :missed))
    tab = ann.open_tab("/")
    expect offers(tab) == ["10 minutes now, at 6:35"]
    tab.click("10 minutes now, at 6:35")
    expect tab.is_visible("You have the shower 6:35–6:45 today.")
  })
}
