// The page goes by the server's time for the apartment, whatever its device believes.
import test_tabs { css }
import time
import server/scenarios { TestClient, host, move_clock, wait }
import ../../share/reports { Listing }
import ../../share/water { slot, test_tank }
import ../account { joined, signed_in }
import ../apartments
import ../main { play, set_clock, wait_until }
import ../showers { on_march, reporting, reserving }
import ./households { ann_bo_and_cy, anns }
import ./pages { report_buttons, verdict, ways_out }

with scenarios, test_tabs

// Takes these steps on a device whose clock is this far ahead. A scene's `wait` or `visit` may
// put a tab's clock right, so there's none in them.
fn on_a_device<T>(fast_by: Duration, steps: fn() -> T) -> T {
  device = host("device")
  device.move_clock(fast_by)
  device.run_function(steps)
}

test "a device that's five minutes fast doesn't put someone in the shower" {
  play(() => {
    (ann, bo, _) = ann_bo_and_cy()
    wait_until(6, 48)
    ann.send(reporting(anns, :out))
    on_a_device(5m, () => {
      tab = bo.open_tab("/")
      expect ways_out(tab) == ["8 minutes at 7:00", "3 minutes at 6:50"]
      expect verdict(tab) == ["You would run cold at 6:53, with 5 minutes to go."]
      expect tab.count(css(".own-shower")) == 0
      expect tab.texts(css(".lineup .badge")) == ["Reported", "Runs cold"]
    })
  })
}

test "a device that's two minutes slow offers a way out that's accepted" {
  play(() => {
    (ann, _, _) = ann_bo_and_cy()
    wait_until(6, 35)
    on_a_device(-2m, () => {
      tab = ann.open_tab("/")
      tab.click("I missed it")
      expect ways_out(tab) == ["10 minutes now, at 6:35"]
      tab.click("10 minutes now, at 6:35")
      expect tab.is_visible("You have the shower 6:35–6:45 today.")
    })
  })
}

// Some browsers have Havana an hour behind the server on this date.
test "a device that has the apartment's zone an hour out offers a way out that's accepted" {
  play(() => {
    set_clock("2027-01-09T10:00:01Z")
    (ann, today) = (joined("Ann"), time.date(Clock.now()))
    ann.send(Server.apartments.set_up("The loft", "America/Havana", test_tank))
    ann.send(reserving([:date(today)], anns))
    move_clock(35m)
    ann.send(Server.showers.report(Listing { date: today, slot: anns, mark: :reserved }, :missed))
    tab = ann.open_tab("/")
    expect ways_out(tab) == ["10 minutes now, at 6:35"]
    tab.click("10 minutes now, at 6:35")
    expect tab.is_visible("You have the shower 6:35–6:45 today.")
  })
}

fn screens(client: TestClient) -> List<Text> {
  ["/", "/my-showers", "/reserve?date=2027-03-01", "/apartment"].map(address => {
    tab = client.open_tab(address)
    if address == "/apartment" { tab.type("Minutes of hot water in a full tank", "7") }
    screen = tab.texts(css("main"))[0]
    tab.close()
    screen
  })
}

test "every screen shows the same on a device with a wrong clock as on one with the right one" {
  set_time_limit(2m)
  play(() => {
    (ann, _, _) = ann_bo_and_cy()
    ann.send(reserving([on_march(3)], anns))
    wait_until(6, 48)
    ann.send(reporting(anns, :out))
    (right, fast_by) = (screens(ann), each(-72h, -2m, 5m, 30h))
    expect on_a_device(fast_by, () => screens(ann)) == right
  })
}

// Returns Ann at 6:33:41, when her page would offer her a shower right now.
fn having_missed() -> TestClient {
  (ann, _, _) = ann_bo_and_cy()
  wait_until(6, 33)
  ann.send(reporting(anns, :missed))
  wait(40s)
  ann
}

test "the page's minute turns with the server's, even once it can't reach the server" {
  play(() => {
    tab = having_missed().open_tab("/")
    if each(false, true) { tab.set_network(:offline) }
    wait(18s)
    for minute in 33..=35 {
      expect ways_out(tab) == ["10 minutes now, at 6:{minute}"]
      wait(2s)
      expect ways_out(tab) == ["10 minutes now, at 6:{minute + 1}"]
      wait(58s)
    }
  })
}

// To the page, a jump forward looks like waking from a sleep that its device didn't count.
test "the page follows a jump in the server's clock within three seconds" {
  play(() => {
    (tab, minutes) = (having_missed().open_tab("/"), each(-2, 5))
    move_clock(1m * minutes)
    wait(3s)
    expect ways_out(tab) == ["10 minutes now, at 6:{33 + minutes}"]
  })
}

test "an open page follows the clocks as they go forward" {
  play(() => {
    (ann, _, _) = ann_bo_and_cy()
    move_clock(12 * 24h + 21h)  // to 1:00 on Mar 14
    tab = ann.open_tab("/reserve?date=2027-03-14")
    wait(5h + 1m, jumps: 10)
    expect tab.is_visible("That time has already passed on Sun, Mar 14.")
  })
}

test "on the day that the clocks go back, a shower begins by the new time" {
  play(() => {
    (_, _, cy) = ann_bo_and_cy()
    cy.send(reserving([:weekly(:sunday)], slot(7, 0, 10)))
    set_clock("2027-11-07T11:30:00Z")  // 6:30, which was 7:30 the day before
    tab = signed_in("Cy").open_tab("/")
    expect tab.is_visible("Today, Nov 7") and tab.is_visible("Skip this morning")
    expect report_buttons(tab).is_empty()

    wait(31m + 1s)
    expect tab.texts(css(".lineup .badge")) == ["In the shower"]
    expect report_buttons(tab) == ["I'm out", "I missed it", "Correct it"]
    expect not tab.is_visible("Skip this morning")
  })
}
