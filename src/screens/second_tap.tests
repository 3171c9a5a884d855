// A second tap lands on whatever the first has put under the finger. These run in Chromium.
import test_tabs { BoundingBox, BrowserTab, css, open_blank_tab }
import server/scenarios { becomes_true, checkpoint, wait }
import ../../share/water { slot }
import ../account { mailed_code }
import ../apartments { household }
import ../main { play, wait_until }
import ../showers { lineup, mondays, on_march, seen }
import ./households { ann_bo_and_cy, anns }
import ./pages { on_a_phone }

with scenarios, test_tabs

// A point in the window, which stays put while the page changes under it.
data Spot { x: F64, y: F64 }

fn spot_of(tab: BrowserTab, target: Str) -> Spot {
  tab.focus(target)  // which scrolls to it
  BoundingBox { x, y, width, height } = tab.bounding_box(target)
  Spot { x: x + width / 2.0, y: y + height / 2.0 }
}

fn tap_at(tab: BrowserTab, spot: Spot) {
  page = tab.bounding_box(css("html"))
  tab.finger_down(css("html"), spot.x - page.x, spot.y - page.y)
  tab.finger_up()
}

test "a second tap on \"I'm out\" doesn't say that the shower was missed" {
  set_time_limit(2m)
  play(() => {
    (ann, _, _) = ann_bo_and_cy()
    wait_until(6, 45)
    tab = on_a_phone(ann, "/", 360, 640)
    spot = spot_of(tab, "I'm out")
    tap_at(tab, spot)
    wait(1s)
    tap_at(tab, spot)
    expect tab.texts(css(".own-shower p")) == ["You reported 6:30–6:45."]
    wait(5s)
    tap_at(tab, spot)
    expect tab.texts(css(".own-shower p")) == ["You missed 6:30–6:45."]
  })
}

test "a second tap on \"Back to usual\" leaves the next date alone" {
  set_time_limit(2m)
  play(() => {
    (ann, _, _) = ann_bo_and_cy()
    dates = [on_march(8), on_march(15)]
    ann.send(Server.showers.reserve(dates, slot(8, 0, 10), [], seen(dates, anns)))
    tab = on_a_phone(ann, "/my-showers", 360, 640)
    spot = spot_of(tab, "Back to usual on Mon, Mar 8")
    tap_at(tab, spot)
    wait(1s)
    tap_at(tab, spot)
    expect dates.map(day => lineup(ann, day))
      == [["Ann 6:30–6:40", "Bo 6:50–6:58"], ["Bo 6:50–6:58", "Ann 8:00–8:10"]]
  })
}

fn own_shower(tab: BrowserTab) -> Text { tab.texts(css(".own-shower p")).join(" ") }

test "the two seconds start when the save is done, and allow for a finger that drifts" {
  set_time_limit(2m)
  play(() => {
    (ann, _, _) = ann_bo_and_cy()
    wait_until(6, 45)
    tab = on_a_phone(ann, "/", 360, 640)
    spot = spot_of(tab, "I'm out")
    tab.set_network(:late_request(1.5s))
    tap_at(tab, spot)
    expect becomes_true(2s, () => own_shower(tab) == "You reported 6:30–6:45.")
    wait(1.7s)
    tap_at(tab, Spot { x: spot.x + 20.0, y: spot.y - 15.0 })
    expect own_shower(tab) == "You reported 6:30–6:45."
    wait(0.5s)
    tap_at(tab, spot)
    expect own_shower(tab) == "You missed 6:30–6:45."
  })
}

test "a tap on another spot saves at once, and so does a key" {
  set_time_limit(2m)
  play(() => {
    (ann, _, _) = ann_bo_and_cy()
    wait_until(6, 45)
    tab = on_a_phone(ann, "/", 360, 640)
    tab.tap("I'm out")
    wait(0.6s)
    tab.press_in("I missed it", "enter")
    wait(0.6s)
    tab.tap("5 minutes now, at 6:45")
    expect lineup(ann, on_march(1)) == ["Ann 6:45–6:50", "Bo 6:50–6:58"]
  })
}

test "someone who confirms twice on one spot within two seconds is told that the second is unsaved" {
  set_time_limit(2m)
  play(() => {
    (ann, _, _) = ann_bo_and_cy()
    tab = ann.open_tab("/my-showers")
    for days in ["Tuesdays", "Mondays"] {
      tab.click("Cancel {days}")
      tab.click("Give it up")
      wait(1s)
    }

    expect tab.is_visible("That came too soon after your last change, so it wasn't saved.")
    expect lineup(ann, on_march(2)).is_empty() and lineup(ann, mondays)[0] == "Ann 6:30–6:40"
  })
}

// The window is short, as it is while the keyboard is up.
test "a second tap on \"Join\" doesn't move someone in, though the page has loaded afresh" {
  set_time_limit(2m)
  play(() => {
    (ann, _, _) = ann_bo_and_cy()
    tab = open_blank_tab()
    tab.add_touch_screen()
    tab.resize(360, 400)
    tab.visit("/join/{household(ann).invitation}")
    tab.click("Create an account")
    tab.type("Email", "di@example.com")
    tab.type("Name", "Di")
    tab.type("Password", "a-password")
    since = checkpoint()
    tab.click("Join")
    wait(3s)
    tab.type("Code", mailed_code("di", since))
    spot = spot_of(tab, "Join")
    tap_at(tab, spot)
    wait(1s)
    tap_at(tab, spot)
    expect household(ann).people.roommates.size == 3
    wait(2s)
    tap_at(tab, spot)
    expect household(ann).people.roommates.size == 4
  })
}
