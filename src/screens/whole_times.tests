// A time stays whole at every width. These run in Chromium, since they need layout.
import test_tabs { BrowserTab, css }
import server/scenarios
import ../../share/water { slot }
import ../apartments { keeper }
import ../main { play, wait_until }
import ../roommates { moved_in }
import ../showers { on_march, reporting, reserving, seen }
import ./households { ann_bo_and_cy }
import ./pages { on_a_phone }

with scenarios, test_tabs

test "My showers breaks a span only after its dash, in both lists" {
  set_time_limit(2m)
  play(() => {
    (_, _, cy) = ann_bo_and_cy()
    cy.send(reserving([:weekly(:wednesday), on_march(9)], slot(10, 30, 15)))
    (tab, spans) = (on_a_phone(cy, "/my-showers", 1280, 640), css(".plans b"))
    expect tab.texts(spans) == ["10:30–10:45", "10:30–10:45"]
    one_line = tab.bounding_boxes(spans)[0]
    for width in [320, 340, 360, 375] {
      tab.resize(width, 640)
      expect not tab.overflows_horizontally(css("html"))
      for box in tab.bounding_boxes(spans) {
        expect box.width > one_line.width / 2.0 and box.height < one_line.height * 3.0
      }
    }
  })
}

// A browser only breaks a time that's wider than its line. This is enough for "10:30–" in bold, and
// more than a time needs in the smaller sizes.
const room_for_a_time = 48.0

// Finds whatever shows a time, so it covers anything that's added later. A day's tile is measured
// by the time that's in it, since it only stacks that under its date.
fn expect_whole_times(tab: BrowserTab) {
  with_times = css("body :not([role=tab])", showing: "10:")
  tab.resize(1280, 800)
  roomy = tab.bounding_boxes(with_times).map(it => it.width).min() else panic("there's a time")
  for width in [320, 330, 340, 350, 360, 375, 390, 420, 480, 640, 896] {
    tab.resize(width, 800)
    expect not tab.overflows_horizontally(css("html"))
    expect not tab.overflows_horizontally(css("p, dt, dd, li, button, button *", showing: "10:"))
    (texts, boxes) = (tab.texts(with_times), tab.bounding_boxes(with_times))
    for i, text in texts {
      is_one_time = text.size == 5
      expect boxes[i].width >= if is_one_time { roomy } else { room_for_a_time }
    }
  }
}

test "no screen squeezes a time or scrolls sideways, from 320 wide up" {
  set_time_limit(4m)
  play(() => {
    ann = keeper("w".repeat(40))
    (bo, usual) = (moved_in("Bo", ann), slot(10, 30, 15))
    ann.send(reserving([on_march(1), on_march(9)], slot(10, 0, 10)))
    bo.send(reserving([:weekly(:monday), :weekly(:wednesday), on_march(4)], usual))
    bo.send(Server.showers.reserve([on_march(3)], slot(10, 40, 8), [], seen([on_march(3)], usual)))
    wait_until(10, 20)
    ann.send(reporting(slot(10, 0, 10), :out))

    for address in ["/", "/?date=2027-03-03", "/my-showers", "/reserve?weekdays=tuesday"] {
      tab = on_a_phone(bo, address, 320, 800)
      if tab.is_visible("I have to be out by") { tab.type("I have to be out by", "10:50") }
      expect_whole_times(tab)
      tab.close()
    }

    tab = on_a_phone(ann, "/apartment", 320, 800)
    tab.type("Minutes of hot water in a full tank", "5")
    expect_whole_times(tab)
    tab.visit("/")
    tab.click("Correct it")
    expect_whole_times(tab)
  })
}
