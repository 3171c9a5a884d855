// A short shower that has begun, whose owner may still be waiting at the door.
import test_tabs { BrowserTab, css }
import server/scenarios { TestClient, becomes_true }
import ../../share/water { slot }
import ../apartments { keeper }
import ../main { play }
import ../roommates { moved_in }
import ../showers { lineup, mondays, on_march, reporting, reserving }
import ./layout { on_a_phone }
import ./reports { anns, bos, wait_until, warnings }

with scenarios, test_tabs

// The tank holds 20 minutes, and regains one in every two. Ann is the keeper, and Cy has no shower.
pub fn ann_bo_and_cy() -> (TestClient, TestClient, TestClient) {
  ann = keeper("Ann")
  (bo, cy) = (moved_in("Bo", ann), moved_in("Cy", ann))
  ann.send(reserving([mondays], anns))
  ann.send(reserving([:weekly(:tuesday)], slot(8, 0, 10)))
  bo.send(reserving([mondays], bos))
  (ann, bo, cy)
}

const advice = "If you haven't got in, you can say that you missed it and get another start."
const stays_hot = "This shower stays hot, and nobody loses a hot minute."

fn form_for_nine(client: TestClient) -> BrowserTab {
  tab = client.open_tab("/reserve?date=2027-03-01")
  tab.type("Start at", "09:00")
  tab
}

test "someone whose turn has begun is warned of an empty tank, and so is everyone else" {
  play(() => {
    (ann, bo, cy) = ann_bo_and_cy()
    wait_until(6, 51)
    ann.send(reporting(anns, :out))
    (bos_tab, cys_tab, form) = (bo.open_tab("/"), cy.open_tab("/"), form_for_nine(cy))
    expect warnings(bos_tab) == ["You would run cold at 6:50, with 8 minutes to go.", advice]
    expect bos_tab.texts(css(".own-morning button")) == ["I'm out", "I missed it", "Correct it"]
    expect not bos_tab.is_visible("Skip this morning")
    expect warnings(cys_tab) == ["Bo would run cold at 6:50, with 8 minutes to go."]
    expect warnings(form) == [stays_hot]
    form.click("Reserve")
    expect lineup(cy, on_march(1)) == ["Ann 6:30–6:51", "Bo 6:50–6:58", "Cy 9:00–9:10"]

    bos_tab.click("I missed it")
    expect warnings(bos_tab).is_empty() and becomes_true(5s, () => warnings(cys_tab).is_empty())
    expect bos_tab.texts(css(".way-out button")) == ["8 minutes at 7:07"]
  })
}

test "a warning lasts until the shower's listed end, or until its owner reports" {
  set_time_limit(2m)
  play(() => {
    (ann, bo, cy) = ann_bo_and_cy()
    wait_until(6, 48)
    ann.send(reporting(anns, :out))
    (tab, form) = (bo.open_tab("/"), form_for_nine(cy))
    is_reported = each(false, true)
    for minute in [49, 51, if is_reported { 55 } else { 57 }] {
      wait_until(6, minute)
      expect warnings(tab)[0] == "You would run cold at 6:53, with 5 minutes to go."
      expect tab.is_visible(advice) == (minute > 50) and warnings(form) == [stays_hot]
    }

    if is_reported { tab.click("I'm out") } else { wait_until(6, 58) }
    expect warnings(tab).is_empty()
    expect becomes_true(1s, () => warnings(form) == ["Everyone stays warm."])
  })
}

test "on a phone, the warning, its advice and the buttons need no scrolling" {
  set_time_limit(2m)
  play(() => {
    (ann, bo, _) = ann_bo_and_cy()
    wait_until(6, 51)
    ann.send(reporting(anns, :out))
    tab = on_a_phone(bo, "/", 360, 640)
    (own, navigation) = (tab.bounding_box(css(".own-morning")), tab.bounding_box(css("nav")))
    expect tab.is_visible(advice) and tab.count(css(".own-morning button")) == 3
    expect own.y + own.height <= navigation.y and not tab.overflows_horizontally(css("html"))
  })
}

test "nor do they with the buttons for an earlier shower too" {
  set_time_limit(2m)
  play(() => {
    (ann, _, cy) = ann_bo_and_cy()
    cy.send(reserving([on_march(1)], slot(6, 0, 5)))
    wait_until(6, 1)
    cy.send(reporting(slot(6, 0, 5), :missed))
    cy.send(reserving([on_march(1)], slot(6, 58, 7)))
    wait_until(6, 59)
    ann.send(reporting(anns, :out))
    tab = on_a_phone(cy, "/", 360, 640)
    (own, navigation) = (tab.bounding_box(css(".own-morning")), tab.bounding_box(css("nav")))
    expect tab.is_visible(advice) and tab.count(css(".own-morning button")) == 4
    expect own.y + own.height <= navigation.y
  })
}
