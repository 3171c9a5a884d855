// A short shower that has begun, whose owner may still be waiting at the door.
import test_tabs { BrowserTab, css }
import server/scenarios { TestClient, becomes_true }
import ../../share/water { slot }
import ../main { play, wait_until }
import ../roommates { id_of }
import ../showers { lineup, on_march, reporting, reserving }
import ./households { ann_bo_and_cy, anns }
import ./pages { on_a_phone, stays_hot, verdict, ways_out }

with scenarios, test_tabs

const advice = "If you haven't got in, you can say that you missed it and get another start."

fn form_for_nine(client: TestClient) -> BrowserTab {
  tab = client.open_tab("/reserve?date=2027-03-01")
  tab.type("Start at", "09:00")
  tab
}

test "someone whose turn has begun is warned of an empty tank, and so is everyone else" {
  play(() => {
    (ann, bo, cy) = ann_bo_and_cy()
    wait_until(6, 51)
    ann.send(reporting(anns, :out))
    (bos_tab, cys_tab, form) = (bo.open_tab("/"), cy.open_tab("/"), form_for_nine(cy))
    expect verdict(bos_tab) == ["You would run cold at 6:50, with 8 minutes to go.", advice]
    expect bos_tab.texts(css(".own-morning button")) == ["I'm out", "I missed it", "Correct it"]
    expect not bos_tab.is_visible("Skip this morning")
    expect verdict(cys_tab) == ["Bo would run cold at 6:50, with 8 minutes to go."]
    expect verdict(form) == [stays_hot]
    form.click("Reserve")
    expect lineup(cy, on_march(1)) == ["Ann 6:30–6:51", "Bo 6:50–6:58", "Cy 9:00–9:10"]

    bos_tab.click("I missed it")
    expect verdict(bos_tab).is_empty() and becomes_true(5s, () => verdict(cys_tab).is_empty())
    expect ways_out(bos_tab) == ["8 minutes at 7:07"]
  })
}

test "a warning lasts until the shower's listed end, or until its owner reports" {
  set_time_limit(2m)
  play(() => {
    (ann, bo, cy) = ann_bo_and_cy()
    wait_until(6, 48)
    ann.send(reporting(anns, :out))
    (tab, form) = (bo.open_tab("/"), form_for_nine(cy))
    is_reported = each(false, true)
    for minute in [49, 51, if is_reported { 55 } else { 57 }] {
      wait_until(6, minute)
      expect verdict(tab)[0] == "You would run cold at 6:53, with 5 minutes to go."
      expect tab.is_visible(advice) == (minute > 50) and verdict(form) == [stays_hot]
    }

    if is_reported { tab.click("I'm out") } else { wait_until(6, 58) }
    expect verdict(tab).is_empty()
    expect becomes_true(1s, () => verdict(form) == ["Everyone stays warm."])
  })
}

test "a leaver's short shower is warned of until its listed end" {
  set_time_limit(2m)
  play(() => {
    (ann, bo, cy) = ann_bo_and_cy()
    wait_until(6, 51)
    (tab, form) = (cy.open_tab("/"), form_for_nine(cy))
    ann.send(reporting(anns, :out))
    ann.send(Server.roommates.remove(id_of(bo)))
    warning = "Former roommate would run cold at 6:50, with 8 minutes to go."
    expect becomes_true(5s, () => verdict(tab) == [warning] and verdict(form) == [stays_hot])

    wait_until(6, 57)
    expect verdict(tab) == [warning]
    wait_until(6, 58)
    expect verdict(tab).is_empty() and verdict(form) == ["Everyone stays warm."]
  })
}

test "on a phone, the warning, its advice and the buttons need no scrolling" {
  set_time_limit(2m)
  play(() => {
    (ann, bo, _) = ann_bo_and_cy()
    wait_until(6, 51)
    ann.send(reporting(anns, :out))
    tab = on_a_phone(bo, "/", 360, 640)
    (own, navigation) = (tab.bounding_box(css(".own-morning")), tab.bounding_box(css("nav")))
    expect tab.is_visible(advice) and tab.count(css(".own-morning button")) == 3
    expect own.y + own.height <= navigation.y and not tab.overflows_horizontally(css("html"))
  })
}

test "on a phone, the warning and the buttons for two showers need no scrolling" {
  set_time_limit(2m)
  play(() => {
    (ann, _, cy) = ann_bo_and_cy()
    cy.send(reserving([on_march(1)], slot(6, 0, 5)))
    wait_until(6, 1)
    cy.send(reporting(slot(6, 0, 5), :missed))
    cy.send(reserving([on_march(1)], slot(6, 58, 7)))
    wait_until(6, 59)
    ann.send(reporting(anns, :out))
    tab = on_a_phone(cy, "/", 360, 640)
    (own, navigation) = (tab.bounding_box(css(".own-morning")), tab.bounding_box(css("nav")))
    expect tab.is_visible(advice) and tab.count(css(".own-morning button")) == 4
    expect own.y + own.height <= navigation.y
  })
}
