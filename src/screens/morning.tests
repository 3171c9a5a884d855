import test_tabs { css }
import server/scenarios { TestClient, becomes_true }
import ../../share/water { slot }
import ../apartments { keeper }
import ../main { play, wait_until }
import ../roommates { moved_in }
import ../showers { mondays, on_march, reserving }

with scenarios, test_tabs

// The tank holds 20 minutes, and regains one in every two. On Mondays it goes from 20 to 8 for Bo,
// back to 12, and down to 2 for Ann. Cy has a shower on Monday the 1st alone.
fn three_roommates() -> TestClient {
  ann = keeper("ann")
  ann.send(reserving([mondays], slot(7, 20, 10)))
  moved_in("bo", ann).send(reserving([mondays, :weekly(:tuesday)], slot(7, 0, 12)))
  moved_in("cy", ann).send(reserving([on_march(1)], slot(7, 45, 5)))
  ann
}

test "a morning's list, figures and chart follow the tank" {
  play(() => {
    tab = three_roommates().open_tab("/")
    expect tab.texts(css("hgroup > *")) == ["Today, Mar 1", "3 showers at ann's place"]
    expect tab.texts(css(".lineup p")) == ["7:00–7:12 bo", "7:20–7:30 ann (you)", "7:45–7:50 cy"]
    expect tab.texts(css(".lineup small")) == [
      "12 min, weekly. Leaves 8 min in the tank.",
      "10 min, weekly. Leaves 2 min in the tank.",
      "5 min, just this day. Leaves 4 min in the tank.",
    ]
    expect tab.texts(css(".figures dt")) == ["In the tank now", "Lowest, at 7:30", "Full again"]
    expect tab.texts(css(".figures dd")) == ["20 min", "2 min", "8:21"]

    expect tab.attribute(css(".plot svg"), "viewBox") == "390 0 120 1200"
    expect tab.attribute(css(".plot .level"), "points")
      == "390,0 420,0 432,720 440,480 450,1080 465,630 470,930 501,0 510,0"
    expect tab.texts(css(".turn")) == ["bo", "ann", "cy"]
    expect tab.attribute(css(".turn", text: "bo"), "style") == "left: 25%; width: 10%;"
    expect tab.texts(css(".ticks span")) == ["6:30", "7:00", "7:30", "8:00", "8:30"]
    expect tab.texts(css(".scale span")) == ["20 min", "Cold"] and tab.count(css(".cold-band")) == 0
  })
}

test "the strip has the reader's own times, and leads to four weeks of mornings" {
  play(() => {
    tab = three_roommates().open_tab("/")
    expect tab.texts(css(".tile-time")) == ["7:20", "–", "–", "–", "–", "–", "–"]
    expect tab.is_disabled("Earlier week")
    tuesday = css("[role=tab]:nth-of-type(2) .level")
    expect tab.attribute(tuesday, "points") == "390,0 420,0 432,720 456,0 510,0"
    tab.click(css(".tile-date", text: "Wed 3"))
    expect tab.is_visible("Nobody has reserved a shower, so the whole tank is free.")
    expect tab.texts(css(".figures dd")) == ["20 min"]

    for _ in 0..3 { tab.click("Later week") }
    expect tab.is_visible("Monday, Mar 22") and tab.is_disabled("Later week")
    expect tab.texts(css(".lineup p")) == ["7:00–7:12 bo", "7:20–7:30 ann (you)"]
    tab.visit("/?date=2031-01-01")
    expect tab.is_visible("Sunday, Mar 28")
  })
}

test "an open screen follows the apartment's clock, and turns to tomorrow at noon" {
  play(() => {
    tab = three_roommates().open_tab("/?date=2027-03-01")
    wait_until(7, 24)
    expect tab.texts(css(".lineup .badge")) == ["Done", "In the shower"]
    expect tab.texts(css(".figures dd"))[0] == "8 min"
    expect tab.attribute(css(".now"), "style") == "left: 45%;"

    wait_until(12, 0)
    expect tab.is_visible("Tomorrow, Mar 2") and tab.texts(css(".lineup p")) == ["7:00–7:12 bo"]
  })
}

test "a roommate's new shower appears by itself" {
  play(() => {
    ann = keeper("ann")
    tab = ann.open_tab("/")
    moved_in("bo", ann).send(reserving([mondays], slot(11, 50, 10)))
    expect becomes_true(5s, () => tab.texts(css(".lineup p")) == ["11:50–12:00 bo"])
    expect tab.texts(css(".figures dd")) == ["20 min", "10 min", "After noon"]
  })
}

test "the chart stretches to showers at both ends of the morning" {
  play(() => {
    ann = keeper("ann")
    ann.send(reserving([on_march(2)], slot(4, 0, 5)))
    moved_in("bo", ann).send(reserving([on_march(2)], slot(11, 55, 5)))
    tab = ann.open_tab("/?date=2027-03-02")
    expect tab.texts(css(".ticks span")) == ["4:00", "6:00", "8:00", "10:00", "12:00"]
    expect tab.attribute(css(".plot .level"), "points") == "240,0 245,300 255,0 715,0 720,300"
  })
}
