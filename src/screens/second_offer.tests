import test_tabs { BrowserTab }
import server/scenarios { TestClient, becomes_true }
import ../../share/water { slot }
import ../main { play, wait_until }
import ../roommates { moved_in }
import ../showers { lineup, mondays, on_march, reserving }
import ./households { ann_and_bo }
import ./pages { latest_starts, verdict }

with scenarios, test_tabs

// This empties the tank just before the time to be out by.
const in_the_way = slot(7, 35, 20)

// The form starts with 10 minutes, out by 8:00.
fn weekly_form(client: TestClient) -> BrowserTab { client.open_tab("/reserve?weekdays=monday") }

test "one date doesn't drag a weekly shower earlier for good" {
  play(() => {
    (ann, _) = ann_and_bo([on_march(22)], in_the_way)
    tab = weekly_form(ann)
    expect latest_starts(tab)
      == ["The latest you can start is 7:05.", "Or start at 7:50, skipping Mar 22."]

    tab.click("Use 7:50")
    expect tab.value("Start at").starts_with("07:50") and tab.is_checked("Skip Mar 22")
    expect latest_starts(tab) == ["The latest you can start is 7:50.", "That leaves out Mar 22."]
    expect verdict(tab) == ["Everyone stays warm."] and lineup(ann, mondays).is_empty()

    tab.click("Reserve")
    expect [1, 8, 15, 22, 29].map(day => lineup(ann, on_march(day)).join(", "))
      == ["ann 7:50–8:00", "ann 7:50–8:00", "ann 7:50–8:00", "bo 7:35–7:55", "ann 7:50–8:00"]
  })
}

test "a clash today doesn't drag a weekly shower earlier for good" {
  play(() => {
    (ann, _) = ann_and_bo([on_march(1)], in_the_way)
    wait_until(7, 30)
    expect latest_starts(weekly_form(ann)) == [
      "The latest you can start is 7:29.",
      "That leaves out today.",
      "Or start at 7:50, skipping today.",
    ]
  })
}

test "there's no second offer until skipping gains something" {
  play(() => {
    (ann, _) = ann_and_bo([mondays], in_the_way)
    tab = weekly_form(ann)
    expect latest_starts(tab) == ["The latest you can start is 7:05."]
    moved_in("cy", ann).send(reserving([on_march(8)], slot(6, 55, 10)))
    expect becomes_true(
      5s,
      () => latest_starts(tab)
        == ["The latest you can start is 6:35.", "Or start at 7:05, skipping Mar 8."],
    )
  })
}

test "there's no second offer for a shower on certain dates" {
  play(() => {
    (ann, _) = ann_and_bo([on_march(22)], in_the_way)
    tab = ann.open_tab("/reserve?date=2027-03-22")
    tab.click("Mon, Mar 15")
    expect latest_starts(tab) == ["The latest you can start is 7:05."]
  })
}

test "the second offer is shown when there's no first, and names the other dates that it leaves out" {
  play(() => {
    (ann, _) = ann_and_bo([on_march(8), on_march(22)], slot(4, 0, 20))
    ann.send(reserving([on_march(15)], slot(9, 0, 5)))
    tab = weekly_form(ann)
    tab.type("I have to be out by", "04:30")
    expect latest_starts(tab)[0].starts_with("No start gets you out by then")
    expect latest_starts(tab)[1..]
      == ["Or start at 4:20, skipping Mar 8 and Mar 22.", "That also leaves out Mar 15."]

    tab.click("Use 4:20")
    tab.click("Reserve")
    expect [1, 8, 15, 22].flat_map(day => lineup(ann, on_march(day)))
      == ["ann 4:20–4:30", "bo 4:00–4:20", "ann 9:00–9:05", "bo 4:00–4:20"]
  })
}

test "the dates that the second offer ticks can be unticked, and the first ticks none" {
  play(() => {
    (ann, _) = ann_and_bo([on_march(22)], in_the_way)
    tab = weekly_form(ann)
    tab.click("Use 7:50")
    tab.click("Skip Mar 22")
    expect not tab.is_checked("Skip Mar 22") and tab.is_disabled("Reserve")

    tab.click("Use it")
    tab.click("Reserve")
    expect lineup(ann, on_march(22)) == ["ann 7:05–7:15", "bo 7:35–7:55"]
  })
}

test "taking the second offer doesn't agree to skip a date that clashes later" {
  play(() => {
    (ann, _) = ann_and_bo([on_march(22)], in_the_way)
    tab = weekly_form(ann)
    tab.click("Use 7:50")
    moved_in("cy", ann).send(reserving([on_march(8)], slot(7, 55, 5)))
    expect becomes_true(5s, () => tab.is_disabled("Reserve"))
    expect tab.is_checked("Skip Mar 22") and not tab.is_checked("Skip Mar 8")
    expect latest_starts(tab).last() == "Or start at 7:50, skipping Mar 8 and Mar 22."
  })
}

test "the second offer skips dates on each chosen weekday, up to the last open morning" {
  play(() => {
    (ann, _) = ann_and_bo([on_march(2), on_march(3), on_march(28)], in_the_way)
    tab = ann.open_tab("/reserve?weekdays=tuesday&weekdays=sunday")
    expect latest_starts(tab).last() == "Or start at 7:50, skipping Mar 2 and Mar 28."
  })
}
