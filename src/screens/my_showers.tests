import test_tabs { BrowserTab, css }
import server/scenarios { TestClient, becomes_true, wait }
import ../../share/water { slot }
import ../apartments { keeper }
import ../main { play, wait_until }
import ../roommates { moved_in }
import ../showers { lineup, mondays, on_march, reserving, seen }
import ./households { ann_bo_and_cy, bos }
import ./pages { typed_shower }

with scenarios, test_tabs

const usual = slot(7, 0, 15)

fn ann_on_mondays_and_fridays() -> TestClient {
  ann = keeper("ann")
  ann.send(reserving([mondays, :weekly(:friday)], usual))
  ann
}

fn dated(tab: BrowserTab) -> List<Text> { tab.texts(css(".dated .when")) }

test "the week has only the reader's showers, and one is canceled once they've confirmed it" {
  play(() => {
    ann = ann_on_mondays_and_fridays()
    moved_in("bo", ann).send(reserving([:weekly(:tuesday)], usual))
    tab = ann.open_tab("/my-showers")
    expect tab.texts(css(".weekly li > div"))
      == ["7:00–7:15", "None", "None", "None", "7:00–7:15", "None", "None"]

    tab.click("Cancel Fridays")
    tab.click("Keep it")
    expect lineup(ann, on_march(5)) == ["ann 7:00–7:15"]
    tab.click("Cancel Fridays")
    tab.click("Give it up")
    expect lineup(ann, on_march(5)).is_empty() and lineup(ann, on_march(8)).size == 1

    tab.click("Change Mondays")
    expect tab.value("Minutes in the shower") == "15"
      and tab.attribute("Monday", "aria-pressed") == "true"
  })
}

test "a date that was reserved by itself stays when a weekly shower at its time is canceled" {
  play(() => {
    ann = keeper("ann")
    ann.send(reserving([on_march(8)], slot(7, 0, 10)))
    ann.send(reserving([mondays], slot(7, 0, 10)))
    tab = ann.open_tab("/my-showers")
    tab.click("Cancel Mondays")
    tab.click("Give it up")
    expect dated(tab) == ["Mon, Mar 8"]
    expect [1, 8, 15].map(day => lineup(ann, on_march(day)).join("")) == ["", "ann 7:00–7:10", ""]
  })
}

test "a date with no weekly shower can be changed or canceled, and a moved one put back" {
  play(() => {
    (_, bo, _) = ann_bo_and_cy()
    bo.send(reserving([on_march(4)], slot(7, 15, 5)))
    bo.send(Server.showers.reserve([on_march(8)], slot(7, 30, 8), [], seen([on_march(8)], bos)))
    tab = bo.open_tab("/my-showers")
    expect tab.texts(css(".dated li")) == [
      "Thu, Mar 4 7:15–7:20 Change Cancel",
      "Mon, Mar 8 7:30–7:38 Usually 6:50–6:58 Back to usual",
    ]

    tab.click("Change Thu, Mar 4")
    chosen = css(".days [aria-pressed=true]")
    expect tab.count(chosen) == 1 and tab.name_of(chosen) == "Thu, Mar 4"
    expect typed_shower(tab) == ("07:15", "5")

    tab.back()
    tab.click("Cancel Thu, Mar 4")
    expect tab.is_visible("Give up 7:15–7:20 on Thu, Mar 4?")
    tab.click("Give it up")
    expect dated(tab) == ["Mon, Mar 8"]
  })
}

test "a skipped morning can be taken back, unless a roommate now has its water" {
  play(() => {
    ann = ann_on_mondays_and_fridays()
    tab = ann.open_tab("/")
    for date in ["2027-03-08", "2027-03-05"] {
      tab.visit("/?date={date}")
      tab.click("Skip this morning")
      tab.click("Give it up")
    }

    moved_in("bo", ann).send(reserving([on_march(8)], slot(7, 15, 10)))
    tab.click("My showers")
    expect dated(tab) == ["Fri, Mar 5", "Mon, Mar 8"]
    tab.click("Back to usual on Mon, Mar 8")
    expect tab.has_text(css("body"), "Mon, Mar 8: bo would run cold at 7:20, with 5 minutes to go.")
    tab.click("Back to usual on Fri, Mar 5")
    expect dated(tab) == ["Mon, Mar 8"] and lineup(ann, on_march(5)) == ["ann 7:00–7:15"]
  })
}

test "going away frees the showers on those mornings and no others" {
  play(() => {
    ann = ann_on_mondays_and_fridays()
    ann.send(reserving([on_march(6), on_march(9)], slot(9, 0, 5)))
    tab = ann.open_tab("/my-showers")
    for (from, until, message) in [
      ("2027-03-05", "2027-03-04", "That's before the first morning."),
      ("2027-03-05", "2027-03-29", "You can plan as far as Mar 28."),
      ("2027-03-02", "2027-03-04", "You have no showers on those mornings."),
      ("2027-03-05", "2027-03-08", "You've freed 3 showers."),
    ] {
      tab.type("First morning away", from)
      tab.type("Last morning away", until)
      tab.click("Free my showers")
      expect tab.is_visible(message)
    }

    expect dated(tab) == ["Fri, Mar 5", "Mon, Mar 8", "Tue, Mar 9"]
    expect [1, 5, 6, 8, 9, 12].map(day => lineup(ann, on_march(day)).size) == [1, 0, 0, 0, 1, 1]
  })
}

test "going away from a screen that's out of date doesn't leave a shower behind" {
  play(() => {
    ann = ann_on_mondays_and_fridays()
    tab = ann.open_tab("/my-showers")
    tab.type("First morning away", "2027-03-05")
    tab.type("Last morning away", "2027-03-07")
    tab.set_network(:offline)
    ann.send(reserving([on_march(6)], slot(9, 0, 5)))
    tab.click("Free my showers")
    tab.set_network(:ok)
    expect becomes_true(20s, () => tab.has_text(css("body"), "changed since you saw it"))
    wait(1s)
    tab.click("Free my showers")
    expect tab.is_visible("You've freed 2 showers.")
    expect [5, 6].all(day => lineup(ann, on_march(day)).is_empty())
  })
}

test "a shower that's changed on another device while the question is open isn't canceled" {
  play(() => {
    ann = ann_on_mondays_and_fridays()
    tab = ann.open_tab("/my-showers")
    tab.click("Cancel Mondays")
    ann.send(Server.showers.reserve([mondays], slot(8, 0, 5), [], seen([mondays], usual)))
    wait(2s)
    tab.click("Give it up")
    expect tab.has_text(css("body"), "changed since") and lineup(ann, mondays) == ["ann 8:00–8:05"]
  })
}

test "a shower that has begun can't be skipped, and a date that's over is no longer listed" {
  play(() => {
    ann = keeper("ann")
    ann.send(reserving([on_march(1)], slot(4, 5, 10)))
    (morning, mine) = (ann.open_tab("/"), ann.open_tab("/my-showers"))
    expect morning.is_visible("Skip this morning") and dated(mine) == ["Mon, Mar 1"]
    wait_until(4, 6)
    expect not morning.is_visible("Skip this morning") and dated(mine).is_empty()
  })
}

test "once an early shower has begun, the usual one isn't offered, but another can be reserved" {
  play(() => {
    ann = ann_on_mondays_and_fridays()
    ann.send(Server.showers.reserve([on_march(1)], slot(4, 5, 5), [], seen([on_march(1)], usual)))
    tab = ann.open_tab("/my-showers")
    expect tab.is_visible("Back to usual on Mon, Mar 1")
    wait_until(4, 6)
    expect dated(tab).is_empty()

    tab.click("Mornings")
    tab.click("Reserve a shower")
    tab.type("Start at", "09:00")
    tab.click("Reserve")
    expect tab.texts(css(".lineup b")) == ["4:05–4:10", "9:00–9:15"]
    expect tab.texts(css(".tile-time"))[0] == "9:00"
  })
}
