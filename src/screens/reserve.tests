import test_tabs { BrowserTab, css }
import server/scenarios { TestClient, becomes_true, wait }
import ../../share/days { Day, Weekday }
import ../../share/water { slot }
import ../account { sign_in_by_form, signed_in }
import ../apartments { keeper }
import ../main { play, set_clock, wait_until }
import ../roommates { moved_in }
import ../showers { lineup, mondays, on_march, reserving, seen }
import ./households { ann_and_bo, ann_bo_and_cy }
import ./pages { type_shower, typed_shower, verdict }

with scenarios, test_tabs

const most_of_the_tank = slot(7, 10, 15)

test "the preview shows who would run cold, until the shower is short enough" {
  play(() => {
    (ann, _) = ann_and_bo([mondays], most_of_the_tank)
    tab = ann.open_tab("/reserve")
    expect tab.is_disabled("Reserve")
    tab.click("Monday")
    tab.click("Tuesday")
    type_shower(tab, "07:00", "8")
    expect verdict(tab) == ["Mondays: bo would run cold at 7:23, with 2 minutes to go."]
    expect tab.attribute(css(".plot .level"), "points")
      == "390,0 420,0 428,480 430,420 443,1200 445,1200 485,0 510,0"
    expect tab.attribute(css(".cold-band"), "x") == "443"
      and tab.attribute(css(".cold-band"), "width") == "2"
    expect tab.texts(css(".turn.cold")) == ["bo"] and tab.texts(css(".spoiled")) == ["Mon"]
    expect tab.is_disabled("Reserve")

    tab.click("Tuesdays")
    expect tab.texts(css(".turn")) == ["ann"]

    for _ in 0..2 { tab.click("A minute shorter") }
    expect verdict(tab) == ["Everyone stays warm."]
    tab.click("Reserve")
    expect tab.is_visible("You have the shower 7:00–7:06.")
    expect lineup(ann, on_march(22)) == ["ann 7:00–7:06", "bo 7:10–7:25"]
    expect lineup(ann, on_march(23)) == ["ann 7:00–7:06"]
  })
}

test "a chosen day that doesn't work stays pressed, with an icon and words to say so" {
  play(() => {
    (ann, _) = ann_and_bo([mondays], most_of_the_tank)
    (address, bad, good) = each(
      ("/reserve?weekdays=monday", "Monday", "Tuesday"),
      ("/reserve?date=2027-03-08", "Mon, Mar 8", "Tue, Mar 9"),
    )
    tab = ann.open_tab(address)
    tab.click(good)
    marked = css(".days [aria-pressed=true][aria-description=\"Doesn't work\"]:has(svg)")
    expect tab.count(marked) == 1 and tab.name_of(marked) == bad
    expect tab.count(css(".days svg")) == 1

    type_shower(tab, "06:00", "10")
    expect tab.count(css(".days svg, .days [aria-description]")) == 0
  })
}

test "a shower is reserved for certain dates, and then one of them is changed" {
  play(() => {
    (ann, _) = ann_and_bo([mondays], most_of_the_tank)
    tab = ann.open_tab("/?date=2027-03-08")
    tab.click("Reserve a shower")
    tab.click("Mon, Mar 15")
    type_shower(tab, "07:20", "5")
    expect verdict(tab) == ["Mon, Mar 8 and Mon, Mar 15: bo has the bathroom 7:10–7:25."]
    tab.click("Five minutes later")
    tab.click("Reserve")
    expect tab.is_visible("Monday, Mar 8")

    wait(2s)
    tab.click("Change my shower")
    expect tab.value("Start at").starts_with("07:25") and tab.value("Minutes in the shower") == "5"
    type_shower(tab, "08:00", "10")
    expect verdict(tab) == ["Everyone stays warm.", "This takes the place of your 7:25–7:30."]
    tab.click("Reserve")
    expect [1, 8, 15].map(day => lineup(ann, on_march(day))[1..].join(""))
      == ["", "ann 8:00–8:10", "ann 7:25–7:30"]
  })
}

test "the verdict only names the shower that's replaced if it's the same on each day" {
  play(() => {
    (ann, _, _) = ann_bo_and_cy()
    tab = ann.open_tab("/reserve?weekdays=monday&weekdays=tuesday")
    expect typed_shower(tab) == ("06:30", "10")
    tab.type("Start at", "09:00")
    expect verdict(tab) == [
      "Everyone stays warm.",
      "This takes the place of the showers that you have on those days.",
    ]
    tab.click("Tuesday")
    expect verdict(tab) == ["Everyone stays warm.", "This takes the place of your 6:30–6:40."]
  })
}

test "the buttons beside the start and the length stop at their limits" {
  play(() => {
    (_, _, cy) = ann_bo_and_cy()
    tab = cy.open_tab("/reserve?weekdays=friday")
    type_shower(tab, "04:02", "1")
    tab.click("Five minutes earlier")
    expect typed_shower(tab) == ("04:00", "1")

    tab.type("Start at", "11:57")
    tab.click("Five minutes later")
    tab.click("A minute shorter")
    expect typed_shower(tab) == ("11:59", "1") and verdict(tab) == ["Everyone stays warm."]

    tab.type("Minutes in the shower", "60")
    tab.click("A minute longer")
    expect typed_shower(tab) == ("11:59", "60")
  })
}

test "the calendar has the 28 open mornings, and shows the month on the first and on a new one" {
  play(() => {
    (_, _, cy) = ann_bo_and_cy()
    set_clock("2027-03-20T17:00:00Z")  // 13:00 in New York
    tab = cy.open_tab("/reserve")
    tab.click("On certain dates")
    expect tab.count(css(".days button")) == 28
    expect tab.name_of(css(".days button:first-of-type")) == "Sun, Mar 21"
    expect tab.name_of(css(".days button:last-of-type")) == "Sat, Apr 17"
    expect tab.texts(css(".days small")) == ["Mar", "Apr"]
    expect tab.has_text("Sun, Mar 21", "Mar") and tab.has_text("Thu, Apr 1", "Apr")
  })
}

test "a form keeps what was typed when its session ends, and can be sent after signing in" {
  play(() => {
    (ann, _, cy) = ann_bo_and_cy()
    tab = cy.open_tab("/reserve?weekdays=friday")
    tab.type("Start at", "09:15")
    signed_in("Cy").send(Server.account.change_password("a-password", "another-password"))
    expect becomes_true(10s, () => tab.is_visible("Your session has ended."))
    expect not tab.is_visible("Start at")

    sign_in_by_form(tab, "Cy", "another-password")
    expect typed_shower(tab) == ("09:15", "10")
    tab.click("Reserve")
    expect lineup(ann, on_march(5)) == ["Cy 9:15–9:25"]
  })
}

test "a weekly shower can skip the date that someone else has" {
  play(() => {
    (ann, bo) = ann_and_bo([mondays], most_of_the_tank)
    bo.send(reserving([on_march(10)], slot(7, 10, 20)))
    ann.send(reserving([on_march(17)], slot(9, 0, 5)))
    tab = ann.open_tab("/reserve?weekdays=wednesday")
    type_shower(tab, "07:00", "10")
    expect verdict(tab) == ["Wed, Mar 10: bo would run cold at 7:20, with 10 minutes to go."]
    tab.click("Skip Mar 10")
    expect verdict(tab)
      == ["Everyone stays warm.", "It leaves out Mar 17. Your plans for then won't change."]
    tab.click("Reserve")
    expect [3, 10, 17].flat_map(day => lineup(ann, on_march(day)))
      == ["ann 7:00–7:10", "bo 7:10–7:30", "ann 9:00–9:05"]
  })
}

test "the latest start is offered, follows a roommate's change, and can be reserved" {
  play(() => {
    (ann, bo) = ann_and_bo([mondays], most_of_the_tank)
    tab = ann.open_tab("/reserve?weekdays=monday&weekdays=friday")
    expect tab.is_visible("The latest you can start is 7:50.")
    tab.type("I have to be out by", "07:40")
    expect tab.is_visible("The latest you can start is 6:50.")

    bo.send(reserving([on_march(12)], slot(6, 50, 5)))
    expect becomes_true(5s, () => tab.is_visible("The latest you can start is 6:40."))
    wait(1s)
    tab.click("Use it")
    tab.click("Reserve")
    expect lineup(ann, on_march(12)) == ["ann 6:40–6:50", "bo 6:50–6:55"]

    tab.visit("/reserve?weekdays=sunday")
    tab.type("Minutes in the shower", "21")
    expect tab.has_text(css(".offer"), "No start gets you out by then")
      and not tab.is_visible("Use it")
  })
}

// Bo has 7:10–7:30 on Mar 22 alone, and Ann wants 10 minutes on Mondays, out by 7:30.
fn form_with_a_clash() -> (TestClient, BrowserTab) {
  (ann, _) = ann_and_bo([on_march(22)], slot(7, 10, 20))
  tab = ann.open_tab("/reserve?weekdays=monday")
  tab.type("I have to be out by", "07:30")
  (ann, tab)
}

test "the latest start allows for a date that's skipped" {
  play(() => {
    (ann, tab) = form_with_a_clash()
    expect tab.is_visible("The latest you can start is 6:40.")
    tab.click("Skip Mar 22")
    expect tab.is_visible("The latest you can start is 7:20.")
      and tab.is_visible("That leaves out Mar 22.")
    tab.click("Skip Mar 22")
    expect tab.is_visible("The latest you can start is 6:40.") and tab.is_disabled("Reserve")

    tab.click("Skip Mar 22")
    wait(1s)
    tab.click("Use it")
    tab.click("Reserve")
    expect [15, 22].flat_map(day => lineup(ann, on_march(day))) == ["ann 7:20–7:30", "bo 7:10–7:30"]
  })
}

test "a start that's later than the latest isn't accepted until its other date is skipped too" {
  play(() => {
    (ann, tab) = form_with_a_clash()
    tab.click("Skip Mar 22")
    moved_in("cy", ann).send(reserving([on_march(15)], slot(7, 25, 5)))
    expect becomes_true(5s, () => tab.is_visible("The latest you can start is 7:15."))
    type_shower(tab, "07:20", "10")
    expect tab.is_checked("Skip Mar 22") and not tab.is_checked("Skip Mar 15")
    expect tab.is_disabled("Reserve")

    tab.click("Skip Mar 15")
    expect tab.is_checked("Skip Mar 15 and Mar 22")
      and tab.is_visible("The latest you can start is 7:20.")
    tab.click("Reserve")
    expect [8, 15, 22].flat_map(day => lineup(ann, on_march(day)))
      == ["ann 7:20–7:30", "cy 7:25–7:30", "bo 7:10–7:30"]
  })
}

test "a ticked date isn't skipped at a time that works, or when it's asked for by itself" {
  play(() => {
    (ann, tab) = form_with_a_clash()
    tab.click("Skip Mar 22")
    tab.click("On certain dates")
    tab.click("Mon, Mar 22")
    expect tab.is_disabled("Reserve") and tab.is_visible("The latest you can start is 6:40.")

    tab.click("Every week")
    type_shower(tab, "06:40", "10")
    expect not tab.is_visible("Skip Mar 22")
    tab.click("Reserve")
    expect lineup(ann, on_march(22)) == ["ann 6:40–6:50", "bo 7:10–7:30"]
  })
}

test "a weekly shower that's too late for today says so, from the offer until it's reserved" {
  play(() => {
    (ann, _) = ann_and_bo([on_march(1)], slot(7, 35, 20))
    wait_until(7, 30)
    tab = ann.open_tab("/reserve?weekdays=monday")
    expect tab.is_visible("The latest you can start is 7:29.")
    expect tab.is_visible("That leaves out today.")
    tab.click("Use it")
    expect verdict(tab)
      == ["Everyone stays warm.", "It leaves out today. Your plans for then won't change."]
    tab.click("Reserve")
    expect tab.is_visible("You have the shower 7:29–7:39, except today.")
    expect [1, 8].flat_map(day => lineup(ann, on_march(day))) == ["bo 7:35–7:55", "ann 7:29–7:39"]
  })
}

test "a weekly shower says that it leaves out today if its time passes on the way to the server" {
  play(() => {
    ann = keeper("ann")
    wait_until(7, 0, second: 58)
    tab = ann.open_tab("/reserve?weekdays=monday")
    expect verdict(tab) == ["Everyone stays warm."]
    tab.set_network(:late_request(2s))
    tab.click("Reserve")
    expect becomes_true(20s, () => tab.is_visible("You have the shower 7:00–7:10, except today."))
    expect lineup(ann, on_march(1)).is_empty()
  })
}

test "a length or a time that can't be reserved is explained" {
  play(() => {
    (ann, _) = ann_and_bo([mondays], most_of_the_tank)
    wait_until(6, 1)
    tab = ann.open_tab("/reserve?date=2027-03-01")
    for (start, minutes, message) in [
      ("09:00", "", "Enter a length from 1 to 60 minutes."),
      ("09:00", "61", "Enter a length from 1 to 60 minutes."),
      ("11:55", "6", "Choose a time that starts from 4:00 on and ends by 12:00."),
      ("03:59", "5", "Choose a time that starts from 4:00 on and ends by 12:00."),
      ("06:00", "5", "That time has already passed on Mon, Mar 1."),
    ] {
      type_shower(tab, start, minutes)
      expect tab.is_visible(message) and tab.is_disabled("Reserve")
    }
  })
}

test "of two people who both see enough water, the second is told why there isn't" {
  play(() => {
    (ann, bo) = ann_and_bo([mondays], most_of_the_tank)
    tab = ann.open_tab("/reserve?weekdays=friday")
    type_shower(tab, "07:00", "10")
    tab.set_network(:late_request(2s))
    tab.click("Reserve")
    bo.send(reserving([:weekly(:friday)], slot(7, 10, 11)))
    expect becomes_true(
      10s,
      () => tab.texts(css(".form-error"))
        == ["Fridays: bo would run cold at 7:20, with 1 minute to go."],
    )
    expect lineup(ann, on_march(5)) == ["bo 7:10–7:21"]
  })
}

test "a late request doesn't replace a shower at the same time on another of its days" {
  play(() => {
    ann = keeper("ann")
    ann.send(reserving([mondays], slot(7, 0, 10)))
    (tab, phone) =
      (ann.open_tab("/reserve?weekdays=monday&weekdays=tuesday"), ann.open_tab("/my-showers"))
    type_shower(tab, "08:00", "10")
    tab.set_network(:offline)
    phone.click("Cancel Mondays")
    phone.click("Give it up")
    ann.send(reserving([:weekly(:tuesday)], slot(7, 0, 10)))
    tab.click("Reserve")
    tab.set_network(:ok)
    wait(20s)
    expect lineup(ann, on_march(2)) == ["ann 7:00–7:10"] and lineup(ann, mondays).is_empty()
    expect tab.has_text(css(".form-error"), "changed since you saw it")
  })
}

test "a shower is reserved with no error, whatever the network does" {
  play(() => {
    (ann, _) = ann_and_bo([mondays], most_of_the_tank)
    tab = ann.open_tab("/reserve?weekdays=friday")
    tab.set_network(each(:lost_request(1), :lost_reply(1), :repeat(5s)))
    tab.click("Reserve")
    expect becomes_true(45s, () => tab.is_visible("You have the shower 7:00–7:10."))
    wait(10s)
    expect lineup(ann, on_march(5)) == ["ann 7:00–7:10"]
  })
}

test "a full apartment with a plan for every date still gets an answer" {
  set_time_limit(2m)
  play(() => {
    ann = keeper("ann")
    weekdays = Weekday.all.map(it => Day.weekly(it))
    dates = List.filled_by(28, i => on_march(i + 1))
    for number in 0..11 {
      guest = moved_in("guest{number}", ann)
      usual = slot(4, 5 + number * 42, 14)
      guest.send(reserving(weekdays, usual))
      guest.send(
        Server.showers.reserve(dates, slot(4, 5 + number * 42, 13), [], seen(dates, usual))
      )
    }

    tab = ann.open_tab("/reserve?date=2027-03-28")
    tab.type("I have to be out by", "12:00")
    expect tab.is_visible("The latest you can start is 11:50.")

    // This has to try every start in the morning.
    tab.type("Minutes in the shower", "21")
    expect tab.has_text(css(".offer"), "No start gets you out by then")

    // So does the second offer.
    tab.click("Every week")
    expect tab.has_text(css(".offer"), "No start gets you out by then")
      and tab.count(css(".offer button")) == 0
  })
}
