import test_tabs { css }
import server/scenarios { becomes_true, wait }
import ../../share/water { slot }
import ../main { play, wait_until }
import ../showers { lineup, on_march, reporting, reserving }
import ./households { Roommates, anns, monday_morning }
import ./pages { report_buttons, stale_report, type_shower }

with scenarios, test_tabs

test "the buttons come when the reader's own shower has begun, and follow the clock until noon" {
  set_time_limit(2m)
  play(() => {
    Roommates { ann, di, .. } = monday_morning()
    wait_until(6, 30)
    tab = ann.open_tab("/")
    expect report_buttons(tab).is_empty()
    for (hour, minute) in [(6, 31), (7, 30)] {
      wait_until(hour, minute)
      expect report_buttons(tab) == ["I'm out", "I missed it", "Correct it"]
    }

    for other in [di.open_tab("/"), ann.open_tab("/?date=2027-03-08")] {
      expect report_buttons(other).is_empty()
      other.close()
    }

    for (hour, minute) in [(7, 31), (11, 59)] {
      wait_until(hour, minute)
      expect report_buttons(tab) == ["I missed it", "Correct it"]
    }

    wait_until(12, 0)
    expect report_buttons(tab).is_empty()
  })
}

test "one press ends a shower at the current minute, whatever the network does" {
  play(() => {
    ann = monday_morning().ann
    wait_until(6, 36)
    tab = ann.open_tab("/")
    tab.set_network(each(:ok, :lost_request(1), :lost_reply(1), :repeat(5s)))
    tab.click("I'm out")
    expect becomes_true(45s, () => tab.is_visible("You reported 6:30–6:36."))
    expect report_buttons(tab) == ["I missed it", "Correct it"]
    wait(10s)
    expect tab.texts(css(".figures dd"))[0] == "14 min"
  })
}

test "a correction puts right a missed shower, once it has ended" {
  play(() => {
    ann = monday_morning().ann
    wait_until(6, 35)
    tab = ann.open_tab("/")
    tab.click("I missed it")
    expect tab.is_visible("You missed 6:30–6:40.") and report_buttons(tab) == ["Correct it"]

    tab.click("Correct it")
    expect tab.value("Start at").starts_with("06:30") and tab.value("Minutes in the shower") == "5"
    for (start, minutes, problem) in [
      ("06:30", "6", "A reported shower has to have ended by now."),
      ("05:00", "61", "Enter a length from 1 to 60 minutes."),
      ("03:59", "5", "Choose a time that starts from 4:00 on and ends by 12:00."),
    ] {
      type_shower(tab, start, minutes)
      expect tab.is_visible(problem) and tab.is_disabled("Save")
    }

    type_shower(tab, "06:20", "12")
    tab.click("Save")
    expect tab.count(css("dialog")) == 0 and tab.is_visible("You reported 6:20–6:32.")
    expect lineup(ann, on_march(1))[0] == "Ann 6:20–6:32"
  })
}

test "each of two showers has its own buttons, and the first can't run into the second" {
  play(() => {
    ann = monday_morning().ann
    wait_until(6, 41)
    ann.send(reserving([on_march(1)], slot(6, 41, 2)))
    wait_until(6, 42)
    tab = ann.open_tab("/")
    expect tab.texts(css(".own-shower p")) == ["You reserved 6:41–6:43.", "You reserved 6:30–6:40."]
    expect report_buttons(tab)
      == ["I'm out", "I missed it", "Correct it", "I missed it", "Correct it"]

    tab.click(css(".own-shower:last-child button", text: "Correct it"))
    type_shower(tab, "06:30", "12")
    expect tab.is_visible("That overlaps your other shower, 6:41–6:43.")
    tab.click("Cancel")
    tab.click("I'm out")
    expect lineup(ann, on_march(1))[..2] == ["Ann 6:30–6:40", "Ann 6:41–6:42"]
  })
}

test "a report from a screen that's out of date is refused" {
  play(() => {
    ann = monday_morning().ann
    wait_until(8, 0)
    tab = ann.open_tab("/")
    tab.set_network(:offline)
    ann.send(reporting(anns, :corrected(slot(6, 30, 8))))
    tab.click("I missed it")
    tab.set_network(:ok)
    expect becomes_true(20s, () => tab.screen().contains(stale_report))
    expect lineup(ann, on_march(1))[0] == "Ann 6:30–6:38"
  })
}

test "a correction that was begun before the shower changed can't be saved" {
  play(() => {
    ann = monday_morning().ann
    wait_until(8, 0)
    tab = ann.open_tab("/")
    tab.click("Correct it")
    ann.send(reporting(anns, :corrected(slot(6, 30, 8))))
    expect becomes_true(5s, () => tab.is_visible(stale_report)) and tab.is_disabled("Save")
  })
}
