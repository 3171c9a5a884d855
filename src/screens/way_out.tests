import test_tabs { css }
import server/scenarios { becomes_true, wait }
import ../../share/water { slot }
import ../main { play, wait_until }
import ../showers { lineup, moving, on_march, reporting, reserving }
import ./households { Roommates, ann_bo_and_cy, anns, bos, monday_morning }
import ./pages { verdict, ways_out }

with scenarios, test_tabs

test "someone who wakes three minutes late can step right in" {
  play(() => {
    ann = monday_morning().ann
    wait_until(6, 33)
    tab = ann.open_tab("/")
    expect ways_out(tab).is_empty()
    tab.click("I missed it")
    expect ways_out(tab) == ["10 minutes now, at 6:33"]
    tab.click("10 minutes now, at 6:33")
    expect tab.is_visible("You have the shower 6:33–6:43 today.")
    expect tab.texts(css(".lineup p"))
      == ["6:30–6:40 Ann (you)", "6:33–6:43 Ann (you)", "6:50–6:58 Bo", "7:15–7:27 Cy"]
    expect tab.texts(css(".lineup .badge")) == ["Missed"] and tab.count(css(".way-out")) == 0

    tab.visit("/?date=2027-03-08")
    expect tab.texts(css(".lineup p"))[0] == "6:30–6:40 Ann (you)"
  })
}

test "the offers keep up with the clock, and with other people's changes" {
  play(() => {
    Roommates { ann, bo, .. } = monday_morning()
    wait_until(6, 44)
    tab = ann.open_tab("/")
    tab.click("I missed it")
    expect ways_out(tab) == ["10 minutes at 7:31", "6 minutes now, at 6:44"]
    expect ways_out(ann.open_tab("/?date=2027-03-08")).is_empty()
    wait_until(6, 45)
    expect ways_out(tab) == ["10 minutes at 7:31", "5 minutes now, at 6:45"]

    bo.send(moving(bos, slot(9, 0, 8)))
    expect becomes_true(5s, () => ways_out(tab) == ["10 minutes now, at 6:45"])
  })
}

test "when a shower runs over, each person who is short is offered their own way out" {
  play(() => {
    Roommates { ann, bo, cy, di } = monday_morning()
    wait_until(6, 46)
    (anns_tab, bos_tab, cys_tab) = (ann.open_tab("/"), bo.open_tab("/"), cy.open_tab("/"))
    anns_tab.click("I'm out")
    wait(2s)
    (bo_is_cold, cy_is_cold) = (
      "would run cold at 6:56, with 2 minutes to go.",
      "would run cold at 7:23, with 4 minutes to go.",
    )
    for tab in [anns_tab, di.open_tab("/")] {
      expect verdict(tab) == ["Bo {bo_is_cold}", "Cy {cy_is_cold}"] and ways_out(tab).is_empty()
    }

    expect verdict(bos_tab) == ["You {bo_is_cold}", "Cy {cy_is_cold}"]
    expect verdict(cys_tab) == ["You {cy_is_cold}", "Bo {bo_is_cold}"]
    expect ways_out(bos_tab) == ["8 minutes at 7:30", "6 minutes at 6:50"]
    expect ways_out(cys_tab) == ["12 minutes at 7:22", "8 minutes at 7:15"]

    bos_tab.click("6 minutes at 6:50")
    wait(2s)
    expect ways_out(bos_tab).is_empty()
    expect verdict(cys_tab) == ["You would run cold at 7:24, with 3 minutes to go."]
    expect ways_out(cys_tab) == ["12 minutes at 7:20", "9 minutes at 7:15"]

    cys_tab.click("12 minutes at 7:20")
    expect verdict(cys_tab).is_empty()
    expect lineup(di, on_march(1)) == ["Ann 6:30–6:46", "Bo 6:50–6:56", "Cy 7:20–7:32"]
    expect lineup(di, on_march(8)) == ["Ann 6:30–6:40", "Bo 6:50–6:58", "Cy 7:15–7:27"]
  })
}

test "the offers follow the missed shower or the warning, ahead of an earlier shower's buttons" {
  play(() => {
    (ann, _, cy) = ann_bo_and_cy()
    cy.send(reserving([on_march(1)], slot(6, 0, 1)))
    wait_until(6, 1)
    cy.send(reserving([on_march(1)], slot(7, 0, 5)))
    wait_until(6, 51)
    ann.send(reporting(anns, :out))
    (tab, rows) = (cy.open_tab("/"), css(".own-morning > * p"))
    (offers, earlier) = ("Reserve instead, just for today:", "You reserved 6:00–6:01.")
    expect tab.texts(rows) == ["You would run cold at 7:01, with 4 minutes to go.", offers, earlier]

    wait_until(7, 1)
    cy.send(reporting(slot(7, 0, 5), :missed))
    expect becomes_true(5s, () => tab.texts(rows) == ["You missed 7:00–7:05.", offers, earlier])
  })
}

test "the page says so if there's no way out" {
  play(() => {
    Roommates { ann, di, .. } = monday_morning()
    di.send(reserving([on_march(1)], slot(11, 45, 15)))
    wait_until(11, 46)
    ann.send(reporting(anns, :missed))
    tab = ann.open_tab("/")
    expect tab.texts(css(".way-out > *"))
      == ["There's no other start today at that length, and no shorter shower would work."]
  })
}

test "an offer whose water someone else gets first is refused, and gives way to another" {
  play(() => {
    Roommates { ann, di, .. } = monday_morning()
    wait_until(6, 44)
    ann.send(reporting(anns, :missed))
    tab = ann.open_tab("/")
    tab.set_network(:late_request(2s))
    tab.click("10 minutes at 7:31")
    di.send(reserving([on_march(1)], slot(7, 30, 5)))
    expect becomes_true(10s, () => tab.screen().contains("Di has the bathroom 7:30–7:35."))
    expect becomes_true(
      10s,
      () => ways_out(tab) == ["10 minutes at 7:46", "5 minutes now, at 6:44"],
    )
  })
}

test "a shower that's short by just one minute is warned of, and gets both ways out" {
  play(() => {
    (ann, bo, _) = ann_bo_and_cy()
    wait_until(6, 45)
    ann.send(reporting(anns, :out))
    tab = bo.open_tab("/")
    expect verdict(tab) == ["You would run cold at 6:57, with 1 minute to go."]
    expect tab.texts(css(".lineup .badge")) == ["Reported", "Runs cold"]
    expect ways_out(tab) == ["8 minutes at 6:51", "7 minutes at 6:50"]

    tab.click("7 minutes at 6:50")
    expect verdict(tab).is_empty()
    expect [1, 8].map(day => lineup(bo, on_march(day))[1]) == ["Bo 6:50–6:57", "Bo 6:50–6:58"]
  })
}
