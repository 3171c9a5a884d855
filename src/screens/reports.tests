// Which reports the server accepts, and what they do to everyone's morning.
import calls
import tasks
import test_tabs { css }
import server/scenarios { TestClient, anonymous, becomes_true, kill, start }
import ../../share/reports { Report }
import ../../share/water { slot }
import ../account { joined }
import ../apartments { household, keeper, setting_tank }
import ../main { play, wait_until }
import ../roommates { leave }
import ../showers { lineup, moving, on_march, refusal_of, reporting, reserving }
import ./households { Roommates, anns, bos, cys, monday_morning }
import ./pages { entering_tank, stale_report, stays_hot, verdict }

with scenarios, test_tabs

fn expect_refused(
  client: TestClient,
  call: calls.ExportCall<()>,
  message: Str,
  witness: TestClient,
) {
  before = household(witness)
  expect refusal_of(client, call) == message
  expect household(witness) == before
}

test "the server refuses each report that it should, and nothing changes" {
  play(() => {
    Roommates { ann, bo, .. } = monday_morning()
    (stranger, neighbor) = (joined("mal"), keeper("next-door"))
    kinds = [Report.missed, Report.out, Report.corrected(slot(6, 20, 5))]

    wait_until(6, 35)
    too_long = reporting(anns, :corrected(slot(6, 30, 6)))
    expect_refused(ann, too_long, "A reported shower has to have ended by now.", ann)
    for report in kinds {
      expect_refused(
        bo,
        reporting(bos, report),
        "You can only report on a shower that has begun.",
        ann,
      )
    }

    wait_until(6, 55)
    for report in kinds {
      expect_refused(ann, reporting(bos, report), stale_report, ann)
      expect_refused(neighbor, reporting(bos, report), stale_report, ann)
      expect_refused(stranger, reporting(bos, report), "You don't live in an apartment.", ann)
      expect anonymous().send(reporting(bos, report)) fails e and e.kind is :signed_out
    }

    wait_until(7, 31)
    too_late = "It's too late to say that you're out. Correct the shower instead."
    expect_refused(ann, reporting(anns, :out), too_late, ann)

    // A Slot can't hold 61 minutes, so that request is put together by hand.
    (an_hour, before) = (reporting(anns, :corrected(slot(6, 30, 60))), household(ann))
    reply = ann.post(an_hour.path, an_hour.body.replace(":60", ":61"))
    expect reply.status() == 400 and reply.body.contains("Enter from 1 to 60 minutes.")
    expect household(ann) == before

    wait_until(8, 0)
    ann.send(reporting(anns, :corrected(slot(6, 30, 8))))
    for report in kinds {
      expect_refused(ann, reporting(anns, report), stale_report, ann)
    }

    wait_until(12, 0)
    for report in kinds {
      over = "That morning is over, so it's too late to report."
      expect_refused(ann, reporting(slot(6, 30, 8), report, mark: :reported), over, ann)
      expect_refused(bo, reporting(bos, report), over, ann)
    }
  })
}

test "someone who is out early frees their water at once" {
  play(() => {
    Roommates { ann, bo, .. } = monday_morning()
    wait_until(6, 36)
    expect refusal_of(bo, moving(bos, slot(6, 50, 11)))
      == "Mon, Mar 1: Cy would run cold at 7:26, with 1 minute to go."
    ann.send(reporting(anns, :out))
    expect ann.open_tab("/").texts(css(".figures dd"))[0] == "14 min"
    expect refusal_of(bo, moving(bos, slot(6, 50, 14)))
      == "Mon, Mar 1: Cy would run cold at 7:26, with 1 minute to go."
    bo.send(moving(bos, slot(6, 50, 13)))
    expect lineup(bo, on_march(1)) == ["Ann 6:30–6:36", "Bo 6:50–7:03", "Cy 7:15–7:27"]
    expect lineup(bo, on_march(8)) == ["Ann 6:30–6:40", "Bo 6:50–6:58", "Cy 7:15–7:27"]
  })
}

test "everyone's list, chart and warnings follow a shower that runs over" {
  play(() => {
    Roommates { ann, di, .. } = monday_morning()
    wait_until(6, 46)
    tab = di.open_tab("/")
    expect verdict(tab).is_empty()
    ann.send(reporting(anns, :out))
    expect becomes_true(
      5s,
      () => verdict(tab) == [
        "Bo would run cold at 6:56, with 2 minutes to go.",
        "Cy would run cold at 7:23, with 4 minutes to go.",
      ],
    )
    expect tab.texts(css(".lineup p")) == ["6:30–6:46 Ann", "6:50–6:58 Bo", "7:15–7:27 Cy"]
    expect tab.texts(css(".lineup .badge")) == ["Reported", "Runs cold", "Runs cold"]
    expect tab.texts(css(".lineup small"))[0] == "16 min. Leaves 4 min in the tank."
    expect tab.texts(css(".turn.cold")) == ["Bo", "Cy"]

    // Bo's warning lasts until his shower's listed end.
    wait_until(6, 57)
    expect verdict(tab)[0] == "Bo would run cold at 6:56, with 2 minutes to go."
    wait_until(6, 58)
    expect verdict(tab) == ["Cy would run cold at 7:23, with 4 minutes to go."]
    tab.visit("/?date=2027-03-08")
    expect verdict(tab).is_empty() and tab.count(css(".lineup .badge")) == 0
  })
}

test "a minute that two showers share drains the tank once, and both stay listed" {
  play(() => {
    Roommates { ann, cy, .. } = monday_morning()
    wait_until(6, 52)
    ann.send(reporting(anns, :corrected(slot(6, 45, 7))))
    wait_until(6, 58)
    tab = cy.open_tab("/")
    expect tab.texts(css(".lineup p")) == ["6:45–6:52 Ann", "6:50–6:58 Bo", "7:15–7:27 Cy (you)"]
    expect tab.texts(css(".figures dd"))[0] == "7 min" and verdict(tab).is_empty()
    expect tab.texts(css(".lane + .lane .turn")) == ["Bo"]
      and tab.count(css(".chart figcaption")) == 0
  })
}

test "the tank is full again after the shower that ends last, even if another starts later" {
  play(() => {
    Roommates { ann, cy, .. } = monday_morning()
    wait_until(7, 35)
    cy.send(reporting(cys, :corrected(slot(6, 50, 8))))
    ann.send(reporting(anns, :corrected(slot(6, 45, 15))))
    tab = ann.open_tab("/")
    expect tab.texts(css(".lineup p")) == ["6:45–7:00 Ann (you)", "6:50–6:58 Bo", "6:50–6:58 Cy"]
    expect tab.texts(css(".figures dd")) == ["20 min", "5 min", "7:30"]
  })
}

test "a missed shower that was taken after all leaves someone short, even after a move and a restart" {
  play(() => {
    Roommates { ann, bo, di, .. } = monday_morning()
    wait_until(6, 45)
    ann.send(reporting(anns, :missed))
    bo.send(moving(bos, slot(6, 50, 13)))
    ann.send(reporting(anns, :corrected(anns), mark: :missed))
    short: List<Text> = ["Cy would run cold at 7:23, with 4 minutes to go."]
    expect verdict(di.open_tab("/")) == short

    leave(ann)
    expect verdict(di.open_tab("/")) == short
    kill()
    start([])
    tab = di.open_tab("/")
    expect verdict(tab) == short
    expect tab.texts(css(".lineup p"))[0] == "6:30–6:40 Former roommate"
    expect tab.texts(css(".lineup .badge")) == ["Reported", "Runs cold"]
    expect tab.texts(css(".turn")) == ["Former roommate", "Bo", "Cy"]
    expect tab.texts(css(".chart figcaption")) == ["Former roommate"]
  })
}

test "a missed shower stays on the list alone, even after its owner moves out" {
  play(() => {
    Roommates { ann, di, .. } = monday_morning()
    wait_until(6, 33)
    ann.send(reporting(anns, :missed))
    leave(ann)
    tab = di.open_tab("/")
    expect tab.texts(css(".lineup p"))[0] == "6:30–6:40 Former roommate"
    expect tab.texts(css(".lineup .badge")) == ["Missed"]
      and tab.texts(css(".lineup small"))[0] == "Used no water."
    expect tab.texts(css(".turn")) == ["Bo", "Cy"] and tab.is_visible("2 showers at Ann's place")
    expect tab.texts(css(".figures dd"))[0] == "20 min"
    di.send(reserving([on_march(1)], slot(6, 33, 10)))
  })
}

test "a short morning holds up only the changes that would make it worse" {
  play(() => {
    Roommates { ann, bo, di, .. } = monday_morning()
    wait_until(6, 46)
    ann.send(reporting(anns, :out))
    expect refusal_of(bo, moving(bos, slot(6, 54, 8)))
      == "Mon, Mar 1: Cy would run cold at 7:21, with 6 minutes to go. That's 2 minutes sooner."
    expect refusal_of(di, reserving([on_march(1)], slot(7, 5, 1)))
      == "Mon, Mar 1: Cy would run cold at 7:22, with 5 minutes to go. That's 1 minute sooner."

    tab = di.open_tab("/reserve?date=2027-03-01")
    tab.type("Minutes in the shower", "5")
    tab.type("I have to be out by", "07:42")
    expect tab.is_visible("The latest you can start is 7:37.")
    tab.click("Use it")
    expect verdict(tab) == [stays_hot] and tab.count(css(".spoiled")) == 0
    tab.click("Reserve")
    tab.visit("/reserve?date=2027-03-02")
    expect verdict(tab) == [stays_hot]
    tab.click("Reserve")
    expect lineup(di, on_march(1))[3] == "Di 7:37–7:42"
      and lineup(di, on_march(2)) == ["Di 7:00–7:10"]

    expect refusal_of(ann, setting_tank(19, 30, name: "Ann's place"))
      == "Mon, Mar 1: Bo would run cold at 6:55, with 3 minutes to go. That's 1 minute sooner."
    keepers = entering_tank(ann, 19)
    expect keepers.is_disabled("Save")
      and keepers.has_text(css(".problems"), "Bo would run cold at 6:55")
    keepers.type("Minutes of hot water in a full tank", "21")
    keepers.click("Save")
    tab.visit("/")
    expect verdict(tab)[0] == "Bo would run cold at 6:57, with 1 minute to go."
  })
}

test "of two reports that race from screens that showed the same shower, one is accepted" {
  play(() => {
    ann = monday_morning().ann
    wait_until(6, 46)
    simulate(only: [], () => {
      replies =
        tasks.map_index(2, i => ann.post_call(reporting(anns, [Report.missed, Report.out][i])))
      outcome = (replies.map(it => it.status()), lineup(ann, on_march(1))[0])
      expect outcome == ([200, 400], "Bo 6:50–6:58") or outcome == ([400, 200], "Ann 6:30–6:46")
    })
  })
}

test "a report is accepted whether or not a reservation gets to its water first" {
  play(() => {
    Roommates { ann, bo, .. } = monday_morning()
    wait_until(6, 46)
    simulate(only: [], () => {
      replies = tasks.map_index(2, i => if i == 0 {
        ann.post_call(reporting(anns, :out))
      } else {
        bo.post_call(moving(bos, slot(6, 50, 9)))
      })

      outcome = (replies.map(it => it.status()), lineup(ann, on_march(1))[..2].join(", "))
      expect outcome == ([200, 200], "Ann 6:30–6:46, Bo 6:50–6:59")
        or outcome == ([200, 400], "Ann 6:30–6:46, Bo 6:50–6:58")
    })
  })
}
