// The ticket's cases all start from `monday_morning`.
import calls
import tasks
import test_tabs { css }
import time
import server/scenarios { TestClient, anonymous, kill, start, wait }
import ../../share/reports { Report }
import ../../share/water { Slot, slot }
import ../account { joined }
import ../apartments { household, keeper }
import ../main { play }
import ../roommates { moved_in }
import ../showers { lineup, mondays, on_march, refusal_of, reporting, reserving, seen }

with scenarios, test_tabs

pub data Roommates { ann: TestClient, bo: TestClient, cy: TestClient, di: TestClient }

pub const anns = slot(6, 30, 10)
pub const bos = slot(6, 50, 8)
pub const cys = slot(7, 15, 12)

// The tank holds 20 minutes, and regains one in every two. Ann is the keeper, and Di has no shower.
pub fn monday_morning() -> Roommates {
  ann = keeper("Ann")
  (bo, cy, di) = (moved_in("Bo", ann), moved_in("Cy", ann), moved_in("Di", ann))
  ann.send(reserving([mondays], anns))
  bo.send(reserving([mondays], bos))
  cy.send(reserving([mondays], cys))
  Roommates { ann, bo, cy, di }
}

// Leaves most of that minute for what follows.
pub fn wait_until(hour: Int, minute: Int) {
  midnight = time.parse("2027-03-01T05:00:00Z") else panic("that's a time")
  wait(midnight + 1m * (hour * 60 + minute) + 1s - Clock.now(), jumps: 5)
}

pub fn moving(from: Slot, to: Slot) -> calls.ExportCall<()> {
  Server.showers.reserve([on_march(1)], to, [], seen([on_march(1)], from))
}

const changed_elsewhere = "Your shower has been changed since you saw it. Take another look."

fn expect_refused(
  client: TestClient,
  call: calls.ExportCall<()>,
  message: Str,
  witness: TestClient,
) {
  before = household(witness)
  expect refusal_of(client, call) == message
  expect household(witness) == before
}

test "the server refuses each report that it should, and nothing changes" {
  play(() => {
    Roommates { ann, bo, .. } = monday_morning()
    (stranger, neighbor) = (joined("mal"), keeper("next-door"))
    kinds = [Report.missed, Report.out, Report.corrected(slot(6, 20, 5))]

    wait_until(6, 35)
    too_long = reporting(anns, :corrected(slot(6, 30, 6)))
    expect_refused(ann, too_long, "A reported shower has to have ended by now.", ann)
    for report in kinds {
      expect_refused(
        bo,
        reporting(bos, report),
        "You can only report on a shower that has begun.",
        ann,
      )
    }

    wait_until(6, 55)
    for report in kinds {
      expect_refused(ann, reporting(bos, report), changed_elsewhere, ann)
      expect_refused(neighbor, reporting(bos, report), changed_elsewhere, ann)
      expect_refused(stranger, reporting(bos, report), "You don't live in an apartment.", ann)
      expect anonymous().send(reporting(bos, report)) fails e and e.kind is :signed_out
    }

    wait_until(7, 31)
    too_late = "It's too late to say that you're out. Correct the shower instead."
    expect_refused(ann, reporting(anns, :out), too_late, ann)

    // A Slot can't hold 61 minutes, so that request is put together by hand.
    (an_hour, before) = (reporting(anns, :corrected(slot(6, 30, 60))), household(ann))
    reply = ann.post(an_hour.path, an_hour.body.replace(":60", ":61"))
    expect reply.status() == 400 and reply.body.contains("Enter from 1 to 60 minutes.")
    expect household(ann) == before

    wait_until(8, 0)
    ann.send(reporting(anns, :corrected(slot(6, 30, 8))))
    for report in kinds {
      expect_refused(ann, reporting(anns, report), changed_elsewhere, ann)
    }

    wait_until(12, 0)
    for report in kinds {
      over = "That morning is over, so it's too late to report."
      expect_refused(ann, reporting(slot(6, 30, 8), report, mark: :reported), over, ann)
      expect_refused(bo, reporting(bos, report), over, ann)
    }
  })
}

test "someone who is out early frees their water at once" {
  play(() => {
    Roommates { ann, bo, .. } = monday_morning()
    wait_until(6, 36)
    expect refusal_of(bo, moving(bos, slot(6, 50, 11)))
      == "Mon, Mar 1: Cy would run cold at 7:26, with 1 minute to go."
    ann.send(reporting(anns, :out))
    expect ann.open_tab("/").texts(css(".figures dd"))[0] == "14 min"
    expect refusal_of(bo, moving(bos, slot(6, 50, 14)))
      == "Mon, Mar 1: Cy would run cold at 7:26, with 1 minute to go."
    bo.send(moving(bos, slot(6, 50, 13)))
    expect lineup(bo, on_march(1)) == ["Ann 6:30–6:36", "Bo 6:50–7:03", "Cy 7:15–7:27"]
    expect lineup(bo, on_march(8)) == ["Ann 6:30–6:40", "Bo 6:50–6:58", "Cy 7:15–7:27"]
  })
}

test "of two reports that race from screens that showed the same shower, one is accepted" {
  play(() => {
    ann = monday_morning().ann
    wait_until(6, 46)
    simulate(only: [], () => {
      replies =
        tasks.map_index(2, i => ann.post_call(reporting(anns, [Report.missed, Report.out][i])))
      outcome = (replies.map(it => it.status()), lineup(ann, on_march(1))[0])
      expect outcome == ([200, 400], "Bo 6:50–6:58") or outcome == ([400, 200], "Ann 6:30–6:46")
    })
  })
}

test "a report is accepted whether or not a reservation gets to its water first" {
  play(() => {
    Roommates { ann, bo, .. } = monday_morning()
    wait_until(6, 46)
    simulate(only: [], () => {
      replies = tasks.map_index(2, i => if i == 0 {
        ann.post_call(reporting(anns, :out))
      } else {
        bo.post_call(moving(bos, slot(6, 50, 9)))
      })

      outcome = (replies.map(it => it.status()), lineup(ann, on_march(1))[..2].join(", "))
      expect outcome == ([200, 200], "Ann 6:30–6:46, Bo 6:50–6:59")
        or outcome == ([200, 400], "Ann 6:30–6:46, Bo 6:50–6:58")
    })
  })
}
