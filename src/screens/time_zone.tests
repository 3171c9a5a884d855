// Changing the apartment's time zone. Times are New York's, unless they say otherwise.
import tasks
import test_tabs { BrowserTab, css }
import server/scenarios { TestClient, anonymous, becomes_true, kill, start, wait }
import ../../share/days { Day }
import ../../share/reports { Listing }
import ../../share/routine { march }
import ../../share/water { slot }
import ../account { joined }
import ../apartments { Household, changing_zone, household, keeper }
import ../main { play, wait_until }
import ../roommates { id_of, leave, moved_in }
import ../showers { lineup, mondays, moving, on_march, refusal_of, reporting, reserving, seen }
import ./households { anns, bos }

with scenarios, test_tabs

const los_angeles = "America/Los_Angeles"
const chicago = "America/Chicago"
const london = "Europe/London"

const changed_elsewhere = "The time zone has been changed since you saw it. Take another look."
const try_again = " Try again when no shower falls between the two clocks."

// Ann is the keeper. Between them, she and Bo have weekly showers, a skip and a shower on one date.
fn with_varied_plans() -> (TestClient, TestClient) {
  ann = keeper("Ann")
  (bo, tuesdays) = (moved_in("Bo", ann), Day.weekly(:tuesday))
  ann.send(reserving([mondays, tuesdays], anns))
  bo.send(Server.showers.reserve([tuesdays], bos, [march(9)], seen([], bos)))
  bo.send(reserving([on_march(4)], slot(7, 15, 5)))
  (ann, bo)
}

fn expect_refused(ann: TestClient, zone: Str, message: Str) {
  before = household(ann)
  expect refusal_of(ann, changing_zone(zone, from: before.time_zone)) == message
  expect household(ann) == before
}

fn expect_accepted(ann: TestClient, zone: Str) {
  before = household(ann)
  ann.send(changing_zone(zone, from: before.time_zone))
  expect household(ann) == Household { ..before, time_zone: zone }
}

fn choose(tab: BrowserTab, words: Str, label: Str) {
  tab.type("Time zone", words)
  tab.click(label)
  tab.click("Save time zone")
}

fn names_zone(tab: BrowserTab, label: Str) -> Bool {
  tab.is_visible("Its clock is on {label} time.")
}

test "the keeper chooses another zone, and the showers and the link stay as they are" {
  play(() => {
    (ann, bo) = with_varied_plans()
    (anns_tab, bos_tab) = (ann.open_tab("/apartment"), bo.open_tab("/apartment"))
    link = anns_tab.value("Invitation link")
    expect anns_tab.value("Time zone") == "America/New York"
    choose(anns_tab, "los angeles", "America/Los Angeles")
    expect names_zone(anns_tab, "America/Los Angeles")
    expect anns_tab.value("Time zone") == "America/Los Angeles"
    expect becomes_true(5s, () => names_zone(bos_tab, "America/Los Angeles"))
    expect anns_tab.value("Invitation link") == link

    expected: List<List<Text>> = [
      ["6:30–6:40 Ann", "6:50–6:58 Bo (you)"],
      ["7:15–7:20 Bo (you)"],
      ["6:30–6:40 Ann"],
    ]
    for i, day in [2, 4, 9] {
      bos_tab.visit("/?date={march(day)}")
      expect bos_tab.texts(css(".lineup p")) == expected[i]
    }

    // Her own change doesn't put her screen out of date.
    wait(2s)
    choose(anns_tab, "denver", "America/Denver")
    expect names_zone(anns_tab, "America/Denver")

    expect_accepted(ann, chicago)
    expect becomes_true(5s, () => anns_tab.value("Time zone") == chicago)
  })
}

test "the form is on the keeper's page alone, and goes with a handover" {
  play(() => {
    (ann, bo) = with_varied_plans()
    (anns_tab, bos_tab) = (ann.open_tab("/apartment"), bo.open_tab("/apartment"))
    expect names_zone(bos_tab, "America/New York")
    expect not bos_tab.is_visible("Time zone") and not bos_tab.is_visible("Save time zone")

    ann.send(Server.roommates.hand_over(id_of(bo)))
    expect becomes_true(5s, () => bos_tab.is_visible("Save time zone"))
    expect becomes_true(5s, () => not anns_tab.is_visible("Save time zone"))
    choose(bos_tab, "chicago", chicago)
    expect household(ann).time_zone == chicago
  })
}

test "the form says why a zone is refused" {
  play(() => {
    (ann, _) = with_varied_plans()
    (before, tab) = (household(ann), ann.open_tab("/apartment"))
    tab.click("Save time zone")
    expect tab.is_visible("The time zone is saved.")

    wait(2s)
    tab.type("Time zone", "Mars/Olympus")
    tab.click("Save time zone")
    expect tab.is_visible("Choose a time zone from the list.")

    choose(tab, "london", london)
    fate = "your 6:30–6:40 shower on Mon, Mar 1 would already have begun."
    expect tab.is_visible("It's 9:00 in that zone, so {fate}{try_again}")
    expect household(ann) == before
  })
}

test "a screen that has yet to hear of another change can't save over it" {
  play(() => {
    (ann, _) = with_varied_plans()
    (one, other) = (ann.open_tab("/apartment"), ann.open_tab("/apartment", browser: "phone"))
    other.type("Time zone", "denver")
    other.click("America/Denver")
    other.set_network(:offline)
    choose(one, "chicago", chicago)
    expect names_zone(other, "America/New York")
    other.click("Save time zone")
    other.set_network(:ok)
    expect becomes_true(30s, () => other.is_visible(changed_elsewhere))
    expect household(ann).time_zone == chicago and names_zone(other, chicago)

    other.click("Save time zone")
    expect household(ann).time_zone == "America/Denver"
  })
}

test "reservations and reports go by the new zone" {
  play(() => {
    (ann, bo) = with_varied_plans()
    expect_accepted(ann, los_angeles)
    wait_until(7, 0)
    bo.send(reserving([on_march(1)], slot(5, 0, 5)))
    wait_until(9, 33)
    ann.send(reporting(anns, :out))
    expect lineup(ann, on_march(1)) == ["Bo 5:00–5:05", "Ann 6:30–6:33"]
  })
}

test "a page that's open follows the new zone" {
  play(() => {
    (ann, bo) = with_varied_plans()
    wait_until(20, 0)
    tab = bo.open_tab("/")
    showers: List<Text> = ["6:30–6:40 Ann", "6:50–6:58 Bo (you)"]
    expect tab.texts(css("h1")) == ["Tomorrow, Mar 2"] and tab.texts(css(".lineup p")) == showers
    expect_accepted(ann, london)
    expect becomes_true(5s, () => tab.texts(css("h1")) == ["Today, Mar 2"])
    expect tab.texts(css(".lineup p")) == showers
  })
}

test "the new zone lasts through a restart" {
  play(() => {
    (ann, _) = with_varied_plans()
    wait_until(14, 0)
    expect_accepted(ann, "Asia/Kolkata")
    kill()
    start([])
    report = Server.showers.report(Listing { date: march(2), slot: anns, mark: :reserved }, :out)
    wait_until(20, 0)
    expect refusal_of(ann, report) == "You can only report on a shower that has begun."
    wait_until(20, 1)
    ann.send(report)
  })
}

test "only the keeper can change the zone" {
  play(() => {
    (ann, bo) = with_varied_plans()
    (before, call) = (household(ann), changing_zone(chicago))
    expect refusal_of(bo, call) == "Only the apartment's keeper can do that."
    expect refusal_of(joined("mal"), call) == "You don't live in an apartment."
    expect anonymous().send(call) fails e and e.kind is :signed_out
    keeper("next-door").send(call)
    expect household(ann) == before

    ann.send(Server.roommates.hand_over(id_of(bo)))
    expect refusal_of(ann, call) == "Only the apartment's keeper can do that."
    expect_accepted(bo, chicago)
  })
}

test "a zone that isn't on the list is refused, and the one that it has changes nothing" {
  play(() => {
    (ann, _) = with_varied_plans()
    for zone in ["Mars/Olympus", "", "america/chicago", "../UTC"] {
      expect_refused(ann, zone, "Choose a time zone from the list.")
    }

    expect_accepted(ann, "America/New_York")
  })
}

test "a change from a screen that showed another zone is refused, whichever it chooses" {
  play(() => {
    (ann, _) = with_varied_plans()
    expect_accepted(ann, chicago)
    for zone in ["America/Denver", chicago, "America/New_York"] {
      expect refusal_of(ann, changing_zone(zone)) == changed_elsewhere
      expect household(ann).time_zone == chicago
    }
  })
}

test "the clock can't go back to before a shower that has begun, whatever became of it" {
  play(() => {
    (ann, bo) = with_varied_plans()
    bo.send(reserving([on_march(1)], bos))
    wait_until(7, 50)
    match each(0..3) {
      0 => {}
      1 => bo.send(reporting(bos, :missed))
      else => leave(bo)
    }

    name = if household(ann).people.roommates.size == 2 { "Bo" } else { "Former roommate" }
    fate = "{name}'s 6:50–6:58 shower on Mon, Mar 1 would no longer have begun."
    expect_refused(ann, chicago, "It's 6:50 in that zone, so {fate}{try_again}")
    expect_accepted(ann, "America/Toronto")
    wait_until(7, 51)
    expect_accepted(ann, chicago)
  })
}

test "the clock can't go back into a shower that's been reported" {
  play(() => {
    (ann, _) = with_varied_plans()
    wait_until(6, 36)
    ann.send(reporting(anns, :out))
    wait_until(7, 35)
    fate = "your 6:30–6:36 shower on Mon, Mar 1 would no longer have ended."
    expect_refused(ann, chicago, "It's 6:35 in that zone, so {fate}{try_again}")
    wait_until(7, 36)
    expect_accepted(ann, chicago)
  })
}

test "the clock can't go forward past a shower that has yet to begin, even on another date" {
  play(() => {
    (ann, bo) = with_varied_plans()
    ann.send(Server.showers.cancel([on_march(2)], seen([on_march(2)], anns)))
    wait_until(20, 21)
    fate = "Bo's 6:50–6:58 shower on Tue, Mar 2 would already have begun."
    expect_refused(ann, "Asia/Kolkata", "It's 6:51 in that zone, so {fate}{try_again}")

    // A skipped shower isn't in the way.
    bo.send(Server.showers.cancel([on_march(2)], seen([on_march(2)], bos)))
    expect_accepted(ann, "Asia/Kolkata")
  })
}

test "the clock can't skip the time that the tank needs to reheat for someone" {
  play(() => {
    (ann, bo) = with_varied_plans()
    bo.send(reserving([on_march(1)], slot(7, 50, 16)))

    // Ann leaves 10 minutes in the tank, and it would have 10 minutes to regain 5 more.
    wait_until(6, 35)
    expect_refused(
      ann,
      "America/Halifax",
      "It's 7:35 in that zone, which leaves the tank less time to reheat. "
        + "Bo would run cold at 8:05, with 1 minute to go. Try again once the tank is full.",
    )
    bo.send(moving(slot(7, 50, 16), slot(7, 50, 15)))
    expect_accepted(ann, "America/Halifax")
  })
}

test "going back reopens a morning with its list as it was" {
  play(() => {
    (ann, bo) = with_varied_plans()
    wait_until(6, 36)
    ann.send(reporting(anns, :out))
    wait_until(13, 0)
    bo.send(reserving([on_march(29)], bos))
    expect_accepted(ann, los_angeles)
    tab = bo.open_tab("/")
    expect tab.texts(css("h1")) == ["Today, Mar 1"]
    expect tab.texts(css(".lineup p")) == ["6:30–6:36 Ann"]
    expect tab.texts(css(".lineup .badge")) == ["Reported"]

    // Bo's plan is beyond the open mornings until noon.
    canceling = Server.showers.cancel([on_march(29)], seen([on_march(29)], bos))
    expect refusal_of(bo, canceling) == "You can only plan by date for the next 28 mornings."
    wait_until(15, 0)
    bo.send(canceling)
  })
}

test "a new apartment can be put right at once, whatever the hour" {
  play(() => {
    wait_until(13, 0)
    expect_accepted(keeper("Ann"), each(los_angeles, "Pacific/Pago_Pago", "Pacific/Kiritimati"))
  })
}

test "a morning isn't reopened once it has lost a shower or a skip, or gained a shower" {
  play(() => {
    (ann, bo) = with_varied_plans()
    way = each(0..4)
    if way < 2 { bo.send(reserving([on_march(1)], bos)) }
    if way == 2 {
      bo.send(Server.showers.reserve([mondays], bos, [march(1)], seen([], bos)))
    }

    wait_until(13, 0)
    match way {
      0 => leave(bo)
      1 | 2 => bo.send(reserving([on_march(3)], bos))
      else => bo.send(reserving([mondays], bos))
    }

    kill()
    start([])
    expect_refused(
      ann,
      los_angeles,
      "It's 10:00 in that zone, so Mon, Mar 1 would reopen, and its list hasn't been kept. "
        + "Try again once that morning is over there.",
    )
    expect_accepted(ann, chicago)
    wait_until(15, 0)
    expect_accepted(ann, los_angeles)
  })
}

test "of two changes of zone that race from screens that showed the same one, one is accepted" {
  play(() => {
    (ann, _) = with_varied_plans()
    simulate(only: [], () => {
      replies = tasks.map_index(2, i => ann.post_call(changing_zone([chicago, los_angeles][i])))
      outcome = (replies.map(it => it.status()), household(ann).time_zone)
      expect outcome == ([200, 400], chicago) or outcome == ([400, 200], los_angeles)
    })
  })
}

test "of a shower and a zone that would skip it, just the first to arrive is accepted" {
  play(() => {
    (ann, bo) = with_varied_plans()
    simulate(only: [], () => {
      replies = tasks.map_index(2, i => if i == 0 {
        bo.post_call(reserving([on_march(1)], slot(4, 30, 5)))
      } else {
        ann.post_call(changing_zone("America/Halifax"))
      })

      outcome =
        (replies.map(it => it.status()), household(ann).time_zone, lineup(ann, on_march(1)).size)
      expect outcome == ([200, 400], "America/New_York", 2)
        or outcome == ([400, 200], "America/Halifax", 1)
    })
  })
}
