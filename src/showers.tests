import calls { Edit }
import tasks
import test_tabs
import server/scenarios { TestClient, anonymous, kill, move_clock, start, wait }
import ../share/days { Day }
import ../share/routine { march }
import ../share/tank { Tank }
import ../share/water { slot, test_tank }
import ../share/wording
import ./account { joined }
import ./apartments { Details, household, keeper }
import ./main { play, wait_until }
import ./roommates { id_of, moved_in }

with scenarios

pub const mondays = Day.weekly(:monday)
pub fn on_march(day: Int) -> Day { :date(march(day)) }

// Reserves for someone who has nothing on those days yet.
pub fn reserving(days: Days, at: Slot) -> calls.ExportCall<()> {
  Server.showers.reserve(days, at, [], nothing_seen())
}

// Moves or resizes someone's shower on March 1.
pub fn moving(from: Slot, to: Slot) -> calls.ExportCall<()> {
  Server.showers.reserve([on_march(1)], to, [], seen([on_march(1)], from))
}

// Reports on a shower that the screen showed on March 1 with this time and mark.
pub fn reporting(
  shown: Slot,
  report: Report,
  mark: reports.Mark = :reserved,
) -> calls.ExportCall<()> {
  Server.showers.report(Listing { date: march(1), slot: shown, mark }, report)
}

// Each shower on that day, as in "ann 7:00–7:10".
pub fn lineup(client: TestClient, day: Day) -> List<Text> {
  saved = household(client)
  showers = water.in_order(saved.schedule.showers_on(day))
  showers.map(it => "{saved.people.name_of(it.owner)} {wording.span(it.slot)}")
}

pub fn refusal_of<T: Owned>(client: TestClient, call: calls.ExportCall<T>) -> Text {
  _ = client.send(call) catch error { return error.message }
  "It was accepted."
}

// What a screen sends if it showed this shower on each of `days`.
pub fn seen(days: [Day], slot: Slot) -> Seen<List<Booking>> {
  Seen.of(days.map(day => Booking { day, slot }))
}

pub fn nothing_seen() -> Seen<List<Booking>> { Seen.of(List<Booking>()) }

test "a refusal says who would be left cold, or who has the bathroom" {
  play(() => {
    ann = keeper("ann")
    bo = moved_in("bo", ann)
    bo.send(reserving([mondays], slot(7, 10, 15)))
    expect refusal_of(ann, reserving([mondays], slot(7, 0, 10)))
      == "Mondays: bo would run cold at 7:20, with 5 minutes to go."
    expect refusal_of(ann, reserving([on_march(8)], slot(7, 25, 6)))
      == "Mon, Mar 8: You would run cold at 7:30, with 1 minute to go."
    expect refusal_of(ann, reserving([mondays], slot(7, 9, 2)))
      == "Mondays: bo has the bathroom 7:10–7:25."
    expect lineup(ann, on_march(8)) == ["bo 7:10–7:25"]
  })
}

test "a shower can be made longer only while there's water for it" {
  play(() => {
    ann = keeper("ann")
    moved_in("bo", ann).send(reserving([mondays], slot(7, 10, 15)))
    ann.send(reserving([mondays], slot(7, 0, 5)))
    ann.send(Server.showers.reserve([mondays], slot(7, 0, 6), [], seen([mondays], slot(7, 0, 5))))
    longer = Server.showers.reserve([mondays], slot(7, 0, 7), [], seen([mondays], slot(7, 0, 6)))
    expect refusal_of(ann, longer) == "Mondays: bo would run cold at 7:24, with 1 minute to go."
    expect lineup(ann, mondays) == ["ann 7:00–7:06", "bo 7:10–7:25"]
  })
}

test "if one of the days doesn't work, none of them is reserved" {
  play(() => {
    ann = keeper("ann")
    moved_in("bo", ann).send(reserving([on_march(3)], slot(7, 0, 20)))
    expect ann.send(reserving([on_march(2), on_march(3)], slot(7, 20, 5))) fails _
    expect lineup(ann, on_march(2)).is_empty()
  })
}

test "of four people who race for the tank, just the two that it has water for get it" {
  play(() => {
    simulate(only: [], () => {
      ann = keeper("ann")
      racers = ["bo", "cy", "di", "ed"].map(name => moved_in(name, ann))

      // Any two of these fit. Three need 30 minutes, and the tank regains 5 at most in between.
      replies = tasks.map_index(
        racers.size,
        i => racers[i].post_call(reserving([mondays], slot(7, i * 10, 10))),
      )
      expect replies.count(reply => reply.status() == 200) == 2
      expect lineup(ann, mondays).size == 2
    })
  })
}

test "of a shower and a tank that's too small for it, just the first to arrive is accepted" {
  play(() => {
    ann = keeper("ann")
    bo = moved_in("bo", ann)
    was = Details { name: "ann's place", tank: test_tank }
    smaller = Edit.of(was, Details { ..was, tank: Tank { capacity: 10, recovery: 30 } })
    simulate(only: [], () => {
      replies = tasks.map_index(2, i => if i == 0 {
        bo.post_call(reserving([mondays], slot(7, 0, 15)))
      } else {
        ann.post_call(Server.apartments.update(smaller))
      })

      outcome = (
        replies.map(it => it.status()),
        household(ann).schedule.tank.capacity,
        lineup(ann, mondays).size,
      )
      expect outcome == ([200, 400], 20, 1) or outcome == ([400, 200], 10, 0)
    })
  })
}

test "someone who reserves just as they're removed leaves no shower behind" {
  play(() => {
    ann = keeper("ann")
    bo = moved_in("bo", ann)
    removing = Server.roommates.remove(id_of(bo))
    simulate(only: [], () => {
      replies = tasks.map_index(2, i => if i == 0 {
        bo.post_call(reserving([mondays], slot(7, 0, 15)))
      } else {
        ann.post_call(removing)
      })

      expect replies[0].status() is 200 | 403 and replies[1].status() == 200
      expect household(ann).schedule.routines.is_empty()
    })
  })
}

test "the apartment's own clock says what has passed" {
  play(() => {
    ann = keeper("ann")
    wait_until(7, 0, second: 30)
    expect refusal_of(ann, reserving([on_march(1)], slot(6, 59, 5)))
      == "That time has already passed on Mon, Mar 1."
    expect refusal_of(ann, reserving([on_march(29)], slot(7, 0, 5)))
      == "You can only plan by date for the next 28 mornings."
    ann.send(reserving([on_march(1)], slot(7, 0, 5)))

    wait_until(7, 1)
    expect refusal_of(ann, Server.showers.cancel([on_march(1)], seen([on_march(1)], slot(7, 0, 5))))
      == changed_elsewhere
    expect refusal_of(ann, reserving([on_march(1)], slot(7, 3, 5)))
      == "Mon, Mar 1: You already have the bathroom 7:00–7:05."
    expect lineup(ann, on_march(1)) == ["ann 7:00–7:05"]
  })
}

test "a clock that's half an hour off the hours says what has passed, on the server and the page"
    with test_tabs {
  play(() => {
    // That's 1:40 UTC, and 7:10 in India.
    move_clock(-7h - 20m)
    ann = joined("ann")
    ann.send(Server.apartments.set_up("The loft", "Asia/Kolkata", test_tank))
    has_passed = "That time has already passed on Mon, Mar 1."
    expect refusal_of(ann, reserving([on_march(1)], slot(7, 9, 5))) == has_passed

    tab = ann.open_tab("/reserve?date=2027-03-01")
    tab.type("Start at", "07:09")
    expect tab.is_visible(has_passed)
    tab.type("Start at", "07:10")
    tab.click("Reserve")
    expect lineup(ann, on_march(1)) == ["ann 7:10–7:20"]
  })
}

test "a screen that's out of date can't replace or cancel a shower that it hasn't shown" {
  play(() => {
    ann = keeper("ann")
    ann.send(reserving([mondays], slot(7, 0, 5)))
    expect refusal_of(ann, reserving([mondays], slot(8, 0, 5))) == changed_elsewhere
    expect refusal_of(ann, Server.showers.cancel([mondays], seen([mondays], slot(6, 0, 5))))
      == changed_elsewhere
    ann.send(Server.showers.cancel([mondays], seen([mondays], slot(7, 0, 5))))
    expect lineup(ann, mondays).is_empty()
  })
}

test "a screen that's out of date can't cancel a shower by skipping its date" {
  play(() => {
    ann = keeper("ann")
    ann.send(reserving([on_march(22)], slot(9, 0, 5)))
    skipping = Server.showers.reserve([mondays], slot(7, 0, 5), [march(22)], nothing_seen())
    expect refusal_of(ann, skipping) == changed_elsewhere
    expect lineup(ann, on_march(22)) == ["ann 9:00–9:05"]
  })
}

test "nobody can cancel another's shower, and a stranger can't reserve one" {
  play(() => {
    ann = keeper("ann")
    moved_in("bo", ann).send(reserving([mondays], slot(7, 0, 5)))
    expect ann.send(Server.showers.cancel([mondays], seen([mondays], slot(7, 0, 5)))) fails _
    ann.send(Server.showers.cancel([mondays, on_march(8)], nothing_seen()))

    shower = reserving([mondays], slot(8, 0, 5))
    expect refusal_of(joined("mal"), shower) == "You don't live in an apartment."
    expect anonymous().send(shower) fails e and e.kind is :signed_out
    keeper("next-door").send(shower)
    expect lineup(ann, on_march(8)) == ["bo 7:00–7:05"]
  })
}

test "a shower outlasts a crash, and the same request isn't refused when it's sent again" {
  play(() => {
    ann = keeper("ann")
    same_call = ann.with_header("idempotency-key", "k1")
    same_call.send(reserving([mondays], slot(7, 0, 5)))
    kill()
    start([])
    same_call.send(reserving([mondays], slot(7, 0, 5)))
    expect lineup(ann, mondays) == ["ann 7:00–7:05"]
  })
}

test "a morning that's bad after the clock is set back holds up nothing else" with test_tabs {
  play(() => {
    ann = keeper("ann")
    ann.send(reserving([on_march(1)], slot(11, 30, 20)))
    ann.send(reserving([on_march(2)], slot(7, 0, 10)))
    wait_until(12, 0)
    was = Details { name: "ann's place", tank: test_tank }
    smaller = Details { ..was, tank: Tank { capacity: 10, recovery: 30 } }
    _ = ann.send(Server.apartments.update(Edit.of(was, smaller)))
    move_clock(-1h)
    short = slot(11, 30, 20)
    again = Server.showers.reserve([on_march(1)], short, [], seen([on_march(1)], short))
    expect refusal_of(ann, again)
      == "Mon, Mar 1: You would run cold at 11:40, with 10 minutes to go."
    expect refusal_of(moved_in("bo", ann), reserving([on_march(1)], slot(11, 28, 2)))
      == "Mon, Mar 1: ann would run cold at 11:38, with 12 minutes to go. That's 2 minutes sooner."

    tab = ann.open_tab("/reserve?date=2027-03-03")
    expect tab.is_visible("This shower stays hot, and nobody loses a hot minute.")
    tab.click("Reserve")
    expect lineup(ann, on_march(3)) == ["ann 7:00–7:10"]
    ann.send(Server.showers.cancel([on_march(2)], seen([on_march(2)], slot(7, 0, 10))))
    expect lineup(ann, on_march(2)).is_empty()
  })
}

test "a weekly shower keeps its time when the clocks go forward" {
  play(() => {
    ann = keeper("ann")
    ann.send(reserving([:weekly(:sunday)], slot(7, 0, 5)))

    // That's 11:02 UTC on March 14, which was 6:02 the day before and is 7:02 now.
    wait(13 * 24h + 2h + 2m)
    expect refusal_of(
      ann,
      Server.showers.cancel([on_march(14)], seen([on_march(14)], slot(7, 0, 5))),
    ) == changed_elsewhere
    expect lineup(ann, on_march(14)) == ["ann 7:00–7:05"]
  })
}
