import ../share/routine { march, monday_at }
import ../share/tank { Tank }
import ../share/water { Shower, Slot, slot }

fn schedule_of(tank: Tank, showers: [(Int, Slot)]) -> Schedule {
  var schedule = Schedule { tank }
  for i, (day, at) in showers {
    schedule.routines.get_or_insert("{i}", Routine {}).dated[march(day)] = [at]
  }

  schedule
}

fn on(day: Int, hour: Int, minute: Int) -> LocalNow {
  LocalNow { today: march(day), minute: hour * 60 + minute }
}

// This tank is emptied at noon, and needs all 16 hours for the shower at 4:00.
fn slow_schedule() -> Schedule {
  schedule_of(Tank { capacity: 32, recovery: 2 }, [(1, slot(11, 28, 32)), (2, slot(4, 0, 32))])
}

test "an hour that's skipped in the night costs an hour's reheating, and one that's repeated nothing" {
  for (was, now) in [
    (on(1, 12, 0), on(1, 13, 0)), (on(1, 23, 30), on(2, 0, 30)), (on(2, 3, 0), on(2, 4, 0)),
  ] {
    chill = ClockChange { was, now }.chill(slow_schedule(), march(1))
    expect chill == Chill {
      shower: Shower { owner: "1", slot: slot(4, 0, 32) },
      from: 4 * 60 + 30,
      minutes: 2,
    }

    expect ClockChange { was: now, now: was }.chill(slow_schedule(), march(1)) is none
  }
}

test "a morning whose list is gone is taken to have emptied the tank" {
  var schedule = slow_schedule()
  schedule.routines.swap_remove("0")
  change = ClockChange { was: on(1, 14, 0), now: on(1, 17, 0) }
  expect change.chill(schedule, march(1)) is none
  expect change.chill(schedule, march(2))?.minutes == 6
}

type Gap = Int where 0 <= it <= 40
type Minutes = Int where 1 <= it <= 20
type Rate = Int where 2 <= it <= 60

// Skipping ahead is the same as having the later shower that much sooner.
test "skipping time within a morning costs what a shorter wait would" (
  capacity: Minutes,
  recovery: Rate,
  first: Minutes,
  second: Minutes,
  before: Gap,
  skipped: Gap,
  after: Gap,
) {
  (tank, earlier) = (Tank { capacity, recovery }, slot(6, 0, first))
  (sooner, later) =
    (slot(6, first + before + after, second), slot(6, first + before + skipped + after, second))
  cold = [sooner, later].map(it => {
    Forecast(tank, schedule_of(tank, [(1, earlier), (1, it)]).showers_on(:date(march(1))))
      .cold_minutes(it)
  })

  change = ClockChange {
    was: monday_at(6, first + before),
    now: monday_at(6, first + before + skipped),
  }

  chill = change.chill(schedule_of(tank, [(1, earlier), (1, later)]), march(1))
  expect chill?.minutes == if cold[0] > cold[1] { some(cold[0]) } else { none }
}
