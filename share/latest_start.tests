import ./days { Day }
import ./routine { march, monday_at, once, weekly }
import ./schedule { planned }
import ./water { slot }

const mondays = Day.weekly(:monday)

fn latest(
  schedule: Schedule,
  days: Days,
  minutes: Length,
  out_by: Int,
  now: LocalNow = monday_at(4, 0),
) -> Slot? {
  Wish { owner: "ann", days, minutes, out_by }.latest(schedule, now)
}

test "in an empty morning, the shower ends just as its owner has to be out" {
  expect latest(planned([]), [mondays], 10, 8 * 60) == slot(7, 50, 10)
  expect latest(planned([]), [mondays], 10, 13 * 60) == slot(11, 50, 10)
  expect latest(planned([]), [mondays], 10, 4 * 60 + 10) == slot(4, 0, 10)
}

test "the latest start leaves the tank time to reheat for whoever is next" {
  schedule = planned([("bo", weekly(:monday, slot(8, 0, 15)))])
  expect latest(schedule, [mondays], 10, 8 * 60) == slot(7, 40, 10)

  // After Bo, there's enough again at 8:25.
  expect latest(schedule, [mondays], 10, 8 * 60 + 34) == slot(7, 40, 10)
  expect latest(schedule, [mondays], 10, 8 * 60 + 35) == slot(8, 25, 10)
}

test "the latest start has to work on each of the days, and around other people's dates" {
  schedule = planned([("bo", once(9, slot(8, 0, 20)))])
  expect latest(schedule, [mondays], 10, 8 * 60) == slot(7, 50, 10)
  expect latest(schedule, [mondays, each(Day.weekly(:tuesday), Day.date(march(9)))], 10, 8 * 60)
    == slot(7, 30, 10)
}

test "the shower that would be replaced isn't in the way of the latest start" {
  schedule = planned([("ann", weekly(:monday, slot(7, 45, 20)))])
  expect latest(schedule, [mondays], 10, 8 * 60) == slot(7, 50, 10)
}

test "there's no latest start for a shower that's too long, too early or too late" {
  expect latest(planned([]), [mondays], 21, 8 * 60) is none
  expect latest(planned([]), [mondays], 10, each(0, 4 * 60 + 9)) is none
  expect latest(planned([]), [:date(march(1))], 10, 8 * 60, now: monday_at(7, 51)) is none
  expect latest(planned([]), [:date(march(1))], 10, 8 * 60, now: monday_at(7, 50))
    == slot(7, 50, 10)
}

test "a date that may be skipped isn't in the way, and is only skipped if it has to be" {
  schedule = planned([("bo", once(22, slot(7, 10, 20)))])
  (wish, now) =
    (Wish { owner: "ann", days: [mondays], minutes: 10, out_by: 7 * 60 + 30 }, monday_at(4, 0))
  expect Wish { ..wish, may_skip: [march(15)] }.latest(schedule, now) == slot(6, 40, 10)

  skipping = Wish { ..wish, may_skip: [march(15), march(22)] }
  expect skipping.latest(schedule, now) == slot(7, 20, 10)
  skipped_at = [slot(7, 20, 10), slot(6, 40, 10)].map(
    it => refusals.change_for(schedule, "ann", [mondays], it, skipping.may_skip, now).skipped
  )
  expect skipped_at[0] == [march(22)] and skipped_at[1].is_empty()
}
