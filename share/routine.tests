import ./water { slot }

// March 1, 2027 is a Monday.
pub fn march(day: Int) -> Date { Date.of(2027, 3, day) else panic("March has no such day") }

pub fn monday_at(hour: Int, minute: Int) -> LocalNow {
  LocalNow { today: march(1), minute: hour * 60 + minute }
}

pub fn weekly(weekday: Weekday, take slot: Slot?) -> Change {
  Change { days: [:weekly(weekday)], slot }
}

pub fn once(day: Int, take slot: Slot?) -> Change { Change { days: [:date(march(day))], slot } }

const at_7 = slot(7, 0, 10)
const at_8 = slot(8, 0, 5)

fn mondays_at_7() -> Routine {
  var routine = Routine {}
  routine.apply(weekly(:monday, at_7), monday_at(5, 0))
  routine
}

fn on_mondays(routine: Routine) -> List<List<Slot>> {
  [1, 8, 15].map(day => routine.slots_on(:date(march(day))))
}

test "a weekly shower is on that weekday alone" {
  expect on_mondays(mondays_at_7()) == [[at_7], [at_7], [at_7]]
  expect mondays_at_7().slots_on(:date(march(each(2..=7)))).is_empty()
}

test "a date can be moved or skipped, and then put back" {
  var routine = mondays_at_7()
  routine.apply(once(8, at_8), monday_at(5, 0))
  routine.apply(once(15, none), monday_at(5, 0))
  expect on_mondays(routine) == [[at_7], [at_8], []]

  routine.apply(Change { days: [:date(march(8)), :date(march(15))], slot: at_7 }, monday_at(5, 0))
  expect routine == mondays_at_7()
}

test "a date's own plan outlasts a change to the weekly shower" {
  var routine = mondays_at_7()
  routine.apply(once(8, at_8), monday_at(5, 0))
  routine.apply(weekly(:monday, none), monday_at(5, 0))
  expect on_mondays(routine) == [[], [at_8], []]
}

test "a date's own shower outlasts a weekly one that was added at the same time" {
  var routine = Routine {}
  routine.apply(once(8, at_7), monday_at(5, 0))
  routine.apply(weekly(:monday, at_7), monday_at(5, 0))
  var moved = copy routine
  routine.apply(weekly(:monday, none), monday_at(5, 0))
  expect on_mondays(routine) == [[], [at_7], []]
  moved.apply(weekly(:monday, at_8), monday_at(5, 0))
  expect on_mondays(moved) == [[at_8], [at_7], [at_8]]
}

test "a skip moves with its weekly shower, and is forgotten when that's canceled" {
  var routine = mondays_at_7()
  routine.apply(once(8, none), monday_at(5, 0))
  routine.apply(weekly(:monday, at_8), monday_at(5, 0))
  expect on_mondays(routine) == [[at_8], [], [at_8]]
  routine.apply(weekly(:monday, none), monday_at(5, 0))
  routine.apply(weekly(:monday, at_7), monday_at(5, 0))
  expect routine == mondays_at_7()
}

test "a weekly change starts today only if neither time has passed" {
  at_6 = slot(6, 0, 5)
  for (now, new_slot, today) in [
    (monday_at(7, 0), at_8, at_8),
    (monday_at(7, 1), at_8, at_7),
    (monday_at(6, 0), at_6, at_6),
    (monday_at(6, 1), at_6, at_7),
  ] {
    var routine = mondays_at_7()
    routine.apply(weekly(:monday, new_slot), now)
    expect on_mondays(routine) == [[today], [new_slot], [new_slot]]
  }
}

test "someone who overslept can reserve again, and the shower that has begun stays" {
  var routine = mondays_at_7()
  routine.apply(once(1, at_8), monday_at(7, 30))
  expect on_mondays(routine)[0] == [at_7, at_8]
  expect routine.upcoming(:date(march(1)), monday_at(7, 30)) == at_8

  routine.apply(once(1, none), monday_at(7, 30))
  expect routine == mondays_at_7()
}

test "a plan is forgotten once its morning is over" {
  var routine = Routine {}
  routine.apply(once(1, at_8), monday_at(5, 0))
  routine.apply(once(2, at_8), monday_at(11, 59))
  expect routine.dated.size == 2
  routine.apply(once(2, at_8), monday_at(12, 0))
  expect routine.dated.keys() == [march(2)]
}
