import ./routine { march, monday_at, once, weekly }
import ./water { slot }

const usual = Listing { date: march(1), slot: slot(6, 30, 10), mark: :reserved }
const missed = Listing { ..usual, mark: :missed }

fn mondays_at_6_30() -> Routine {
  var routine = Routine {}
  routine.apply(weekly(:monday, usual.slot), monday_at(4, 0))
  routine
}

// Each of that day's showers, as in "6:30–6:40 missed".
fn listed_on(routine: Routine, day: Int) -> List<Text> {
  listings(routine, march(day)).map(it => "{wording.span(it.slot)} {it.mark.name}")
}

// She missed it, and stepped in at 6:33.
fn with_second_shower() -> Routine {
  var routine = mondays_at_6_30()
  Report.missed.apply(edit routine, usual, monday_at(6, 33))
  routine.apply(once(1, slot(6, 33, 10)), monday_at(6, 33))
  routine
}

test "each kind of report changes today's shower, and not the weekly one" {
  for (report, expected) in [
    (Report.missed, "6:30–6:40 missed"),
    (Report.out, "6:30–6:46 reported"),
    (Report.corrected(slot(4, 0, 60)), "4:00–5:00 reported"),
    (Report.corrected(usual.slot), "6:30–6:40 reported"),
  ] {
    var routine = mondays_at_6_30()
    report.apply(edit routine, usual, monday_at(6, 46))
    expect listed_on(routine, 1) == [expected] and listed_on(routine, 8) == ["6:30–6:40 reserved"]
    expect routine.slots_on(:date(march(1))).is_empty() == (report == :missed)

    // The screen that showed it as reserved is now out of date.
    expect report.objection(routine, usual, monday_at(6, 46)) == :is_not_listed
  }
}

test "a report can be made from the end of a shower's first minute until noon" {
  (routine, report) = (mondays_at_6_30(), each(Report.missed, Report.corrected(slot(6, 0, 31))))
  expect report.objection(routine, usual, monday_at(6, 30)) == :has_not_begun
  expect report.objection(routine, usual, each(monday_at(6, 31), monday_at(11, 59))) is none
  expect report.objection(routine, usual, monday_at(12, 0)) == :morning_is_over

  // A screen that was left open for a week shows a shower at the same time.
  expect report.objection(routine, usual, LocalNow { today: march(8), minute: 7 * 60 })
    == :morning_is_over
}

test "someone can say that they're out for an hour, and only once" {
  var routine = mondays_at_6_30()
  expect Report.out.objection(routine, usual, each(monday_at(6, 31), monday_at(7, 30))) is none
  expect Report.out.objection(routine, usual, monday_at(7, 31)) == :too_late_to_get_out

  each(Report.out, Report.missed).apply(edit routine, usual, monday_at(6, 36))
  shown = listings(routine, march(1))[0]
  expect Report.out.objection(routine, shown, monday_at(6, 38)) == :too_late_to_get_out
}

test "a reported shower has ended, and overlaps none of its owner's but those that they missed" {
  (routine, now) = (with_second_shower(), monday_at(6, 35))
  second = listings(routine, march(1))[1]
  expect Report.corrected(slot(6, 30, 6)).objection(routine, second, now) == :has_not_ended
  expect Report.corrected(slot(6, 30, 5)).objection(routine, second, now) is none
  expect Report.corrected(slot(6, 30, 4)).objection(routine, missed, now)
    == :overlaps_own(second.slot)
  expect Report.corrected(slot(6, 30, 3)).objection(routine, missed, now) is none
}

test "of two showers that look alike, a report changes one" {
  var routine = with_second_shower()
  now = monday_at(7, 0)
  Report.corrected(usual.slot).apply(edit routine, Listing { ..usual, slot: slot(6, 33, 10) }, now)
  expect listed_on(routine, 1) == ["6:30–6:40 missed", "6:30–6:40 reported"]
  expect Report.corrected(usual.slot).objection(routine, missed, now) == :overlaps_own(usual.slot)

  Report.missed.apply(edit routine, Listing { ..usual, mark: :reported }, now)
  expect listed_on(routine, 1) == ["6:30–6:40 missed", "6:30–6:40 missed"]
  Report.corrected(slot(6, 0, 5)).apply(edit routine, missed, now)
  expect listed_on(routine, 1) == ["6:00–6:05 reported", "6:30–6:40 missed"]
}

test "a report outlasts a change to the weekly shower or to today, and its owner's moving out" {
  var routine = mondays_at_6_30()
  now = monday_at(6, 46)
  each(Report.missed, Report.out, Report.corrected(usual.slot)).apply(edit routine, usual, now)
  reported = listed_on(routine, 1)
  routine.apply(each(once(1, none), weekly(:monday, none), weekly(:monday, slot(8, 0, 5))), now)
  routine.apply(weekly(:monday, usual.slot), now)
  expect listed_on(routine, 1) == reported
  expect listed_on(routine.only_begun(march(1), now), 1) == reported
}

test "reports don't pile up from week to week" {
  var routine = mondays_at_6_30()
  for day in [1, 8, 15] {
    now = LocalNow { today: march(day), minute: 7 * 60 }
    Report.out.apply(edit routine, Listing { ..usual, date: now.today }, now)
    expect routine.dated.keys() == [now.today] and routine.reports.keys() == [now.today]
  }
}
