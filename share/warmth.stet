// Whether the showers that have yet to begin are all warm, as things stand. That chooses what the
// page says and offers, and never what's accepted, since a short morning may still be changed.
import time { Date }
import ./days { Day, LocalNow, Weekday, weekday_of }
import ./fairness { Asked }
import ./schedule { Schedule }
import ./tank { Tank }
import ./water { Slot, is_warm_morning }

// ## What warm means

// Each of this day's showers that has yet to begin has the bathroom to itself, and enough hot
// water.
pub spec fn is_warm_on(schedule: Schedule, day: Day, now: LocalNow) -> Bool {
  opaque

  is_warm_morning(schedule.tank, schedule.reserved(day), now.cutoff_on(day))
}

// That goes for every day, however far ahead it is.
pub spec fn is_warm_from(schedule: Schedule, now: LocalNow) -> Bool {
  opaque

  every day: Day { is_warm_on(schedule, day, now) }
}

// ## Working it out

pub fn finds_warm_on(schedule: Schedule, day: Day, now: LocalNow) -> Bool {
  claim result == is_warm_on(schedule, day, now)

  (showers, cutoff) = (schedule.showers_on(day), now.cutoff_on(day))
  proof water.same_showers(schedule.tank, showers, schedule.reserved(day))
  water.finds_warm(schedule.tank, showers, cutoff)
}

// There's no end to the dates, but one that nobody has a plan for is just like its weekday.
pub fn finds_warm_from(schedule: Schedule, now: LocalNow) -> Bool {
  claim result == is_warm_from(schedule, now)

  if not Weekday.all.all(weekday => finds_warm_on(schedule, :weekly(weekday), now)) { return false }
  prove every weekday: Weekday { is_warm_on(schedule, :weekly(weekday), now) }

  first = now.first_morning()
  for date in schedule.planned_dates(first) {
    if not finds_warm_on(schedule, :date(date), now) { return false }
  }

  prove every date: Date { is_warm_on(schedule, :date(date), now) } by {
    if date < first {
      begun_date_is_warm(schedule, date, now)
    } else if not schedule.planned_dates(first).has(date) {
      unplanned_date_is_warm(schedule, date, now)
    }
  }

  true
}

// Whether a shower at this time today has yet to begin, and would be short of water.
pub fn would_run_cold(schedule: Schedule, slot: Slot, now: LocalNow) -> Bool {
  claim result
    == (slot.start >= now.minute and any minute in slot.start..slot.start + slot.minutes {
      water.water_at(schedule.tank, schedule.reserved(:date(now.today)), minute) < 60
    })

  showers = schedule.showers_on(:date(now.today))
  proof water.same_showers(schedule.tank, showers, schedule.reserved(:date(now.today)))
  slot.start >= now.minute and water.Forecast(schedule.tank, showers).cold_minutes(slot) > 0
}

// ## What follows from it

pub proof fn new_schedule_is_warm(tank: Tank, now: LocalNow) {
  claim is_warm_from(Schedule(tank), now)
}

// While nobody is short, a change is fair just if nobody is short after it.
pub proof fn fair_changes_keep_everyone_warm(
  earlier: Schedule,
  later: Schedule,
  asked: Asked,
  now: LocalNow,
) {
  require is_warm_from(earlier, now)
  claim fairness.is_fair_from(earlier, later, asked, now) == is_warm_from(later, now)
}

// Whatever the tank, a date counts as warm once all of its showers have begun.
proof fn begun_date_is_warm(schedule: Schedule, date: Date, now: LocalNow) {
  require every _, routine in schedule.routines {
    every slot in routine.slots_on(:date(date)) { now.has_passed(date, slot.start) }
  }

  claim is_warm_on(schedule, :date(date), now)
}

proof fn unplanned_date_is_warm(schedule: Schedule, date: Date, now: LocalNow) {
  require every _, routine in schedule.routines { not routine.dated.has(date) }
  require is_warm_on(schedule, :weekly(weekday_of(date)), now)
  claim is_warm_on(schedule, :date(date), now)

  usual = Day.weekly(weekday_of(date))
  water.fewer_is_warm(
    schedule.tank,
    schedule.reserved(:date(date)),
    schedule.reserved(usual),
    now.cutoff_on(:date(date)),
  )
}
