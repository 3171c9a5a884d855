// Whose cold water everyone is told of. None of this decides what can be reserved or saved.
import time { Date }
import ./days { LocalNow }
import ./schedule { Schedule }
import ./warmth
import ./water { Chill, Shower, Slot }

// It has yet to begin, or it's under way and unreported, so its owner may not have got in yet.
spec fn is_awaited(schedule: Schedule, date: Date, shower: Shower, now: LocalNow) -> Bool {
  Slot { start, minutes } = shower.slot
  is_reported = schedule.routine_of(shower.owner).reports_on(date).timed.has(shower.slot)
  date > now.today
    or (date == now.today
      and (start >= now.minute or (now.minute < start + minutes and not is_reported)))
}

spec fn is_hot(schedule: Schedule, date: Date, shower: Shower) -> Bool {
  every minute in shower.slot.start..shower.slot.start + shower.slot.minutes {
    water.water_at(schedule.tank, schedule.reserved(:date(date)), minute) >= 60
  }
}

spec fn nobody_is_short(schedule: Schedule, date: Date, now: LocalNow) -> Bool {
  every shower in schedule.reserved(:date(date)) {
    is_hot(schedule, date, shower) or not is_awaited(schedule, date, shower, now)
  }
}

// The warnings for this morning, in the order of their showers.
pub fn on_date(schedule: Schedule, date: Date, now: LocalNow) -> List<Chill> {
  claim every chill in result {
    chill.is_right(schedule.tank, schedule.reserved(:date(date)))
      and is_awaited(schedule, date, chill.shower, now)
  }

  claim every shower in schedule.reserved(:date(date)) {
    is_hot(schedule, date, shower)
      or not is_awaited(schedule, date, shower, now)
      or any chill in result { chill.shower == shower }
  }

  showers = water.in_order(schedule.showers_on(:date(date)))
  proof water.same_showers(schedule.tank, showers, schedule.reserved(:date(date)))
  water.chills(schedule.tank, showers, 0).filter(chill => {
    Shower { owner, slot } = chill.shower
    is_reported = schedule.routine_of(owner).reports_on(date).timed.has(slot)
    not now.has_passed(date, if is_reported { slot.start } else { slot.end() - 1 })
  })
}

// Whether the page may say "Everyone stays warm."
pub fn everyone_stays_warm(schedule: Schedule, now: LocalNow) -> Bool {
  claim result == (warmth.is_warm_from(schedule, now) and nobody_is_short(schedule, now.today, now))

  // It's never said while someone has cold water ahead of them, on any date.
  claim not result or every date: Date { nobody_is_short(schedule, date, now) }

  warmth.finds_warm_from(schedule, now) and on_date(schedule, now.today, now).is_empty()
}
