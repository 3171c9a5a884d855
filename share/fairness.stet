// Whether a change to a schedule is fair: a shower that it adds or asks for is hot and overlaps
// nothing, and no other that has yet to begin loses a hot minute. A reservation or a new tank is
// only accepted if it is.
import time { Date }
import ./days { Day, LocalNow, Weekday, weekday_of }
import ./routine { Change, Days }
import ./schedule { Schedule }
import ./tank { morning_end }
import ./water { Shower, is_fair_change }

// The shower that a change asks for on `days`. A cancellation or a new tank asks for none.
pub data Asked { shower: Shower? = none, days: Days = [] }

pub fn Asked.new(owner: Str, change: Change) -> Asked {
  Asked { shower: change.slot.map(slot => Shower { owner, slot }), days: change.days }
}

pub fn Asked.on(self, day: Day) -> Shower? {
  is_named = @days.has(day) or (day is :date(date) and @days.has(:weekly(weekday_of(date))))
  if is_named { @shower } else { none }
}

// ## What fair means

// In going from `earlier` to `later`, no shower on this day is spoiled or loses a hot minute.
pub spec fn is_fair_on(
  earlier: Schedule,
  later: Schedule,
  asked: Asked,
  day: Day,
  now: LocalNow,
) -> Bool {
  opaque

  is_fair_change(
    earlier.tank,
    earlier.reserved(day),
    later.tank,
    later.reserved(day),
    asked.on(day),
    now.cutoff_on(day),
  )
}

// That goes for every day, however far ahead it is.
pub spec fn is_fair_from(earlier: Schedule, later: Schedule, asked: Asked, now: LocalNow) -> Bool {
  opaque

  every day: Day { is_fair_on(earlier, later, asked, day, now) }
}

// The same, of a change that hasn't been made. This lets a claim speak of those that the code never
// tries.
pub spec fn would_be_fair_on(
  schedule: Schedule,
  owner: Str,
  change: Change,
  day: Day,
  now: LocalNow,
) -> Bool {
  opaque

  is_fair_change(
    schedule.tank,
    schedule.reserved(day),
    schedule.tank,
    schedule.expected(owner, change, day, now),
    Asked(owner, change).on(day),
    now.cutoff_on(day),
  )
}

// Someone has a plan for this date before or after the change, or the change asks for it by itself.
pub spec fn is_unlike_its_weekday(
  earlier: Schedule,
  later: Schedule,
  asked: Asked,
  date: Date,
) -> Bool {
  asked.days.has(:date(date))
    or (any _, routine in later.routines { routine.dated.has(date) })
    or (any _, routine in earlier.routines { routine.dated.has(date) })
}

// ## Working it out

pub fn finds_fair_on(
  earlier: Schedule,
  later: Schedule,
  asked: Asked,
  day: Day,
  now: LocalNow,
) -> Bool {
  claim result == is_fair_on(earlier, later, asked, day, now)

  (earlier_showers, showers) = (earlier.showers_on(day), later.showers_on(day))
  (wanted, cutoff) = (asked.on(day), now.cutoff_on(day))
  proof water.same_change(
    earlier.tank,
    earlier_showers,
    earlier.reserved(day),
    later.tank,
    showers,
    later.reserved(day),
    wanted,
    cutoff,
  )
  water.finds_fair(earlier.tank, earlier_showers, later.tank, showers, wanted, cutoff)
}

pub fn dates_to_check(earlier: Schedule, later: Schedule, asked: Asked, first: Date) -> Set<Date> {
  claim every date: Date {
    result.has(date) == (date >= first and is_unlike_its_weekday(earlier, later, asked, date))
  }

  var dates = later.planned_dates(first)
  for date in earlier.planned_dates(first) { dates.add(date) }
  for day in asked.days {
    if day is :date(date) and date >= first { dates.add(date) }
  }

  dates
}

pub fn finds_fair_from(earlier: Schedule, later: Schedule, asked: Asked, now: LocalNow) -> Bool {
  claim result == is_fair_from(earlier, later, asked, now)

  if not Weekday.all.all(it => finds_fair_on(earlier, later, asked, :weekly(it), now)) {
    return false
  }

  prove every weekday: Weekday { is_fair_on(earlier, later, asked, :weekly(weekday), now) }

  first = now.first_morning()
  dates = dates_to_check(earlier, later, asked, first)
  for date in dates {
    if not finds_fair_on(earlier, later, asked, :date(date), now) { return false }
  }

  prove every date: Date { is_fair_on(earlier, later, asked, :date(date), now) } by {
    if date < first {
      begun_date_is_fair(earlier, later, asked, date, now)
    } else if not dates.has(date) {
      unplanned_date_is_fair(earlier, later, asked, date, now)
    }
  }

  true
}

// ## What follows from it

// A change that has been made is fair on just the days that it would be.
pub proof fn is_fair_as_expected(
  earlier: Schedule,
  later: Schedule,
  owner: Str,
  change: Change,
  now: LocalNow,
) {
  require later.is_as_expected(earlier, owner, change, now)
  claim every day: Day {
    is_fair_on(earlier, later, Asked(owner, change), day, now)
      == would_be_fair_on(earlier, owner, change, day, now)
  }

  prove every day: Day {
    is_fair_on(earlier, later, Asked(owner, change), day, now)
      == would_be_fair_on(earlier, owner, change, day, now)
  } by {
    if now.cutoff_on(day) < morning_end {
      water.same_change(
        earlier.tank,
        earlier.reserved(day),
        earlier.reserved(day),
        earlier.tank,
        later.reserved(day),
        earlier.expected(owner, change, day, now),
        Asked(owner, change).on(day),
        now.cutoff_on(day),
      )
    }
  }
}

// `State.rules` sees what a change saves, and not what it asked for.
pub proof fn fair_without_asking(earlier: Schedule, later: Schedule, asked: Asked, now: LocalNow) {
  require is_fair_from(earlier, later, asked, now)
  claim is_fair_from(earlier, later, Asked {}, now)
}

// Freeing showers costs nobody a hot minute, whatever state the mornings are in.
pub proof fn freeing_is_fair(earlier: Schedule, later: Schedule, now: LocalNow) {
  require later.only_frees(earlier, now.first_morning())
  claim is_fair_from(earlier, later, Asked {}, now)

  prove every day: Day { is_fair_on(earlier, later, Asked {}, day, now) } by {
    if not day.is_before(now.first_morning()) {
      water.fewer_is_fair(
        earlier.tank,
        later.reserved(day),
        earlier.reserved(day),
        now.cutoff_on(day),
      )
    }
  }
}

// Whether a change is fair on one day doesn't depend on which other dates it skips.
pub proof fn other_skips_change_nothing(
  schedule: Schedule,
  owner: Str,
  change: Change,
  other: Change,
  day: Day,
  now: LocalNow,
) {
  require change.days == other.days and change.slot == other.slot
  require if day is :date(date) { change.skipped.has(date) == other.skipped.has(date) }
  claim would_be_fair_on(schedule, owner, change, day, now)
    == would_be_fair_on(schedule, owner, other, day, now)

  water.same_change(
    schedule.tank,
    schedule.reserved(day),
    schedule.reserved(day),
    schedule.tank,
    schedule.expected(owner, change, day, now),
    schedule.expected(owner, other, day, now),
    Asked(owner, change).on(day),
    now.cutoff_on(day),
  )
}

// Whatever the tank, a change can only be unfair to a shower that its owner could still change.
proof fn begun_date_is_fair(
  earlier: Schedule,
  later: Schedule,
  asked: Asked,
  date: Date,
  now: LocalNow,
) {
  require every _, routine in later.routines {
    every slot in routine.slots_on(:date(date)) { now.has_passed(date, slot.start) }
  }

  claim is_fair_on(earlier, later, asked, :date(date), now)
}

proof fn unplanned_date_is_fair(
  earlier: Schedule,
  later: Schedule,
  asked: Asked,
  date: Date,
  now: LocalNow,
) {
  require not is_unlike_its_weekday(earlier, later, asked, date)
  require is_fair_on(earlier, later, asked, :weekly(weekday_of(date)), now)
  claim is_fair_on(earlier, later, asked, :date(date), now)

  usual = Day.weekly(weekday_of(date))
  water.same_change(
    earlier.tank,
    earlier.reserved(usual),
    earlier.reserved(:date(date)),
    later.tank,
    later.reserved(usual),
    later.reserved(:date(date)),
    asked.on(usual),
    now.cutoff_on(:date(date)),
  )
}
