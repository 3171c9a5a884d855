// An apartment's tank and everyone's showers, and which changes to them are allowed. The page asks
// these same functions, so what it previews is what the server decides.
import time { Date }
import ./days { Day, LocalNow, Weekday, weekday_of }
import ./reports { Listing, Report }
import ./routine { Change, Dates, Days, Routine }
import ./tank { Tank }
import ./water { Shower, Slot, is_fair_change }

// `routines` is by account id. Someone who has moved out keeps one if their shower had begun.
pub data Schedule { tank: Tank, routines: Map<Text, Routine> = Map() }

pub fn Schedule.new(tank: Tank) -> Schedule { Schedule { tank } }

pub fn Schedule.routine_of(self, owner: Str) -> Routine { @routines.get(owner) else Routine {} }

pub spec fn Schedule.has_shower(self, day: Day, shower: Shower) -> Bool {
  @routines.get(shower.owner) is some(routine) and routine.slots_on(day).has(shower.slot)
}

// The same showers as `showers_on`, for proofs, whose lists have no limit on their size.
pub spec fn Schedule.reserved(self, day: Day) -> [Shower] {
  opaque

  claim every shower: Shower { result.has(shower) == @has_shower(day, shower) }

  @routines.entry_list()
    .flat_map(entry => entry.value.slots_on(day).map(slot => Shower { owner: entry.key, slot }))
}

// Everyone's showers on this day, in no particular order.
pub fn Schedule.showers_on(self, day: Day) -> List<Shower> {
  claim every shower: Shower { result.has(shower) == @has_shower(day, shower) }

  var showers = List<Shower>()
  for owner, routine in @routines {
    invariant every shower: Shower {
      showers.has(shower) == (@has_shower(day, shower) and not _rest.has(shower.owner))
    }

    showers.append(showers_of(owner, routine.slots_on(day)))
  }

  showers
}

fn showers_of(owner: Str, slots: [Slot]) -> List<Shower> {
  claim every shower: Shower {
    result.has(shower) == (shower.owner == owner and slots.has(shower.slot))
  }

  slots.map(slot => Shower { owner, slot })
}

// The dates from `first` on that someone has a plan for.
pub fn Schedule.planned_dates(self, first: Date) -> Set<Date> {
  claim every date: Date {
    result.has(date) == (date >= first and any _, routine in @routines { routine.dated.has(date) })
  }

  var dates = Set<Date>()
  for _, routine in @routines {
    for date, _ in routine.dated {
      if date >= first { dates.add(date) }
    }
  }

  dates
}

// ## Changes

// The shower that a change asks for on `days`. A cancellation or a new tank asks for none.
pub data Asked { shower: Shower? = none, days: Days = [] }

pub fn Asked.new(owner: Str, change: Change) -> Asked {
  Asked { shower: change.slot.map(slot => Shower { owner, slot }), days: change.days }
}

pub fn Asked.on(self, day: Day) -> Shower? {
  is_named = @days.has(day) or (day is :date(date) and @days.has(:weekly(weekday_of(date))))
  if is_named { @shower } else { none }
}

// In going from `earlier` to this schedule, no shower on this day is spoiled or loses a hot minute.
pub spec fn Schedule.is_fair_on(
  self,
  earlier: Schedule,
  asked: Asked,
  day: Day,
  now: LocalNow,
) -> Bool {
  opaque

  is_fair_change(
    earlier.tank,
    earlier.reserved(day),
    @tank,
    @reserved(day),
    asked.on(day),
    now.cutoff_on(day),
  )
}

// That goes for every day, however far ahead it is.
pub spec fn Schedule.is_fair_from(self, earlier: Schedule, asked: Asked, now: LocalNow) -> Bool {
  opaque

  every day: Day { @is_fair_on(earlier, asked, day, now) }
}

pub fn Schedule.spares_on(self, earlier: Schedule, asked: Asked, day: Day, now: LocalNow) -> Bool {
  claim result == @is_fair_on(earlier, asked, day, now)

  (earlier_showers, showers) = (earlier.showers_on(day), @showers_on(day))
  (wanted, cutoff) = (asked.on(day), now.cutoff_on(day))
  proof water.same_change(
    earlier.tank,
    earlier_showers,
    earlier.reserved(day),
    @tank,
    showers,
    @reserved(day),
    wanted,
    cutoff,
  )
  water.is_fair(earlier.tank, earlier_showers, @tank, showers, wanted, cutoff)
}

// Someone has a plan for this date before or after the change, or the change asks for it by itself.
pub spec fn Schedule.is_unlike_its_weekday(
  self,
  earlier: Schedule,
  asked: Asked,
  date: Date,
) -> Bool {
  asked.days.has(:date(date))
    or (any _, routine in @routines { routine.dated.has(date) })
    or (any _, routine in earlier.routines { routine.dated.has(date) })
}

pub fn Schedule.dates_to_check(self, earlier: Schedule, asked: Asked, first: Date) -> Set<Date> {
  claim every date: Date {
    result.has(date) == (date >= first and @is_unlike_its_weekday(earlier, asked, date))
  }

  var dates = @planned_dates(first)
  for date in earlier.planned_dates(first) { dates.add(date) }
  for day in asked.days {
    if day is :date(date) and date >= first { dates.add(date) }
  }

  dates
}

pub fn Schedule.spares_all(self, earlier: Schedule, asked: Asked, now: LocalNow) -> Bool {
  claim result == @is_fair_from(earlier, asked, now)

  if not Weekday.all.all(it => @spares_on(earlier, asked, :weekly(it), now)) { return false }
  prove every weekday: Weekday { @is_fair_on(earlier, asked, :weekly(weekday), now) }

  first = now.first_morning()
  dates = @dates_to_check(earlier, asked, first)
  for date in dates {
    if not @spares_on(earlier, asked, :date(date), now) { return false }
  }

  prove every date: Date { @is_fair_on(earlier, asked, :date(date), now) } by {
    if date < first {
      begun_showers_spoil_nothing(self, earlier, asked, date, now)
    } else if not dates.has(date) {
      unplanned_date_is_fair(self, earlier, asked, date, now)
    }
  }

  true
}

proof fn unplanned_date_is_fair(
  later: Schedule,
  earlier: Schedule,
  asked: Asked,
  date: Date,
  now: LocalNow,
) {
  require not later.is_unlike_its_weekday(earlier, asked, date)
  require later.is_fair_on(earlier, asked, :weekly(weekday_of(date)), now)
  claim later.is_fair_on(earlier, asked, :date(date), now)

  usual = Day.weekly(weekday_of(date))
  (was, showers, cutoff) =
    (earlier.reserved(usual), later.reserved(usual), now.cutoff_on(:date(date)))
  water.same_change(
    earlier.tank,
    was,
    earlier.reserved(:date(date)),
    later.tank,
    showers,
    later.reserved(:date(date)),
    asked.on(usual),
    cutoff,
  )
}

// `State.rules` sees what a change saves, and not what it asked for.
pub proof fn fair_without_asking(later: Schedule, earlier: Schedule, asked: Asked, now: LocalNow) {
  require later.is_fair_from(earlier, asked, now)
  claim later.is_fair_from(earlier, Asked {}, now)
}

// The day's showers if `owner` got what they expect of this change.
spec fn Schedule.expected(self, owner: Str, change: Change, day: Day, now: LocalNow) -> [Shower] {
  opaque

  claim every shower: Shower {
    result.has(shower)
      == if shower.owner == owner {
        @routine_of(owner).expected(change, now, day).has(shower.slot)
      } else {
        @has_shower(day, shower)
      }
  }

  @reserved(day).filter(shower => shower.owner != owner)
    + @routine_of(owner).expected(change, now, day).map(slot => Shower { owner, slot })
}

// This lets a claim speak of changes that the code never tries.
pub spec fn Schedule.is_spoiled_by(
  self,
  owner: Str,
  change: Change,
  day: Day,
  now: LocalNow,
) -> Bool {
  opaque

  not is_fair_change(
    @tank,
    @reserved(day),
    @tank,
    @expected(owner, change, day, now),
    Asked(owner, change).on(day),
    now.cutoff_on(day),
  )
}

// Whether a day is spoiled doesn't depend on which other dates a change skips.
pub proof fn other_skips_change_nothing(
  schedule: Schedule,
  owner: Str,
  change: Change,
  other: Change,
  day: Day,
  now: LocalNow,
) {
  require change.days == other.days and change.slot == other.slot
  require if day is :date(date) { change.skipped.has(date) == other.skipped.has(date) }
  claim schedule.is_spoiled_by(owner, change, day, now)
    == schedule.is_spoiled_by(owner, other, day, now)

  water.same_change(
    schedule.tank,
    schedule.reserved(day),
    schedule.reserved(day),
    schedule.tank,
    schedule.expected(owner, change, day, now),
    schedule.expected(owner, other, day, now),
    Asked(owner, change).on(day),
    now.cutoff_on(day),
  )
}

// What the schedule would be after this change, whether or not that's allowed.
pub fn Schedule.after(self, owner: Str, change: Change, now: LocalNow) -> Schedule {
  claim every day: Day {
    day.is_before(now.first_morning())
      or result.routine_of(owner).slots_on(day) == @routine_of(owner).expected(change, now, day)
  }

  claim result.routine_of(owner)
    .keeps_dates_own_showers(@routine_of(owner), change, now.first_morning())
  claim every day: Day {
    result.is_fair_on(self, Asked(owner, change), day, now)
      != @is_spoiled_by(owner, change, day, now)
  }

  claim if is_open(change, now) { result.has_same_past(self, now.first_morning(), now) }
  claim if change.slot is none { result.only_frees(self, now.first_morning()) }
  claim result.tank == @tank
  claim every other: Text {
    other == owner or identical(result.routines.get(other), @routines.get(other))
  }

  var next = copy self
  next.routines.get_or_insert(owner, Routine {}).apply(change, now)
  prove every day: Day {
    next.is_fair_on(self, Asked(owner, change), day, now) != @is_spoiled_by(owner, change, day, now)
  } by {
    if not day.is_before(now.first_morning()) {
      water.same_change(
        @tank,
        @reserved(day),
        @reserved(day),
        @tank,
        next.reserved(day),
        @expected(owner, change, day, now),
        Asked(owner, change).on(day),
        now.cutoff_on(day),
      )
    } else {
      prove every minute in 0..24 * 60 { minute < now.cutoff_on(day) or minute >= 12 * 60 }
    }
  }

  next
}

// What the schedule is after a report that there's no objection to.
pub fn Schedule.after_report(
  self,
  owner: Str,
  report: Report,
  shown: Listing,
  now: LocalNow,
) -> Schedule {
  require report.objection(@routine_of(owner), shown, now) is none
  claim report.outcome(shown, now) is some(reported)
    and reports.is_replaced(@routine_of(owner), result.routine_of(owner), shown, reported)
  claim result.tank == @tank
  claim every other: Text {
    other == owner or identical(result.routines.get(other), @routines.get(other))
  }

  var next = copy self, routine = @routine_of(owner)
  report.apply(edit routine, shown, now)
  next.routines[owner] = routine
  next
}

// The change that reserves `slot` on `days`. Its owner has agreed to go without on the dates in
// `may_skip`, and it skips just those of them that wouldn't work.
pub fn Schedule.change_for(
  self,
  owner: Str,
  days: Days,
  slot: Slot?,
  may_skip: Dates,
  now: LocalNow,
) -> Change {
  claim result.days == days and result.slot == slot
  claim every date: Date {
    result.skipped.has(date)
      == (may_skip.has(date) and @is_spoiled_by(owner, Change { days, slot }, :date(date), now))
  }

  whole = Change { days, slot }
  if may_skip.is_empty() { return whole }
  proposed = @after(owner, whole, now)
  asked = Asked(owner, whole)
  skipped = may_skip.filter(date => not proposed.spares_on(self, asked, :date(date), now))
  Change { days, slot, skipped }
}

// On this morning, everyone has just the same showers that have begun as they do in `earlier`, and
// the same reports.
pub spec fn Schedule.has_same_past(self, earlier: Schedule, morning: Date, now: LocalNow) -> Bool {
  opaque

  every id: Text {
    @routine_of(id).begun(morning, now) == earlier.routine_of(id).begun(morning, now)
      and @routine_of(id).reports_on(morning) == earlier.routine_of(id).reports_on(morning)
  }
}

// Everyone has the same showers on this date as they do in `earlier`, with the same marks.
pub fn Schedule.has_same_list(self, earlier: Schedule, date: Date) -> Bool {
  (@routines.keys() + earlier.routines.keys()).all(id => {
    @routines.get(id) == earlier.routines.get(id)
      or reports.listings(@routine_of(id), date) == reports.listings(earlier.routine_of(id), date)
  })
}

// It has the same tank as `earlier`, and from `first` on, no shower that `earlier` lacks. Mornings
// that are over don't count, since their skips are forgotten.
pub spec fn Schedule.only_frees(self, earlier: Schedule, first: Date) -> Bool {
  opaque

  @tank == earlier.tank and every day: Day {
    day.is_before(first) or every shower: Shower {
      if @has_shower(day, shower) { earlier.has_shower(day, shower) }
    }
  }
}

// Freeing showers costs nobody a hot minute, whatever state the mornings are in.
pub proof fn freeing_spoils_nothing(earlier: Schedule, later: Schedule, now: LocalNow) {
  require later.only_frees(earlier, now.first_morning())
  claim later.is_fair_from(earlier, Asked {}, now)

  prove every day: Day { later.is_fair_on(earlier, Asked {}, day, now) } by {
    if not day.is_before(now.first_morning()) {
      water.fewer_is_fair(
        earlier.tank,
        later.reserved(day),
        earlier.reserved(day),
        now.cutoff_on(day),
      )
    }
  }
}

// Whatever the tank, a day is only spoiled if it has a shower that its owner could still change.
pub proof fn begun_showers_spoil_nothing(
  schedule: Schedule,
  earlier: Schedule,
  asked: Asked,
  date: Date,
  now: LocalNow,
) {
  require every _, routine in schedule.routines {
    every slot in routine.slots_on(:date(date)) { now.has_passed(date, slot.start) }
  }

  claim schedule.is_fair_on(earlier, asked, :date(date), now)
}

pub type Refusal = no_days | has_passed(Date) | too_far_ahead(Date) | spoils_a_shower

// Returns why `owner` can't make this change, or none if they can.
pub fn Schedule.refusal(self, owner: Str, change: Change, now: LocalNow) -> Refusal? {
  // The rule would also be kept by refusing everything, so this says exactly what's accepted.
  claim (result is none)
    == (is_open(change, now)
      and (change.slot is none
        or @after(owner, change, now).is_fair_from(self, Asked(owner, change), now)))

  claim (result is none) == @accepts(owner, change, now)

  // Nobody is made to keep a shower, whatever state the mornings are in.
  claim if change.slot is none and is_open(change, now) { result is none }

  if calendar_refusal(change, now) is some(refusal) { return refusal }
  if change.slot is none { return none }
  proposed = @after(owner, change, now)
  if proposed.spares_all(self, Asked(owner, change), now) { none } else { :spoils_a_shower }
}

pub spec fn Schedule.accepts(self, owner: Str, change: Change, now: LocalNow) -> Bool {
  is_open(change, now)
    and (change.slot is none or every day: Day { not @is_spoiled_by(owner, change, day, now) })
}

// Whatever state the mornings are in, nobody is given a shower that runs cold or that they'd have
// to share. That goes for each day that they name and each date that their weekday reaches.
pub proof fn reserved_showers_are_hot(
  schedule: Schedule,
  owner: Str,
  change: Change,
  slot: Slot,
  day: Day,
  now: LocalNow,
) {
  spec showers = schedule.expected(owner, change, day, now)

  require change.slot == slot and schedule.accepts(owner, change, now)
  require change.days.has(day)
    or (day is :date(date) and change.days.has(:weekly(weekday_of(date))))
  require showers.has(Shower { owner, slot }) and slot.start >= now.cutoff_on(day)

  claim every minute in slot.start..slot.start + slot.minutes {
    water.water_at(schedule.tank, showers, minute) >= 60
  }

  claim every other in showers {
    other == Shower { owner, slot } or not other.slot.overlaps(slot)
  }

  prove not schedule.is_spoiled_by(owner, change, day, now)
}

// A change has to name a day. Its dates have to be among the mornings that are open, and at a time
// that's still to come.
pub spec fn is_open(change: Change, now: LocalNow) -> Bool {
  not change.days.is_empty()
    and every date in change.skipped { date <= now.last_morning() }
    and every date: Date {
      if change.days.has(:date(date)) {
        now.first_morning() <= date <= now.last_morning()
          and not (change.slot is some(slot) and now.has_passed(date, slot.start))
      }
    }
}

fn calendar_refusal(change: Change, now: LocalNow) -> Refusal? {
  claim (result is none) == is_open(change, now)

  if change.days.is_empty() { return :no_days }
  for day in change.days {
    :date(date) = day else continue
    if change.slot is some(slot) and now.has_passed(date, slot.start) { return :has_passed(date) }
    if date < now.first_morning() { return :has_passed(date) }
    if date > now.last_morning() { return :too_far_ahead(date) }
  }

  change.skipped.first_where(date => date > now.last_morning()).map(date => :too_far_ahead(date))
}
