// An apartment's tank, who has which shower, and what a change would make of that. Whether the
// change is allowed is for refusals.stet and reports.stet to say.
import time { Date }
import ./days { Day, LocalNow }
import ./reports { Listing, Report }
import ./routine { Change, Routine }
import ./tank { Tank, morning_end }
import ./water { Shower, Slot }

// `routines` is by account id. Someone who has moved out keeps one if their shower had begun.
pub data Schedule { tank: Tank, routines: Map<Text, Routine> = Map() }

pub fn Schedule.new(tank: Tank) -> Schedule { Schedule { tank } }

pub fn Schedule.routine_of(self, owner: Str) -> Routine { @routines.get(owner) else Routine {} }

pub spec fn Schedule.has_shower(self, day: Day, shower: Shower) -> Bool {
  @routines.get(shower.owner) is some(routine) and routine.slots_on(day).has(shower.slot)
}

// The same showers as `showers_on`, for proofs, whose lists have no limit on their size.
pub spec fn Schedule.reserved(self, day: Day) -> [Shower] {
  opaque

  claim every shower: Shower { result.has(shower) == @has_shower(day, shower) }

  @routines.entry_list()
    .flat_map(entry => entry.value.slots_on(day).map(slot => Shower { owner: entry.key, slot }))
}

// Everyone's showers on this day, in no particular order.
pub fn Schedule.showers_on(self, day: Day) -> List<Shower> {
  claim every shower: Shower { result.has(shower) == @has_shower(day, shower) }

  var showers = List<Shower>()
  for owner, routine in @routines {
    invariant every shower: Shower {
      showers.has(shower) == (@has_shower(day, shower) and not _rest.has(shower.owner))
    }

    showers.append(showers_of(owner, routine.slots_on(day)))
  }

  showers
}

fn showers_of(owner: Str, slots: [Slot]) -> List<Shower> {
  claim every shower: Shower {
    result.has(shower) == (shower.owner == owner and slots.has(shower.slot))
  }

  slots.map(slot => Shower { owner, slot })
}

// The dates from `first` on that someone has a plan for.
pub fn Schedule.planned_dates(self, first: Date) -> Set<Date> {
  claim every date: Date {
    result.has(date) == (date >= first and any _, routine in @routines { routine.dated.has(date) })
  }

  var dates = Set<Date>()
  for _, routine in @routines {
    for date, _ in routine.dated {
      if date >= first { dates.add(date) }
    }
  }

  dates
}

// ## Changes

// The day's showers if `owner` got what they expect of this change.
pub spec fn Schedule.expected(
  self,
  owner: Str,
  change: Change,
  day: Day,
  now: LocalNow,
) -> [Shower] {
  opaque

  claim every shower: Shower {
    result.has(shower)
      == if shower.owner == owner {
        @routine_of(owner).expected(change, now, day).has(shower.slot)
      } else {
        @has_shower(day, shower)
      }
  }

  @reserved(day).filter(shower => shower.owner != owner)
    + @routine_of(owner).expected(change, now, day).map(slot => Shower { owner, slot })
}

// It has the same tank as `earlier`, and those showers on each day that isn't over.
pub spec fn Schedule.is_as_expected(
  self,
  earlier: Schedule,
  owner: Str,
  change: Change,
  now: LocalNow,
) -> Bool {
  opaque

  @tank == earlier.tank and every day: Day {
    now.cutoff_on(day) >= morning_end or every shower: Shower {
      @reserved(day).has(shower) == earlier.expected(owner, change, day, now).has(shower)
    }
  }
}

// What the schedule would be after this change, whether or not that's allowed.
pub fn Schedule.after(self, owner: Str, change: Change, now: LocalNow) -> Schedule {
  claim every day: Day {
    day.is_before(now.first_morning())
      or result.routine_of(owner).slots_on(day) == @routine_of(owner).expected(change, now, day)
  }

  claim result.routine_of(owner)
    .keeps_dates_own_showers(@routine_of(owner), change, now.first_morning())
  claim result.is_as_expected(self, owner, change, now)
  claim if change.is_open(now) { result.has_same_past(self, now.first_morning(), now) }
  claim if change.slot is none { result.only_frees(self, now.first_morning()) }
  claim result.tank == @tank
  claim every other: Text {
    other == owner or identical(result.routines.get(other), @routines.get(other))
  }

  var next = copy self
  next.routines.get_or_insert(owner, Routine {}).apply(change, now)
  next
}

// What the schedule is after a report that there's no objection to.
pub fn Schedule.after_report(
  self,
  owner: Str,
  report: Report,
  shown: Listing,
  now: LocalNow,
) -> Schedule {
  require report.objection(@routine_of(owner), shown, now) is none
  claim report.outcome(shown, now) is some(reported)
    and reports.is_replaced(@routine_of(owner), result.routine_of(owner), shown, reported)
  claim result.tank == @tank
  claim every other: Text {
    other == owner or identical(result.routines.get(other), @routines.get(other))
  }

  var next = copy self, routine = @routine_of(owner)
  report.apply(edit routine, shown, now)
  next.routines[owner] = routine
  next
}

// ## Comparing two schedules

// On this morning, everyone has just the same showers that have begun as they do in `earlier`, and
// the same reports.
pub spec fn Schedule.has_same_past(self, earlier: Schedule, morning: Date, now: LocalNow) -> Bool {
  opaque

  every id: Text {
    @routine_of(id).begun(morning, now) == earlier.routine_of(id).begun(morning, now)
      and @routine_of(id).reports_on(morning) == earlier.routine_of(id).reports_on(morning)
  }
}

// Everyone has the same showers on this date as they do in `earlier`, with the same marks.
pub fn Schedule.has_same_list(self, earlier: Schedule, date: Date) -> Bool {
  (@routines.keys() + earlier.routines.keys()).all(id => {
    @routines.get(id) == earlier.routines.get(id)
      or reports.listings(@routine_of(id), date) == reports.listings(earlier.routine_of(id), date)
  })
}

// It has the same tank as `earlier`, and from `first` on, no shower that `earlier` lacks. Mornings
// that are over don't count, since their skips are forgotten.
pub spec fn Schedule.only_frees(self, earlier: Schedule, first: Date) -> Bool {
  opaque

  @tank == earlier.tank and every day: Day {
    day.is_before(first) or every shower: Shower {
      if @has_shower(day, shower) { earlier.has_shower(day, shower) }
    }
  }
}
