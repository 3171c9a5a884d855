// What a new time zone does to the apartment's clock. Showers keep their dates and clock times, so
// the harm is all in the time that the clock skips or repeats.
import calls
import time { Date }
import ../share/days { LocalNow, plus_days }
import ../share/people { People }
import ../share/problems
import ../share/reports { Listing, is_listed }
import ../share/routine { Routine }
import ../share/schedule { Schedule }
import ../share/tank { morning_end, morning_start }
import ../share/water { Chill, Forecast, Slot }
import ../share/wording

const minutes_in_a_day = 24 * 60

// One instant, on the clock as it `was` and as it would be `now`.
pub data ClockChange { was: LocalNow, now: LocalNow }

// The new clock reopens no morning before `first_kept`, crosses no shower and leaves none colder.
pub spec fn ClockChange.is_harmless(self, schedule: Schedule, first_kept: Date) -> Bool {
  @now.first_morning() >= first_kept
    and @keeps_past_of(schedule)
    and @chill(schedule, first_kept) is none
}

// Tells the keeper if their change has to wait, and why.
pub fn ClockChange.check_is_harmless(self, schedule: Schedule, first_kept: Date, people: People) {
  claim succeeds == @is_harmless(schedule, first_kept)

  if @now.first_morning() < first_kept {
    fail calls.invalid(@explain_lost_list(plus_days(first_kept, -1)))
  }

  if @crossed(schedule) is some(crossed) { fail calls.invalid(@explain_crossed(crossed, people)) }
  if @chill(schedule, first_kept) is some(chill) {
    fail calls.invalid(@explain_chill(chill, people))
  }
}

// The shower has begun by one clock and not by the other, or its report would claim a minute that
// hasn't passed.
fn ClockChange.crosses(self, shower: Listing) -> Bool {
  (date, start, last) = (shower.date, shower.slot.start, shower.slot.end() - 1)
  @was.has_passed(date, start) != @now.has_passed(date, start)
    or (shower.mark == :reported
      and @was.has_passed(date, last)
      and not @now.has_passed(date, last))
}

// On every date, the clocks agree on which showers have begun, and no report loses a minute that
// had passed.
pub spec fn ClockChange.keeps_past_of(self, schedule: Schedule) -> Bool {
  opaque

  every _, routine in schedule.routines {
    every shower: Listing {
      Listing { date, slot, mark } = shower
      not is_listed(routine, shower)
        or (@was.has_passed(date, slot.start) == @now.has_passed(date, slot.start)
          and (mark != :reported
            or not @was.has_passed(date, slot.start + slot.minutes - 1)
            or @now.has_passed(date, slot.start + slot.minutes - 1)))
    }
  }
}

// Nobody gets to change a shower that had begun, or loses the chance to change one that hadn't.
pub proof fn same_showers_have_begun(
  change: ClockChange,
  schedule: Schedule,
  owner: Str,
  date: Date,
  slot: Slot,
) {
  spec routine = schedule.routine_of(owner)

  require change.keeps_past_of(schedule)

  claim routine.begun(date, change.now).has(slot) == routine.begun(date, change.was).has(slot)

  prove if routine.slots_on(:date(date)).has(slot) {
    is_listed(routine, Listing { date, slot, mark: :reserved })
      or is_listed(routine, Listing { date, slot, mark: :reported })
  }
}

pub data Crossed { owner: Text, shower: Listing }

// Returns a shower that the clock would cross, if there is one.
pub fn ClockChange.crossed(self, schedule: Schedule) -> Crossed? {
  claim (result is none) == @keeps_past_of(schedule)

  for owner, routine in schedule.routines {
    if @crossed_in(routine) is some(shower) { return Crossed { owner, shower } }
  }

  none
}

fn ClockChange.crossed_in(self, routine: Routine) -> Listing? {
  claim if result is some(shower) { is_listed(routine, shower) and @crosses(shower) }
  claim result is not none
    or every shower: Listing { not (is_listed(routine, shower) and @crosses(shower)) }

  dates = min(@was.today, @now.today).through(max(@was.today, @now.today))

  // The clocks agree on any other date.
  prove every shower: Listing { dates.has(shower.date) or not @crosses(shower) }
  for done, date in dates {
    invariant every shower: Listing {
      not (dates[..done].has(shower.date) and is_listed(routine, shower) and @crosses(shower))
    }

    if reports.listings(routine, date).first_where(it => @crosses(it)) is some(shower) {
      return shower
    }
  }

  none
}

fn ClockChange.explain_crossed(self, crossed: Crossed, people: People) -> Text {
  Listing { date, slot, .. } = crossed.shower
  whose: Text = if crossed.owner == people.me {
    "your"
  } else {
    "{people.name_of(crossed.owner)}'s"
  }

  fate = if not @was.has_passed(date, slot.start) {
    "would already have begun"
  } else if @now.has_passed(date, slot.start) {
    "would no longer have ended"
  } else {
    "would no longer have begun"
  }

  "It's {wording.clock(@now.minute)} in that zone, so {whose} {wording.span(slot)} shower on "
    + "{wording.day(:date(date))} {fate}. Try again when no shower falls between the two clocks."
}

fn ClockChange.explain_lost_list(self, morning: Date) -> Text {
  "It's {wording.clock(@now.minute)} in that zone, so {wording.day(:date(morning))} would reopen, "
    + "and its list hasn't been kept. Try again once that morning is over there."
}

// Returns the first shower that would lose a hot minute, since the tank can't reheat in time that
// the clock skips. A morning before `first_kept` may have left it empty at noon.
pub fn ClockChange.chill(self, schedule: Schedule, first_kept: Date) -> Chill? {
  // Only going forward is ever refused for this.
  claim result is none or since_1970(@now.today, @now.minute) > since_1970(@was.today, @was.minute)

  (tank, full) = (schedule.tank, schedule.tank.capacity * 60)
  last_begun = if @was.minute < morning_start { plus_days(@was.today, -1) } else { @was.today }
  jump = since_1970(@was.today, @was.minute)

  // A shower that's running takes as long as ever, so these all come out of the tank's rest.
  var minutes_to_skip = since_1970(@now.today, @now.minute) - jump
  if minutes_to_skip <= 0 { return none }

  var level = full
  for date in last_begun.through(@now.first_morning()) {
    showers = schedule.showers_on(:date(date))
    forecast = Forecast(tank, showers)
    for minute in morning_start..morning_start + minutes_in_a_day {
      if minute == morning_end and date < first_kept { level = 0 }
      if showers.first_where(it => it.slot.start <= minute < it.slot.end()) is some(shower) {
        is_to_come = not @now.has_passed(date, shower.slot.start)
        if is_to_come and level < 60 <= forecast.at(minute) {
          return Chill { shower, from: minute, minutes: shower.slot.end() - minute }
        }

        level = max(level - 60, 0)
      } else if minutes_to_skip > 0 and since_1970(date, minute) >= jump {
        minutes_to_skip -= 1
      } else {
        level = min(level + tank.recovery, full)
      }
    }
  }

  none
}

fn since_1970(date: Date, minute: Int) -> Int { date.day_number() * minutes_in_a_day + minute }

fn ClockChange.explain_chill(self, chill: Chill, people: People) -> Text {
  "It's {wording.clock(@now.minute)} in that zone, which leaves the tank less time to reheat. "
    + "{problems.describe_cold(chill, people)} Try again once the tank is full."
}
