// What a new time zone does to the apartment's clock. Showers keep their dates and clock times, so
// the harm is all in the time that the clock skips or repeats.
import time { Date }
import ../share/days { LocalNow, plus_days }
import ../share/problems { People }
import ../share/reports { Listing, is_listed }
import ../share/schedule { Schedule }
import ../share/tank { morning_end, morning_start }
import ../share/water { Chill, Forecast }
import ../share/wording

const minutes_in_a_day = 24 * 60

// One instant, on the clock as it `was` and as it would be `now`.
pub data ClockChange { was: LocalNow, now: LocalNow }

// The shower has begun by one clock and not by the other, or its report would claim a minute that
// hasn't passed.
fn ClockChange.crosses(self, shower: Listing) -> Bool {
  (date, start, last) = (shower.date, shower.slot.start, shower.slot.end() - 1)
  @was.has_passed(date, start) != @now.has_passed(date, start)
    or (shower.mark == :reported
      and @was.has_passed(date, last)
      and not @now.has_passed(date, last))
}

pub data Crossed { owner: Text, shower: Listing }

// Returns a shower that the clock would cross, on the first date that has one.
pub fn ClockChange.crossed(self, schedule: Schedule) -> Crossed? {
  for date in min(@was.today, @now.today).through(max(@was.today, @now.today)) {
    for owner, routine in schedule.routines {
      if reports.listings(routine, date).first_where(it => @crosses(it)) is some(shower) {
        return Crossed { owner, shower }
      }
    }
  }

  none
}

pub fn ClockChange.explain_crossed(self, crossed: Crossed, people: People) -> Text {
  Listing { date, slot, .. } = crossed.shower
  whose: Text = if crossed.owner == people.me {
    "your"
  } else {
    "{people.name_of(crossed.owner)}'s"
  }

  fate = if not @was.has_passed(date, slot.start) {
    "would already have begun"
  } else if @now.has_passed(date, slot.start) {
    "would no longer have ended"
  } else {
    "would no longer have begun"
  }

  "It's {wording.clock(@now.minute)} in that zone, so {whose} {wording.span(slot)} shower on "
    + "{wording.day(:date(date))} {fate}. Try again when no shower falls between the two clocks."
}

pub fn ClockChange.explain_lost_list(self, morning: Date) -> Text {
  "It's {wording.clock(@now.minute)} in that zone, so {wording.day(:date(morning))} would reopen, "
    + "and its list hasn't been kept. Try again once that morning is over there."
}

// Returns the first shower that would lose a hot minute, since the tank can't reheat in time that
// the clock skips. A morning before `first_kept` may have left it empty at noon.
pub fn ClockChange.chill(self, schedule: Schedule, first_kept: Date) -> Chill? {
  (tank, full) = (schedule.tank, schedule.tank.capacity * 60)
  last_begun = if @was.minute < morning_start { plus_days(@was.today, -1) } else { @was.today }
  jump = since_1970(@was.today, @was.minute)

  // A shower that's running takes as long as ever, so these all come out of the tank's rest.
  var minutes_to_skip = since_1970(@now.today, @now.minute) - jump
  if minutes_to_skip <= 0 { return none }

  var level = full
  for date in last_begun.through(@now.first_morning()) {
    showers = schedule.showers_on(:date(date))
    forecast = Forecast(tank, showers)
    for minute in morning_start..morning_start + minutes_in_a_day {
      if minute == morning_end and date < first_kept { level = 0 }
      if showers.first_where(it => it.slot.start <= minute < it.slot.end()) is some(shower) {
        is_to_come = not @now.has_passed(date, shower.slot.start)
        if is_to_come and level < 60 <= forecast.at(minute) {
          return Chill { shower, from: minute, minutes: shower.slot.end() - minute }
        }

        level = max(level - 60, 0)
      } else if minutes_to_skip > 0 and since_1970(date, minute) >= jump {
        minutes_to_skip -= 1
      } else {
        level = min(level + tank.recovery, full)
      }
    }
  }

  none
}

fn since_1970(date: Date, minute: Int) -> Int { date.day_number() * minutes_in_a_day + minute }

pub fn ClockChange.explain_chill(self, chill: Chill, people: People) -> Text {
  "It's {wording.clock(@now.minute)} in that zone, which leaves the tank less time to reheat. "
    + "{problems.describe_cold(chill, people)} Try again once the tank is full."
}
