// What a new time zone does to the apartment's clock. Showers keep their dates and clock times, so
// the harm is all in the time that the clock skips or repeats.
import time { Date }
import ../share/days { LocalNow }
import ../share/problems { People }
import ../share/reports { Listing, is_listed }
import ../share/schedule { Schedule }
import ../share/wording

// One instant, on the clock as it `was` and as it would be `now`.
pub data ClockChange { was: LocalNow, now: LocalNow }

// The shower has begun by one clock and not by the other, or its report would claim a minute that
// hasn't passed.
fn ClockChange.crosses(self, shower: Listing) -> Bool {
  (date, start, last) = (shower.date, shower.slot.start, shower.slot.end() - 1)
  @was.has_passed(date, start) != @now.has_passed(date, start)
    or (shower.mark == :reported
      and @was.has_passed(date, last)
      and not @now.has_passed(date, last))
}

pub data Crossed { owner: Text, shower: Listing }

// Returns a shower that the clock would cross, on the first date that has one.
pub fn ClockChange.crossed(self, schedule: Schedule) -> Crossed? {
  for date in min(@was.today, @now.today).through(max(@was.today, @now.today)) {
    for owner, routine in schedule.routines {
      if reports.listings(routine, date).first_where(it => @crosses(it)) is some(shower) {
        return Crossed { owner, shower }
      }
    }
  }

  none
}

pub fn ClockChange.explain_crossed(self, crossed: Crossed, people: People) -> Text {
  Listing { date, slot, .. } = crossed.shower
  whose: Text = if crossed.owner == people.me {
    "your"
  } else {
    "{people.name_of(crossed.owner)}'s"
  }

  fate = if not @was.has_passed(date, slot.start) {
    "would already have begun"
  } else if @now.has_passed(date, slot.start) {
    "would no longer have ended"
  } else {
    "would no longer have begun"
  }

  "It's {wording.clock(@now.minute)} in that zone, so {whose} {wording.span(slot)} shower on "
    + "{wording.day(:date(date))} {fate}. Try again when no shower falls between the two clocks."
}

pub fn ClockChange.explain_lost_list(self, morning: Date) -> Text {
  "It's {wording.clock(@now.minute)} in that zone, so {wording.day(:date(morning))} would reopen, "
    + "and its list hasn't been kept. Try again once that morning is over there."
}
