// The record of which past mornings still have their lists. A change to someone's showers can wipe
// out the list of a morning that's over, and a change of time zone mustn't then reopen it.
//
// No recent morning from `Apartment.kept_from` on has lost its list. That's none in data from an
// earlier release, which didn't record it. Two rules in rules.stet check what this code does.
import time { Date }
import ../share/days { LocalNow, plus_days }
import ../share/schedule { Schedule }
import ./state { Apartment }

// A new apartment has no list to lose.
pub const all_kept = Date.of(1970, 1, 1) else panic("that's a date")

// The first morning whose list can still be relied on.
pub fn first_kept(apartment: Apartment, now: LocalNow) -> Date {
  min(apartment.kept_from else now.first_morning(), now.first_morning())
}

// Changes the showers, and takes note if that alters a morning that's over.
pub fn with_showers(apartment: Apartment, take schedule: Schedule, now: LocalNow) -> Apartment {
  claim identical(result, Apartment { ..apartment, schedule, kept_from: result.kept_from })

  var kept_from = apartment.kept_from else now.first_morning()
  for date in now.recent_mornings() {
    if not schedule.has_same_list(apartment.schedule, date) {
      kept_from = max(kept_from, plus_days(date, 1))
    }
  }

  Apartment { ..copy apartment, schedule, kept_from }
}
