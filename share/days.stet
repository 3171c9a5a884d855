// Days of the week, dates, and the time on the apartment's clock.
import time { Date }
import ./tank { morning_end }

// How many mornings someone can plan for by date. A weekly shower has no end.
pub const open_mornings = 28

pub table Weekday | label: Str {
  monday          | "Monday"
  tuesday         | "Tuesday"
  wednesday       | "Wednesday"
  thursday        | "Thursday"
  friday          | "Friday"
  saturday        | "Saturday"
  sunday          | "Sunday"
}

pub fn weekday_of(date: Date) -> Weekday {
  // Day 0 is January 1, 1970, which was a Thursday.
  claim Int(result) == (date.day_number() + Int(Weekday.thursday)).floor_mod(7)

  Weekday.all[date.weekday() - 1]
}

// A weekday as it goes every week, or one date.
pub type Day = weekly(Weekday) | date(Date)

pub fn Day.is_before(self, first: Date) -> Bool { self is :date(date) and date < first }

pub fn plus_days(date: Date, days: Int) -> Date {
  claim result.day_number() == date.day_number() + days

  date.plus_days(days) else panic("the calendar goes to the year 9999")
}

// `minute` counts from midnight.
pub data LocalNow { today: Date, minute: Int }

pub fn LocalNow.new(now: Moment, utc_offset: Duration) -> LocalNow {
  // From 1970 to the year 9000, it's the minute that the apartment's clock shows.
  spec ms = (now + utc_offset).ms()
  claim if 0 <= ms <= 221_845_392_000_000 {
    result.today.day_number() * 24 * 60 + result.minute == ms / 60_000
  }

  claim 0 <= result.minute < 24 * 60

  local = now + utc_offset
  LocalNow { today: time.date(local), minute: time.time_of_day(local).ms_since_midnight() / 60_000 }
}

// The first morning that isn't over yet.
pub fn LocalNow.first_morning(self) -> Date {
  claim result.day_number() == @today.day_number() + if @minute < 12 * 60 { 0 } else { 1 }

  if @minute < morning_end { @today } else { plus_days(@today, 1) }
}

pub fn LocalNow.last_morning(self) -> Date {
  claim result.day_number() == @first_morning().day_number() + 27

  plus_days(@first_morning(), open_mornings - 1)
}

// The dates that someone can plan for, in order.
pub fn LocalNow.open_dates(self) -> List<Date> { @first_morning().through(@last_morning()) }

pub fn LocalNow.is_open(self, date: Date) -> Bool { @first_morning() <= date <= @last_morning() }

pub fn LocalNow.nearest_open(self, date: Date) -> Date {
  min(max(date, @first_morning()), @last_morning())
}

// The mornings that are over, but that a change of time zone could reopen. No two zones are more
// than 26 hours apart.
pub fn LocalNow.recent_mornings(self) -> List<Date> {
  [plus_days(@first_morning(), -2), plus_days(@first_morning(), -1)]
}

// The current minute hasn't passed, so someone can reserve a shower and step right in.
pub fn LocalNow.has_passed(self, date: Date, minute: Int) -> Bool {
  claim if 0 <= minute < 24 * 60 and 0 <= @minute < 24 * 60 {
    result == (date.day_number() * 24 * 60 + minute < @today.day_number() * 24 * 60 + @minute)
  }

  date < @today or (date == @today and minute < @minute)
}

// On this day, the showers that start before this minute have begun. A weekday stands for all the
// weeks to come, so none of its showers has.
pub fn LocalNow.cutoff_on(self, day: Day) -> Int {
  claim every minute in 0..24 * 60 {
    (minute < result) == (day is :date(date) and @has_passed(date, minute))
  }

  match day {
    :date(date) if date < @today => 24 * 60
    :date(date) if date == @today => @minute
    else => 0
  }
}
