// Times, days and problems in words. The server's refusals and the page's warnings both use these.
import time { Date }
import ./days { Day, weekday_of }
import ./water { Shower, Slot }

pub const unknown_zone = "Choose a time zone from the list."

pub fn clock(minute: Int) -> Text { "{minute / 60}:{(minute % 60).zero_pad(2)}" }

pub fn span(slot: Slot) -> Text { "{clock(slot.start)}–{clock(slot.end())}" }

pub fn minutes(count: Int) -> Text { count.with_noun("minute", "minutes") }

pub fn month(date: Date) -> Str { time.month_names[date.month - 1].first_bytes(3) }

// As in "Mar 8".
pub fn month_and_day(date: Date) -> Text { "{month(date)} {date.day}" }

// As in "Mondays" or "Mon, Mar 8".
pub fn day(named: Day) -> Text {
  match named {
    :weekly(weekday) => "{weekday.label}s"
    :date(date) => "{weekday_of(date).label.first_bytes(3)}, {month_and_day(date)}"
  }
}

// As in "Today", or else "Wednesday".
pub fn day_name(date: Date, today: Date) -> Text {
  match time.days_between(today, date) {
    0 => "Today"
    1 => "Tomorrow"
    else => weekday_of(date).label
  }
}

// An amount of water, which is rounded down so that nobody counts on more than there is.
pub fn water(seconds: Int) -> Text { "{seconds / 60} min" }

// As in "40 min", "2 h" or "1 h 15 min".
pub fn duration(length: Int) -> Text {
  match (length / 60, length % 60) {
    (0, rest) => "{rest} min"
    (hours, 0) => "{hours} h"
    (hours, rest) => "{hours} h {rest} min"
  }
}

expect [40, 120, 75].map(duration) == ["40 min", "2 h", "1 h 15 min"]
