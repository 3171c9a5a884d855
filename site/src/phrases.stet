// The reserve form's dates and showers in words. What the server also says is in
// share/wording.stet.
import locale
import time { Date }
import ../../share/days { LocalNow }
import ../../share/routine { Booking }
import ../../share/wording

// As in "today, Mar 8 and Mar 15".
pub fn date_list(dates: [Date], now: LocalNow) -> Text {
  locale.list(dates.map(date => if date == now.today {
    "today"
  } else {
    wording.month_and_day(date)
  }))
}

pub fn replacing(bookings: [Booking]) -> Text {
  slot = bookings[0].slot
  if bookings.all(it => it.slot == slot) {
    return "This takes the place of your {wording.span(slot)}."
  }

  "This takes the place of the showers that you have on those days."
}

pub fn skip_later(dates: [Date], now: LocalNow) -> Text {
  opens = if dates.size == 1 { "it opens" } else { "they open" }
  "{date_list(dates, now)} can be skipped once {opens}."
}
