// The geometry of the tank's charts. Their x is the minute of the day, and their y is the seconds
// of water that are missing from a full tank.
import ../../share/tank { Tank, morning_end, morning_start }
import ../../share/water { Forecast, Shower }

// The part of the morning that a chart shows.
pub data Span { from: Int, until: Int }

// Fits the showers, with room to see the tank before them and its recovery afterward.
pub fn Span.around(showers: [Shower]) -> Span {
  first = showers.map(it => it.slot.start).min() else return Span { from: 6 * 60, until: 9 * 60 }
  last = showers.map(it => it.slot.end()).max() else first
  from = max((first - 10) / 30 * 30, morning_start)
  until = min(max((last + 30).ceil_div(30) * 30, from + 120), morning_end)
  Span { from: min(from, until - 120), until }
}

pub fn Span.width(self) -> Int { @until - @from }

pub fn Span.percent_for(self, minutes: Int) -> F64 { F64(minutes) * 100.0 / F64(@width()) }

pub fn Span.percent_at(self, minute: Int) -> F64 { @percent_for(minute - @from) }

// The times to label, which are few enough to fit on a phone.
pub fn Span.ticks(self) -> List<Int> {
  step = if @width() <= 180 { 30 } else if @width() <= 360 { 60 } else { 120 }
  var ticks = List<Int>()
  for minute in @from.ceil_div(step) * step..=@until by step { ticks.push(minute) }
  ticks
}

// The level's line, as an SVG's points. It has one wherever its slope changes.
pub fn line(tank: Tank, forecast: Forecast, span: Span) -> Text {
  var points = List<Text>()
  for minute in span.from..=span.until {
    level = forecast.at(minute)
    is_straight = span.from < minute < span.until
      and level - forecast.at(minute - 1) == forecast.at(minute + 1) - level
    if not is_straight { points.push("{minute},{tank.capacity * 60 - level}") }
  }

  points.join(" ")
}

// The water that's under that line.
pub fn area(tank: Tank, forecast: Forecast, span: Span) -> Text {
  floor = tank.capacity * 60
  "{span.from},{floor} {line(tank, forecast, span)} {span.until},{floor}"
}
