// A week of mornings to choose from, each with a sketch of its tank and the reader's own time.
import icons { Icon }
import time { Date }
import widgets/tabs
import ../../share/days { LocalNow, plus_days, weekday_of }
import ../../share/wording
import ../../src/apartments { Household }
import ./plot { Span }
import ./tank_chart { Sparkline }

pub view WeekStrip(household: Household, now: LocalNow, selected: Date, on.select: Date) {
  live first =
    plus_days(now.first_morning(), time.days_between(now.first_morning(), selected) / 7 * 7)
  live dates = @first.through(plus_days(@first, 6))

  // The sketches share one span, so that they can be compared.
  live span = Span.around(@dates.flat_map(date => household.schedule.showers_on(:date(date))))

  <div class="week">
    <button
      class="ghost icon"
      aria-label="Earlier week"
      disabled={not now.is_open(plus_days(@first, -7))}
      on.click={on.select(plus_days(@first, -7))}
    >
      <Icon name={icons.chevron_left}/>
    </button>
    <tabs.Tabs
      id="mornings"
      aria-label="Mornings"
      items={@dates}
      selected={selected}
      on.select={on.select(value)}
    >
      view label(date) {
        <DayTile household={household} date={date} span={@span}/>
      }
    </tabs.Tabs>
    <button
      class="ghost icon"
      aria-label="Later week"
      disabled={not now.is_open(plus_days(@first, 7))}
      on.click={on.select(plus_days(@first, 7))}
    >
      <Icon name={icons.chevron_right}/>
    </button>
  </div>
}

view DayTile(household: Household, date: Date, span: Span) {
  live schedule = household.schedule
  live mine = @schedule.routine_of(household.people.me).slots_on(:date(date)).last()

  <span class="tile-date">
    <span>{weekday_of(date).label.first_bytes(3)}</span>" "<b>{date.day}</b>
  </span>
  <Sparkline tank={@schedule.tank} showers={@schedule.showers_on(:date(date))} span={span}/>
  <span class="tile-time" class.muted={@mine is none}>
    {@mine.map(slot => wording.clock(slot.start)) else "–"}
  </span>
}
