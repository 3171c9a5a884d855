// Two ways to choose a shower's days. Each marks a chosen day that wouldn't work.
import time { Date }
import ../../share/days { Day, LocalNow, Weekday, plus_days, weekday_of }
import ../../share/wording

pub view WeekdayPicker(edit chosen: List<Weekday>, spoiled: List<Day>) {
  <div class="days" role="group" aria-label="Days of the week">
    for weekday in Weekday.all {
      <button
        type="button"
        aria-label={weekday.label}
        aria-pressed={@chosen.has(weekday)}
        class.spoiled={spoiled.has(:weekly(weekday))}
        on.click={@chosen = Weekday.all.filter(it => @chosen.has(it) != (it == weekday))}
      >
        {weekday.label.first_bytes(3)}
      </button>
    }
  </div>
}

pub view DatePicker(edit chosen: List<Date>, spoiled: List<Day>, now: LocalNow) {
  live open = now.first_morning().through(now.last_morning())

  <div class="days" role="group" aria-label="Dates">
    for weekday in Weekday.all {
      <span aria-hidden="true">{weekday.label.first_bytes(3)}</span>
    }
    for date in @open key date.day_number() {
      <button
        type="button"
        style.grid-column-start="{date.weekday()}"
        aria-label={wording.day(:date(date))}
        aria-pressed={@chosen.has(date)}
        class.spoiled={spoiled.has(:date(date))}
        on.click={@chosen = @open.filter(it => @chosen.has(it) != (it == date))}
      >
        if date.day == 1 or date == now.first_morning() { <small>{wording.month(date)}</small> }
        "{date.day}"
      </button>
    }
  </div>
}
