// Two ways to choose a shower's days. Each marks a chosen day that wouldn't work.
import icons { Icon }
import time { Date }
import ../../share/days { Day, LocalNow, Weekday, plus_days, weekday_of }
import ../../share/wording

pub view WeekdayPicker(edit chosen: List<Weekday>, spoiled: List<Day>) {
  <div class="days" role="group" aria-label="Days of the week">
    for weekday in Weekday.all {
      <DayButton
        aria-label={weekday.label}
        is_chosen={@chosen.has(weekday)}
        is_spoiled={spoiled.has(:weekly(weekday))}
        on.click={@chosen = Weekday.all.filter(it => @chosen.has(it) != (it == weekday))}
      >
        {weekday.label.first_bytes(3)}
      </DayButton>
    }
  </div>
}

pub view DatePicker(edit chosen: List<Date>, spoiled: List<Day>, now: LocalNow) {
  live open = now.open_dates()

  <div class="days" role="group" aria-label="Dates">
    for weekday in Weekday.all {
      <span aria-hidden="true">{weekday.label.first_bytes(3)}</span>
    }
    for date in @open key date.day_number() {
      <DayButton
        style.grid-column-start="{date.weekday()}"
        aria-label={wording.day(:date(date))}
        is_chosen={@chosen.has(date)}
        is_spoiled={spoiled.has(:date(date))}
        on.click={@chosen = @open.filter(it => @chosen.has(it) != (it == date))}
      >
        if date.day == 1 or date == now.first_morning() { <small>{wording.month(date)}</small> }
        "{date.day}"
      </DayButton>
    }
  </div>
}

view DayButton(is_chosen: Bool, is_spoiled: Bool, children: view(), ...button) {
  live is_marked = is_chosen and is_spoiled

  <button
    type="button"
    aria-pressed={is_chosen}
    aria-description={if @is_marked { "Doesn't work" }}
    class.spoiled={@is_marked}
    ...
  >
    children()
    if @is_marked { <span class="mark"><Icon name={icons.snowflake}/></span> }
  </button>
}
