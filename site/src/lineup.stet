// A morning's showers in order, and the figures that sum it up.
import avatar { Avatar }
import time { Date }
import ../../share/days { LocalNow, weekday_of }
import ../../share/problems { in_order }
import ../../share/tank { Tank, morning_end, morning_start }
import ../../share/water { Forecast, Shower }
import ../../share/wording
import ../../src/apartments { Household }

pub view Lineup(household: Household, date: Date, now: LocalNow) {
  live showers = in_order(household.schedule.showers_on(:date(date)))
  live forecast = Forecast(household.schedule.tank, @showers)

  if @showers.is_empty() {
    <p class="empty">"Nobody has reserved a shower, so the whole tank is free."</p>
  } else {
    <ol class="list lineup">
      for shower in @showers key shower.slot.start {
        <ShowerRow
          household={household}
          shower={shower}
          date={date}
          now={now}
          forecast={@forecast}
        />
      }
    </ol>
  }
}

view ShowerRow(
  household: Household,
  shower: Shower,
  date: Date,
  now: LocalNow,
  forecast: Forecast,
) {
  live name = household.people.name_of(shower.owner)
  live is_mine = shower.owner == household.people.me
  live is_weekly =
    household.schedule.routine_of(shower.owner).weekly.get(weekday_of(date)) == shower.slot
  live is_over = now.has_passed(date, shower.slot.end() - 1)

  <li class.over={@is_over}>
    <Avatar name={@name}/>
    <div class="details">
      <p>
        <b>{wording.span(shower.slot)}</b>
        " {@name}"
        if @is_mine { <span class="muted">" (you)"</span> }
      </p>
      <small>
        "{shower.slot.minutes} min, "
        if @is_weekly { "weekly. " } else { "just this day. " }
        "Leaves {wording.water(forecast.at(shower.slot.end()))} in the tank."
      </small>
    </div>
    if @is_over {
      <span class="badge">"Done"</span>
    } else if now.has_passed(date, shower.slot.start) {
      <span class="badge primary">"In the shower"</span>
    }
  </li>
}

// `now` is the current minute, if this is today's morning.
pub view Figures(tank: Tank, showers: List<Shower>, now: Int?) {
  live forecast = Forecast(tank, showers)
  live ends = in_order(showers).map(shower => shower.slot.end())

  <dl class="stats figures">
    if now is some(minute) and morning_start <= minute <= morning_end {
      <div><dt>"In the tank now"</dt><dd>{wording.water(@forecast.at(minute))}</dd></div>
    } else {
      <div><dt>"Starts with"</dt><dd>"{tank.capacity} min"</dd></div>
    }
    if @ends.min_by(end => @forecast.at(end)) is some(lowest) and @ends.last() is some(last) {
      <div>
        <dt>"Lowest, at {wording.clock(lowest)}"</dt><dd>{wording.water(@forecast.at(lowest))}</dd>
      </div>
      <div><dt>"Full again"</dt><dd>{full_again(tank, @forecast, last)}</dd></div>
    }
  </dl>
}

fn full_again(tank: Tank, forecast: Forecast, last_end: Int) -> Text {
  minute = last_end + (tank.capacity * 60 - forecast.at(last_end)).ceil_div(tank.recovery)
  if minute <= morning_end { wording.clock(minute) } else { "After noon" }
}
