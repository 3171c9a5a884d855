// A morning's showers in order, and the figures that sum it up.
import avatar { Avatar }
import time { Date }
import ../../share/days { LocalNow, weekday_of }
import ../../share/reports { Listing }
import ../../share/tank { Tank, morning_end, morning_start }
import ../../share/water { Forecast, Shower }
import ../../share/wording
import ../../src/apartments { Household }

data Entry { owner: Text, listing: Listing }

pub view Lineup(household: Household, date: Date, now: LocalNow) {
  live schedule = household.schedule
  live forecast = Forecast(@schedule.tank, @schedule.showers_on(:date(date)))
  live entries = @schedule.routines.keys()
    .flat_map(owner => reports.listings(@schedule.routine_of(owner), date)
      .map(listing => Entry { owner, listing }))
    .sorted_by(entry => entry.listing.place_in_list())

  if @entries.is_empty() {
    <p class="empty">"Nobody has reserved a shower, so the whole tank is free."</p>
  } else {
    <ol class="list lineup">
      for i, entry in @entries key i {
        <ShowerRow household={household} entry={entry} now={now} forecast={@forecast}/>
      }
    </ol>
  }
}

view ShowerRow(household: Household, entry: Entry, now: LocalNow, forecast: Forecast) {
  Listing { date, slot, mark } = entry.listing
  name = household.people.name_of(entry.owner)
  is_weekly = household.schedule.routine_of(entry.owner).weekly.get(weekday_of(date)) == slot
  is_over = mark == :missed or now.has_passed(date, slot.end() - 1)

  <li class.over={is_over}>
    <Avatar name={name}/>
    <div class="details">
      <p>
        <b>{wording.span(slot)}</b>
        " {name}"
        if entry.owner == household.people.me { <span class="muted">" (you)"</span> }
      </p>
      <small>
        if mark == :missed {
          "Used no water."
        } else {
          "{slot.minutes} min"
          if mark == :reported {
            ". "
          } else if is_weekly {
            ", weekly. "
          } else {
            ", just this day. "
          }
          "Leaves {wording.water(forecast.at(slot.end()))} in the tank."
        }
      </small>
    </div>
    if mark == :missed {
      <span class="badge warning">"Missed"</span>
    } else if mark == :reported {
      <span class="badge">"Reported"</span>
    } else if is_over {
      <span class="badge">"Done"</span>
    } else if now.has_passed(date, slot.start) {
      <span class="badge primary">"In the shower"</span>
    } else if forecast.cold_minutes(slot) > 0 {
      <span class="badge cold">"Runs cold"</span>
    }
  </li>
}

// `now` is the current minute, if this is today's morning.
pub view Figures(tank: Tank, showers: List<Shower>, now: Int?) {
  live forecast = Forecast(tank, showers)
  live ends = showers.map(shower => shower.slot.end()).sorted()

  <dl class="stats figures">
    if now is some(minute) and morning_start <= minute <= morning_end {
      <div><dt>"In the tank now"</dt><dd>{wording.water(@forecast.at(minute))}</dd></div>
    } else {
      <div><dt>"Starts with"</dt><dd>"{tank.capacity} min"</dd></div>
    }
    if @ends.min_by(end => @forecast.at(end)) is some(lowest) and @ends.last() is some(last) {
      <div>
        <dt>"Lowest, at {wording.clock(lowest)}"</dt><dd>{wording.water(@forecast.at(lowest))}</dd>
      </div>
      <div><dt>"Full again"</dt><dd>{full_again(tank, @forecast, last)}</dd></div>
    }
  </dl>
}

fn full_again(tank: Tank, forecast: Forecast, last_end: Int) -> Text {
  minute = last_end + (tank.capacity * 60 - forecast.at(last_end)).ceil_div(tank.recovery)
  if minute <= morning_end { wording.clock(minute) } else { "After noon" }
}
