// The tank's level through a morning, over a lane that shows who has the bathroom.
import icons { Icon }
import ../../share/people { People, leavers_name }
import ../../share/tank { Tank }
import ../../share/water { Chill, Forecast, Shower, in_order }
import ../../share/wording
import ./plot { Span }

// `now` is the minute to mark, if the morning is today's. A shower that starts before `cutoff`
// isn't marked as cold.
pub view TankChart(
  tank: Tank,
  showers: List<Shower>,
  people: People,
  now: Int? = none,
  cutoff: Int = 0,
) {
  live span = Span.around(showers)
  live forecast = Forecast(tank, showers)
  live chills = water.chills(tank, in_order(showers), cutoff)
  live full = tank.capacity * 60

  <figure class="chart">
    <div class="scale" aria-hidden="true">
      <span>"{tank.capacity} min"</span><span>"Cold"</span>
    </div>
    <div class="plot">
      <svg
        viewBox="{@span.from} 0 {@span.width()} {@full}"
        preserveAspectRatio="none"
        role="img"
        aria-label="Hot water in the tank from {wording.clock(@span.from)} to {wording.clock(@span.until)}"
      >
        <linearGradient id="heat" gradientUnits="userSpaceOnUse" x1="0" x2="0" y1="0" y2={@full}>
          <stop offset="0" class="hot-end"/>
          <stop offset="1" class="cold-end"/>
        </linearGradient>
        for tick in @span.ticks() {
          <line class="grid-line" x1={tick} x2={tick} y1="0" y2={@full}/>
        }
        <polygon class="water" fill="url(#heat)" points={plot.area(tank, @forecast, @span)}/>
        for i, shower in in_order(showers) key i {
          slot = shower.slot
          <rect class="band" x={slot.start} width={slot.minutes} y="0" height={@full}/>
        }
        for i, chill in @chills key i {
          <rect class="cold-band" x={chill.from} width={chill.minutes} y="0" height={@full}/>
        }
        <polyline class="level" points={plot.line(tank, @forecast, @span)}/>
      </svg>
      if now is some(minute) and @span.from <= minute <= @span.until {
        <div class="now" style.left="{@span.percent_at(minute)}%"><span>"Now"</span></div>
      }
    </div>
    for i, row in in_rows(showers) key i {
      <Lane showers={row} people={people} span={@span} chills={@chills}/>
    }
    <div class="ticks" aria-hidden="true">
      for tick in @span.ticks() {
        <span style.left="{@span.percent_at(tick)}%">{wording.clock(tick)}</span>
      }
    </div>
    if showers.any(shower => people.has_left(shower.owner)) {
      <figcaption><span class="key"><Icon name={icons.log_out}/></span>{leavers_name}</figcaption>
    }
  </figure>
}

// Showers that overlap go in different rows, so that neither hides the other.
fn in_rows(showers: [Shower]) -> List<List<Shower>> {
  var rows: List<List<Shower>> = [[]]
  for shower in in_order(showers) {
    free = rows.find_where(row => row.all(other => not other.slot.overlaps(shower.slot)))
    if free is some(i) { rows[i].push(shower) } else { rows.push([shower]) }
  }

  rows
}

view Lane(showers: List<Shower>, people: People, span: Span, chills: List<Chill>) {
  <div class="lane">
    for i, shower in showers key i {
      name = people.name_of(shower.owner)
      first_name = name.words().list().first() else name
      <div
        class="turn"
        class.mine={shower.owner == people.me}
        class.cold={chills.any(chill => chill.shower == shower)}
        style.left="{span.percent_at(shower.slot.start)}%"
        style.width="{span.percent_for(shower.slot.minutes)}%"
        data-tip="{name}, {wording.span(shower.slot)}"
      >
        // A leaver's name seldom fits, and no part of it makes sense alone, so the chart has a key.
        if people.has_left(shower.owner) {
          <Icon name={icons.log_out}/><span class="sr-only">{name}</span>
        } else {
          <span class.long={first_name.char_count() > 3}>{first_name}</span>
        }
      </div>
    }
  </div>
}

// The same line with no labels, small enough to compare a week of mornings.
pub view Sparkline(tank: Tank, showers: List<Shower>, span: Span) {
  live forecast = Forecast(tank, showers)

  <svg
    class="sparkline"
    viewBox="{span.from} 0 {span.width()} {tank.capacity * 60}"
    preserveAspectRatio="none"
    aria-hidden="true"
  >
    <polygon class="water" points={plot.area(tank, @forecast, span)}/>
    <polyline class="level" points={plot.line(tank, @forecast, span)}/>
  </svg>
}
