// The first screen shows one morning: its tank, and who showers when.
import icons { Icon }
import time { Date }
import widgets/tabs
import ../../share/days { LocalNow }
import ../../share/warnings
import ../../share/wording
import ../../src/apartments { Household }
import ./cancel_button { CancelButton }
import ./layout { Indoors, at_home }
import ./lineup { Figures, Lineup }
import ./own_morning { OwnMorning }
import ./tank_chart { TankChart }
import ./verdict { Warnings }
import ./week_strip { WeekStrip }

view MorningScreen(edit date: Date? = none) at "/" in Indoors {
  live found = await Server.apartments.mine()
  live clock = await Server.apartments.clock()

  (household, now) = at_home(@found, @clock) else return
  shown = now.nearest_open(@date else now.today)

  if household.people.roommates.size == 1 {
    <p class="alert">
      <span>
        "It's only you so far. " <a href="/apartment">"Send your roommates the invitation link."</a>
      </span>
    </p>
  }
  <WeekStrip household={household} now={now} selected={shown} on.select={@date = value}/>
  <tabs.Panel id="mornings" class="stack">
    <Morning key={shown.day_number()} household={household} date={shown} now={now}/>
  </tabs.Panel>
}

view Morning(household: Household, date: Date, now: LocalNow) {
  live tank = household.schedule.tank
  live showers = household.schedule.showers_on(:date(date))
  live mine = household.schedule.routine_of(household.people.me).upcoming(:date(date), now)
  live chills = warnings.on_date(household.schedule, date, now)
  live minute = if date == now.today { some(now.minute) } else { none }

  <header class="row">
    <hgroup>
      <h1>"{wording.day_name(date, now.today)}, {wording.month_and_day(date)}"</h1>
      <p>"{@showers.size.with_noun("shower", "showers")} at {household.name}"</p>
    </hgroup>
    <div class="row end">
      if @mine is some(slot) {
        <CancelButton class="ghost" day={:date(date)} slot={slot}>"Skip this morning"</CancelButton>
        <a class="button primary" href="/reserve?date={date}">"Change my shower"</a>
      } else {
        <a class="button primary" href="/reserve?date={date}">
          <Icon name={icons.plus}/>"Reserve a shower"
        </a>
      }
    </div>
  </header>
  <OwnMorning
    household={household}
    date={date}
    now={now}
    chills={@chills.filter(it => it.shower.owner == household.people.me)}
  />
  <Warnings
    chills={@chills.filter(it => it.shower.owner != household.people.me)}
    people={household.people}
  />
  <div class="panels morning">
    <section class="card stack">
      <h2>"Who's when"</h2>
      <Lineup household={household} date={date} now={now}/>
    </section>
    <section class="card stack" aria-label="Hot water">
      <Figures tank={@tank} showers={@showers} now={@minute}/>
      <TankChart tank={@tank} showers={@showers} people={household.people} now={@minute}/>
    </section>
  </div>
}
