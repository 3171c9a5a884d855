// What a schedule would look like if a change were saved, and who would suffer for it.
import icons { Icon }
import locale
import widgets/tabs
import ../../share/days { Day, LocalNow }
import ../../share/people { People }
import ../../share/problems { Proposal }
import ../../share/schedule { Schedule }
import ../../share/wording
import ./tank_chart { TankChart }

// Charts one of `days`. Until the reader picks one, that's the first that's spoiled.
pub view Preview(
  schedule: Schedule,
  days: List<Day>,
  spoiled: List<Day>,
  now: LocalNow,
  people: People,
) {
  var picked: Day? = none
  live shown = if @picked is some(day) and days.has(day) {
    some(day)
  } else {
    spoiled.first() else days.first()
  }

  day = @shown else return

  <tabs.Tabs
    id="preview"
    aria-label="Day to chart"
    items={days}
    selected={day}
    on.select={@picked = value}
  >
    view label(tab) {
      if spoiled.has(tab) { <Icon name={icons.snowflake} class="cold-text"/> }
      {wording.day(tab)}
    }
  </tabs.Tabs>
  <tabs.Panel id="preview">
    <TankChart
      tank={schedule.tank}
      showers={schedule.showers_on(day)}
      people={people}
      cutoff={now.cutoff_on(day)}
    />
  </tabs.Panel>
}

// Says what would go wrong, with the days that share a problem put together.
pub view Problems(proposal: Proposal, spoiled: List<Day>, now: LocalNow, people: People) {
  <ul class="problems">
    for problem, days in by_problem(proposal, spoiled, now, people) {
      <li><b>"{locale.list(days)}: "</b>{problem}</li>
    }
  </ul>
}

fn by_problem(
  proposal: Proposal,
  spoiled: [Day],
  now: LocalNow,
  people: People,
) -> Map<Text, List<Text>> {
  var groups = Map<Text, List<Text>>()
  for day in spoiled {
    groups.get_or_insert(proposal.on_day(day, now, people).join(" "), []).push(wording.day(day))
  }

  groups
}
