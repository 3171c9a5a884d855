// What would come of the shower that's in the form. It's worked out by the code that the server
// decides with, from the schedule as the page last had it.
import locale
import time { Date }
import ../../share/days { Day, LocalNow, weekday_of }
import ../../share/problems { People }
import ../../share/routine { Change }
import ../../share/schedule { Refusal, Schedule }
import ../../share/water { Slot }
import ../../share/wording
import ../../src/apartments { Household }
import ./preview { Preview, Problems, Verdict }

pub data Outcome {
  change: Change,
  people: People,
  now: LocalNow,
  proposed: Schedule,
  refusal: Refusal?,
  spoiled: List<Day>,
  replacing: List<Slot>,  // the reader's showers on those days
  clashes: List<Date>,    // the dates that a weekly shower would have to skip to be accepted
}

pub fn Outcome.new(
  household: Household,
  days: List<Day>,
  slot: Slot?,
  skips_clashes: Bool,
  now: LocalNow,
) -> Outcome {
  (schedule, me) = (household.schedule, household.people.me)
  var change = Change { days, slot }
  clashes = clashing_dates(schedule.after(me, change, now), days, now)
  if skips_clashes { change.skipped = clashes }

  proposed = if slot is none { schedule } else { schedule.after(me, change, now) }
  Outcome {
    change,
    people: household.people,
    now,
    proposed,
    refusal: schedule.refusal(me, change, now),
    spoiled: problems.spoiled_days(proposed, now.first_morning()),
    replacing: schedule.routine_of(me).upcoming_on(days, now),
    clashes,
  }
}

// Skipping dates is no help if an ordinary week doesn't work.
fn clashing_dates(proposed: Schedule, days: [Day], now: LocalNow) -> List<Date> {
  spoiled = problems.spoiled_days(proposed, now.first_morning())
  if not dates_in(days).is_empty() or spoiled.any(day => day is :weekly(_)) { return [] }
  dates_in(spoiled)
}

fn dates_in(days: [Day]) -> List<Date> {
  days.filter_map(day => if day is :date(date) { some(date) } else { none })
}

fn listed(dates: [Date]) -> Text { locale.list(dates.map(wording.month_and_day)) }

pub fn Outcome.can_save(self) -> Bool { @change.slot is not none and @refusal is none }

// The dates that a weekly shower wouldn't reach, since the reader has another plan for them.
fn Outcome.exceptions(self) -> List<Date> {
  dates = @proposed.routine_of(@people.me).dated.keys().sorted()
  dates.filter(
    date => @change.days.has(:weekly(weekday_of(date))) and not @change.skipped.has(date)
  )
}

pub view OutcomeChart(outcome: Outcome) {
  live days = outcome.change.days + outcome.spoiled.filter(day => not outcome.change.days.has(day))

  if @days.is_empty() {
    <p class="empty">"Choose your days to see what your shower would do to the tank."</p>
  } else {
    <Preview
      schedule={outcome.proposed}
      days={@days}
      spoiled={outcome.spoiled}
      people={outcome.people}
    />
  }
}

pub view OutcomeVerdict(outcome: Outcome, edit skips_clashes: Bool) {
  match outcome.refusal {
    none => <Verdict is_good={true}>
      <p><b>"Everyone stays warm."</b></p>
      if not outcome.replacing.is_empty() { <p>{describe_replacing(outcome.replacing)}</p> }
      if not outcome.exceptions().is_empty() {
        <p>"It won't change your plans for {listed(outcome.exceptions())}."</p>
      }
    </Verdict>
    some(:no_days) => {}
    some(:spoils_a_shower) => <Verdict is_good={false}>
      <Problems schedule={outcome.proposed} spoiled={outcome.spoiled} people={outcome.people}/>
    </Verdict>
    some(refusal) => <p class="alert" role="status">
      {problems.explain(refusal, outcome.proposed, outcome.now.first_morning(), outcome.people)}
    </p>
  }
  if not outcome.clashes.is_empty() {
    <label>
      <input type="checkbox" checked={edit @skips_clashes}/>"Skip {listed(outcome.clashes)}"
    </label>
  }
}

fn describe_replacing(slots: [Slot]) -> Text {
  if slots.all(slot => slot == slots[0]) {
    return "This takes the place of your {wording.span(slots[0])}."
  }

  "This takes the place of the showers that you have on those days."
}
