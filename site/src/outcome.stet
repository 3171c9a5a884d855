// What would come of the shower that's in the form. It's worked out by the code that the server
// decides with, from the schedule as the page last had it.
import locale
import time { Date }
import ../../share/days { Day, LocalNow }
import ../../share/fairness { Asked }
import ../../share/people { People }
import ../../share/problems { Proposal }
import ../../share/refusals { Refusal }
import ../../share/routine { Booking, Change, Dates, Days }
import ../../share/warnings
import ../../share/water { Slot }
import ../../share/wording
import ../../src/apartments { Household }
import ./preview { Preview, Problems, Verdict }

pub data Outcome {
  change: Change,
  people: People,
  now: LocalNow,
  proposal: Proposal,
  refusal: Refusal?,
  spoiled: List<Day>,
  replacing: List<Booking>,  // the reader's showers on those days

  // The dates that a weekly shower would still have to skip to be accepted. A change of time zone
  // can leave a plan on one that isn't open yet.
  clashes: List<Date>,
  unopened_clashes: List<Date>,
}

pub fn Outcome.new(
  household: Household,
  days: Days,
  slot: Slot?,
  may_skip: Dates,
  now: LocalNow,
) -> Outcome {
  // No date gets a box, ticked or not, unless it's open.
  claim every date in result.clashes + result.change.skipped { date <= now.last_morning() }

  (schedule, me) = (household.schedule, household.people.me)
  change =
    refusals.change_for(schedule, me, days, slot, may_skip.filter(date => now.is_open(date)), now)
  later = if slot is none { schedule } else { schedule.after(me, change, now) }
  proposal = Proposal { earlier: schedule, later, asked: Asked(me, change) }
  spoiled = proposal.spoiled_days(now)
  clashes = clashing_dates(spoiled, days)
  Outcome {
    change,
    people: household.people,
    now,
    proposal,
    refusal: refusals.find(schedule, me, change, now),
    spoiled,
    replacing: schedule.routine_of(me).replaced_by(change, now),
    clashes: clashes.filter(date => now.is_open(date)),
    unopened_clashes: clashes.filter(date => not now.is_open(date)),
  }
}

// Skipping dates is no help if an ordinary week doesn't work.
fn clashing_dates(spoiled: [Day], days: [Day]) -> List<Date> {
  if not dates_in(days).is_empty() or spoiled.any(day => day is :weekly(_)) { return [] }
  dates_in(spoiled)
}

fn dates_in(days: [Day]) -> List<Date> {
  days.filter_map(day => if day is :date(date) { some(date) } else { none })
}

pub fn listed(dates: [Date], now: LocalNow) -> Text {
  locale.list(dates.map(date => if date == now.today {
    "today"
  } else {
    wording.month_and_day(date)
  }))
}

pub fn Outcome.can_save(self) -> Bool { @change.slot is not none and @refusal is none }

// The dates that a weekly shower wouldn't reach.
pub fn Outcome.left_out(self) -> List<Date> {
  @proposal.later.routine_of(@people.me).left_out_of(@change, @now.first_morning())
}

pub fn Outcome.left_out_unskipped(self) -> List<Date> {
  @left_out().filter(date => not @change.skipped.has(date))
}

pub view OutcomeChart(outcome: Outcome) {
  live days = outcome.change.days + outcome.spoiled.filter(day => not outcome.change.days.has(day))

  if @days.is_empty() {
    <p class="empty">"Choose your days to see what your shower would do to the tank."</p>
  } else {
    <Preview
      schedule={outcome.proposal.later}
      days={@days}
      spoiled={outcome.spoiled}
      now={outcome.now}
      people={outcome.people}
    />
  }
}

pub view OutcomeVerdict(outcome: Outcome, edit may_skip: Dates) {
  match outcome.refusal {
    none => <Verdict is_good={true}>
      if warnings.everyone_stays_warm(outcome.proposal.later, outcome.now) {
        <p><b>"Everyone stays warm."</b></p>
      } else {
        <p><b>"This shower stays hot, and nobody loses a hot minute."</b></p>
      }
      if not outcome.replacing.is_empty() { <p>{describe_replacing(outcome.replacing)}</p> }

      // The dates that are skipped have a box below.
      unchanged = outcome.left_out_unskipped()
      if not unchanged.is_empty() {
        <p>"It leaves out {listed(unchanged, outcome.now)}. Your plans for then won't change."</p>
      }
    </Verdict>
    some(:no_days) => {}
    some(:spoils_a_shower) => <Verdict is_good={false}>
      <Problems
        proposal={outcome.proposal}
        spoiled={outcome.spoiled}
        now={outcome.now}
        people={outcome.people}
      />
    </Verdict>
    some(refusal) => <p class="alert" role="status">
      {outcome.proposal.explain(refusal, outcome.now, outcome.people)}
    </p>
  }

  // A tick is for the dates that it named, so any that clash at another time get a box of their
  // own.
  skipped = outcome.change.skipped

  for i, dates in [skipped, outcome.clashes].filter(it => not it.is_empty()) key i {
    <label>
      <input
        type="checkbox"
        checked={dates == skipped}
        on.change={@may_skip = if checked { (skipped + dates).sorted() } else { [] }}
      />
      "Skip {listed(dates, outcome.now)}"
    </label>
  }

  if not outcome.unopened_clashes.is_empty() {
    opens = if outcome.unopened_clashes.size == 1 { "it opens" } else { "they open" }
    <p>"{listed(outcome.unopened_clashes, outcome.now)} can be skipped once {opens}."</p>
  }
}

fn describe_replacing(bookings: [Booking]) -> Text {
  slot = bookings[0].slot
  if bookings.all(it => it.slot == slot) {
    return "This takes the place of your {wording.span(slot)}."
  }

  "This takes the place of the showers that you have on those days."
}
