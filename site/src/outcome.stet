// What would come of the shower that's in the form. It's worked out by the code that the server
// decides with, from the schedule as the page last had it.
import time { Date }
import ../../share/days { Day, LocalNow }
import ../../share/fairness { Asked }
import ../../share/people { People }
import ../../share/problems { Proposal }
import ../../share/refusals { Refusal }
import ../../share/routine { Booking, Change, Dates, Days }
import ../../share/water { Slot }
import ../../src/apartments { Household }

pub data Outcome {
  change: Change,
  people: People,
  now: LocalNow,
  proposal: Proposal,
  refusal: Refusal?,
  spoiled: List<Day>,
  replacing: List<Booking>,  // the reader's showers on those days

  // The dates that a weekly shower would still have to skip to be accepted. A change of time zone
  // can leave a plan on one that isn't open yet.
  clashes: List<Date>,
  unopened_clashes: List<Date>,
}

pub fn Outcome.new(
  household: Household,
  days: Days,
  slot: Slot?,
  may_skip: Dates,
  now: LocalNow,
) -> Outcome {
  // No date gets a box, ticked or not, unless it's open.
  claim every date in result.clashes + result.change.skipped { date <= now.last_morning() }

  (schedule, me) = (household.schedule, household.people.me)
  change =
    refusals.change_for(schedule, me, days, slot, may_skip.filter(date => now.is_open(date)), now)
  later = if slot is none { schedule } else { schedule.after(me, change, now) }
  proposal = Proposal { earlier: schedule, later, asked: Asked(me, change) }
  spoiled = proposal.spoiled_days(now)
  clashes = clashing_dates(spoiled, days)
  Outcome {
    change,
    people: household.people,
    now,
    proposal,
    refusal: refusals.find(schedule, me, change, now),
    spoiled,
    replacing: schedule.routine_of(me).replaced_by(change, now),
    clashes: clashes.filter(date => now.is_open(date)),
    unopened_clashes: clashes.filter(date => not now.is_open(date)),
  }
}

// Skipping dates is no help if an ordinary week doesn't work.
fn clashing_dates(spoiled: [Day], days: [Day]) -> List<Date> {
  if not dates_in(days).is_empty() or spoiled.any(day => day is :weekly(_)) { return [] }
  dates_in(spoiled)
}

fn dates_in(days: [Day]) -> List<Date> {
  days.filter_map(day => if day is :date(date) { some(date) } else { none })
}

pub fn Outcome.can_save(self) -> Bool { @change.slot is not none and @refusal is none }

// The dates that a weekly shower wouldn't reach.
pub fn Outcome.left_out(self) -> List<Date> {
  @proposal.later.routine_of(@people.me).left_out_of(@change, @now.first_morning())
}

pub fn Outcome.left_out_unskipped(self) -> List<Date> {
  @left_out().filter(date => not @change.skipped.has(date))
}
