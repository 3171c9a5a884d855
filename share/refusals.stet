// Which changes to their showers a roommate can make. The page asks these same functions, so what
// it previews is what the server decides.
import time { Date }
import ./days { Day, LocalNow, weekday_of }
import ./fairness { Asked, finds_fair_from, finds_fair_on, is_fair_from, would_be_fair_on }
import ./routine { Change, Dates, Days }
import ./schedule { Schedule }
import ./water { Shower, Slot }

pub type Refusal = no_days | has_passed(Date) | too_far_ahead(Date) | spoils_a_shower

pub spec fn is_accepted(schedule: Schedule, owner: Str, change: Change, now: LocalNow) -> Bool {
  change.is_open(now)
    and (change.slot is none
      or every day: Day { would_be_fair_on(schedule, owner, change, day, now) })
}

// Returns why `owner` can't make this change, or none if they can.
pub fn find(schedule: Schedule, owner: Str, change: Change, now: LocalNow) -> Refusal? {
  // The rule would also be kept by refusing everything, so this says exactly what's accepted.
  claim (result is none)
    == (change.is_open(now)
      and (change.slot is none
        or is_fair_from(schedule, schedule.after(owner, change, now), Asked(owner, change), now)))

  claim (result is none) == is_accepted(schedule, owner, change, now)

  // Nobody is made to keep a shower, whatever state the mornings are in.
  claim if change.slot is none and change.is_open(now) { result is none }

  if calendar_refusal(change, now) is some(refusal) { return refusal }
  if change.slot is none { return none }
  proposed = schedule.after(owner, change, now)
  proof fairness.is_fair_as_expected(schedule, proposed, owner, change, now)
  if finds_fair_from(schedule, proposed, Asked(owner, change), now) {
    none
  } else {
    :spoils_a_shower
  }
}

fn calendar_refusal(change: Change, now: LocalNow) -> Refusal? {
  claim (result is none) == change.is_open(now)

  if change.days.is_empty() { return :no_days }
  for day in change.days {
    :date(date) = day else continue
    if change.slot is some(slot) and now.has_passed(date, slot.start) { return :has_passed(date) }
    if date < now.first_morning() { return :has_passed(date) }
    if date > now.last_morning() { return :too_far_ahead(date) }
  }

  change.skipped.first_where(date => date > now.last_morning()).map(date => :too_far_ahead(date))
}

// The change that reserves `slot` on `days`. Its owner has agreed to go without on the dates in
// `may_skip`, and it skips just those of them that wouldn't work.
pub fn change_for(
  schedule: Schedule,
  owner: Str,
  days: Days,
  slot: Slot?,
  may_skip: Dates,
  now: LocalNow,
) -> Change {
  claim result.days == days and result.slot == slot
  claim every date: Date {
    result.skipped.has(date)
      == (may_skip.has(date)
        and not would_be_fair_on(schedule, owner, Change { days, slot }, :date(date), now))
  }

  whole = Change { days, slot }
  if may_skip.is_empty() { return whole }
  proposed = schedule.after(owner, whole, now)
  proof fairness.is_fair_as_expected(schedule, proposed, owner, whole, now)
  asked = Asked(owner, whole)
  skipped = may_skip.filter(date => not finds_fair_on(schedule, proposed, asked, :date(date), now))
  Change { days, slot, skipped }
}

// Whatever state the mornings are in, nobody is given a shower that runs cold or that they'd have
// to share. That goes for each day that they name and each date that their weekday reaches.
pub proof fn reserved_showers_are_hot(
  schedule: Schedule,
  owner: Str,
  change: Change,
  slot: Slot,
  day: Day,
  now: LocalNow,
) {
  spec showers = schedule.expected(owner, change, day, now)

  require change.slot == slot and is_accepted(schedule, owner, change, now)
  require change.days.has(day)
    or (day is :date(date) and change.days.has(:weekly(weekday_of(date))))
  require showers.has(Shower { owner, slot }) and slot.start >= now.cutoff_on(day)

  claim every minute in slot.start..slot.start + slot.minutes {
    water.water_at(schedule.tank, showers, minute) >= 60
  }

  claim every other in showers {
    other == Shower { owner, slot } or not other.slot.overlaps(slot)
  }

  prove would_be_fair_on(schedule, owner, change, day, now)
}
