// Finding how late someone can start their shower.
import time { Date }
import ./days { Day, LocalNow }
import ./fairness { Asked, finds_fair_on, other_skips_change_nothing, would_be_fair_on }
import ./refusals
import ./routine { Change, Dates, Days }
import ./schedule { Schedule }
import ./tank { morning_end, morning_start }
import ./water { Length, Slot }

// A shower that has to be over by the minute `out_by`, at the same time on each of `days`.
// `may_skip` has the dates that its owner has agreed to go without.
pub data Wish { owner: Text, days: Days, minutes: Length, out_by: Int, may_skip: Dates = [] }

fn Wish.is_accepted_at(self, slot: Slot, schedule: Schedule, now: LocalNow) -> Bool {
  change = refusals.change_for(schedule, @owner, @days, slot, @may_skip, now)
  refusals.find(schedule, @owner, change, now) is none
}

spec fn Wish.is_met_by(self, slot: Slot, schedule: Schedule, now: LocalNow) -> Bool {
  slot.minutes == @minutes
    and slot.start + slot.minutes <= @out_by
    and refusals.find(
      schedule,
      @owner,
      refusals.change_for(schedule, @owner, @days, slot, @may_skip, now),
      now,
    ) is none
}

// Every start is tried, since the ones that work needn't be next to each other.
pub fn Wish.latest(self, schedule: Schedule, now: LocalNow) -> Slot? {
  claim if result is some(slot) { @is_met_by(slot, schedule, now) }
  claim every slot: Slot {
    if @is_met_by(slot, schedule, now) { result is some(latest) and slot.start <= latest.start }
  }

  if @out_by < morning_start + @minutes { return none }
  for start in reverse morning_start..=min(@out_by, morning_end) - @minutes {
    slot = Slot { start, minutes: @minutes }
    if @is_accepted_at(slot, schedule, now) { return slot }
  }

  none
}

// ## A later start, by skipping dates

// A weekly shower that works if its owner goes without on the dates in `skipped`.
pub data SkippingOffer { slot: Slot, skipped: Dates }

pub data Offers { first: Slot?, second: SkippingOffer? }

spec fn Wish.skipping(self, slot: Slot, skipped: Dates) -> Change {
  Change { days: @days, slot, skipped }
}

spec fn Wish.is_met_by_skipping(
  self,
  offer: SkippingOffer,
  schedule: Schedule,
  now: LocalNow,
) -> Bool {
  every day in @days { day is :weekly(_) }
    and offer.slot.minutes == @minutes
    and offer.slot.start + offer.slot.minutes <= @out_by
    and refusals.is_accepted(schedule, @owner, @skipping(offer.slot, offer.skipped), now)
}

// It skips just the dates on which its start wouldn't work.
spec fn Wish.needs_just(
  self,
  slot: Slot,
  skipped: Dates,
  schedule: Schedule,
  now: LocalNow,
) -> Bool {
  every date: Date {
    skipped.has(date) != would_be_fair_on(schedule, @owner, @skipping(slot, []), :date(date), now)
  }
}

// The latest start, and a later one if skipping more dates would allow that.
pub fn Wish.offers(self, schedule: Schedule, now: LocalNow) -> Offers {
  claim result.first == @latest(schedule, now)

  // The second offer would be accepted, gains something, and skips no more than it has to.
  claim if result.second is some(offer) {
    @is_met_by_skipping(offer, schedule, now)
      and offer.slot.start > (result.first?.start else 0)
      and @needs_just(offer.slot, offer.skipped, schedule, now)
  }

  // No start that's later than both offers would do, whatever dates were skipped.
  claim every other: SkippingOffer {
    if @is_met_by_skipping(other, schedule, now) {
      other.slot.start <= (result.second?.slot.start else result.first?.start else 0)
    }
  }

  first = @latest(schedule, now)
  if @days.any(day => day is :date(_)) { return Offers { first, second: none } }

  earliest = if first is some(slot) { slot.start + 1 } else { morning_start }
  for start in reverse earliest..=min(@out_by, morning_end) - @minutes {
    slot = Slot { start, minutes: @minutes }
    if @skips_needed(slot, schedule, now) is some(skipped) {
      return Offers { first, second: SkippingOffer { slot, skipped } }
    }
  }

  Offers { first, second: none }
}

// The dates that a weekly shower has to skip, or none if no choice of dates would get it accepted.
fn Wish.skips_needed(self, slot: Slot, schedule: Schedule, now: LocalNow) -> Dates? {
  claim match result {
    some(skipped) => refusals.is_accepted(schedule, @owner, @skipping(slot, skipped), now)
      and @needs_just(slot, skipped, schedule, now)
    none => every skipped: Dates {
      not refusals.is_accepted(schedule, @owner, @skipping(slot, skipped), now)
    }
  }

  prove every skipped: Dates {
    if refusals.is_accepted(schedule, @owner, @skipping(slot, skipped), now) {
      @skips_all_that_it_spoils(slot, skipped, schedule, now)
    }
  } by {
    if refusals.is_accepted(schedule, @owner, @skipping(slot, skipped), now) {
      spoiled_days_are_skipped(self, slot, skipped, schedule, now)
    }
  }

  // Most starts fail here, which is far quicker than trying every date.
  whole = Change { days: @days, slot }
  (proposed, asked) = (schedule.after(@owner, whole, now), Asked(@owner, whole))
  proof fairness.is_fair_as_expected(schedule, proposed, @owner, whole, now)
  if @days.any(
    day => day is :weekly(_) and not finds_fair_on(schedule, proposed, asked, day, now)
  ) {
    return none
  }

  open: Dates = now.open_dates()
  change = refusals.change_for(schedule, @owner, @days, slot, open, now)
  if refusals.find(schedule, @owner, change, now) is none { return change.skipped }

  prove every skipped: Dates {
    not refusals.is_accepted(schedule, @owner, @skipping(slot, skipped), now)
  } by {
    if refusals.is_accepted(schedule, @owner, @skipping(slot, skipped), now) {
      prove @needs_just(slot, change.skipped, schedule, now)
      fewest_skips_do(self, slot, skipped, change.skipped, schedule, now)
    }
  }

  none
}

// ## Why no other choice of dates would do

spec fn Wish.skips_all_that_it_spoils(
  self,
  slot: Slot,
  skipped: Dates,
  schedule: Schedule,
  now: LocalNow,
) -> Bool {
  every day: Day {
    if not would_be_fair_on(schedule, @owner, @skipping(slot, []), day, now) {
      day is :date(date) and skipped.has(date)
    }
  }
}

proof fn spoiled_days_are_skipped(
  wish: Wish,
  slot: Slot,
  skipped: Dates,
  schedule: Schedule,
  now: LocalNow,
) {
  require refusals.is_accepted(schedule, wish.owner, wish.skipping(slot, skipped), now)
  claim wish.skips_all_that_it_spoils(slot, skipped, schedule, now)

  prove every day: Day {
    if not would_be_fair_on(schedule, wish.owner, wish.skipping(slot, []), day, now) {
      day is :date(date) and skipped.has(date)
    }
  } by {
    if not (day is :date(date) and skipped.has(date)) {
      other_skips_change_nothing(
        schedule,
        wish.owner,
        wish.skipping(slot, []),
        wish.skipping(slot, skipped),
        day,
        now,
      )
    }
  }
}

// If any choice of skips is accepted, so is skipping just the dates that wouldn't work.
proof fn fewest_skips_do(
  wish: Wish,
  slot: Slot,
  skipped: Dates,
  fewest: Dates,
  schedule: Schedule,
  now: LocalNow,
) {
  require refusals.is_accepted(schedule, wish.owner, wish.skipping(slot, skipped), now)
  require wish.needs_just(slot, fewest, schedule, now)
  claim refusals.is_accepted(schedule, wish.owner, wish.skipping(slot, fewest), now)

  spoiled_days_are_skipped(wish, slot, skipped, schedule, now)
  change = wish.skipping(slot, fewest)
  prove every day: Day { would_be_fair_on(schedule, wish.owner, change, day, now) } by {
    if day is :date(date) and fewest.has(date) {
      other_skips_change_nothing(
        schedule,
        wish.owner,
        change,
        wish.skipping(slot, skipped),
        day,
        now,
      )
    } else {
      other_skips_change_nothing(schedule, wish.owner, change, wish.skipping(slot, []), day, now)
    }
  }
}
