// Finding how late someone can start their shower.
import ./days { LocalNow }
import ./routine { Change, Dates, Days }
import ./schedule { Schedule }
import ./tank { morning_end, morning_start }
import ./water { Length, Slot }

// A shower that has to be over by the minute `out_by`, at the same time on each of `days`.
// `may_skip` has the dates that its owner has agreed to go without.
pub data Wish { owner: Text, days: Days, minutes: Length, out_by: Int, may_skip: Dates = [] }

// What the reserve form sends for this slot.
pub fn Wish.change_at(self, slot: Slot, schedule: Schedule, now: LocalNow) -> Change {
  schedule.change_for(@owner, @days, slot, @may_skip, now)
}

fn Wish.is_accepted_at(self, slot: Slot, schedule: Schedule, now: LocalNow) -> Bool {
  schedule.refusal(@owner, @change_at(slot, schedule, now), now) is none
}

spec fn Wish.is_met_by(self, slot: Slot, schedule: Schedule, now: LocalNow) -> Bool {
  slot.minutes == @minutes
    and slot.start + slot.minutes <= @out_by
    and schedule.refusal(@owner, schedule.change_for(@owner, @days, slot, @may_skip, now), now)
      is none
}

// Every start is tried, since the ones that work needn't be next to each other.
pub fn Wish.latest(self, schedule: Schedule, now: LocalNow) -> Slot? {
  claim if result is some(slot) { @is_met_by(slot, schedule, now) }
  claim every slot: Slot {
    if @is_met_by(slot, schedule, now) { result is some(latest) and slot.start <= latest.start }
  }

  if @out_by < morning_start + @minutes { return none }
  for start in reverse morning_start..=min(@out_by, morning_end) - @minutes {
    slot = Slot { start, minutes: @minutes }
    if @is_accepted_at(slot, schedule, now) { return slot }
  }

  none
}
