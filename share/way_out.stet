// What's offered to someone who has missed their shower, or whose shower would run cold.
import ./days { LocalNow }
import ./refusals
import ./reports { Listing, is_listed }
import ./routine { Change, Routine }
import ./schedule { Schedule }
import ./tank { morning_end, morning_start }
import ./warmth
import ./water { Slot }

// None of their showers today starts later. A missed one gives way to another with the same start.
spec fn is_last(routine: Routine, shower: Listing, now: LocalNow) -> Bool {
  shower.date == now.today and is_listed(routine, shower) and every other: Listing {
    if other.date == now.today and is_listed(routine, other) {
      other.slot.start < shower.slot.start
        or (other.slot.start == shower.slot.start
          and (other.mark == :missed or shower.mark != :missed))
    }
  }
}

fn last_shower(routine: Routine, now: LocalNow) -> Listing? {
  claim match result {
    some(shower) => is_last(routine, shower, now)
    none => every shower: Listing { shower.date != now.today or not is_listed(routine, shower) }
  }

  reports.listings(routine, now.today).max_by(it => it.place_in_list())
}

// The owner's last shower today, if it's missed, or has yet to begin and would run cold.
pub fn lost_shower(schedule: Schedule, owner: Str, now: LocalNow) -> Listing? {
  claim match last_shower(schedule.routine_of(owner), now) {
    some(last)
      if now.minute < 12 * 60
        and (last.mark == :missed or warmth.would_run_cold(schedule, last.slot, now)) =>
          result == last
    else => result is none
  }

  if now.minute >= morning_end { return none }
  last = try last_shower(schedule.routine_of(owner), now)
  if last.mark == :missed or warmth.would_run_cold(schedule, last.slot, now) { last } else { none }
}

// A way out is reserved for today alone.
pub fn change_to(slot: Slot, now: LocalNow) -> Change { Change { days: [:date(now.today)], slot } }

spec fn is_accepted(schedule: Schedule, owner: Str, slot: Slot, now: LocalNow) -> Bool {
  refusals.is_accepted(schedule, owner, change_to(slot, now), now)
}

// The soonest start at the same length. Every start is tried, since those that work needn't be next
// to each other.
pub fn soonest(schedule: Schedule, owner: Str, lost: Listing, now: LocalNow) -> Slot? {
  claim if result is some(slot) {
    slot.minutes == lost.slot.minutes
      and slot.start >= now.minute
      and is_accepted(schedule, owner, slot, now)
  }

  claim every slot: Slot {
    if slot.minutes == lost.slot.minutes and is_accepted(schedule, owner, slot, now) {
      result is some(offer) and offer.start <= slot.start
    }
  }

  // Nothing that starts before now is accepted.
  prove every slot: Slot {
    slot.start >= now.minute or not refusals.is_accepted(schedule, owner, change_to(slot, now), now)
  }

  minutes = lost.slot.minutes
  for start in max(now.minute, morning_start)..=morning_end - minutes {
    slot = Slot { start, minutes }
    if refusals.find(schedule, owner, change_to(slot, now), now) is none { return slot }
  }

  none
}

// The longest shorter shower at its own start, or right now for a missed one. There's none if the
// full length can start then.
pub fn shorter(schedule: Schedule, owner: Str, lost: Listing, now: LocalNow) -> Slot? {
  spec at = if lost.mark == :missed { now.minute } else { lost.slot.start }
  spec full_length_fits = any slot: Slot {
    slot.start == at
      and slot.minutes == lost.slot.minutes
      and is_accepted(schedule, owner, slot, now)
  }

  claim if result is some(slot) {
    slot.start == at
      and slot.minutes < lost.slot.minutes
      and is_accepted(schedule, owner, slot, now)
      and not full_length_fits
  }

  claim full_length_fits or every slot: Slot {
    if slot.start == at
        and slot.minutes < lost.slot.minutes
        and is_accepted(schedule, owner, slot, now) {
      result is some(offer) and offer.minutes >= slot.minutes
    }
  }

  start: Int = if lost.mark == :missed { now.minute } else { lost.slot.start }
  if not (morning_start <= start < morning_end) { return none }
  for minutes in reverse 1..=min(lost.slot.minutes, morning_end - start) {
    slot = Slot { start, minutes }
    if refusals.find(schedule, owner, change_to(slot, now), now) is none {
      return if minutes < lost.slot.minutes { slot } else { none }
    }
  }

  none
}
