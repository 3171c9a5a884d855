// Reporting what really became of a shower that has begun. The page asks these same functions, so
// it offers what the server would accept.
import time { Date }
import ./days { Day, LocalNow }
import ./routine { Reports, Routine }
import ./tank { morning_end }
import ./water { Length, Slot }
import ./wording

pub type Mark = reserved | reported | missed

// One of someone's showers, as a morning's list shows it.
pub data Listing { date: Date, slot: Slot, mark: Mark }

// Showers are listed by their starts, and a missed one comes before another with the same start.
pub fn Listing.place_in_list(self) -> (Int, Bool) { (@slot.start, @mark != :missed) }

pub spec fn is_listed(routine: Routine, listing: Listing) -> Bool {
  Reports { timed, missed } = routine.reports_on(listing.date)
  if listing.mark == :missed { return missed.has(listing.slot) }
  routine.slots_on(:date(listing.date)).has(listing.slot)
    and timed.has(listing.slot) == (listing.mark == :reported)
}

// Someone's showers on this date, in order.
pub fn listings(routine: Routine, date: Date) -> List<Listing> {
  claim every listing: Listing {
    result.has(listing) == (listing.date == date and is_listed(routine, listing))
  }

  Reports { timed, missed } = routine.reports_on(date)
  taken = routine.slots_on(:date(date))
    .map(slot => Listing { date, slot, mark: if timed.has(slot) { :reported } else { :reserved } })

  all = missed.map(slot => Listing { date, slot, mark: :missed }) + taken
  all.sorted_by(it => it.place_in_list())
}

pub type Report = missed | out | corrected(Slot)

pub type Objection =
  | has_not_begun
  | morning_is_over
  | is_not_listed
  | too_late_to_get_out
  | has_not_ended
  | overlaps_own(Slot)

// What this report makes of the shower, or none if it's too late to say "I'm out".
pub fn Report.outcome(self, shown: Listing, now: LocalNow) -> Listing? {
  claim if result is some(reported) {
    reported.date == shown.date and match self {
      :missed => reported.mark == :missed and reported.slot == shown.slot
      :out => reported.mark == :reported
        and reported.slot.start == shown.slot.start
        and reported.slot.start + reported.slot.minutes == now.minute
      :corrected(slot) => reported.mark == :reported and reported.slot == slot
    }
  }

  match self {
    :missed => Listing { ..shown, mark: :missed }
    :corrected(slot) => Listing { ..shown, slot, mark: :reported }
    :out => {
      if shown.mark != :reserved or now.minute > morning_end { return none }
      slot = Slot { start: shown.slot.start, minutes: try Length.of(now.minute - shown.slot.start) }
      Listing { ..shown, slot, mark: :reported }
    }
  }
}

// The owner of `routine` may make this report on the shower that their screen showed. What it does
// to anyone's water makes no difference.
pub spec fn Report.is_allowed(self, routine: Routine, shown: Listing, now: LocalNow) -> Bool {
  start = shown.slot.start
  is_listed(routine, shown)
    and shown.date == now.today
    and start < now.minute < 12 * 60
    and match self {
      :missed => true
      :out => shown.mark == :reserved
        and now.minute - start <= 60
        and is_free(routine, shown, start, now.minute)
      :corrected(slot) => slot.start + slot.minutes <= now.minute
        and is_free(routine, shown, slot.start, slot.start + slot.minutes)
    }
}

// They have no other shower between these minutes, apart from any that they missed.
spec fn is_free(routine: Routine, shown: Listing, from: Int, until: Int) -> Bool {
  every other in routine.slots_on(:date(shown.date)) {
    (other == shown.slot and shown.mark != :missed)
      or other.start + other.minutes <= from
      or until <= other.start
  }
}

pub fn Report.objection(self, routine: Routine, shown: Listing, now: LocalNow) -> Objection? {
  claim (result is none) == @is_allowed(routine, shown, now)

  if not now.has_passed(shown.date, shown.slot.start) { return :has_not_begun }
  if shown.date != now.today or now.minute >= morning_end { return :morning_is_over }
  if not listings(routine, shown.date).has(shown) { return :is_not_listed }

  reported = @outcome(shown, now) else return :too_late_to_get_out
  if reported.mark == :missed { return none }
  if reported.slot.end() > now.minute { return :has_not_ended }
  other_slots(routine, shown)
    .first_where(other => other.overlaps(reported.slot))
    .map(other => :overlaps_own(other))
}

// The showers that they take that morning, apart from this one.
fn other_slots(routine: Routine, shown: Listing) -> List<Slot> {
  claim every slot: Slot {
    result.has(slot)
      == (routine.slots_on(:date(shown.date)).has(slot)
        and (shown.mark == :missed or slot != shown.slot))
  }

  routine.slots_on(:date(shown.date)).filter(slot => shown.mark == :missed or slot != shown.slot)
}

pub fn Objection.explain(self) -> Text {
  match self {
    :has_not_begun => "You can only report on a shower that has begun."
    :morning_is_over => "That morning is over, so it's too late to report."
    :is_not_listed => "Your shower has been changed since you saw it. Take another look."
    :too_late_to_get_out => "It's too late to say that you're out. Correct the shower instead."
    :has_not_ended => "A reported shower has to have ended by now."
    :overlaps_own(slot) => "That overlaps your other shower, {wording.span(slot)}."
  }
}

// `reported` has taken the place of `shown` on its date, and every other shower is as it was.
pub spec fn is_replaced(
  before: Routine,
  after: Routine,
  shown: Listing,
  reported: Listing,
) -> Bool {
  (was, saved) = (before.reports_on(shown.date).missed, after.reports_on(shown.date).missed)

  // Two missed showers can look just alike, so those are counted.
  has_right_missed = is_permutation(saved + if_missed(shown), was + if_missed(reported))
  has_right_others = every listing: Listing {
    if listing.date == shown.date and listing.mark != :missed {
      is_listed(after, listing)
        == (listing == reported or (listing != shown and is_listed(before, listing)))
    }
  }

  has_right_missed and has_right_others and has_same_future(before, after, shown.date)
}

spec fn if_missed(listing: Listing) -> [Slot] {
  if listing.mark == :missed { [listing.slot] } else { [] }
}

// The weekly showers are the same, and so is each date after `today`.
pub spec fn has_same_future(before: Routine, after: Routine, today: Date) -> Bool {
  after.weekly == before.weekly and every date: Date {
    if date > today {
      after.slots_on(:date(date)) == before.slots_on(:date(date))
        and after.reports_on(date) == before.reports_on(date)
    }
  }
}

// Makes a report that there's no objection to.
pub fn Report.apply(self, edit routine: Routine, shown: Listing, now: LocalNow) {
  require @objection(routine, shown, now) is none
  claim @outcome(shown, now) is some(reported)
    and is_replaced(old routine, routine, shown, reported)

  reported = @outcome(shown, now) else panic("there would be an objection")
  var plan = other_slots(routine, shown), reports = routine.reports_on(shown.date)
  if shown.mark == :missed {
    reports.missed.remove(reports.missed.find(shown.slot) else panic("it's listed"))
  } else {
    reports.timed.retain(slot => slot != shown.slot)
  }

  if reported.mark == :missed {
    reports.missed.push(reported.slot)
  } else {
    reports.timed.push(reported.slot)
    plan.push(reported.slot)
  }

  routine.dated[shown.date] = plan.sorted_by(slot => slot.start)
  routine.reports[shown.date] = reports
  routine.tidy(shown.date)
}
