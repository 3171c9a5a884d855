// What any change to an apartment has to keep to. `State.rules` applies these, so no mutation can
// skip one. In each, `user` is the id of whoever makes the change.
import ../share/days { LocalNow }
import ../share/fairness { Asked }
import ../share/reports { Listing, Report, is_listed }
import ../share/routine { Routine }
import ../share/tank { morning_end }
import ./kept_lists
import ./state { Apartment }

// What `Home.save` asks of an edit.
pub spec fn allow(before: Apartment, after: Apartment, user: Str, now: Moment) -> Bool {
  is_ordinary = (if keeps_showers_hot(before, after, now) returns is_kept { is_kept })
    and (if keeps_begun_showers(before, after, now) returns is_kept { is_kept })
  (is_ordinary or (if is_report(before, after, user, now) returns is_one { is_one }))
    and leaves_others_showers(before, after, user)
    and keeps_clock_times(before, after)
    and (if crosses_no_shower(before, after, now) returns is_kept { is_kept })
    and (if reopens_no_lost_list(before, after, now) returns is_kept { is_kept })
    and (if frees_leavers_showers(before, after, now) returns is_kept { is_kept })
    and keeps_outsiders_out(before, after, user)
    and respects_keeper(before, after, user)
}

// A shower that's added is hot and overlaps nothing, and no other that has yet to begin loses a hot
// minute.
pub fn keeps_showers_hot(before: Apartment, after: Apartment, now: Moment) -> Bool {
  claim result
    == fairness.is_fair_from(before.schedule, after.schedule, Asked {}, before.local_now(now))

  // Moving in, and anything else that leaves the schedule alone, needs no proof of its own.
  claim result or not identical(after.schedule, before.schedule)

  fairness.finds_fair_from(before.schedule, after.schedule, Asked {}, before.local_now(now))
}

pub fn leaves_others_showers(before: Apartment, after: Apartment, user: Str) -> Bool {
  claim if every id in after.roommates {
    id == user or identical(after.schedule.routines.get(id), before.schedule.routines.get(id))
  } {
    result
  }

  after.roommates.all(
    id => id == user or after.schedule.routines.get(id) == before.schedule.routines.get(id)
  )
}

// This goes for everyone who has a shower, whether or not they still live there.
pub fn keeps_begun_showers(before: Apartment, after: Apartment, now: Moment) -> Bool {
  spec at = before.local_now(now)
  claim result == after.schedule.has_same_past(before.schedule, at.first_morning(), at)

  local = before.local_now(now)
  first = local.first_morning()
  owners = before.schedule.routines.keys() + after.schedule.routines.keys()
  owners.all(id => {
    (was, saved) = (before.schedule.routine_of(id), after.schedule.routine_of(id))
    saved.begun(first, local) == was.begun(first, local)
      and saved.reports_on(first) == was.reports_on(first)
  })
}

// A report is let off the two rules about hot and begun showers. It leaves the tank, everyone else
// and every other day as they are.
pub fn is_report(before: Apartment, after: Apartment, user: Str, now: Moment) -> Bool {
  spec earlier = before.schedule
  spec later = after.schedule
  spec at = before.local_now(now)
  claim result
    == (at.minute < 12 * 60
      and after.time_zone == before.time_zone
      and later.tank == earlier.tank
      and (every id: Text {
        id == user or later.routines.get(id) == earlier.routines.get(id)
      })
      and reports.has_same_future(earlier.routine_of(user), later.routine_of(user), at.today)
      and is_one_report(earlier.routine_of(user), later.routine_of(user), at))

  local = before.local_now(now)
  (was, saved) = (before.schedule.routine_of(user), after.schedule.routine_of(user))
  local.minute < morning_end
    and after.time_zone == before.time_zone
    and after.schedule.tank == before.schedule.tank
    and before.schedule.routines.all(
      (id, routine) => id == user or after.schedule.routines.get(id) == routine
    )
    and after.schedule.routines.all((id, _) => id == user or before.schedule.routines.has(id))
    and keeps_later_days(was, saved, local)
    and reports_one_shower(was, saved, local)
}

fn keeps_later_days(before: Routine, after: Routine, now: LocalNow) -> Bool {
  claim result == reports.has_same_future(before, after, now.today)

  dates = before.dated.keys() + after.dated.keys() + before.reports.keys() + after.reports.keys()
  after.weekly == before.weekly and dates.filter(date => date > now.today).all(date => {
    after.slots_on(:date(date)) == before.slots_on(:date(date))
      and after.reports_on(date) == before.reports_on(date)
  })
}

// This shower is on today's list in `routine`, and not in `other`.
spec fn is_only_in(routine: Routine, other: Routine, shower: Listing, now: LocalNow) -> Bool {
  shower.date == now.today and is_listed(routine, shower) and not is_listed(other, shower)
}

// One shower that has begun today gives way to one that's marked as missed, or that's marked as
// reported, has ended and overlaps none of its owner's others.
pub spec fn is_one_report(before: Routine, after: Routine, now: LocalNow) -> Bool {
  opaque

  takes_one = every gone: Listing {
    if is_only_in(before, after, gone, now) {
      gone.slot.start < now.minute
        and (every other: Listing { other == gone or not is_only_in(before, after, other, now) })
        and (is_listed(after, Listing { ..gone, mark: :missed })
          or any added: Listing { is_only_in(after, before, added, now) })
    }
  }

  adds_one = every added: Listing {
    if is_only_in(after, before, added, now) {
      (every other: Listing { other == added or not is_only_in(after, before, other, now) })
        and match added.mark {
          :reserved => false
          :missed => any gone: Listing {
            is_only_in(before, after, gone, now) and gone.slot == added.slot
          }
          :reported => added.slot.end() <= now.minute
            and (every other in after.slots_on(:date(now.today)) {
              other == added.slot or not other.overlaps(added.slot)
            })
            and any was: Listing {
              was.date == now.today
                and is_listed(before, was)
                and (was.mark == :missed or not is_listed(after, was))
            }
        }
    }
  }

  takes_one and adds_one
}

// What `Report.apply` does has that shape.
pub proof fn replacing_is_one_report(
  before: Routine,
  after: Routine,
  report: Report,
  shown: Listing,
  reported: Listing,
  now: LocalNow,
) {
  require report.is_allowed(before, shown, now) and report.outcome(shown, now) == reported
  require reports.is_replaced(before, after, shown, reported)
  claim is_one_report(before, after, now)

  prove is_listed(after, reported)
  prove every gone: Listing { gone == shown or not is_only_in(before, after, gone, now) }
  prove every added: Listing {
    added == reported or not is_only_in(after, before, added, now)
  }

  prove shown == reported or shown.mark == :missed or is_only_in(before, after, shown, now)
  prove shown == reported or reported.mark == :missed or is_only_in(after, before, reported, now)
  prove if reported.mark == :missed {
    reported.slot == shown.slot
  } else {
    reported.mark == :reported and reported.slot.end() <= now.minute
  }

  // Each of their other showers is listed with one mark or the other, just as it was before.
  prove every other in after.slots_on(:date(now.today)) {
    reported.mark == :missed or other == reported.slot or not other.overlaps(reported.slot)
  } by {
    prove is_listed(after, Listing { date: now.today, slot: other, mark: :reserved })
      or is_listed(after, Listing { date: now.today, slot: other, mark: :reported })
  }
}

fn reports_one_shower(before: Routine, after: Routine, now: LocalNow) -> Bool {
  claim result == is_one_report(before, after, now)

  (was, saved) = (reports.listings(before, now.today), reports.listings(after, now.today))
  (gone, added) = (was.filter(it => not saved.has(it)), saved.filter(it => not was.has(it)))
  prove every shower: Listing { gone.has(shower) == is_only_in(before, after, shower, now) }
  prove every shower: Listing { added.has(shower) == is_only_in(after, before, shower, now) }
  prove gone.is_empty() or is_only_in(before, after, gone[0], now)
  prove added.is_empty() or is_only_in(after, before, added[0], now)

  // Two missed showers can look just alike, so a change to one may show on one side alone.
  is_a_swap = if added.is_empty() {
    gone.all(it => saved.has(Listing { ..it, mark: :missed }))
  } else {
    not gone.is_empty() or was.any(it => it.mark == :missed)
  }

  is_a_swap
    and gone.all(it => it == gone[0] and it.slot.start < now.minute)
    and added.all(
      it => it == added[0] and match it.mark {
        :reserved => false
        :missed => gone.any(other => other.slot == it.slot)
        :reported => it.slot.end() <= now.minute
          and after.slots_on(:date(now.today))
            .all(other => other == it.slot or not other.overlaps(it.slot))
      }
    )
}

// What an earlier leaver left behind may stay as it is, in case the clock has been set back.
pub fn frees_leavers_showers(before: Apartment, after: Apartment, now: Moment) -> Bool {
  claim result == every id, routine in after.schedule.routines {
    after.roommates.has(id)
      or routine.has_all_begun(before.local_now(now))
      or (not before.roommates.has(id) and before.schedule.routines.get(id) == routine)
  }

  local = before.local_now(now)
  after.schedule.routines.all((id, routine) => {
    after.roommates.has(id)
      or routine.dated.all((date, plan) => plan.all(slot => local.has_passed(date, slot.start)))
      or (not before.roommates.has(id) and before.schedule.routines.get(id) == routine)
  })
}

// Someone who lives there may change it, and anyone else may only move themselves in.
pub fn keeps_outsiders_out(before: Apartment, after: Apartment, user: Str) -> Bool {
  if before.roommates.has(user) { return after.roommates.all(id => before.roommates.has(id)) }
  after == Apartment { ..before, roommates: before.roommates + [Text(user)] }
}

// Anyone may move out, which replaces the invitation link.
pub fn respects_keeper(before: Apartment, after: Apartment, user: Str) -> Bool {
  before.keeper == user
    or (after.schedule.tank == before.schedule.tank
      and after.name == before.name
      and after.time_zone == before.time_zone
      and after.keeper == before.keeper
      and (after.invitation == before.invitation or not after.roommates.has(user))
      and before.roommates.all(id => id == user or after.roommates.has(id)))
}

pub fn locks_leavers_out(before: Apartment, after: Apartment) -> Bool {
  after.invitation != before.invitation or before.roommates.all(id => after.roommates.has(id))
}

// Whether an apartment may be created or deleted in this state.
pub fn is_only_users(apartment: Apartment, user: Str) -> Bool {
  apartment.roommates.all(id => id == user)
}

// ## Time zones

pub fn keeps_clock_times(before: Apartment, after: Apartment) -> Bool {
  after.time_zone == before.time_zone or after.schedule == before.schedule
}

// A new time zone doesn't change which showers have begun, or that a reported one has ended.
pub fn crosses_no_shower(before: Apartment, after: Apartment, now: Moment) -> Bool {
  claim result
    == (after.time_zone == before.time_zone
      or before.clock_change(after.time_zone, now).keeps_past_of(before.schedule))

  after.time_zone == before.time_zone
    or before.clock_change(after.time_zone, now).crossed(before.schedule) is none
}

pub fn reopens_no_lost_list(before: Apartment, after: Apartment, now: Moment) -> Bool {
  if after.time_zone == before.time_zone { return true }
  change = before.clock_change(after.time_zone, now)
  change.now.first_morning() >= kept_lists.first_kept(before, change.was)
}

// That rule goes by the record of kept lists, and this one keeps the record true.
pub fn notes_lost_lists(before: Apartment, after: Apartment, now: Moment) -> Bool {
  local = before.local_now(now)
  local.recent_mornings().all(date => {
    date < kept_lists.first_kept(after, local)
      or (date >= kept_lists.first_kept(before, local)
        and after.schedule.has_same_list(before.schedule, date))
  })
}
