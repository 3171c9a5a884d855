// Tells whether a change to an apartment is one report, and nothing more. `State.rules` sees what's
// saved and not what was asked, so this goes by the change's shape, and never calls `Report.apply`.
import ../share/days { LocalNow }
import ../share/reports { Listing, Report, is_listed }
import ../share/routine { Routine }
import ../share/tank { morning_end }
import ./state { Apartment }

// A report leaves the tank, the zone, everyone else and every later day as they are.
pub fn is_report(before: Apartment, after: Apartment, user: Str, now: Moment) -> Bool {
  spec earlier = before.schedule
  spec later = after.schedule
  spec at = before.local_now(now)
  claim result
    == (at.minute < 12 * 60
      and after.time_zone == before.time_zone
      and later.tank == earlier.tank
      and (every id: Text {
        id == user or later.routines.get(id) == earlier.routines.get(id)
      })
      and reports.has_same_future(earlier.routine_of(user), later.routine_of(user), at.today)
      and is_one_report(earlier.routine_of(user), later.routine_of(user), at))

  local = before.local_now(now)
  (was, saved) = (before.schedule.routine_of(user), after.schedule.routine_of(user))
  local.minute < morning_end
    and after.time_zone == before.time_zone
    and after.schedule.tank == before.schedule.tank
    and before.schedule.routines.all(
      (id, routine) => id == user or after.schedule.routines.get(id) == routine
    )
    and after.schedule.routines.all((id, _) => id == user or before.schedule.routines.has(id))
    and keeps_later_days(was, saved, local)
    and reports_one_shower(was, saved, local)
}

fn keeps_later_days(before: Routine, after: Routine, now: LocalNow) -> Bool {
  claim result == reports.has_same_future(before, after, now.today)

  dates = before.dated.keys() + after.dated.keys() + before.reports.keys() + after.reports.keys()
  after.weekly == before.weekly and dates.filter(date => date > now.today).all(date => {
    after.slots_on(:date(date)) == before.slots_on(:date(date))
      and after.reports_on(date) == before.reports_on(date)
  })
}

// This shower is on today's list in `routine`, and not in `other`.
spec fn is_only_in(routine: Routine, other: Routine, shower: Listing, now: LocalNow) -> Bool {
  shower.date == now.today and is_listed(routine, shower) and not is_listed(other, shower)
}

// One shower that has begun today gives way to one that's marked as missed, or that's marked as
// reported, has ended and overlaps none of its owner's others.
pub spec fn is_one_report(before: Routine, after: Routine, now: LocalNow) -> Bool {
  opaque

  takes_one = every gone: Listing {
    if is_only_in(before, after, gone, now) {
      gone.slot.start < now.minute
        and (every other: Listing { other == gone or not is_only_in(before, after, other, now) })
        and (is_listed(after, Listing { ..gone, mark: :missed })
          or any added: Listing { is_only_in(after, before, added, now) })
    }
  }

  adds_one = every added: Listing {
    if is_only_in(after, before, added, now) {
      (every other: Listing { other == added or not is_only_in(after, before, other, now) })
        and match added.mark {
          :reserved => false
          :missed => any gone: Listing {
            is_only_in(before, after, gone, now) and gone.slot == added.slot
          }
          :reported => added.slot.end() <= now.minute
            and (every other in after.slots_on(:date(now.today)) {
              other == added.slot or not other.overlaps(added.slot)
            })
            and any was: Listing {
              was.date == now.today
                and is_listed(before, was)
                and (was.mark == :missed or not is_listed(after, was))
            }
        }
    }
  }

  takes_one and adds_one
}

fn reports_one_shower(before: Routine, after: Routine, now: LocalNow) -> Bool {
  claim result == is_one_report(before, after, now)

  (was, saved) = (reports.listings(before, now.today), reports.listings(after, now.today))
  (gone, added) = (was.filter(it => not saved.has(it)), saved.filter(it => not was.has(it)))
  prove every shower: Listing { gone.has(shower) == is_only_in(before, after, shower, now) }
  prove every shower: Listing { added.has(shower) == is_only_in(after, before, shower, now) }
  prove gone.is_empty() or is_only_in(before, after, gone[0], now)
  prove added.is_empty() or is_only_in(after, before, added[0], now)

  // Two missed showers can look just alike, so a change to one may show on one side alone.
  is_a_swap = if added.is_empty() {
    gone.all(it => saved.has(Listing { ..it, mark: :missed }))
  } else {
    not gone.is_empty() or was.any(it => it.mark == :missed)
  }

  is_a_swap
    and gone.all(it => it == gone[0] and it.slot.start < now.minute)
    and added.all(
      it => it == added[0] and match it.mark {
        :reserved => false
        :missed => gone.any(other => other.slot == it.slot)
        :reported => it.slot.end() <= now.minute
          and after.slots_on(:date(now.today))
            .all(other => other == it.slot or not other.overlaps(it.slot))
      }
    )
}

// What `Report.apply` does has that shape.
pub proof fn replacing_is_one_report(
  before: Routine,
  after: Routine,
  report: Report,
  shown: Listing,
  reported: Listing,
  now: LocalNow,
) {
  require report.is_allowed(before, shown, now) and report.outcome(shown, now) == reported
  require reports.is_replaced(before, after, shown, reported)
  claim is_one_report(before, after, now)

  prove is_listed(after, reported)
  prove every gone: Listing { gone == shown or not is_only_in(before, after, gone, now) }
  prove every added: Listing {
    added == reported or not is_only_in(after, before, added, now)
  }

  prove shown == reported or shown.mark == :missed or is_only_in(before, after, shown, now)
  prove shown == reported or reported.mark == :missed or is_only_in(after, before, reported, now)
  prove if reported.mark == :missed {
    reported.slot == shown.slot
  } else {
    reported.mark == :reported and reported.slot.end() <= now.minute
  }

  // Each of their other showers is listed with one mark or the other, just as it was before.
  prove every other in after.slots_on(:date(now.today)) {
    reported.mark == :missed or other == reported.slot or not other.overlaps(reported.slot)
  } by {
    prove is_listed(after, Listing { date: now.today, slot: other, mark: :reserved })
      or is_listed(after, Listing { date: now.today, slot: other, mark: :reported })
  }
}
