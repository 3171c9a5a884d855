// What any change to an apartment has to keep to. `State.rules` applies these, so no mutation can
// skip one. In each, `user` is the id of whoever makes the change.
import ../share/days { LocalNow }
import ../share/reports { Listing }
import ../share/routine { Routine }
import ../share/schedule { Asked }
import ../share/tank { morning_end }
import ./state { Apartment }

// What `Home.save` asks of an edit.
pub spec fn allow(before: Apartment, after: Apartment, user: Str, now: Moment) -> Bool {
  is_ordinary = (if keeps_showers_hot(before, after, now) returns is_kept { is_kept })
    and (if keeps_begun_showers(before, after, now) returns is_kept { is_kept })
  (is_ordinary or (if is_report(before, after, user, now) returns is_one { is_one }))
    and leaves_others_showers(before, after, user)
    and (if frees_leavers_showers(before, after, now) returns is_kept { is_kept })
    and keeps_outsiders_out(before, after, user)
    and respects_keeper(before, after, user)
}

// A shower that's added is hot and overlaps nothing, and no other that has yet to begin loses a hot
// minute.
pub fn keeps_showers_hot(before: Apartment, after: Apartment, now: Moment) -> Bool {
  claim result == after.schedule.is_fair_from(before.schedule, Asked {}, before.local_now(now))

  after.schedule.spares_all(before.schedule, Asked {}, before.local_now(now))
}

pub fn leaves_others_showers(before: Apartment, after: Apartment, user: Str) -> Bool {
  claim if every id in after.roommates {
    id == user or identical(after.schedule.routines.get(id), before.schedule.routines.get(id))
  } {
    result
  }

  after.roommates.all(
    id => id == user or after.schedule.routines.get(id) == before.schedule.routines.get(id)
  )
}

// This goes for everyone who has a shower, whether or not they still live there.
pub fn keeps_begun_showers(before: Apartment, after: Apartment, now: Moment) -> Bool {
  claim result
    == (after.time_zone == before.time_zone
      and after.schedule.has_same_past(
        before.schedule,
        before.local_now(now).first_morning(),
        before.local_now(now),
      ))

  local = before.local_now(now)
  first = local.first_morning()
  owners = before.schedule.routines.keys() + after.schedule.routines.keys()
  after.time_zone == before.time_zone and owners.all(id => {
    (was, saved) = (before.schedule.routine_of(id), after.schedule.routine_of(id))
    saved.begun(first, local) == was.begun(first, local)
      and saved.reports_on(first) == was.reports_on(first)
  })
}

// A report is let off the two rules about hot and begun showers. It leaves the tank, everyone else
// and every other day as they are.
pub fn is_report(before: Apartment, after: Apartment, user: Str, now: Moment) -> Bool {
  local = before.local_now(now)
  (was, saved) = (before.schedule.routine_of(user), after.schedule.routine_of(user))
  owners = before.schedule.routines.keys() + after.schedule.routines.keys()
  local.minute < morning_end
    and after.time_zone == before.time_zone
    and after.schedule.tank == before.schedule.tank
    and owners.all(
      id => id == user or after.schedule.routines.get(id) == before.schedule.routines.get(id)
    )
    and keeps_later_days(was, saved, local)
    and reports_one_shower(was, saved, local)
}

fn keeps_later_days(before: Routine, after: Routine, now: LocalNow) -> Bool {
  claim result == reports.has_same_future(before, after, now.today)

  dates = before.dated.keys() + after.dated.keys() + before.reports.keys() + after.reports.keys()
  after.weekly == before.weekly and dates.filter(date => date > now.today).all(date => {
    after.slots_on(:date(date)) == before.slots_on(:date(date))
      and after.reports_on(date) == before.reports_on(date)
  })
}

// One shower that has begun today gives way to one that's marked as missed or reported.
fn reports_one_shower(before: Routine, after: Routine, now: LocalNow) -> Bool {
  (was, saved) = (reports.listings(before, now.today), reports.listings(after, now.today))
  (gone, added) = (was.filter(it => not saved.has(it)), saved.filter(it => not was.has(it)))

  // Two missed showers can look just alike, so a change to one may show on one side alone.
  is_a_swap = if added.is_empty() {
    gone.all(it => saved.has(Listing { ..it, mark: :missed }))
  } else {
    not gone.is_empty() or was.any(it => it.mark == :missed)
  }

  is_a_swap
    and gone.all(it => it == gone[0] and it.slot.start < now.minute)
    and added.all(
      it => it == added[0] and match it.mark {
        :reserved => false
        :missed => gone.any(other => other.slot == it.slot)
        :reported => it.slot.end() <= now.minute
          and after.slots_on(:date(now.today))
            .all(other => other == it.slot or not other.overlaps(it.slot))
      }
    )
}

// What an earlier leaver left behind may stay as it is, in case the clock has been set back.
pub fn frees_leavers_showers(before: Apartment, after: Apartment, now: Moment) -> Bool {
  claim result == every id, routine in after.schedule.routines {
    after.roommates.has(id)
      or routine.has_all_begun(before.local_now(now))
      or (not before.roommates.has(id) and before.schedule.routines.get(id) == routine)
  }

  local = before.local_now(now)
  after.schedule.routines.all((id, routine) => {
    after.roommates.has(id)
      or routine.dated.all((date, plan) => plan.all(slot => local.has_passed(date, slot.start)))
      or (not before.roommates.has(id) and before.schedule.routines.get(id) == routine)
  })
}

// Someone who lives there may change it, and anyone else may only move themselves in.
pub fn keeps_outsiders_out(before: Apartment, after: Apartment, user: Str) -> Bool {
  if before.roommates.has(user) { return after.roommates.all(id => before.roommates.has(id)) }
  after == Apartment { ..before, roommates: before.roommates + [Text(user)] }
}

// Anyone may move out, which replaces the invitation link.
pub fn respects_keeper(before: Apartment, after: Apartment, user: Str) -> Bool {
  before.keeper == user
    or (after.schedule.tank == before.schedule.tank
      and after.name == before.name
      and after.keeper == before.keeper
      and (after.invitation == before.invitation or not after.roommates.has(user))
      and before.roommates.all(id => id == user or after.roommates.has(id)))
}

pub fn locks_leavers_out(before: Apartment, after: Apartment) -> Bool {
  after.invitation != before.invitation or before.roommates.all(id => after.roommates.has(id))
}

// Whether an apartment may be created or deleted in this state.
pub fn is_only_users(apartment: Apartment, user: Str) -> Bool {
  apartment.roommates.all(id => id == user)
}
