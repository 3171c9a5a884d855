// What any change to an apartment has to keep to. `State.rules` applies these, so no mutation can
// skip one. In each, `user` is the id of whoever makes the change.
import ../share/fairness { Asked }
import ./kept_lists
import ./report_rule { is_report }
import ./state { Apartment }

// ## Showers
//
// A report is let off the first two of these. report_rule.stet says what counts as one.

// A shower that's added is hot and overlaps nothing, and no other that has yet to begin loses a hot
// minute.
pub fn keeps_showers_hot(before: Apartment, after: Apartment, now: Moment) -> Bool {
  claim result
    == fairness.is_fair_from(before.schedule, after.schedule, Asked {}, before.local_now(now))

  // Moving in, and anything else that leaves the schedule alone, needs no proof of its own.
  claim result or not identical(after.schedule, before.schedule)

  fairness.finds_fair_from(before.schedule, after.schedule, Asked {}, before.local_now(now))
}

// This goes for everyone who has a shower, whether or not they still live there.
pub fn keeps_begun_showers(before: Apartment, after: Apartment, now: Moment) -> Bool {
  spec at = before.local_now(now)
  claim result == after.schedule.has_same_past(before.schedule, at.first_morning(), at)

  local = before.local_now(now)
  first = local.first_morning()
  owners = before.schedule.routines.keys() + after.schedule.routines.keys()
  owners.all(id => {
    (was, saved) = (before.schedule.routine_of(id), after.schedule.routine_of(id))
    saved.begun(first, local) == was.begun(first, local)
      and saved.reports_on(first) == was.reports_on(first)
  })
}

pub fn leaves_others_showers(before: Apartment, after: Apartment, user: Str) -> Bool {
  claim if every id in after.roommates {
    id == user or identical(after.schedule.routines.get(id), before.schedule.routines.get(id))
  } {
    result
  }

  after.roommates.all(
    id => id == user or after.schedule.routines.get(id) == before.schedule.routines.get(id)
  )
}

// What an earlier leaver left behind may stay as it is, in case the clock has been set back.
pub fn frees_leavers_showers(before: Apartment, after: Apartment, now: Moment) -> Bool {
  claim result == every id, routine in after.schedule.routines {
    after.roommates.has(id)
      or routine.has_all_begun(before.local_now(now))
      or (not before.roommates.has(id) and before.schedule.routines.get(id) == routine)
  }

  local = before.local_now(now)
  after.schedule.routines.all((id, routine) => {
    after.roommates.has(id)
      or routine.dated.all((date, plan) => plan.all(slot => local.has_passed(date, slot.start)))
      or (not before.roommates.has(id) and before.schedule.routines.get(id) == routine)
  })
}

// ## People

// Someone who lives there may change it, and anyone else may only move themselves in.
pub fn keeps_outsiders_out(before: Apartment, after: Apartment, user: Str) -> Bool {
  if before.roommates.has(user) { return after.roommates.all(id => before.roommates.has(id)) }
  after == Apartment { ..before, roommates: before.roommates + [Text(user)] }
}

// Anyone may move out, which replaces the invitation link.
pub fn respects_keeper(before: Apartment, after: Apartment, user: Str) -> Bool {
  before.keeper == user
    or (after.schedule.tank == before.schedule.tank
      and after.name == before.name
      and after.time_zone == before.time_zone
      and after.keeper == before.keeper
      and (after.invitation == before.invitation or not after.roommates.has(user))
      and before.roommates.all(id => id == user or after.roommates.has(id)))
}

pub fn locks_leavers_out(before: Apartment, after: Apartment) -> Bool {
  after.invitation != before.invitation or before.roommates.all(id => after.roommates.has(id))
}

// Whether an apartment may be created or deleted in this state.
pub fn is_only_users(apartment: Apartment, user: Str) -> Bool {
  apartment.roommates.all(id => id == user)
}

// ## Time zones

// A new zone leaves the showers as they are, reopens no morning whose list is gone, and doesn't
// change which showers have begun or that a reported one has ended.
pub fn changes_zone_safely(before: Apartment, after: Apartment, now: Moment) -> Bool {
  spec clocks = before.clock_change(after.time_zone, now)
  claim result
    == (after.time_zone == before.time_zone
      or (after.schedule == before.schedule
        and clocks.now.first_morning() >= kept_lists.first_kept(before, clocks.was)
        and clocks.keeps_past_of(before.schedule)))

  if after.time_zone == before.time_zone { return true }
  change = before.clock_change(after.time_zone, now)
  after.schedule == before.schedule
    and change.now.first_morning() >= kept_lists.first_kept(before, change.was)
    and change.crossed(before.schedule) is none
}

// That rule goes by the record of kept lists, and this one keeps the record true.
pub fn notes_lost_lists(before: Apartment, after: Apartment, now: Moment) -> Bool {
  local = before.local_now(now)
  local.recent_mornings().all(date => {
    date < kept_lists.first_kept(after, local)
      or (date >= kept_lists.first_kept(before, local)
        and after.schedule.has_same_list(before.schedule, date))
  })
}

// ## The rules, as proofs ask for them
//
// A rule that reads the clock or builds a list could panic, as far as the prover knows. So rather
// than call one plainly, these say that it passes if it returns. A panic saves nothing anyway.

// What `Home.save` asks of an edit.
pub spec fn allow(before: Apartment, after: Apartment, user: Str, now: Moment) -> Bool {
  (allow_as_ordinary(before, after, now) or allow_as_report(before, after, user, now))
    and leaves_others_showers(before, after, user)
    and allow_leavers(before, after, now)
    and keeps_outsiders_out(before, after, user)
    and respects_keeper(before, after, user)
    and (if changes_zone_safely(before, after, now) returns passes { passes })
}

pub spec fn allow_as_ordinary(before: Apartment, after: Apartment, now: Moment) -> Bool {
  (if keeps_showers_hot(before, after, now) returns passes { passes })
    and (if keeps_begun_showers(before, after, now) returns passes { passes })
}

pub spec fn allow_as_report(before: Apartment, after: Apartment, user: Str, now: Moment) -> Bool {
  if is_report(before, after, user, now) returns passes { passes }
}

pub spec fn allow_leavers(before: Apartment, after: Apartment, now: Moment) -> Bool {
  if frees_leavers_showers(before, after, now) returns passes { passes }
}
