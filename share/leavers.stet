// What becomes of the showers of someone who moves out.
import ./days { LocalNow }
import ./schedule { Schedule }

// Frees the showers of everyone but `roommates`, apart from any that have begun this morning.
pub fn left_to(schedule: Schedule, roommates: [Text], now: LocalNow) -> Schedule {
  claim result.tank == schedule.tank
  claim every id in roommates {
    identical(result.routines.get(id), schedule.routines.get(id))
  }

  claim every id, routine in result.routines { roommates.has(id) or routine.weekly.is_empty() }
  claim every id: Text {
    roommates.has(id)
      or result.routine_of(id).is_remnant_of(schedule.routine_of(id), now.first_morning(), now)
  }

  claim result.only_frees(schedule, now.first_morning())
  claim result.has_same_past(schedule, now.first_morning(), now)
  claim every id, routine in result.routines { roommates.has(id) or routine.has_all_begun(now) }

  morning = now.first_morning()
  var rest = copy schedule
  for owner, routine in schedule.routines {
    invariant rest.tank == schedule.tank
    invariant every id: Text {
      if roommates.has(id) or _rest.has(id) or not schedule.routines.has(id) {
        identical(rest.routines.get(id), schedule.routines.get(id))
      } else {
        rest.routine_of(id).is_remnant_of(schedule.routine_of(id), morning, now)
      }
    }

    if roommates.has(owner) { continue }
    left = routine.only_begun(morning, now)
    if left.dated.is_empty() and left.reports.is_empty() {
      rest.routines.swap_remove(owner)
    } else {
      rest.routines[owner] = left
    }
  }

  rest
}
