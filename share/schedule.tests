import ./refusals
import ./routine { monday_at }
import ./water { test_tank }

// Returns the schedule after these changes, each of which has to be allowed.
pub fn planned(changes: [(Str, Change)]) -> Schedule {
  dawn = monday_at(4, 0)
  var schedule = Schedule { tank: test_tank }
  for (owner, change) in changes {
    expect refusals.find(schedule, owner, change, dawn) is none
    schedule = schedule.after(owner, change, dawn)
  }

  schedule
}
