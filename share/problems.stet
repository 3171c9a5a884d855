// Explains why a morning doesn't work. `Schedule.refusal` is what decides.
import time { Date }
import ./days { Day, LocalNow, Weekday, open_mornings }
import ./schedule { Refusal, Schedule }
import ./water { Chill, Shower }
import ./wording

pub data Roommate { key id: Text, name: Text }

// The people in an apartment, and which of them is reading.
pub data People { me: Text, roommates: List<Roommate> }

// A shower that has begun stays on the list if its owner moves out.
pub fn People.name_of(self, id: Str) -> Text {
  @roommates.first_where(it => it.id == id)?.name else "Former roommate"
}

pub fn in_order(showers: [Shower]) -> List<Shower> {
  claim is_permutation(result, showers)

  showers.sorted_by(shower => shower.slot.start)
}

// The days that don't work, with weekdays first. A date is left out if nobody has a
// plan for it, since its weekday speaks for it.
pub fn spoiled_days(schedule: Schedule, now: LocalNow) -> List<Day> {
  claim every weekday: Weekday {
    result.has(:weekly(weekday)) == not schedule.works_on(:weekly(weekday), now)
  }

  claim every date: Date {
    result.has(:date(date))
      == (schedule.planned_dates(now.first_morning()).has(date)
        and not schedule.works_on(:date(date), now))
  }

  planned = schedule.planned_dates(now.first_morning())
  var dates = List<Date>()
  for date in planned {
    invariant every other: Date {
      dates.has(other) == (planned.has(other) and not _rest.has(other))
    }

    dates.push(date)
  }

  days = Weekday.all.map(it => Day.weekly(it)) + dates.sorted().map(it => Day.date(it))
  prove every date: Date { days.has(:date(date)) == planned.has(date) }
  days.filter(day => not schedule.works_on(day, now))
}

// A sentence for each shower that would be spoiled on this day.
pub fn on_day(schedule: Schedule, day: Day, now: LocalNow, people: People) -> List<Text> {
  (showers, cutoff) = (in_order(schedule.showers_on(day)), now.cutoff_on(day))
  clashes = showers.filter(shower => is_in_my_way(shower, showers, cutoff, people.me))

  // There's no telling what the tank would do with two people in the shower.
  if not clashes.is_empty() { return clashes.map(shower => describe_clash(shower, people)) }

  water.chills(schedule.tank, showers, cutoff).map(chill => describe_cold(chill, people))
}

// One of the reader's own showers is in their way if it began before the one that they're asking
// for.
fn is_in_my_way(shower: Shower, showers: [Shower], cutoff: Int, me: Str) -> Bool {
  showers.any(mine => {
    mine.owner == me
      and mine.slot.overlaps(shower.slot)
      and max(mine.slot.start, shower.slot.start) >= cutoff
      and (shower.owner != me or shower.slot.start < mine.slot.start)
  })
}

fn describe_clash(shower: Shower, people: People) -> Text {
  who: Text = if shower.owner == people.me {
    "You already have"
  } else {
    "{people.name_of(shower.owner)} has"
  }

  "{who} the bathroom {wording.span(shower.slot)}."
}

fn describe_cold(chill: Chill, people: People) -> Text {
  owner = chill.shower.owner
  who: Text = if owner == people.me { "You" } else { people.name_of(owner) }
  "{who} would run cold at {wording.clock(chill.from)}, with {wording.minutes(chill.minutes)} to go."
}

// Says what goes wrong on the first day that doesn't work.
pub fn summary(schedule: Schedule, now: LocalNow, people: People) -> Text {
  days = spoiled_days(schedule, now)
  day = days.first() else panic("this is only asked of a schedule that doesn't work")
  "{wording.day(day)}: {on_day(schedule, day, now, people).join(" ")}"
}

// `proposed` is what the schedule would have become.
pub fn explain(refusal: Refusal, proposed: Schedule, now: LocalNow, people: People) -> Text {
  match refusal {
    :no_days => "Choose at least one day."
    :has_passed(date) => "That time has already passed on {wording.day(:date(date))}."
    :too_far_ahead(_) => "You can only plan by date for the next {open_mornings} mornings."
    :spoils_a_shower => summary(proposed, now, people)
  }
}
