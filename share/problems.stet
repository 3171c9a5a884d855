// Explains why a change doesn't work. `refusals.find` is what decides.
import time { Date }
import ./days { Day, LocalNow, Weekday, open_mornings }
import ./fairness { Asked, finds_fair_on, is_fair_on }
import ./people { People }
import ./refusals { Refusal }
import ./schedule { Schedule }
import ./water { Chill, Shower }
import ./wording

// What a schedule is, and what a change would make of it.
pub data Proposal { earlier: Schedule, later: Schedule, asked: Asked = Asked {} }

// The days that it would spoil, with weekdays first. A date is left out if its weekday speaks for
// it.
pub fn Proposal.spoiled_days(self, now: LocalNow) -> List<Day> {
  claim every weekday: Weekday {
    result.has(:weekly(weekday)) == not is_fair_on(@earlier, @later, @asked, :weekly(weekday), now)
  }

  claim every date: Date {
    result.has(:date(date))
      == (date >= now.first_morning()
        and fairness.is_unlike_its_weekday(@earlier, @later, @asked, date)
        and not is_fair_on(@earlier, @later, @asked, :date(date), now))
  }

  planned = fairness.dates_to_check(@earlier, @later, @asked, now.first_morning())
  var dates = List<Date>()
  for date in planned {
    invariant every other: Date {
      dates.has(other) == (planned.has(other) and not _rest.has(other))
    }

    dates.push(date)
  }

  days = Weekday.all.map(it => Day.weekly(it)) + dates.sorted().map(it => Day.date(it))
  prove every date: Date { days.has(:date(date)) == planned.has(date) }
  var spoiled = List<Day>()
  for done, day in days {
    invariant every other: Day {
      spoiled.has(other)
        == (days[..done].has(other) and not is_fair_on(@earlier, @later, @asked, other, now))
    }

    if not finds_fair_on(@earlier, @later, @asked, day, now) { spoiled.push(day) }
  }

  spoiled
}

// A sentence for each shower that it would spoil on this day.
pub fn Proposal.on_day(self, day: Day, now: LocalNow, people: People) -> List<Text> {
  (showers, cutoff) = (water.in_order(@later.showers_on(day)), now.cutoff_on(day))
  asked = @asked.on(day)

  // Two people can't be in the shower, so there's no use in saying what the tank would do.
  if asked is some(mine) and showers.has(mine) {
    clashes = showers.filter(shower => shower != mine and shower.slot.overlaps(mine.slot))
    if not clashes.is_empty() { return clashes.map(shower => describe_clash(shower, people)) }
  }

  already = water.chills(@earlier.tank, @earlier.showers_on(day), cutoff)
  water.chills(@later.tank, showers, cutoff).filter_map(chill => {
    was = already.first_where(it => it.shower == chill.shower and asked != it.shower)
      else return describe_cold(chill, people)
    if chill.from >= was.from { return none }
    "{describe_cold(chill, people)} That's {wording.minutes(was.from - chill.from)} sooner."
  })
}

fn describe_clash(shower: Shower, people: People) -> Text {
  who: Text = if shower.owner == people.me {
    "You already have"
  } else {
    "{people.name_of(shower.owner)} has"
  }

  "{who} the bathroom {wording.span(shower.slot)}."
}

pub fn describe_cold(chill: Chill, people: People) -> Text {
  owner = chill.shower.owner
  who: Text = if owner == people.me { "You" } else { people.name_of(owner) }
  "{who} would run cold at {wording.clock(chill.from)}, with {wording.minutes(chill.minutes)} to go."
}

// Says what goes wrong on the first day that it spoils.
pub fn Proposal.summary(self, now: LocalNow, people: People) -> Text {
  days = @spoiled_days(now)
  day = days.first() else panic("this is only asked of a change that spoils a shower")
  "{wording.day(day)}: {@on_day(day, now, people).join(" ")}"
}

pub fn Proposal.explain(self, refusal: Refusal, now: LocalNow, people: People) -> Text {
  match refusal {
    :no_days => "Choose at least one day."
    :has_passed(date) => "That time has already passed on {wording.day(:date(date))}."
    :too_far_ahead(_) => "You can only plan by date for the next {open_mornings} mornings."
    :spoils_a_shower => @summary(now, people)
  }
}
