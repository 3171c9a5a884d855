// One roommate's showers, and how they change them.
import time { Date }
import ./days { Day, LocalNow, Weekday, weekday_of }
import ./water { Slot }

// A date's plan takes the place of the weekly shower, and an empty one skips it. A plan only has
// several showers if all but the last had begun when that was reserved.
pub data Routine { weekly: Map<Weekday, Slot> = Map(), dated: Map<Date, List<Slot>> = Map() }

// This is more than all the weekdays and all the dates that are open.
const max_days = 40

pub type Days = List<Day> where it.size <= max_days, "That's too many days."
pub type Dates = List<Date> where it.size <= max_days, "That's too many days."

// Gives someone `slot` on each of `days`, in place of what they had, or cancels that if it's none.
// `skipped` has the dates that a weekly shower leaves out.
pub data Change { days: Days, slot: Slot?, skipped: Dates = [] }

pub fn Routine.slots_on(self, day: Day) -> List<Slot> {
  match day {
    :weekly(weekday) => @usual_slots(weekday)
    :date(date) => @dated.get(date) else @usual_slots(weekday_of(date))
  }
}

fn Routine.usual_slots(self, weekday: Weekday) -> List<Slot> {
  if @weekly.get(weekday) is some(slot) { [slot] } else { [] }
}

// The shower that a change to this day would replace.
pub fn Routine.upcoming(self, day: Day, now: LocalNow) -> Slot? {
  match day {
    :weekly(weekday) => @weekly.get(weekday)
    :date(date) => @slots_on(day).first_where(slot => not now.has_passed(date, slot.start))
  }
}

pub fn Routine.upcoming_on(self, days: [Day], now: LocalNow) -> List<Slot> {
  days.filter_map(day => @upcoming(day, now))
}

pub fn Routine.begun(self, date: Date, now: LocalNow) -> List<Slot> {
  @slots_on(:date(date)).filter(slot => now.has_passed(date, slot.start))
}

pub fn Routine.apply(edit self, change: Change, now: LocalNow) {
  was = copy self
  if was.is_too_late_for_today(change, now) { @dated[now.today] = was.slots_on(:date(now.today)) }
  @set_weekdays(change)
  @set_dates(was, change, now)
  @tidy(now.first_morning())
}

// A weekly change leaves today as it is if it's too late for either the old time or the new one.
fn Routine.is_too_late_for_today(self, change: Change, now: LocalNow) -> Bool {
  weekday = weekday_of(now.today)
  usual = @weekly.get(weekday)
  change.days.has(:weekly(weekday))
    and usual != change.slot
    and [usual, change.slot].any(it => it is some(slot) and now.has_passed(now.today, slot.start))
}

fn Routine.set_weekdays(edit self, change: Change) {
  for day in change.days {
    :weekly(weekday) = day else continue
    if change.slot is some(slot) { @weekly[weekday] = slot } else { @weekly.swap_remove(weekday) }
  }
}

// `was` is the routine before any part of the change, so the order of its days doesn't matter.
fn Routine.set_dates(edit self, was: Routine, change: Change, now: LocalNow) {
  for day in change.days {
    :date(date) = day else continue
    var plan = was.begun(date, now)
    if change.slot is some(slot) { plan.push(slot) }
    @set_plan(date, plan)
  }

  for date in change.skipped { @set_plan(date, was.begun(date, now)) }
}

// Asking for the weekly time on a date puts that date back to usual.
fn Routine.set_plan(edit self, date: Date, take plan: List<Slot>) {
  if plan == @usual_slots(weekday_of(date)) {
    @dated.swap_remove(date)
  } else {
    @dated[date] = plan
  }
}

// Forgets the plans for mornings that are over, and the skips that have nothing left to skip.
fn Routine.tidy(edit self, first: Date) {
  @dated = @dated.filter((date, plan) => {
    date >= first and (not plan.is_empty() or @weekly.has(weekday_of(date)))
  })
}
