// One roommate's showers, and how they change them.
import time { Date }
import ./days { Day, LocalNow, Weekday, weekday_of }
import ./water { Slot }

// A date's plan takes the place of the weekly shower, and an empty one skips it. A plan only has
// several showers if all but the last had begun when that was reserved.
pub data Routine { weekly: Map<Weekday, Slot> = Map(), dated: Map<Date, List<Slot>> = Map() }

// This is more than all the weekdays and all the dates that are open.
const max_days = 40

pub type Days = List<Day> where it.size <= max_days, "That's too many days."
pub type Dates = List<Date> where it.size <= max_days, "That's too many days."

// Gives someone `slot` on each of `days`, in place of what they had, or cancels that if it's none.
// `skipped` has the dates that a weekly shower leaves out.
pub data Change { days: Days, slot: Slot?, skipped: Dates = [] }

pub fn Routine.slots_on(self, day: Day) -> List<Slot> {
  match day {
    :weekly(weekday) => @usual_slots(weekday)
    :date(date) => @dated.get(date) else @usual_slots(weekday_of(date))
  }
}

fn Routine.usual_slots(self, weekday: Weekday) -> List<Slot> {
  if @weekly.get(weekday) is some(slot) { [slot] } else { [] }
}

// The shower that a change to this day would replace.
pub fn Routine.upcoming(self, day: Day, now: LocalNow) -> Slot? {
  match day {
    :weekly(weekday) => @weekly.get(weekday)
    :date(date) => @slots_on(day).first_where(slot => not now.has_passed(date, slot.start))
  }
}

pub fn Routine.upcoming_on(self, days: [Day], now: LocalNow) -> List<Slot> {
  days.filter_map(day => @upcoming(day, now))
}

pub fn Routine.begun(self, date: Date, now: LocalNow) -> List<Slot> {
  @slots_on(:date(date)).filter(slot => now.has_passed(date, slot.start))
}

pub fn Routine.apply(edit self, change: Change, now: LocalNow) {
  for day in change.days {
    match day {
      :weekly(weekday) => @set_weekly(weekday, change.slot, now)
      :date(date) => @set_date(date, change.slot, now)
    }
  }

  for date in change.skipped { @set_date(date, none, now) }
  @tidy(now)
}

fn Routine.set_weekly(edit self, weekday: Weekday, slot: Slot?, now: LocalNow) {
  // Today stays as it is if it's too late for either the old time or the new one.
  is_late = [@weekly.get(weekday), slot].any(
    it => it is some(known) and now.has_passed(now.today, known.start)
  )
  if is_late and weekday == weekday_of(now.today) {
    @dated[now.today] = @slots_on(:date(now.today))
  }

  if slot is some(new_slot) { @weekly[weekday] = new_slot } else { @weekly.swap_remove(weekday) }
}

fn Routine.set_date(edit self, date: Date, slot: Slot?, now: LocalNow) {
  var plan = @begun(date, now)
  if slot is some(new_slot) { plan.push(new_slot) }
  @dated[date] = plan
}

// Forgets the plans for mornings that are over, and those that are no different from the usual.
fn Routine.tidy(edit self, now: LocalNow) {
  @dated = @dated.filter((date, plan) => {
    date >= now.first_morning() and plan != @usual_slots(weekday_of(date))
  })
}
