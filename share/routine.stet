// One roommate's showers, and how they change them.
import time { Date }
import ./days { Day, LocalNow, Weekday, weekday_of }
import ./water { Slot }

// A date's plan takes the place of the weekly shower, and an empty one skips it. A plan only has
// several showers if all but the last had begun when that was reserved.
pub data Routine {
  weekly: Map<Weekday, Slot> = Map(),
  dated: Map<Date, List<Slot>> = Map(),
  reports: Map<Date, Reports> = Map(),
}

// What someone has said of a morning. `timed` has the showers in its plan whose times they've
// reported. Those that they `missed` are no longer in the plan, so they use nothing.
pub data Reports { timed: List<Slot> = [], missed: List<Slot> = [] }

// This is more than all the weekdays and all the dates that are open.
const max_days = 40

pub type Days = List<Day> where it.size <= max_days, "That's too many days."
pub type Dates = List<Date> where it.size <= max_days, "That's too many days."

// Gives someone `slot` on each of `days`, in place of what they had, or cancels that if it's none.
// `skipped` has the dates that a weekly shower leaves out.
pub data Change { days: Days, slot: Slot?, skipped: Dates = [] }

// A change has to name a day. Its dates have to be among the mornings that are open, and at a time
// that's still to come.
pub spec fn Change.is_open(self, now: LocalNow) -> Bool {
  not @days.is_empty()
    and every date in @skipped { date <= now.last_morning() }
    and every date: Date {
      if @days.has(:date(date)) {
        now.first_morning() <= date <= now.last_morning()
          and not (@slot is some(slot) and now.has_passed(date, slot.start))
      }
    }
}

pub fn Routine.slots_on(self, day: Day) -> List<Slot> {
  claim match day {
    :weekly(weekday) => result == zero_or_one(@weekly.get(weekday))
    :date(date) if @dated.has(date) => result == @dated[date]
    :date(date) => result == zero_or_one(@weekly.get(weekday_of(date)))
  }

  match day {
    :weekly(weekday) => @usual_slots(weekday)
    :date(date) => @dated.get(date) else @usual_slots(weekday_of(date))
  }
}

fn Routine.usual_slots(self, weekday: Weekday) -> List<Slot> {
  if @weekly.get(weekday) is some(slot) { [slot] } else { [] }
}

pub fn Routine.reports_on(self, date: Date) -> Reports { @reports.get(date) else Reports {} }

// The shower that a change to this day would replace.
pub fn Routine.upcoming(self, day: Day, now: LocalNow) -> Slot? {
  match day {
    :weekly(weekday) => @weekly.get(weekday)
    :date(date) => @slots_on(day).first_where(slot => not now.has_passed(date, slot.start))
  }
}

// One of someone's showers, with its day.
pub data Booking { day: Day, slot: Slot }

// The showers that someone has to have seen before they make this change.
pub fn Routine.replaced_by(self, change: Change, now: LocalNow) -> List<Booking> {
  claim every booking: Booking {
    result.has(booking)
      == ((change.days.has(booking.day)
          or (booking.day is :date(date) and change.skipped.has(date)))
        and @upcoming(booking.day, now) == booking.slot)
  }

  days = change.days + change.skipped.map(date => Day.date(date))
  days.filter_map(day => @upcoming(day, now).map(slot => Booking { day, slot }))
}

// If a screen passes for up to date, it was right about each day that its change names.
pub proof fn seen_is_saved(seen: Routine, saved: Routine, change: Change, now: LocalNow) {
  require seen.replaced_by(change, now) == saved.replaced_by(change, now)
  claim every day in change.days { seen.upcoming(day, now) == saved.upcoming(day, now) }
  claim every date in change.skipped {
    seen.upcoming(:date(date), now) == saved.upcoming(:date(date), now)
  }
}

// Once a weekly shower has been reserved by `change`, these dates go without it, in order. They're
// skipped, have a plan of their own, or are today and it's too late.
pub fn Routine.left_out_of(self, change: Change, first: Date) -> List<Date> {
  claim every date: Date {
    if date >= first
        and change.days.has(:weekly(weekday_of(date)))
        and change.slot is some(slot)
        and @weekly.get(weekday_of(date)) == slot {
      result.has(date) == not @slots_on(:date(date)).has(slot)
    }
  }

  slot = change.slot else return []
  @dated.keys().sorted().filter(date => {
    date >= first
      and change.days.has(:weekly(weekday_of(date)))
      and not @slots_on(:date(date)).has(slot)
  })
}

pub fn Routine.begun(self, date: Date, now: LocalNow) -> List<Slot> {
  claim every slot: Slot {
    result.has(slot) == (@slots_on(:date(date)).has(slot) and now.has_passed(date, slot.start))
  }

  @slots_on(:date(date)).filter(slot => now.has_passed(date, slot.start))
}

// What's left when its owner moves out on this morning. The water for a shower that has begun has
// been used, so that still counts.
pub fn Routine.only_begun(self, morning: Date, now: LocalNow) -> Routine {
  claim result.is_remnant_of(self, morning, now)

  var rest = Routine {}
  begun = @begun(morning, now)
  if not begun.is_empty() { rest.dated[morning] = begun }
  if @reports.get(morning) is some(reports) { rest.reports[morning] = reports }
  rest
}

// It has the showers in `whole` that have begun on this morning, with their reports, and no others.
pub spec fn Routine.is_remnant_of(self, whole: Routine, morning: Date, now: LocalNow) -> Bool {
  @weekly.is_empty()
    and every date, _ in @dated { date == morning }
    and @slots_on(:date(morning)) == whole.begun(morning, now)
    and @reports_on(morning) == whole.reports_on(morning)
}

pub spec fn Routine.has_all_begun(self, now: LocalNow) -> Bool {
  every date, plan in @dated {
    every slot in plan { now.has_passed(date, slot.start) }
  }
}

// What someone who makes this change expects to have on `day`.
pub spec fn Routine.expected(self, change: Change, now: LocalNow, day: Day) -> [Slot] {
  wanted = zero_or_one(change.slot)
  had = @slots_on(day)
  :date(date) = day else return if change.days.has(day) { wanted } else { had }

  if change.skipped.has(date) { return @begun(date, now) }
  if change.days.has(day) { return @begun(date, now) + wanted }
  follows_weekly = change.days.has(:weekly(weekday_of(date))) and not @dated.has(date)
  is_in_time = every slot in had + wanted { not now.has_passed(date, slot.start) }
  if follows_weekly and is_in_time { wanted } else { had }
}

// A shower for a date becomes that date's own plan, unless it's at the weekly time. Only a change
// to that very date can then take it away.
pub spec fn Routine.keeps_dates_own_showers(
  self,
  earlier: Routine,
  change: Change,
  first: Date,
) -> Bool {
  gains_new = every date: Date {
    if date >= first and change.days.has(:date(date)) and not change.skipped.has(date) {
      change.slot is none or @weekly.get(weekday_of(date)) == change.slot or @dated.has(date)
    }
  }

  keeps_old = every date, plan in earlier.dated {
    if date >= first and not plan.is_empty() and not change.names(date) { @dated.get(date) == plan }
  }

  gains_new and keeps_old
}

pub spec fn Change.names(self, date: Date) -> Bool { @days.has(:date(date)) or @skipped.has(date) }

pub fn Routine.apply(edit self, change: Change, now: LocalNow) {
  spec first = now.first_morning()

  // Its owner gets what they asked for, and their other days stay as they were.
  claim every day: Day {
    day.is_before(first) or @slots_on(day) == (old self).expected(change, now, day)
  }

  claim @keeps_dates_own_showers(old self, change, first)
  claim @reports_on(first) == (old self).reports_on(first)

  // What has begun stays as it is, unless the change asks for a time that has passed.
  claim (change.days.has(:date(first))
      and change.slot is some(slot)
      and now.has_passed(first, slot.start))
    or @begun(first, now) == (old self).begun(first, now)

  was = copy self
  if was.is_too_late_for_today(change, now) { @dated[now.today] = was.slots_on(:date(now.today)) }
  @set_weekdays(change)
  @set_dates(change.days, change.slot, was, now)
  @set_dates(change.skipped.map(date => Day.date(date)), none, was, now)
  @tidy(now.first_morning())

  // The first claim is proved for one kind of day at a time.
  prove every weekday: Weekday {
    @slots_on(:weekly(weekday)) == was.expected(change, now, :weekly(weekday))
  }

  prove every date: Date {
    if date >= first and change.names(date) {
      @slots_on(:date(date)) == was.expected(change, now, :date(date))
    }
  }

  prove every date: Date {
    if date >= first and date != now.today and not change.names(date) {
      @slots_on(:date(date)) == was.expected(change, now, :date(date))
    }
  }

  prove if now.today >= first and not change.names(now.today) {
    @slots_on(:date(now.today)) == was.expected(change, now, :date(now.today))
  }

  proof expected_keeps_begun(was, self, change, now, first)
}

proof fn expected_keeps_begun(
  before: Routine,
  after: Routine,
  change: Change,
  now: LocalNow,
  date: Date,
) {
  require after.slots_on(:date(date)) == before.expected(change, now, :date(date))
  claim (change.days.has(:date(date))
      and change.slot is some(slot)
      and now.has_passed(date, slot.start))
    or after.begun(date, now) == before.begun(date, now)
}

// A weekly change leaves today as it is if it's too late for either the old time or the new one.
fn Routine.is_too_late_for_today(self, change: Change, now: LocalNow) -> Bool {
  weekday = weekday_of(now.today)
  usual = @weekly.get(weekday)
  change.days.has(:weekly(weekday))
    and usual != change.slot
    and [usual, change.slot].any(it => it is some(slot) and now.has_passed(now.today, slot.start))
}

fn Routine.set_weekdays(edit self, change: Change) {
  claim identical(@dated, old @dated) and identical(@reports, old @reports)
  claim every weekday: Weekday {
    @weekly.get(weekday)
      == if change.days.has(:weekly(weekday)) { change.slot } else { (old @weekly).get(weekday) }
  }

  for day in change.days {
    :weekly(weekday) = day else continue
    if change.slot is some(slot) { @weekly[weekday] = slot } else { @weekly.swap_remove(weekday) }
  }
}

// Gives each of `days` that's a date this slot, after the showers that had begun in `was`.
fn Routine.set_dates(edit self, days: [Day], slot: Slot?, was: Routine, now: LocalNow) {
  claim identical(@weekly, old @weekly) and identical(@reports, old @reports)
  claim every date: Date {
    if days.has(:date(date)) {
      @has_plan(date, was.begun(date, now) + zero_or_one(slot))
    } else {
      @dated.get(date) == (old @dated).get(date)
    }
  }

  for done, day in days {
    invariant identical(@weekly, old @weekly) and identical(@reports, old @reports)
    invariant every date: Date {
      if days[..done].has(:date(date)) {
        @has_plan(date, was.begun(date, now) + zero_or_one(slot))
      } else {
        @dated.get(date) == (old @dated).get(date)
      }
    }

    :date(date) = day else continue
    var plan = was.begun(date, now)
    if slot is some(new_slot) { plan.push(new_slot) }
    @set_plan(date, plan)
  }
}

spec fn Routine.has_plan(self, date: Date, plan: [Slot]) -> Bool {
  if plan == zero_or_one(@weekly.get(weekday_of(date))) {
    not @dated.has(date)
  } else {
    @dated.get(date) is some(own) and own == plan
  }
}

spec fn zero_or_one(slot: Slot?) -> [Slot] {
  if slot is some(only) { [only] } else { [] }
}

// Asking for the weekly time on a date puts that date back to usual.
fn Routine.set_plan(edit self, date: Date, take plan: List<Slot>) {
  if plan == @usual_slots(weekday_of(date)) {
    @dated.swap_remove(date)
  } else {
    @dated[date] = plan
  }
}

// Forgets the mornings that are over, and the skips that have nothing left to skip.
pub fn Routine.tidy(edit self, first: Date) {
  claim identical(@weekly, old @weekly)
  claim every date: Date {
    date < first or @reports_on(date) == (old self).reports_on(date)
  }

  claim every date: Date {
    if date >= first
        and (old @dated).get(date) is some(plan)
        and (not plan.is_empty() or @weekly.has(weekday_of(date))) {
      @dated.get(date) == plan
    } else {
      not @dated.has(date)
    }
  }

  @reports = @reports.filter((date, _) => date >= first)
  @dated = @dated.filter((date, plan) => {
    date >= first and (not plan.is_empty() or @weekly.has(weekday_of(date)))
  })
}
