import ./routine { march, monday_at, once, weekly }
import ./schedule { planned }
import ./warmth
import ./water { slot }

const dawn = monday_at(4, 0)

test "a new or longer shower is refused if a later one would run short" {
  schedule =
    planned([("bo", weekly(:monday, slot(7, 10, 15))), ("ann", weekly(:monday, slot(7, 0, 6)))])
  expect find(schedule, "ann", weekly(:monday, slot(7, 0, 7)), dawn) == :spoils_a_shower
  expect find(schedule, "cy", once(8, slot(6, 58, 2)), dawn) == :spoils_a_shower
  expect find(schedule, "cy", once(8, slot(6, 59, 1)), dawn) is none
  expect find(schedule, "cy", once(9, slot(6, 58, 2)), dawn) is none
}

test "a weekly shower has to fit around a plan for one date, or skip it" {
  schedule = planned([("bo", once(22, slot(7, 10, 20)))])
  mondays = weekly(:monday, slot(7, 0, 5))
  expect find(schedule, "ann", mondays, dawn) == :spoils_a_shower
  expect find(schedule, "ann", Change { ..mondays, skipped: [march(22)] }, dawn) is none
  expect find(schedule, "ann", mondays, LocalNow { today: march(22), minute: 720 }) is none
}

test "a skipped shower can't be put back once someone else has its water" {
  usual = slot(7, 0, 15)
  schedule = planned([
    ("ann", weekly(:monday, usual)),
    ("ann", once(8, none)),
    ("bo", once(8, slot(7, 15, 15))),
  ])
  expect find(schedule, "ann", once(8, usual), dawn) == :spoils_a_shower
}

test "the water that's been used today still counts" {
  schedule = planned([("ann", weekly(:monday, slot(7, 0, 20)))])
  now = monday_at(7, 25)
  later = schedule.after("ann", each(weekly(:monday, none), once(1, none)), now)
  expect find(later, "bo", once(1, slot(7, 30, 6)), now) == :spoils_a_shower
  expect find(later, "bo", once(1, slot(7, 30, 5)), now) is none
}

test "dates are open from this minute until four weeks ahead" {
  (schedule, now) = (planned([]), monday_at(7, 0))
  expect find(schedule, "ann", once(1, slot(6, 59, 5)), now) == :has_passed(march(1))
  expect find(schedule, "ann", each(once(1, slot(7, 0, 5)), once(28, slot(6, 0, 5))), now) is none
  expect find(schedule, "ann", once(29, slot(7, 0, 5)), now) == :too_far_ahead(march(29))
  expect find(schedule, "ann", once(1, none), monday_at(12, 0)) == :has_passed(march(1))
  expect find(schedule, "ann", Change { days: [], slot: none }, now) == :no_days
}

// Bo's weekly shower is 2 minutes short today alone, since Ann's has run over.
fn short_today() -> Schedule {
  planned([("bo", weekly(:monday, slot(6, 50, 8)))]).after("ann", once(1, slot(6, 30, 16)), dawn)
}

test "a shower that's short can't be asked for again, by its date or by its weekday" {
  (now, same) = (monday_at(6, 46), slot(6, 50, 8))
  expect find(short_today(), "bo", each(once(1, same), weekly(:monday, same)), now)
    == :spoils_a_shower
  expect find(short_today(), "bo", each(once(8, same), weekly(:tuesday, same)), now) is none
}

test "a short morning is only skipped by a shower that would spoil it" {
  for (start, is_skipped) in [(slot(8, 0, 5), false), (slot(6, 47, 1), true)] {
    change =
      change_for(short_today(), "cy", [:weekly(:monday)], start, [march(1)], monday_at(6, 46))
    expect change.skipped.has(march(1)) == is_skipped
      and find(short_today(), "cy", change, monday_at(6, 46)) is none
  }
}

// These are drawn close together, so that they often get in each other's way.
type Owner = ann | bo | cy
type Near = Int where 0 <= it <= 8
type Minutes = Int where 1 <= it <= 16

type Step {
  owner: Owner,
  is_weekly: Bool,
  is_tuesday: Bool,
  week: Bool,
  start: Near,
  minutes: Minutes?,
  wait: Near,
}

fn Step.change(self) -> Change {
  date = march(1 + (if @is_tuesday { 1 } else { 0 }) + (if @week { 7 } else { 0 }))
  day: Day = if @is_weekly { :weekly(weekday_of(date)) } else { :date(date) }
  Change { days: [day], slot: @minutes.map(minutes => slot(7, @start * 5, minutes)) }
}

test "whatever people try, each morning stays warm and what has begun stays" (steps: List<Step>) {
  var schedule = planned([]), now = monday_at(6, 55)
  for step in steps {
    now.minute = min(now.minute + step.wait, 719)
    (owner, change) = (step.owner.name, step.change())
    if find(schedule, owner, change, now) is not none {
      expect change.slot is not none  // Canceling is never refused.
      continue
    }

    begun = schedule.routine_of(owner).begun(march(1), now)
    schedule = schedule.after(owner, change, now)
    expect schedule.routine_of(owner).begun(march(1), now) == begun
    expect [1, 2, 8, 9, 15, 16].all(day => warmth.finds_warm_on(schedule, :date(march(day)), now))
  }
}
