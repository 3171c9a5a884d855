// These tests break each rule in `State.rules` on purpose. The mutations never do, so nothing else
// would notice if a rule were weakened or removed.
import time
import ../share/leavers
import ../share/routine { Change, Reports, Routine, march, monday_at, once, weekly }
import ../share/schedule { planned }
import ../share/tank { Tank }
import ../share/water { Slot, slot }
import ../share/wording
import ./kept_lists

// Ann is the keeper. It's 7:05 on Monday, so her shower has begun and Bo's hasn't.
fn loft() -> Apartment {
  Apartment {
    name: "Loft",
    time_zone: "UTC",
    keeper: "ann",
    roommates: ["ann", "bo", "cy"],
    invitation: "code",
    schedule: planned([
      ("ann", weekly(:monday, slot(7, 0, 10))), ("bo", weekly(:monday, slot(7, 10, 10))),
    ]),
  }
}

// Returns the rule that's broken, or "" if there's none.
fn broken_by(user_id: Str, make_change: fn(edit State)) -> Text {
  broken_in(loft(), user_id, make_change)
}

fn broken_in(apartment: Apartment, user_id: Str, make_change: fn(edit State)) -> Text {
  var before = State {}
  before.apartments.insert("1", Private("1", apartment))
  now = time.parse("2027-03-01T07:05:00Z") else panic("that's a time")
  var after = copy before, tx = saved_state.fake_tx(user_id, now, 0)
  make_change(edit after)
  saved_state.run_rules(before, after, edit tx)
  tx.broken_rule.map(error => "{error.text()}") else ""
}

fn broken_by_saving(user_id: Str, apartment: Apartment) -> Text {
  broken_by_replacing(loft(), user_id, apartment)
}

fn broken_by_replacing(before: Apartment, user_id: Str, after: Apartment) -> Text {
  broken_in(before, user_id, state => state.apartments.put("1", Private("1", after)))
}

fn loft_after(owner: Str, change: Change) -> Apartment {
  Apartment { ..loft(), schedule: loft().schedule.after(owner, change, monday_at(4, 0)) }
}

test "nobody can set someone else's name" {
  expect broken_by("ann", state => state.names.put("ann", "Ann")) == ""
  expect broken_by("bo", state => state.names.put("ann", "Ann")).contains("someone else's name")
}

test "no shower to come overlaps another or runs cold" {
  expect broken_by_saving("cy", loft_after("cy", once(8, slot(7, 30, 5)))) == ""
  spoiling = each(once(8, slot(7, 30, 6)), once(8, slot(7, 19, 1)), weekly(:sunday, slot(7, 0, 21)))
  expect broken_by_saving("cy", loft_after("cy", spoiling)).contains("runs cold")
}

test "a tank may be too small for a shower that has begun, but not for the one after it" {
  var changed = Apartment {
    ..loft(),
    schedule: planned([("ann", once(1, slot(7, 0, 20))), ("bo", once(1, slot(7, 40, 10)))]),
  }

  before = copy changed
  for (recovery, is_allowed) in [(30, true), (29, false)] {
    changed.schedule.tank = Tank { capacity: 15, recovery }
    broken = broken_by_replacing(before, "ann", changed)
    expect if is_allowed { broken == "" } else { broken.contains("runs cold") }
  }
}

test "a schedule that already has a bad morning can still change, but can't be made worse" {
  var bad = loft_after("bo", once(8, slot(7, 10, 20)))
  bad.schedule = bad.schedule.after("cy", weekly(:tuesday, slot(7, 0, 21)), monday_at(4, 0))
  bad.schedule = bad.schedule.after("cy", once(9, none), monday_at(4, 0))
  for (user, change, is_allowed) in [
    ("bo", weekly(:monday, none), true),
    ("bo", once(15, none), true),
    ("cy", once(10, slot(7, 0, 20)), true),
    ("cy", once(8, slot(8, 0, 5)), true),
    ("cy", once(8, slot(6, 59, 1)), false),
    ("cy", once(10, slot(7, 0, 21)), false),
    ("cy", once(15, slot(7, 5, 1)), false),
    ("cy", once(9, slot(7, 0, 21)), false),
    ("cy", weekly(:sunday, slot(7, 0, 21)), false),
    ("bo", once(8, slot(7, 10, 21)), false),
  ] {
    changed = Apartment { ..bad, schedule: bad.schedule.after(user, change, monday_at(4, 0)) }
    broken = broken_by_replacing(bad, user, changed)
    expect if is_allowed { broken == "" } else { broken.contains("runs cold") }
  }

  with_di = Apartment { ..bad, roommates: ["ann", "bo", "cy", "di"] }
  expect broken_by_replacing(bad, "di", with_di) == ""
  var smaller = copy bad
  smaller.schedule.tank.capacity = 19
  expect broken_by_replacing(bad, "ann", smaller).contains("runs cold")
}

test "a bad schedule can lose a shower, even if that forgets a skip on a morning that's over" {
  var bad = loft_after("bo", once(8, slot(7, 10, 20)))
  last_monday = days.plus_days(march(1), -7)
  bad.schedule.routines["ann"].dated[last_monday] = []
  changed = Apartment {
    ..bad,
    schedule: bad.schedule.after("ann", once(15, none), monday_at(7, 5)),
  }

  expect not changed.schedule.routines["ann"].dated.has(last_monday)
  expect broken_by_replacing(bad, "ann", changed) == ""
}

test "nobody can change another roommate's showers, not even the keeper" {
  changed =
    loft_after("bo", each(weekly(:monday, slot(8, 0, 10)), once(8, none), once(2, slot(8, 0, 5))))
  expect broken_by_saving("bo", changed) == ""
  expect broken_by_saving(each("ann", "cy"), changed).contains("another roommate's")
}

test "without a report, a shower that has begun is never added, changed or canceled" {
  expect broken_by_saving("bo", loft_after("bo", once(1, none))) == ""
  expect broken_by_saving("ann", loft_after("ann", once(1, each(none, slot(7, 0, 5)))))
    .contains("has begun")
  expect broken_by_saving("cy", loft_after("cy", once(1, slot(5, 0, 5)))).contains("has begun")
}

test "a new time zone can't move the clock past a shower, forward or back" {
  changed = Apartment { ..loft(), time_zone: each("Europe/Paris", "Atlantic/Azores") }
  expect broken_by_saving("ann", changed).contains("a new time zone")
}

test "a new time zone can't bring any change to the showers" {
  changed = loft_after("ann", once(2, slot(8, 0, 5)))
  expect broken_by_saving("ann", changed) == ""
  expect broken_by_saving("ann", Apartment { ..changed, time_zone: "Europe/London" })
    .contains("a new time zone")
}

// At 7:05 UTC it's 11:05 in Dubai and 12:05 in Karachi.
test "a morning that's over only reopens if its list is known to have been kept" {
  cases: List<(Date?, Bool)> = [(march(1), true), (march(2), false), (none, false)]
  for (kept_from, is_allowed) in cases {
    before = Apartment { ..loft(), time_zone: "Asia/Karachi", kept_from }
    changed = Apartment { ..before, time_zone: "Asia/Dubai" }
    broken = broken_by_replacing(before, "ann", changed)
    expect if is_allowed { broken == "" } else { broken.contains("a new time zone") }
  }
}

test "a list that's wiped out doesn't count as kept, then or later" {
  before = Apartment { ..loft(), time_zone: "Asia/Karachi", kept_from: march(1) }
  schedule = before.schedule.after("ann", weekly(:monday, none), monday_at(12, 5))
  noted = kept_lists.with_showers(before, schedule, monday_at(12, 5))
  expect broken_by_replacing(before, "ann", noted) == ""

  unnoted = Apartment { ..before, schedule }
  expect broken_by_replacing(each(before, noted), "ann", unnoted).contains("doesn't count as kept")
}

// The loft once `owner` has these showers today, and has reported on them so.
fn loft_with(owner: Str, plan: List<Slot>, said: Reports) -> Apartment {
  var changed = loft()
  edit routine = changed.schedule.routines.get_or_insert(owner, Routine {})
  routine.dated[march(1)] = plan
  routine.reports[march(1)] = said
  changed
}

fn loft_with_timed(owner: Str, plan: List<Slot>) -> Apartment {
  loft_with(owner, plan, Reports { timed: plan })
}

test "a report may change its sender's shower that has begun, even if that leaves someone short" {
  changed = each(
    loft_with_timed("ann", [slot(6, 40, 25)]),
    loft_with("ann", [], Reports { missed: [slot(7, 0, 10)] }),
  )
  expect broken_by_saving("ann", changed) == ""
  expect broken_by_saving("bo", changed) != ""
}

test "a report can't claim a minute to come, make up a shower or reach one that hasn't begun" {
  for (user, changed) in [
    ("ann", loft_with_timed("ann", [slot(7, 0, 6)])),
    ("ann", loft_with_timed("ann", [slot(5, 0, 5), slot(7, 0, 5)])),
    ("ann", loft_with("ann", [], Reports { missed: [slot(5, 0, 10)] })),
    ("ann", loft_with("ann", [slot(5, 0, 5), slot(7, 0, 10)], Reports { timed: [slot(5, 0, 5)] })),
    ("bo", loft_with_timed("bo", [slot(5, 0, 5)])),
    ("bo", loft_with("bo", [], Reports { missed: [slot(7, 10, 10)] })),
    ("cy", loft_with_timed("cy", [slot(5, 0, 5)])),
  ] {
    expect broken_by_saving(user, changed).contains("has begun")
  }
}

test "a report can't bring any other change along" {
  changed = loft_with_timed("ann", [slot(7, 0, 5)])
  expect broken_by_saving("ann", changed) == ""
  var with_more = copy changed
  match each(0..4) {
    0 => with_more.schedule.tank.capacity = 30
    1 => with_more.schedule.routines["ann"].weekly[:monday] = slot(7, 0, 5)
    2 => with_more.schedule.routines["ann"].dated[march(8)] = []
    else => with_more.schedule.routines["ann"].dated[march(1)].push(slot(9, 0, 5))
  }

  expect broken_by_saving("ann", with_more).contains("has begun")
}

test "a report can't be wiped out" {
  reported = loft_with("ann", [], Reports { missed: [slot(7, 0, 10)] })
  wiped = each(loft(), loft_with("ann", [], Reports {}))
  expect broken_by_replacing(reported, "ann", wiped).contains("has begun")
}

// Bo is the keeper once Ann has moved out, at this time on Monday.
fn loft_without_ann(hour: Int, minute: Int) -> Apartment {
  roommates: List<Text> = ["bo", "cy"]
  schedule = leavers.left_to(loft().schedule, roommates, monday_at(hour, minute))
  Apartment { ..loft(), keeper: "bo", roommates, invitation: "new", schedule }
}

test "a shower that has begun stays when its owner moves out" {
  expect broken_by_saving("ann", loft_without_ann(7, 5)) == ""
  expect broken_by_saving("ann", loft_without_ann(7, 0)).contains("has begun")
}

test "someone who doesn't live there has no shower to come" {
  var changed = loft_without_ann(7, 5)
  changed.schedule =
    changed.schedule.after(each("ann", "mal"), once(2, slot(8, 0, 5)), monday_at(7, 5))
  expect broken_by_saving("ann", changed).contains("no shower to come")
}

test "an apartment starts with only its founder, and no showers" {
  empty = Apartment {
    ..loft(),
    keeper: "di",
    roommates: ["di"],
    invitation: "new",
    schedule: planned([]),
  }

  expect broken_by("di", state => state.apartments.insert("2", Private("2", empty))) == ""
  other = each(
    Apartment { ..empty, roommates: ["di", "ed"] },
    Apartment { ..empty, schedule: planned([("ed", once(2, slot(8, 0, 5)))]) },
  )
  expect broken_by("di", state => state.apartments.insert("2", Private("2", other)))
    .contains("only its roommates")
}

test "only its roommates can change an apartment" {
  with_di = Apartment { ..loft(), roommates: ["ann", "bo", "cy", "di"] }
  expect broken_by_saving("di", with_di) == ""
  expect broken_by_saving(each("ann", "mal"), with_di).contains("only its roommates")
  expect broken_by_saving("di", Apartment { ..with_di, name: "Di's" })
    .contains("only its roommates")
  expect broken_by(each("ann", "mal"), state => state.apartments.remove("1"))
    .contains("only its roommates")
}

test "only the keeper can change the tank, the zone, the link or the keeper, or remove a roommate" {
  var bigger = loft()
  bigger.schedule.tank.capacity = 30
  changed = each(
    bigger,
    Apartment { ..loft(), name: "Bo's" },
    Apartment { ..loft(), time_zone: "Europe/London" },
    Apartment { ..loft(), keeper: "bo" },
    Apartment { ..loft(), invitation: "new" },
    Apartment { ..loft(), roommates: ["ann", "bo"], invitation: "new" },
  )
  expect broken_by_saving("ann", changed) == ""
  expect broken_by_saving("bo", changed).contains("only the keeper")
}

test "the invitation link is replaced when someone leaves" {
  (user, without_cy) = (each("ann", "cy"), Apartment { ..loft(), roommates: ["ann", "bo"] })
  expect broken_by_saving(user, Apartment { ..without_cy, invitation: "new" }) == ""
  expect broken_by_saving(user, without_cy).contains("link is replaced")
}

// The times on the right were worked out by hand.
test "an apartment's clock is right to the minute, east and west, and as the clocks change" {
  for (zone, utc, expected) in [
    ("Asia/Kolkata", "2027-03-01T01:40:00Z", "2027-03-01 7:10"),
    ("Asia/Kathmandu", "2027-02-28T18:15:00Z", "2027-03-01 0:00"),
    ("Pacific/Chatham", "2027-02-28T17:25:59Z", "2027-03-01 7:10"),
    ("Pacific/Marquesas", "2027-03-01T09:29:00Z", "2027-02-28 23:59"),
    ("America/St_Johns", "2027-03-14T05:29:00Z", "2027-03-14 1:59"),
    ("America/St_Johns", "2027-03-14T05:30:00Z", "2027-03-14 3:00"),
  ] {
    local = local_now(zone, time.parse(utc) else panic("that's a time"))
    expect "{local.today} {wording.clock(local.minute)}" == expected
  }
}

type MinuteOfYear = Int where 0 <= it < 365 * 24 * 60

test "in every zone, an apartment's clock agrees with the time zone tables" (
  minutes: MinuteOfYear,
) {
  now = (time.parse("2027-01-01T00:00:00Z") else panic("that's a time")) + 1m * minutes
  for name in tzdata.names() {
    wall = (tzdata.load(name) else panic("it's listed")).to_local(now)
    expect local_now(name, now)
      == LocalNow { today: wall.date, minute: wall.time.hour * 60 + wall.time.minute }
  }
}

test "no change of zone reopens a morning that isn't among the recent ones" (
  minutes: MinuteOfYear,
) {
  now = (time.parse("2027-01-01T00:00:00Z") else panic("that's a time")) + 1m * minutes
  clocks = tzdata.names().map(name => local_now(name, now))
  furthest_ahead = clocks.max_by(it => (it.today, it.minute)) else panic("there are zones")
  expect clocks.all(it => it.first_morning() >= furthest_ahead.recent_mornings()[0])
}
