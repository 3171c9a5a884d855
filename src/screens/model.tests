// Runs generated mornings on the server and on a plain list of showers, and compares them. The list
// follows NOTES.md, and uses none of the calculations in share/.
import calls { Edit, Seen }
import time
import server/scenarios { TestClient, kill, start, wait }
import ../../share/days { Day, LocalNow }
import ../../share/reports { Mark, Report }
import ../../share/routine { Booking, march }
import ../../share/tank { Tank }
import ../../share/warnings
import ../../share/water { Slot }
import ../../share/way_out
import ../apartments { Details, Household, changing_zone, household, keeper }
import ../main { play }
import ../roommates { leave, moved_in }
import ../showers { mondays, on_march, reporting }

type Person = ann | bo | cy

// Showers are drawn close together and close to now, so that they often get in each other's way.
type Near = Int where 0 <= it <= 6
type Minutes = Int where 1 <= it <= 20
type Rate = Int where 2 <= it <= 40
type When = today | next_week | weekly | weekly_but_next_week

table Zone | id: Str            | offset: Int {
  new_york | "America/New_York" | 0
  toronto  | "America/Toronto"  | 0
  chicago  | "America/Chicago"  | -60
}

type Action =
  | reserve(who: Person, when: When, start: Near, minutes: Minutes)
  | cancel(who: Person, when: When)
  | reserve_same(when: When)  // by the same person, at the same time, as the last `reserve`
  | cancel_same(when: When)
  | set_tank(capacity: Minutes, recovery: Rate)
  | run_cold(recovery: Rate)  // the last `reserve` begins, and the tank is set too small for it
  | say_missed(who: Person, is_first: Bool)  // of their first or last shower today
  | say_out(who: Person, is_first: Bool)
  | correct(who: Person, is_first: Bool, start: Near, minutes: Minutes)
  | take_way_out(who: Person, is_shorter: Bool)
  | move_out_or_in(is_bo: Bool)
  | set_zone(zone: Zone)
  | let_pass(minutes: Minutes)
  | crash

type Actions = List<Action> where it.size <= 20

// A shower on the Monday that's `week` weeks from today. The last week stands for all later ones.
data Entry { who: Person, week: Int, start: Int, minutes: Int, mark: Mark = :reserved }

const last_week = 2

type Model {
  entries: List<Entry> = [],
  own_plans: List<(Person, Int)> = [],  // the weeks in which someone doesn't follow their usual
  gone: List<Person> = [],
  zone: Zone = :new_york,
  minute: Int = 4 * 60 + 1,  // in that zone
  tank: Tank = Tank { capacity: 20, recovery: 30 },
}

fn Model.has_begun(self, entry: Entry) -> Bool { entry.week == 0 and entry.start < @minute }

fn Model.slots(self, who: Person, week: Int, is_upcoming: Bool = false) -> List<Slot> {
  @entries
    .filter(it => it.who == who and it.week == week and it.mark != :missed)
    .filter(it => not (is_upcoming and @has_begun(it)))
    .map(it => Slot { start: it.start, minutes: it.minutes })
}

fn Model.replace(edit self, who: Person, week: Int, slot: Slot?) {
  @entries = @entries.filter(it => it.who != who or it.week != week or @has_begun(it))
  if slot is some(known) {
    @entries.push(Entry { who, week, start: known.start, minutes: known.minutes })
  }
}

fn Model.set_date(edit self, who: Person, week: Int, slot: Slot?) {
  @replace(who, week, slot)
  @own_plans.retain(plan => plan != (who, week))
  if @slots(who, week) != @slots(who, last_week) { @own_plans.push((who, week)) }
}

fn Model.set_weekly(edit self, who: Person, slot: Slot?) {
  usual = @slots(who, last_week).first().map(it => copy it)
  is_late = (usual?.start else @minute) < @minute or (slot?.start else @minute) < @minute
  if is_late and usual != slot { @own_plans.push((who, 0)) }
  for week in 0..=last_week {
    if not @own_plans.has((who, week)) and not (is_late and week == 0) { @replace(who, week, slot) }
  }

  if slot is none {
    @own_plans = @own_plans.filter(plan => plan.0 != who or not @slots(who, plan.1).is_empty())
  }
}

fn Model.taken(self, week: Int) -> List<Entry> {
  @entries.filter(it => it.week == week and it.mark != :missed)
}

fn Entry.end(self) -> Int { @start + @minutes }

fn Entry.overlaps(self, other: Entry) -> Bool { @start < other.end() and other.start < @end() }

// Water is in seconds. Showers that share a minute drain the tank once.
fn Model.hot_minutes(self, entry: Entry) -> Int {
  (full, showers) = (@tank.capacity * 60, @taken(entry.week))
  var level = full, hot = 0
  for minute in 4 * 60..entry.end() {
    if minute >= entry.start and level >= 60 { hot += 1 }
    is_running = showers.any(it => it.start <= minute < it.end())
    level = if is_running { max(level - 60, 0) } else { min(level + @tank.recovery, full) }
  }

  hot
}

// The showers that are `asked` for are hot and overlap nothing, and no other loses a hot minute.
fn Model.may_follow(self, earlier: Model, asked: [Entry]) -> Bool {
  @entries.filter(it => not @has_begun(it)).all(entry => if asked.has(entry) {
    @hot_minutes(entry) == entry.minutes and @taken(entry.week).count(it => it.overlaps(entry)) == 1
  } else {
    @hot_minutes(entry) >= earlier.hot_minutes(entry)
  })
}

// Returns none if the change should be refused.
fn Model.after(self, who: Person, when: When, slot: Slot?) -> Model? {
  if @gone.has(who) or (when == :today and (slot?.start else @minute) < @minute) { return none }
  var next = copy self
  match when {
    :today => next.set_date(who, 0, slot)
    :next_week => next.set_date(who, 1, slot)
    :weekly | :weekly_but_next_week => next.set_weekly(who, slot)
  }

  if when == :weekly_but_next_week and slot is not none { next.set_date(who, 1, none) }
  weeks: List<Int> = match when {
    :today => [0]
    :next_week => [1]
    :weekly | :weekly_but_next_week => [0, 1, last_week]
  }

  asked = weeks.filter_map(week => slot.map(it => Entry {
    who,
    week,
    start: it.start,
    minutes: it.minutes,
  }))

  if next.may_follow(self, asked) { next } else { none }
}

// Sends the change as an up-to-date screen would, and expects the model's verdict.
fn Model.try_change(edit self, client: TestClient, who: Person, when: When, slot: Slot?) {
  (day, week): (Day, Int) = match when {
    :today => (on_march(1), 0)
    :next_week => (on_march(8), 1)
    :weekly | :weekly_but_next_week => (mondays, last_week)
  }

  var seen = @slots(who, week, is_upcoming: true).map(it => Booking { day, slot: it })
  var skipped = List<time.Date>()
  if when == :weekly_but_next_week and slot is not none {
    skipped.push(march(8))
    seen.append(@slots(who, 1).map(it => Booking { day: on_march(8), slot: it }))
  }

  reply = client.post_call(match slot {
    some(known) => Server.showers.reserve([day], known, skipped, Seen.of(seen))
    none => Server.showers.cancel([day], Seen.of(seen))
  })

  next = @after(who, when, slot)
  expect reply.status() == if @gone.has(who) { 403 } else if next is none { 400 } else { 200 }
  if next is some(accepted) { self = accepted }
}

fn Model.try_tank(edit self, client: TestClient, tank: Tank) {
  was = Details { name: "ann's place", tank: @tank }
  reply = client.post_call(Server.apartments.update(Edit.of(was, Details { ..was, tank })))
  is_allowed = Model { ..copy self, tank }.may_follow(self, [])
  expect reply.status() == if is_allowed { 200 } else { 400 }
  if is_allowed { @tank = tank }
}

// The cold minutes of today's showers that have yet to begin, if the tank lost its next `lost`
// minutes of rest.
fn Model.cold_minutes_to_come(self, lost: Int) -> List<Int> {
  (full, showers) = (@tank.capacity * 60, @taken(0))
  var level = full, rested = 0, cold = List<Int>()
  for minute in 0..12 * 60 {
    running = showers.filter(it => it.start <= minute < it.end())
    if level < 60 and running.any(it => not @has_begun(it)) { cold.push(minute) }
    if running.is_empty() and minute >= @minute { rested += 1 }
    if not running.is_empty() {
      level = max(level - 60, 0)
    } else if minute < @minute or rested > lost {
      level = min(level + @tank.recovery, full)
    }
  }

  cold
}

// The entries stay as they are, whatever the verdict.
fn Model.try_zone(edit self, client: TestClient, zone: Zone) {
  shift = zone.offset - @zone.offset
  next = Model { ..copy self, zone, minute: @minute + shift }
  is_allowed = @entries.all(it => @has_begun(it) == next.has_begun(it))
    and @entries.all(it => it.mark != :reported or it.end() <= next.minute)
    and @cold_minutes_to_come(shift) == @cold_minutes_to_come(0)
  reply = client.post_call(changing_zone(zone.id, from: @zone.id))
  expect reply.status() == if is_allowed { 200 } else { 400 }
  if is_allowed { self = next }
}

// Their showers today in order, with a missed one before another at the same time.
fn Model.today(self, who: Person) -> List<Entry> {
  @entries
    .filter(it => it.who == who and it.week == 0)
    .sorted_by(it => (it.start, it.mark != :missed))
}

// Returns none if the report should be refused.
fn Model.after_report(self, shown: Entry, report: Report) -> Model? {
  if not @has_begun(shown) or @minute >= 12 * 60 or (report == :out and shown.mark != :reserved) {
    return none
  }

  var next = copy self
  next.entries.remove(try @entries.find(shown))
  said = match report {
    :missed => Entry { ..shown, mark: :missed }
    :out => Entry { ..shown, minutes: @minute - shown.start, mark: :reported }
    :corrected(slot) => Entry { ..shown, start: slot.start, minutes: slot.minutes, mark: :reported }
  }

  has_clash = next.taken(0).any(it => it.who == said.who and it.overlaps(said))
  if report != :missed and (said.minutes > 60 or said.end() > @minute or has_clash) { return none }
  next.entries.push(said)

  // Today then has a plan of its own, unless there's nothing in it and no weekly shower to skip.
  next.own_plans.retain(plan => plan != (said.who, 0))
  if [0, last_week].any(week => not next.slots(said.who, week).is_empty()) {
    next.own_plans.push((said.who, 0))
  }

  next
}

fn Model.try_report(edit self, client: TestClient, who: Person, is_first: Bool, report: Report) {
  showers = @today(who)
  shown = (if is_first { showers.first() } else { showers.last() }) else return
  reply = client.post_call(
    reporting(Slot { start: shown.start, minutes: shown.minutes }, report, mark: shown.mark)
  )
  next = if @gone.has(who) { none } else { @after_report(shown, report) }
  expect reply.status() == if @gone.has(who) { 403 } else if next is none { 400 } else { 200 }
  if next is some(accepted) { self = accepted }
}

fn Model.accepted_today(self, who: Person, start: Int, minutes: Int) -> Slot? {
  if start < 4 * 60 or start + minutes > 12 * 60 { return none }
  slot = Slot { start, minutes }
  if @after(who, :today, slot) is none { none } else { slot }
}

// The soonest start and the shorter shower, or none if they need no way out.
fn Model.way_out(self, who: Person) -> (Slot?, Slot?)? {
  showers = @today(who)
  last = try showers.last()
  if last.mark != :missed and (@has_begun(last) or @hot_minutes(last) == last.minutes) {
    return none
  }

  var soonest: Slot? = none, shorter: Slot? = none
  for start in @minute..12 * 60 {
    soonest = soonest else @accepted_today(who, start, last.minutes)
  }

  at = if last.mark == :missed { @minute } else { last.start }
  for minutes in 1..last.minutes { shorter = @accepted_today(who, at, minutes) else shorter }
  (soonest, if @accepted_today(who, at, last.minutes) is none { shorter } else { none })
}

// Compares what the page would offer with the list's own way out, and takes it.
fn Model.take_way_out(edit self, client: TestClient, who: Person, is_shorter: Bool) {
  if @gone.has(who) { return }
  (saved, now) = (household(client), LocalNow { today: march(1), minute: @minute })
  (schedule, me) = (saved.schedule, saved.people.me)
  offers = way_out.lost_shower(schedule, me, now).map(
    lost => (way_out.soonest(schedule, me, lost, now), way_out.shorter(schedule, me, lost, now))
  )
  expect offers == @way_out(who)

  (soonest, shorter) = offers else return
  slot = (if is_shorter { shorter } else { soonest }) else return
  @try_change(client, who, :today, slot)
}

fn Model.move_out_or_in(edit self, client: TestClient, who: Person, host: TestClient) {
  if @gone.has(who) {
    client.send(Server.roommates.move_in(household(host).invitation))
    @gone.retain(it => it != who)
    return
  }

  leave(client)
  @gone.push(who)
  for week in 0..=last_week { @set_date(who, last_week - week, none) }
}

fn Model.expect_same(self, client: TestClient) {
  saved = household(client)
  expect saved.schedule.tank == @tank and saved.time_zone == @zone.id
  @expect_same_warnings(saved)
  for week, day in [1, 8, 15, 29] {
    listed = saved.schedule.routines.keys().flat_map(owner => {
      reports.listings(saved.schedule.routine_of(owner), march(day))
        .map(it => "{it.slot.start} {it.slot.minutes} {it.mark.name} {saved.people.name_of(owner)}")
    })

    expected = @entries.filter(it => it.week == min(week, last_week)).map(it => {
      name: Str = if @gone.has(it.who) { "Former roommate" } else { it.who.name }
      Text("{it.start} {it.minutes} {it.mark.name} {name}")
    })

    expect listed.sorted() == expected.sorted()
    expect saved.schedule.showers_on(on_march(day)).size == @taken(min(week, last_week)).size
  }
}

// A short shower is warned of until its listed end or its owner's report.
fn Model.expect_same_warnings(self, saved: Household) {
  (schedule, now) = (saved.schedule, LocalNow { today: march(1), minute: @minute })
  short = @entries
    .filter(it => it.mark == :reserved and (it.week > 0 or @minute < it.end()))
    .filter(it => @hot_minutes(it) < it.minutes)
  expect warnings.on_date(schedule, march(1), now).map(it => (it.from, it.minutes)).sorted()
    == short
      .filter(it => it.week == 0)
      .map(it => (it.start + @hot_minutes(it), it.minutes - @hot_minutes(it)))
      .sorted()
  expect warnings.everyone_stays_warm(schedule, now) == short.is_empty()
}

// Leaves most of the minute for the requests that follow.
fn Model.catch_up(self) {
  four_o_clock = time.parse("2027-03-01T09:00:00Z") else panic("that's a time")
  wait(four_o_clock + 1m * (@minute - @zone.offset - 4 * 60) + 1s - Clock.now())
}

fn compare(actions: [Action]) {
  play(() => {
    ann = keeper("ann")
    clients = [copy ann, moved_in("bo", ann), moved_in("cy", ann)]
    var model = Model {}, last_who = Person.bo, last_slot = Slot { start: 4 * 60 + 5, minutes: 10 }
    model.catch_up()
    for action in actions {
      match action {
        :reserve(who, when, near, minutes) => {
          (last_who, last_slot) = (who, Slot { start: 4 * 60 + 1 + near * 8, minutes })
          model.try_change(clients[Int(who)], who, when, last_slot)
        }
        :reserve_same(when) => model.try_change(clients[Int(last_who)], last_who, when, last_slot)
        :cancel_same(when) => model.try_change(clients[Int(last_who)], last_who, when, none)
        :cancel(who, when) => model.try_change(clients[Int(who)], who, when, none)
        :set_tank(capacity, recovery) => model.try_tank(ann, Tank { capacity, recovery })
        :run_cold(recovery) => {
          model.minute = max(model.minute, last_slot.start) + 1
          model.catch_up()
          model.try_tank(ann, Tank { capacity: max(last_slot.minutes - 1, 1), recovery })
        }
        :say_missed(who, is_first) => model.try_report(clients[Int(who)], who, is_first, :missed)
        :say_out(who, is_first) => model.try_report(clients[Int(who)], who, is_first, :out)
        :correct(who, is_first, near, minutes) => {
          real = Slot { start: 4 * 60 + near * 4, minutes }
          model.try_report(clients[Int(who)], who, is_first, :corrected(real))
        }
        :take_way_out(who, is_shorter) => model.take_way_out(clients[Int(who)], who, is_shorter)
        :move_out_or_in(is_bo) => {
          who: Person = if is_bo { :bo } else { :cy }
          model.move_out_or_in(clients[Int(who)], who, ann)
        }
        :set_zone(zone) => model.try_zone(ann, zone)
        :let_pass(minutes) => {
          model.minute += minutes
          model.catch_up()
        }
        :crash => {
          kill()
          start([])
        }
      }

      model.expect_same(ann)
    }
  })
}

test "the server accepts and keeps the same showers as a plain list" (actions: Actions)
    with scenarios {
  set_time_limit(2m)
  compare(actions)
}

// Chance seldom leaves anyone short. Here Ann runs 5 minutes over, and both Bo and Cy are.
const running_over: List<Action> = [
  :reserve(:ann, :weekly, 0, 15),
  :reserve(:bo, :weekly, 4, 12),
  :reserve(:cy, :today, 6, 3),
  :let_pass(20),
  :say_out(:ann, true),
]

test "the server agrees with the list on a short morning" (actions: Actions) with scenarios {
  set_time_limit(2m)
  compare(running_over + actions)
}

// Chance seldom lets an hour pass. Here it's 3:56 in Chicago, and Ann has yet to begin.
const an_hour_back: List<Action> = [
  :let_pass(20),
  :let_pass(20),
  :let_pass(15),
  :set_zone(:chicago),
  :reserve(:ann, :weekly, 0, 5),
]

type FewActions = List<Action> where it.size <= 16

test "the server agrees with the list once the clock has gone back an hour" (actions: FewActions)
    with scenarios {
  set_time_limit(2m)
  compare(an_hour_back + actions + [Action.set_zone(:new_york)])
}
