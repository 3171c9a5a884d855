// Runs generated mornings on the server and on a plain list of showers, and compares them. The list
// follows NOTES.md, and uses none of the calculations in share/.
import calls { Edit, Seen }
import time
import server/scenarios { TestClient, kill, start, wait }
import ../../share/days { Day }
import ../../share/routine { Booking, march }
import ../../share/tank { Tank }
import ../../share/water { Slot }
import ../apartments { Details, household, keeper }
import ../main { play }
import ../roommates { moved_in }
import ../showers { mondays, on_march }

type Person = ann | bo | cy

// Showers are drawn close together and close to now, so that they often get in each other's way.
type Near = Int where 0 <= it <= 6
type Minutes = Int where 1 <= it <= 20
type Rate = Int where 2 <= it <= 40
type When = today | next_week | weekly | weekly_but_next_week

type Action =
  | reserve(who: Person, when: When, start: Near, minutes: Minutes)
  | cancel(who: Person, when: When)
  | reserve_same(when: When)  // by the same person, at the same time, as the last `reserve`
  | cancel_same(when: When)
  | set_tank(capacity: Minutes, recovery: Rate)
  | run_cold(recovery: Rate)  // the last `reserve` begins, and the tank is set too small for it
  | move_out_or_in(is_bo: Bool)
  | let_pass(minutes: Minutes)
  | crash

type Actions = List<Action> where it.size <= 20

// A shower on the Monday that's `week` weeks from today. The last week stands for all later ones.
data Entry { who: Person, week: Int, start: Int, minutes: Int }

const last_week = 2

type Model {
  entries: List<Entry> = [],
  own_plans: List<(Person, Int)> = [],  // the weeks in which someone doesn't follow their usual
  gone: List<Person> = [],
  minute: Int = 4 * 60 + 1,
  tank: Tank = Tank { capacity: 20, recovery: 30 },
}

fn Model.has_begun(self, entry: Entry) -> Bool { entry.week == 0 and entry.start < @minute }

fn Model.slots(self, who: Person, week: Int, is_upcoming: Bool = false) -> List<Slot> {
  @entries
    .filter(it => it.who == who and it.week == week and not (is_upcoming and @has_begun(it)))
    .map(it => Slot { start: it.start, minutes: it.minutes })
}

fn Model.replace(edit self, who: Person, week: Int, slot: Slot?) {
  @entries = @entries.filter(it => it.who != who or it.week != week or @has_begun(it))
  if slot is some(known) {
    @entries.push(Entry { who, week, start: known.start, minutes: known.minutes })
  }
}

fn Model.set_date(edit self, who: Person, week: Int, slot: Slot?) {
  @replace(who, week, slot)
  @own_plans.retain(plan => plan != (who, week))
  if @slots(who, week) != @slots(who, last_week) { @own_plans.push((who, week)) }
}

fn Model.set_weekly(edit self, who: Person, slot: Slot?) {
  usual = @slots(who, last_week).first().map(it => copy it)
  is_late = (usual?.start else @minute) < @minute or (slot?.start else @minute) < @minute
  if is_late and usual != slot { @own_plans.push((who, 0)) }
  for week in 0..=last_week {
    if not @own_plans.has((who, week)) and not (is_late and week == 0) { @replace(who, week, slot) }
  }

  if slot is none {
    @own_plans = @own_plans.filter(plan => plan.0 != who or not @slots(who, plan.1).is_empty())
  }
}

// Water is in seconds. A shower that has begun takes what there is, and is never in the wrong.
fn Model.works(self, week: Int) -> Bool {
  full = @tank.capacity * 60
  var free_at = 0, level = full
  for entry in @entries.filter(it => it.week == week).sorted_by(it => it.start) {
    level = min(level + (entry.start - free_at) * @tank.recovery, full) - 60 * entry.minutes
    if not @has_begun(entry) and (entry.start < free_at or level < 0) { return false }
    (free_at, level) = (entry.start + entry.minutes, max(level, 0))
  }

  true
}

fn Model.works_every_week(self) -> Bool { [0, 1, last_week].all(week => @works(week)) }

// Returns none if the change should be refused.
fn Model.after(self, who: Person, when: When, slot: Slot?) -> Model? {
  if @gone.has(who) or (when == :today and (slot?.start else @minute) < @minute) { return none }
  var next = copy self
  match when {
    :today => next.set_date(who, 0, slot)
    :next_week => next.set_date(who, 1, slot)
    :weekly | :weekly_but_next_week => next.set_weekly(who, slot)
  }

  if when == :weekly_but_next_week and slot is not none { next.set_date(who, 1, none) }
  if next.works_every_week() { next } else { none }
}

// Sends the change as an up-to-date screen would, and expects the model's verdict.
fn Model.try_change(edit self, client: TestClient, who: Person, when: When, slot: Slot?) {
  (day, week): (Day, Int) = match when {
    :today => (on_march(1), 0)
    :next_week => (on_march(8), 1)
    :weekly | :weekly_but_next_week => (mondays, last_week)
  }

  var seen = @slots(who, week, is_upcoming: true).map(it => Booking { day, slot: it })
  var skipped = List<time.Date>()
  if when == :weekly_but_next_week and slot is not none {
    skipped.push(march(8))
    seen.append(@slots(who, 1).map(it => Booking { day: on_march(8), slot: it }))
  }

  reply = client.post_call(match slot {
    some(known) => Server.showers.reserve([day], known, skipped, Seen.of(seen))
    none => Server.showers.cancel([day], Seen.of(seen))
  })

  next = @after(who, when, slot)
  expect reply.status() == if @gone.has(who) { 403 } else if next is none { 400 } else { 200 }
  if next is some(accepted) { self = accepted }
}

fn Model.try_tank(edit self, client: TestClient, tank: Tank) {
  was = Details { name: "ann's place", tank: @tank }
  reply = client.post_call(Server.apartments.update(Edit.of(was, Details { ..was, tank })))
  is_allowed = Model { ..copy self, tank }.works_every_week()
  expect reply.status() == if is_allowed { 200 } else { 400 }
  if is_allowed { @tank = tank }
}

fn Model.move_out_or_in(edit self, client: TestClient, who: Person, host: TestClient) {
  if @gone.has(who) {
    client.send(Server.roommates.move_in(household(host).invitation))
    @gone.retain(it => it != who)
    return
  }

  client.send(Server.roommates.move_out(Seen.of(household(client).people)))
  @gone.push(who)
  for week in 0..=last_week { @set_date(who, last_week - week, none) }
}

fn Model.expect_same(self, client: TestClient) {
  saved = household(client)
  expect saved.schedule.tank == @tank
  for week, day in [1, 8, 15, 29] {
    showers = saved.schedule.showers_on(on_march(day))
    entries = @entries.filter(it => it.week == min(week, last_week))
    expect showers
        .map(it => (it.slot.start + 0, it.slot.minutes + 0, saved.people.name_of(it.owner)))
        .sorted()
      == entries
        .map(
          it => (
            it.start,
            it.minutes,
            Text(if @gone.has(it.who) { "Former roommate" } else { it.who.name }),
          )
        )
        .sorted()
  }
}

// Leaves most of the minute for the requests that follow.
fn wait_until(minute: Int) {
  four_o_clock = time.parse("2027-03-01T09:00:00Z") else panic("that's a time")
  wait(four_o_clock + 1m * (minute - 4 * 60) + 1s - Clock.now())
}

test "the server accepts and keeps the same showers as a plain list" (actions: Actions)
    with scenarios {
  set_time_limit(2m)
  play(() => {
    ann = keeper("ann")
    clients = [copy ann, moved_in("bo", ann), moved_in("cy", ann)]
    var model = Model {}, last_who = Person.bo, last_slot = Slot { start: 4 * 60 + 5, minutes: 10 }
    wait_until(model.minute)
    for action in actions {
      match action {
        :reserve(who, when, near, minutes) => {
          (last_who, last_slot) = (who, Slot { start: 4 * 60 + 1 + near * 8, minutes })
          model.try_change(clients[Int(who)], who, when, last_slot)
        }
        :reserve_same(when) => model.try_change(clients[Int(last_who)], last_who, when, last_slot)
        :cancel_same(when) => model.try_change(clients[Int(last_who)], last_who, when, none)
        :cancel(who, when) => model.try_change(clients[Int(who)], who, when, none)
        :set_tank(capacity, recovery) => model.try_tank(ann, Tank { capacity, recovery })
        :run_cold(recovery) => {
          model.minute = max(model.minute, last_slot.start) + 1
          wait_until(model.minute)
          model.try_tank(ann, Tank { capacity: max(last_slot.minutes - 1, 1), recovery })
        }
        :move_out_or_in(is_bo) => {
          who: Person = if is_bo { :bo } else { :cy }
          model.move_out_or_in(clients[Int(who)], who, ann)
        }
        :let_pass(minutes) => {
          model.minute += minutes
          wait_until(model.minute)
        }
        :crash => {
          kill()
          start([])
        }
      }

      model.expect_same(ann)
    }
  })
}
