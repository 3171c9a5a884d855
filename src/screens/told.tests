// Compares what the page tells someone with what then happens.
import calls { Seen }
import test_tabs { BrowserTab, css }
import server/scenarios { TestClient, wait }
import ../../share/days { LocalNow }
import ../../share/refusals
import ../../share/routine { Change, Dates, march }
import ../../share/water { Slot, slot }
import ../apartments { Household, household, keeper }
import ../main { play }
import ../roommates { moved_in }
import ../showers { mondays, on_march, reserving }
import ./pages { verdict }

with scenarios, test_tabs

// A time from 6:30 to 8:10, which is on either side of now and of the deadline of 8:00.
type Near = Int where 0 <= it <= 5

fn minute_at(near: Near) -> Int { 6 * 60 + 30 + near * 20 }
fn slot_at(near: Near) -> Slot { slot(0, minute_at(near), 10) }

// When someone showers on Mondays.
data Plans { usual: Near?, today: Near?, next_week: Near? }

data Setting { ann: Plans, bo: Plans, now: Near }

// Any of these showers may be refused, which only makes for another setting.
fn set_scene(setting: Setting) -> (TestClient, TestClient) {
  ann = keeper("ann")
  bo = moved_in("bo", ann)
  for (client, plans) in [(copy ann, setting.ann), (copy bo, setting.bo)] {
    for (day, wanted) in [
      (on_march(1), plans.today),
      (on_march(8), plans.next_week),
      (mondays, plans.usual),
    ] {
      if wanted is some(near) { _ = client.post_call(reserving([day], slot_at(near))) }
    }
  }

  wait(1m * (minute_at(setting.now) - 4 * 60), jumps: 5)
  (ann, bo)
}

const coming_mondays: List<(Int, Text)> = [(1, "today"), (8, "Mar 8"), (15, "Mar 15")]

fn mondays_named(tab: BrowserTab, part: Str) -> List<Int> {
  text = tab.texts(css(part)).join(" ")
  coming_mondays.filter(it => text.contains(it.1)).map(it => it.0)
}

fn mondays_without(client: TestClient) -> List<Int> {
  saved = household(client)
  mine = saved.schedule.routine_of(saved.people.me)
  [1, 8, 15].filter(day => not mine.slots_on(on_march(day)).has(mine.weekly[:monday]))
}

test "the offer, the verdict and the toast name just the dates that go without the shower" (
  setting: Setting,
) {
  set_time_limit(2m)
  play(() => {
    (ann, _) = set_scene(setting)
    tab = ann.open_tab("/reserve?weekdays=monday")
    by_offer = mondays_named(tab, ".offer .row:first-of-type")
    tab.click("Use it")
    by_verdict = mondays_named(tab, ".verdict")
    tab.click("Reserve")
    by_toast = mondays_named(tab, ".toast")

    without = mondays_without(ann)
    expect (by_offer, by_verdict, by_toast) == (without, without, without)
  })
}

// Only the first two Mondays have plans, so these are all the choices of dates that could matter.
const skip_choices: List<Dates> = [[], [march(1)], [march(8)], [march(1), march(8)]]

// The shower takes the whole tank, so it's often in someone's way.
test "the page's last offer is the latest with any dates skipped, and skips no more than it must" (
  setting: Setting,
) {
  set_time_limit(2m)
  play(() => {
    (ann, _) = set_scene(setting)
    Household { schedule, people, .. } = household(ann)
    now = LocalNow { today: march(1), minute: minute_at(setting.now) }
    var accepted = List<Change>()
    for start in 5 * 60..=7 * 60 + 40 {
      for skipped in skip_choices.reversed() {
        change = Change { days: [mondays], slot: slot(0, start, 20), skipped }
        if refusals.find(schedule, people.me, change, now) is none { accepted.push(change) }
      }
    }

    best = accepted.last() else panic("nobody showers at 5:00")
    tab = ann.open_tab("/reserve?weekdays=monday")
    tab.type("Minutes in the shower", "20")
    buttons = tab.texts(css(".offer button"))
    by_offer = mondays_named(tab, ".offer .row:last-of-type")
    tab.click(buttons[buttons.size - 1])
    tab.click("Reserve")

    expect household(ann).schedule == schedule.after(people.me, best, now)
    expect by_offer == mondays_without(ann)
    expect buttons.size == if best.skipped.is_empty() { 1 } else { 2 }
  })
}

fn cancel_all(client: TestClient, now: Near) {
  saved = household(client)
  change = Change { days: [mondays, on_march(1), on_march(8)], slot: none }
  local = LocalNow { today: march(1), minute: minute_at(now) }
  showers = saved.schedule.routine_of(saved.people.me).replaced_by(change, local)
  client.send(Server.showers.cancel(change.days, Seen.of(showers)))
}

table Form | address: Str {
  today    | "/reserve?date=2027-03-01"
  tomorrow | "/reserve?date=2027-03-02"
  weekly   | "/reserve?weekdays=monday"
}

// Every shower here is too long for the new tank.
test "only showers that can still be canceled hold up a tank, or are warned of afterward" (
  setting: Setting,
  form: Form,
) {
  set_time_limit(2m)
  play(() => {
    (ann, bo) = set_scene(setting)
    tab = ann.open_tab("/apartment")
    tab.type("Minutes of hot water in a full tank", "9")
    (before, is_warned) = (household(ann).schedule, tab.has_text(css("main"), "would run cold"))
    expect tab.is_disabled("Save") == is_warned

    for client in [ann, bo] { cancel_all(client, setting.now) }
    after = household(ann).schedule
    expect is_warned == [1, 8, 15].any(day => {
      after.showers_on(on_march(day)).size < before.showers_on(on_march(day)).size
    })

    wait(2s)
    tab.click("Save")
    expect household(ann).schedule.tank.capacity == 9

    tab.visit(form.address)
    tab.type("Minutes in the shower", "9")
    tab.type("I have to be out by", "09:30")
    tab.click("Use it")
    expect not tab.has_text(css("main"), "would run cold")
    tab.click("Reserve")
    expect tab.has_text(css(".toast"), "You have the shower 9:21–9:30")
  })
}
