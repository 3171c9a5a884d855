// Compares what the page tells someone with what then happens.
import calls { Seen }
import test_tabs { BrowserTab, css }
import server/scenarios { TestClient, wait }
import ../../share/days { LocalNow }
import ../../share/routine { Change, march }
import ../../share/water { Slot, slot }
import ../apartments { household, keeper }
import ../main { play }
import ../roommates { moved_in }
import ../showers { mondays, on_march, reserving }

with scenarios, test_tabs

// A time from 6:30 to 8:10, which is on either side of now and of the deadline of 8:00.
type Near = Int where 0 <= it <= 5

fn minute_at(near: Near) -> Int { 6 * 60 + 30 + near * 20 }
fn slot_at(near: Near) -> Slot { slot(0, minute_at(near), 10) }

// What Ann has already, and when Bo showers today.
data Setting { usual: Near?, today: Near?, next_week: Near?, bo: Near?, now: Near }

// Any of these showers may be refused, which only makes for another setting.
fn set_scene(setting: Setting) -> (TestClient, TestClient) {
  ann = keeper("ann")
  bo = moved_in("bo", ann)
  for (client, day, wanted) in [
    (copy ann, on_march(1), setting.today),
    (copy ann, on_march(8), setting.next_week),
    (copy ann, mondays, setting.usual),
    (copy bo, on_march(1), setting.bo),
  ] {
    if wanted is some(near) { _ = client.post_call(reserving([day], slot_at(near))) }
  }

  wait(1m * (minute_at(setting.now) - 4 * 60), jumps: 5)
  (ann, bo)
}

const coming_mondays: List<(Int, Text)> = [(1, "today"), (8, "Mar 8"), (15, "Mar 15")]

fn mondays_named(tab: BrowserTab, part: Str) -> List<Int> {
  text = tab.texts(css(part)).join(" ")
  coming_mondays.filter(it => text.contains(it.1)).map(it => it.0)
}

test "the offer, the verdict and the toast name just the dates that go without the shower" (
  setting: Setting,
) {
  set_time_limit(2m)
  play(() => {
    (ann, _) = set_scene(setting)
    tab = ann.open_tab("/reserve?weekdays=monday")
    by_offer = mondays_named(tab, ".offer")
    tab.click("Use it")
    by_verdict = mondays_named(tab, ".verdict")
    tab.click("Reserve")
    by_toast = mondays_named(tab, ".toast")

    saved = household(ann)
    mine = saved.schedule.routine_of(saved.people.me)
    without = [1, 8, 15].filter(day => not mine.slots_on(on_march(day)).has(mine.weekly[:monday]))
    expect (by_offer, by_verdict, by_toast) == (without, without, without)
  })
}

fn cancel_all(client: TestClient, now: Near) {
  saved = household(client)
  change = Change { days: [mondays, on_march(1), on_march(8)], slot: none }
  local = LocalNow { today: march(1), minute: minute_at(now) }
  showers = saved.schedule.routine_of(saved.people.me).replaced_by(change, local)
  client.send(Server.showers.cancel(change.days, Seen.of(showers)))
}

table Form | address: Str {
  today    | "/reserve?date=2027-03-01"
  tomorrow | "/reserve?date=2027-03-02"
  weekly   | "/reserve?weekdays=monday"
}

// Every shower here is too long for the new tank.
test "only showers that can still be canceled hold up a tank, or are warned of afterward" (
  setting: Setting,
  form: Form,
) {
  set_time_limit(2m)
  play(() => {
    (ann, bo) = set_scene(setting)
    tab = ann.open_tab("/apartment")
    tab.type("Minutes of hot water in a full tank", "9")
    (before, is_warned) = (household(ann).schedule, tab.has_text(css("main"), "would run cold"))
    expect tab.is_disabled("Save") == is_warned

    for client in [ann, bo] { cancel_all(client, setting.now) }
    after = household(ann).schedule
    expect is_warned == [1, 8, 15].any(day => {
      after.showers_on(on_march(day)).size < before.showers_on(on_march(day)).size
    })

    wait(2s)
    tab.click("Save")
    expect household(ann).schedule.tank.capacity == 9

    tab.visit(form.address)
    tab.type("Minutes in the shower", "9")
    tab.type("I have to be out by", "09:30")
    tab.click("Use it")
    expect not tab.has_text(css("main"), "would run cold")
    tab.click("Reserve")
    expect tab.has_text(css(".toast"), "You have the shower 9:21–9:30")
  })
}
