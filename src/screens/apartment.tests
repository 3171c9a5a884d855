import test_tabs { css }
import server/scenarios { becomes_true, move_clock, wait }
import ../../share/tank { Tank }
import ../../share/water { slot, test_tank }
import ../apartments { household, keeper, setting_tank }
import ../main { play, wait_until }
import ../roommates { moved_in }
import ../showers { lineup, mondays, on_march, refusal_of, reserving, seen }
import ./households { ann_and_bo }
import ./pages { entering_tank, stays_hot, verdict }

with scenarios, test_tabs

test "the keeper corrects the tank, and the others can only look" {
  play(() => {
    ann = keeper("ann")
    bo = moved_in("bo", ann)
    (anns, bos) = (ann.open_tab("/apartment"), bo.open_tab("/apartment"))
    expect bos.texts(css(".figures dd")) == ["20 min", "30 min", "40 min"]
      and not bos.is_visible("Save")
    expect refusal_of(bo, setting_tank(90, 90)) == "Only the apartment's keeper can do that."

    anns.type("Minutes of hot water in a full tank", "30")
    anns.type("Minutes it regains in an hour", "22")
    anns.type("Apartment name", "The loft")
    anns.click("Save")
    expect becomes_true(
      5s,
      () => bos.texts(css(".figures dd")) == ["30 min", "22 min", "1 h 22 min"],
    )
    expect bos.texts(css("h1")) == ["The loft"]
    expect refusal_of(ann, setting_tank(90, 90)).contains("changed")
  })
}

test "a smaller or slower tank is refused while it would leave someone cold" {
  play(() => {
    ann = keeper("ann")
    ann.send(reserving([mondays], slot(7, 0, 12)))
    moved_in("bo", ann).send(reserving([on_march(8)], slot(7, 20, 12)))
    problem = "Mon, Mar 8: bo would run cold at 7:31, with 1 minute to go."
    expect refusal_of(ann, each(setting_tank(19, 30), setting_tank(20, 29))) == problem

    tab = ann.open_tab("/apartment")
    tab.type("Minutes of hot water in a full tank", "19")
    expect tab.texts(css(".problems li")) == [problem] and tab.is_disabled("Save")
    expect tab.texts(css(".turn.cold")) == ["bo"]
    expect household(ann).schedule.tank == test_tank
  })
}

test "a morning that's over doesn't stand in the way of a smaller tank" {
  play(() => {
    ann = keeper("ann")
    ann.send(reserving([on_march(1)], slot(7, 0, 20)))
    wait_until(12, 0)
    expect ann.send(setting_tank(10, 30)).tank.capacity == 10
  })
}

// This takes all that the tank was thought to hold.
const whole_tank = slot(7, 0, 20)

test "a shower that's over doesn't stand in the way of a smaller tank, or of anything after it" {
  play(() => {
    (ann, _) = ann_and_bo([on_march(1)], whole_tank)
    wait_until(8, 0)
    tab = entering_tank(ann, 15)
    expect verdict(tab).is_empty()
    tab.click("Save")
    expect household(ann).schedule.tank.capacity == 15
    expect ann.open_tab("/").texts(css(".lineup p")) == ["7:00–7:20 bo"]

    expect refusal_of(ann, reserving([on_march(2)], slot(7, 0, 16)))
      == "Tue, Mar 2: You would run cold at 7:15, with 1 minute to go."
    ann.send(reserving([on_march(2)], slot(7, 0, 15)))
    wait(2s)
    tab.type("Minutes it regains in an hour", "20")
    tab.click("Save")
    expect household(ann).schedule.tank == Tank { capacity: 15, recovery: 20 }
  })
}

test "a running shower doesn't hold up a smaller tank, which reheats from empty when it ends" {
  play(() => {
    (ann, _) = ann_and_bo([on_march(1)], whole_tank)
    wait_until(7, 10)
    entering_tank(ann, 15).click("Save")
    expect household(ann).schedule.tank.capacity == 15

    tab = ann.open_tab("/reserve?date=2027-03-01")
    tab.type("I have to be out by", "07:50")
    expect tab.is_visible("The latest you can start is 7:40.")
    tab.type("I have to be out by", "07:49")
    expect tab.has_text(css(".offer"), "No start gets you out by then")

    problem = "Mon, Mar 1: You would run cold at 7:48, with 1 minute to go."
    tab.type("Start at", "07:39")
    expect verdict(tab) == [problem] and tab.texts(css(".turn.cold")) == ["ann"]
    expect refusal_of(ann, reserving([on_march(1)], slot(7, 39, 10))) == problem

    tab.type("Start at", "07:40")
    expect verdict(tab) == [stays_hot]
    expect tab.count(css(".cold-band")) == 0
    tab.click("Reserve")
    expect lineup(ann, on_march(1)) == ["bo 7:00–7:20", "ann 7:40–7:50"]
  })
}

test "a shower that's still to come today holds up a smaller tank, and is the only one named" {
  play(() => {
    (ann, _) = ann_and_bo([on_march(1)], whole_tank)
    moved_in("cy", ann).send(reserving([on_march(1)], slot(7, 40, 10)))
    wait_until(7, 30)
    problem = "Mon, Mar 1: cy would run cold at 7:48, with 2 minutes to go."
    expect refusal_of(ann, setting_tank(15, 24)) == problem

    tab = entering_tank(ann, 15, recovery: 24)
    expect verdict(tab)
      == [problem, "You can save this once those mornings' showers have been moved or shortened."]
    expect tab.texts(css(".turn.cold")) == ["cy"] and tab.is_disabled("Save")
    tab.type("Minutes it regains in an hour", "30")
    tab.click("Save")
    expect household(ann).schedule.tank == Tank { capacity: 15, recovery: 30 }
  })
}

test "a weekly shower that has begun today holds up a smaller tank until it's shortened" {
  play(() => {
    (ann, bo) = ann_and_bo([mondays], whole_tank)
    wait_until(8, 0)
    expect refusal_of(ann, setting_tank(15, 30))
      == "Mondays: bo would run cold at 7:15, with 5 minutes to go."

    bo.send(Server.showers.reserve([mondays], slot(7, 0, 15), [], seen([mondays], slot(7, 0, 20))))
    expect ann.send(setting_tank(15, 30)).tank.capacity == 15
    expect [1, 8].flat_map(day => lineup(ann, on_march(day))) == ["bo 7:00–7:20", "bo 7:00–7:15"]
  })
}

test "a shower holds up a smaller tank until its first minute is over" {
  play(() => {
    (ann, _) = ann_and_bo([on_march(1)], whole_tank)
    wait_until(7, 0, second: 30)
    expect refusal_of(ann, setting_tank(15, 30))
      == "Mon, Mar 1: bo would run cold at 7:15, with 5 minutes to go."
    wait_until(7, 1, second: 0)
    expect ann.send(setting_tank(15, 30)).tank.capacity == 15
  })
}

// A skip is forgotten once its morning is over, so setting the clock back can make showers overlap.
test "showers that have begun don't hold up a slower tank, even if they're listed as overlapping" {
  play(() => {
    (ann, bo) = ann_and_bo([mondays], whole_tank)
    bo.send(Server.showers.cancel([on_march(1)], seen([on_march(1)], slot(7, 0, 20))))
    ann.send(reserving([on_march(1)], slot(7, 5, 5)))
    wait_until(12, 0)
    bo.send(reserving([on_march(2)], slot(7, 0, 5)))
    move_clock(-1h)
    expect lineup(ann, on_march(1)) == ["bo 7:00–7:20", "ann 7:05–7:10"]
    expect ann.send(setting_tank(20, 24)).tank.recovery == 24
  })
}
