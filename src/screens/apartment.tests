import calls { Edit }
import test_tabs { css }
import server/scenarios { becomes_true, wait }
import ../../share/tank { Tank }
import ../../share/water { slot, test_tank }
import ../apartments { Details, household, keeper }
import ../main { play }
import ../roommates { moved_in }
import ../showers { mondays, on_march, refusal_of, reserving }

with scenarios, test_tabs

fn setting_tank(capacity: tank.Capacity, recovery: tank.Recovery) -> calls.ExportCall<Details> {
  was = Details { name: "ann's place", tank: test_tank }
  Server.apartments.update(Edit.of(was, Details { ..was, tank: Tank { capacity, recovery } }))
}

test "the keeper corrects the tank, and the others can only look" {
  play(() => {
    ann = keeper("ann")
    bo = moved_in("bo", ann)
    (anns, bos) = (ann.open_tab("/apartment"), bo.open_tab("/apartment"))
    expect bos.texts(css(".figures dd")) == ["20 min", "30 min", "40 min"]
      and not bos.is_visible("Save")
    expect refusal_of(bo, setting_tank(90, 90)) == "Only the apartment's keeper can do that."

    anns.type("Minutes of hot water in a full tank", "30")
    anns.type("Minutes it regains in an hour", "22")
    anns.type("Apartment name", "The loft")
    anns.click("Save")
    expect becomes_true(
      5s,
      () => bos.texts(css(".figures dd")) == ["30 min", "22 min", "1 h 22 min"],
    )
    expect bos.texts(css("h1")) == ["The loft"]
    expect refusal_of(ann, setting_tank(90, 90)).contains("changed")
  })
}

test "a smaller or slower tank is refused while it would leave someone cold" {
  play(() => {
    ann = keeper("ann")
    ann.send(reserving([mondays], slot(7, 0, 12)))
    moved_in("bo", ann).send(reserving([on_march(8)], slot(7, 20, 12)))
    problem = "Mon, Mar 8: bo would run cold at 7:31, with 1 minute to go."
    expect refusal_of(ann, each(setting_tank(19, 30), setting_tank(20, 29))) == problem

    tab = ann.open_tab("/apartment")
    tab.type("Minutes of hot water in a full tank", "19")
    expect tab.texts(css(".problems li")) == [problem] and tab.is_disabled("Save")
    expect tab.texts(css(".turn.cold")) == ["bo"]
    expect household(ann).schedule.tank == test_tank
  })
}

test "a morning that's over doesn't stand in the way of a smaller tank" {
  play(() => {
    ann = keeper("ann")
    ann.send(reserving([on_march(1)], slot(7, 0, 20)))
    wait(8h)
    expect ann.send(setting_tank(10, 30)).tank.capacity == 10
  })
}

test "the keeper isn't told to have a shower moved once it has begun" {
  play(() => {
    ann = keeper("ann")
    moved_in("bo", ann).send(reserving([on_march(1)], slot(7, 0, 20)))
    wait(4h)
    tab = ann.open_tab("/apartment")
    tab.type("Minutes of hot water in a full tank", "15")
    expect tab.texts(css(".verdict p"))
      == ["That includes a shower that has begun, so you can't save this until noon."]
  })
}
