import test_tabs { css, open_tab }
import server/scenarios { TestClient, becomes_true }
import ../share/water { slot }
import ./account { join_by_form, joined }
import ./apartments { household, keeper }
import ./main { play, wait_until }
import ./showers { lineup, mondays, on_march, refusal_of, reserving }

with scenarios

// Returns someone who has moved in with `host`.
pub fn moved_in(name: Str, host: TestClient) -> TestClient {
  client = joined(name)
  client.send(Server.roommates.move_in(household(host).invitation))
  client
}

pub fn id_of(client: TestClient) -> Text { household(client).people.me }

// Moves out from a screen that shows who lives there now.
pub fn moving_out(client: TestClient) -> calls.ExportCall<()> {
  Server.roommates.move_out(Seen.of(household(client).people))
}

pub fn leave(client: TestClient) { client.send(moving_out(client)) }

test "a visitor opens an invitation, makes an account and moves in" with test_tabs {
  play(() => {
    ann = keeper("ann")
    anns_tab = ann.open_tab("/apartment")
    anns_tab.click("Copy link")
    path: Text = "/join/{household(ann).invitation}"
    link = anns_tab.value("Invitation link")
    expect anns_tab.copied() == link and link.starts_with("http") and link.ends_with(path)

    tab = open_tab(path, browser: "phone")
    expect tab.has_text(css("main"), "You've been invited")
    join_by_form(tab, "bo")
    expect tab.is_visible("ann's place")
    tab.click("Move in")
    expect tab.address() == "/"
    expect becomes_true(5s, () => anns_tab.texts(css(".roommates .name")) == ["ann (you)", "bo"])
  })
}

test "a link that the keeper has replaced stops working" with test_tabs {
  play(() => {
    ann = keeper("ann")
    (bo, cy, old_code) = (moved_in("bo", ann), joined("cy"), household(ann).invitation)
    expect not bo.open_tab("/apartment").is_visible("Replace link")
    expect bo.send(Server.roommates.replace_invitation()) fails e and e.kind is :forbidden

    tab = ann.open_tab("/apartment")
    tab.click("Replace link")
    tab.click("Replace")
    expect cy.send(Server.roommates.move_in(old_code)) fails e and e.kind is :not_found
    expect cy.open_tab("/join/{old_code}").has_text(css("h1"), "That invitation link doesn't work.")
    cy.send(Server.roommates.move_in(household(bo).invitation))
  })
}

test "nobody moves in twice, or into a second apartment" {
  play(() => {
    (ann, mal) = (keeper("ann"), keeper("mal"))
    move_in = Server.roommates.move_in(household(ann).invitation)
    moved_in("bo", ann).send(move_in)
    expect mal.send(move_in) fails e and e.message.contains("Move out of it first")
    expect household(ann).people.roommates.map(it => it.name) == ["ann", "bo"]
  })
}

test "a thirteenth roommate is turned away" {
  play(() => {
    ann = keeper("ann")
    for number in 2..=12 { _ = moved_in("guest{number}", ann) }
    move_in = Server.roommates.move_in(household(ann).invitation)
    expect refusal_of(joined("late"), move_in) == "That apartment already has 12 roommates."
    expect household(ann).people.roommates.size == 12
  })
}

test "someone who is removed loses their showers, their view and the link that they knew"
    with test_tabs {
  play(() => {
    ann = keeper("ann")
    (bo, old_code) = (moved_in("bo", ann), household(ann).invitation)
    ann.send(reserving([mondays], slot(7, 0, 5)))
    bo.send(reserving([mondays], slot(8, 0, 5)))
    (anns, bos, bos_id) = (ann.open_tab("/apartment"), bo.open_tab("/"), id_of(bo))
    anns.click("Manage bo")
    anns.click("Remove from the apartment")
    anns.click("Remove")
    expect lineup(ann, mondays) == ["ann 7:00–7:05"]
    expect becomes_true(5s, () => bos.is_visible("Set up your apartment"))
    expect bo.send(Server.roommates.move_in(old_code)) fails e and e.kind is :not_found
    expect refusal_of(ann, Server.roommates.remove(bos_id)) == "That person doesn't live here."
  })
}

test "the water that someone has used isn't promised again when they leave" with test_tabs {
  play(() => {
    ann = keeper("ann")
    (bo, cy) = (moved_in("bo", ann), moved_in("cy", ann))
    bo.send(reserving([each(mondays, on_march(1)), on_march(2)], slot(7, 0, 20)))
    wait_until(7, 21)
    too_soon = reserving([on_march(1)], slot(7, 22, 20))
    problem = "Mon, Mar 1: You would run cold at 7:23, with 19 minutes to go."
    expect refusal_of(cy, too_soon) == problem

    if each(true, false) { leave(bo) } else { ann.send(Server.roommates.remove(id_of(bo))) }
    expect refusal_of(cy, too_soon) == problem
    expect lineup(cy, on_march(each(2, 8))).is_empty()
    cy.send(reserving([on_march(1)], slot(8, 0, 20)))
    tab = cy.open_tab("/")
    expect tab.texts(css(".lineup p")) == ["7:00–7:20 Former roommate", "8:00–8:20 cy (you)"]
    expect tab.texts(css(".figures dd"))[0] == "0 min"
  })
}

test "a leaver's shower holds the bathroom to its end, and is theirs again if they come back" {
  play(() => {
    ann = keeper("ann")
    (bo, cy) = (moved_in("bo", ann), moved_in("cy", ann))
    bo.send(reserving([mondays], slot(7, 0, 10)))
    cy.send(reserving([mondays], slot(8, 0, 10)))
    wait_until(7, 5)
    leave(bo)
    leave(cy)
    expect refusal_of(ann, reserving([on_march(1)], slot(7, 9, 1)))
      == "Mon, Mar 1: Former roommate has the bathroom 7:00–7:10."
    bo.send(Server.roommates.move_in(household(ann).invitation))
    expect lineup(ann, on_march(1)) == ["bo 7:00–7:10"] and lineup(ann, mondays).is_empty()
  })
}

test "what leavers left behind doesn't pile up" {
  play(() => {
    ann = keeper("ann")
    (bo, cy) = (moved_in("bo", ann), moved_in("cy", ann))
    bo.send(reserving([mondays], slot(7, 0, 10)))
    wait_until(7, 5)
    leave(bo)
    expect household(ann).schedule.routines.size == 1
    wait_until(12, 5)
    leave(cy)
    expect household(ann).schedule.routines.is_empty()
  })
}

test "only the keeper can remove someone or hand over, and only to a roommate" with test_tabs {
  play(() => {
    ann = keeper("ann")
    (bo, cy, mal) = (moved_in("bo", ann), moved_in("cy", ann), keeper("mal"))
    expect not bo.open_tab("/apartment").is_visible("Manage cy")
    for call in [Server.roommates.remove(id_of(cy)), Server.roommates.hand_over(id_of(bo))] {
      expect refusal_of(bo, call) == "Only the apartment's keeper can do that."
      expect refusal_of(mal, call) == "That person doesn't live here."
    }

    expect refusal_of(ann, Server.roommates.remove(id_of(ann)))
      == "Choose a roommate other than yourself."
    tab = ann.open_tab("/apartment")
    tab.click("Manage cy")
    tab.click("Make keeper")
    tab.click("Hand over")
    expect household(bo).keeper == id_of(cy) and not tab.is_visible("Manage bo")
  })
}

test "a keeper who moves out is succeeded, and the last one out deletes the apartment"
    with test_tabs {
  play(() => {
    ann = keeper("ann")
    (bo, cy) = (moved_in("bo", ann), moved_in("cy", ann))
    leave(ann)
    expect household(cy).keeper == id_of(bo) and ann.send(Server.apartments.mine()) is none

    out_of_date = moving_out(cy)
    leave(bo)
    expect cy.send(out_of_date) fails e and e.code == "changed_elsewhere"

    (tab, code) = (cy.open_tab("/apartment"), household(cy).invitation)
    tab.click("Move out")
    expect tab.is_visible("You're the last one here, so the apartment will be deleted.")
    tab.click("Yes, move out")
    expect tab.is_visible("Set up your apartment")
    expect ann.send(Server.roommates.move_in(code)) fails e and e.kind is :not_found
  })
}
