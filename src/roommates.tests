import test_tabs { css, open_tab }
import server/scenarios { TestClient, becomes_true, wait }
import ../share/water { slot }
import ./account { join_by_form, joined }
import ./apartments { household, keeper }
import ./main { play }
import ./showers { lineup, mondays, refusal_of, reserving }

with scenarios

// Returns someone who has moved in with `host`.
pub fn moved_in(name: Str, host: TestClient) -> TestClient {
  client = joined(name)
  client.send(Server.roommates.move_in(household(host).invitation))
  client
}

test "a visitor opens an invitation, makes an account and moves in" with test_tabs {
  play(() => {
    ann = keeper("ann")
    anns_tab = ann.open_tab("/apartment")
    anns_tab.click("Copy link")
    path: Text = "/join/{household(ann).invitation}"
    link = anns_tab.value("Invitation link")
    expect anns_tab.copied() == link and link.starts_with("http") and link.ends_with(path)

    tab = open_tab(path, browser: "phone")
    expect tab.has_text(css("main"), "You've been invited")
    join_by_form(tab, "bo")
    expect tab.is_visible("ann's place")
    tab.click("Move in")
    expect tab.address() == "/"
    expect becomes_true(5s, () => anns_tab.texts(css(".roommates .name")) == ["ann (you)", "bo"])
  })
}

test "a link that the keeper has replaced stops working" with test_tabs {
  play(() => {
    ann = keeper("ann")
    (bo, cy, old_code) = (moved_in("bo", ann), joined("cy"), household(ann).invitation)
    expect not bo.open_tab("/apartment").is_visible("Replace link")
    expect bo.send(Server.roommates.replace_invitation()) fails e and e.kind is :forbidden

    tab = ann.open_tab("/apartment")
    tab.click("Replace link")
    tab.click("Replace")
    expect cy.send(Server.roommates.move_in(old_code)) fails e and e.kind is :not_found
    expect cy.open_tab("/join/{old_code}").has_text(css("h1"), "That invitation link doesn't work.")
    cy.send(Server.roommates.move_in(household(bo).invitation))
  })
}

test "nobody moves in twice, or into a second apartment" {
  play(() => {
    (ann, mal) = (keeper("ann"), keeper("mal"))
    move_in = Server.roommates.move_in(household(ann).invitation)
    moved_in("bo", ann).send(move_in)
    expect mal.send(move_in) fails e and e.message.contains("Move out of it first")
    expect household(ann).people.roommates.map(it => it.name) == ["ann", "bo"]
  })
}

test "a thirteenth roommate is turned away" {
  play(() => {
    ann = keeper("ann")
    for number in 2..=12 { _ = moved_in("guest{number}", ann) }
    move_in = Server.roommates.move_in(household(ann).invitation)
    expect refusal_of(joined("late"), move_in) == "That apartment already has 12 roommates."
    expect household(ann).people.roommates.size == 12
  })
}

fn id_of(client: TestClient) -> Text { household(client).people.me }

test "someone who is removed loses their showers, their view and the link that they knew"
    with test_tabs {
  play(() => {
    ann = keeper("ann")
    (bo, old_code) = (moved_in("bo", ann), household(ann).invitation)
    ann.send(reserving([mondays], slot(7, 0, 5)))
    bo.send(reserving([mondays], slot(8, 0, 5)))
    (anns, bos, bos_id) = (ann.open_tab("/apartment"), bo.open_tab("/"), id_of(bo))
    anns.click("Manage bo")
    anns.click("Remove from the apartment")
    anns.click("Remove")
    expect lineup(ann, mondays) == ["ann 7:00–7:05"]
    expect becomes_true(5s, () => bos.is_visible("Set up your apartment"))
    expect bo.send(Server.roommates.move_in(old_code)) fails e and e.kind is :not_found
    expect refusal_of(ann, Server.roommates.remove(bos_id)) == "That person doesn't live here."
  })
}

test "only the keeper can remove someone or hand over, and only to a roommate" with test_tabs {
  play(() => {
    ann = keeper("ann")
    (bo, cy, mal) = (moved_in("bo", ann), moved_in("cy", ann), keeper("mal"))
    expect not bo.open_tab("/apartment").is_visible("Manage cy")
    for call in [Server.roommates.remove(id_of(cy)), Server.roommates.hand_over(id_of(bo))] {
      expect refusal_of(bo, call) == "Only the apartment's keeper can do that."
      expect refusal_of(mal, call) == "That person doesn't live here."
    }

    expect refusal_of(ann, Server.roommates.remove(id_of(ann)))
      == "Choose a roommate other than yourself."
    tab = ann.open_tab("/apartment")
    tab.click("Manage cy")
    tab.click("Make keeper")
    tab.click("Hand over")
    expect household(bo).keeper == id_of(cy) and not tab.is_visible("Manage bo")
  })
}

test "a keeper who moves out is succeeded, and the last one out deletes the apartment"
    with test_tabs {
  play(() => {
    ann = keeper("ann")
    (bo, cy) = (moved_in("bo", ann), moved_in("cy", ann))
    ann.send(Server.roommates.move_out(Seen.of(household(ann).people)))
    expect household(cy).keeper == id_of(bo) and ann.send(Server.apartments.mine()) is none

    out_of_date = Server.roommates.move_out(Seen.of(household(cy).people))
    bo.send(Server.roommates.move_out(Seen.of(household(bo).people)))
    expect cy.send(out_of_date) fails e and e.code == "changed_elsewhere"

    (tab, code) = (cy.open_tab("/apartment"), household(cy).invitation)
    tab.click("Move out")
    expect tab.is_visible("You're the last one here, so the apartment will be deleted.")
    tab.click("Yes, move out")
    expect tab.is_visible("Set up your apartment")
    expect ann.send(Server.roommates.move_in(code)) fails e and e.kind is :not_found
  })
}
