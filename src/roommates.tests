import test_tabs { css, open_tab }
import server/scenarios { TestClient, becomes_true }
import ./account { join_by_form, joined }
import ./apartments { household, keeper }
import ./main { play }

with scenarios

// Returns someone who has moved in with `host`.
pub fn moved_in(name: Str, host: TestClient) -> TestClient {
  client = joined(name)
  client.send(Server.roommates.move_in(household(host).invitation))
  client
}

test "a visitor opens an invitation, makes an account and moves in" with test_tabs {
  play(() => {
    ann = keeper("ann")
    anns_tab = ann.open_tab("/apartment")
    anns_tab.click("Copy link")
    path: Text = "/join/{household(ann).invitation}"
    link = anns_tab.value("Invitation link")
    expect anns_tab.copied() == link and link.starts_with("http") and link.ends_with(path)

    tab = open_tab(path, browser: "phone")
    expect tab.has_text(css("main"), "You've been invited")
    join_by_form(tab, "bo")
    expect tab.is_visible("ann's place")
    tab.click("Move in")
    expect tab.address() == "/"
    expect becomes_true(5s, () => anns_tab.texts(css(".roommates .name")) == ["ann (you)", "bo"])
  })
}

test "a link that the keeper has replaced stops working" with test_tabs {
  play(() => {
    ann = keeper("ann")
    (bo, cy, old_code) = (moved_in("bo", ann), joined("cy"), household(ann).invitation)
    expect not bo.open_tab("/apartment").is_visible("Replace link")
    expect bo.send(Server.roommates.replace_invitation()) fails e and e.kind is :forbidden

    tab = ann.open_tab("/apartment")
    tab.click("Replace link")
    tab.click("Replace")
    expect cy.send(Server.roommates.move_in(old_code)) fails e and e.kind is :not_found
    expect cy.open_tab("/join/{old_code}").has_text(css("h1"), "That invitation link doesn't work.")
    cy.send(Server.roommates.move_in(household(bo).invitation))
  })
}

test "nobody moves in twice, or into a second apartment" {
  play(() => {
    (ann, mal) = (keeper("ann"), keeper("mal"))
    move_in = Server.roommates.move_in(household(ann).invitation)
    moved_in("bo", ann).send(move_in)
    expect mal.send(move_in) fails e and e.message.contains("Move out of it first")
    expect household(ann).people.roommates.map(it => it.name) == ["ann", "bo"]
  })
}

test "a thirteenth roommate is turned away" {
  play(() => {
    ann = keeper("ann")
    for number in 2..=12 { _ = moved_in("guest{number}", ann) }
    expect moved_in("late", ann) fails _
    expect household(ann).people.roommates.size == 12
  })
}
