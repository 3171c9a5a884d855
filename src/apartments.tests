import test_tabs { open_blank_tab, open_tab }
import server/scenarios { TestClient, anonymous }
import ../share/water { test_tank }
import ./account { join_by_form, joined }
import ./main { play }

// Returns someone who has set up an apartment. Its tank holds 20 minutes, and regains one in every
// two. A scene starts on Monday, March 1, 2027 at 9:00 UTC, which is 4:00 there.
pub fn keeper(name: Str) -> TestClient {
  client = joined(name)
  tank = Tank { capacity: 20, recovery: 30 }
  client.send(Server.apartments.set_up("{name}'s place", "America/New_York", tank))
  client
}

pub fn household(client: TestClient) -> Household {
  client.send(Server.apartments.mine()) else panic("they live nowhere")
}

// Changes the tank from a screen that showed the one that `keeper` sets up.
pub fn setting_tank(
  capacity: tank.Capacity,
  recovery: tank.Recovery,
  name: Str = "ann's place",
) -> calls.ExportCall<Details> {
  was = Details { name, tank: test_tank }
  Server.apartments.update(Edit.of(was, Details { ..was, tank: Tank { capacity, recovery } }))
}

// Changes the time zone from a screen that showed `from`.
pub fn changing_zone(to: Str, from: Str = "America/New_York") -> calls.ExportCall<()> {
  Server.apartments.change_time_zone(Seen.of(Text(from)), to)
}

test "a newcomer sets up an apartment, and is its keeper" with scenarios, test_tabs {
  play(() => {
    tab = open_tab("/")
    join_by_form(tab, "ann")
    tab.type("Apartment name", "The loft")
    tab.type("Minutes of hot water in a full tank", "40")
    tab.type("Minutes it regains in an hour", "2")
    tab.type("Time zone", "new york")
    tab.click("America/New York")
    tab.click("Set up")
    expect tab.is_visible("That tank wouldn't refill overnight. Check both numbers.")

    tab.type("Minutes it regains in an hour", "15")
    tab.click("Set up")
    saved = household(account.signed_in("ann"))
    expect (saved.name, saved.time_zone, saved.keeper)
      == ("The loft", "America/New_York", saved.people.me)
    expect saved.schedule.tank == Tank { capacity: 40, recovery: 15 }
  })
}

test "the time zone starts as the device's, even under an old name" with scenarios, test_tabs {
  play(() => {
    tab = open_blank_tab()
    tab.set_time_zone("Asia/Calcutta")
    tab.visit("/")
    join_by_form(tab, "ann")
    tab.type("Apartment name", "The loft")
    tab.click("Set up")

    // It's 14:30 there, so today's morning is over.
    expect tab.is_visible("Tomorrow, Mar 2")
      and tab.is_visible("Send your roommates the invitation link.")
  })
}

test "setting up takes an account, a real time zone and no other apartment" with scenarios {
  play(() => {
    tank = Tank { capacity: 20, recovery: 30 }
    expect anonymous().send(Server.apartments.set_up("Loft", "UTC", tank)) fails e
      and e.kind is :signed_out
    expect joined("bo").send(Server.apartments.set_up("Loft", "Mars/Olympus", tank)) fails e
      and e.message == "Choose a time zone from the list."
    expect keeper("ann").send(Server.apartments.set_up("Loft", "UTC", tank)) fails e
      and e.message == "You already live in an apartment. Move out of it first."
  })
}

test "the clock's reading keeps the names that an earlier release's page knows" with scenarios {
  play(() => {
    reply = keeper("ann").post_call(Server.apartments.clock())
    expect reply.body == `{"minute":"2027-03-01T09:00:00.000Z","utc_offset":-18000}`
  })
}
