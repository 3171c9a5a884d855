import server/access_test { Customer }
import server/scenarios { anonymous }
import server/two_worlds
import ../share/tank { Tank }
import ./account { joined }
import ./apartments { keeper }
import ./main { play }
import ./roommates { moved_in }

// This fails if someone can see or change what's in another apartment. It finds each export by
// itself.
test "each route keeps apartments apart" with scenarios {
  set_time_limit(5m)
  access_test.run(play, set_up_apartment, [
    :shared("/_calls/account/join"),
    :shared("/_calls/reset/*"),
    :shared("/_calls/apartments/time_zones"),
    :shared_input("/_calls/roommates/invitation", "code"),
    :shared_input("/_calls/roommates/move_in", "code"),
  ])
}

// What any roommate may use comes after `except`, so that a route that's added later is refused
// too.
const only_for_keepers = """
  /_calls/roommates/* except /_calls/roommates/invitation /_calls/roommates/move_in
  """

// This is called for each of two apartments, on one server.
fn set_up_apartment(name: Str) -> Customer {
  signed_out = joined("old-{name}")
  expect signed_out.post("/_calls/sign_out", "").status() == 204
  first = keeper(name)
  second = moved_in("new-{name}", first)
  Customer {
    people: [first, copy second],
    refused: [(signed_out, "/_calls/account/my_name"), (second, only_for_keepers)],
  }
}

// This plays a scene twice, changing only a secret, and fails if any route then sends an outsider
// something different.
test "an outsider can't tell what an apartment's tank holds" with scenarios {
  set_time_limit(5m)
  two_worlds.run(play, worlds => {
    ann = joined("ann")
    _ = worlds.secretly_either(
      owner: ann,
      outsiders: [keeper("mal"), anonymous()],
      () => ann.post_call(Server.apartments.set_up("Loft", "UTC", Tank {
        capacity: 20,
        recovery: 30,
      })),
      () => ann.post_call(Server.apartments.set_up("Loft", "UTC", Tank {
        capacity: 25,
        recovery: 30,
      })),
    )
  })
}
