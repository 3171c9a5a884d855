import calls { Seen }
import server/access_test { Customer }
import server/request_search
import server/scenarios { anonymous }
import server/two_worlds
import ../share/water { Slot, slot }
import ./account { joined }
import ./apartments { household, keeper }
import ./main { play }
import ./roommates { moved_in }
import ./showers { mondays, on_march, reserving }
import ./reset

// This fails if someone can see or change what's in another apartment. It finds each export by
// itself.
test "each route keeps apartments apart" with scenarios {
  set_time_limit(5m)
  access_test.run(play, set_up_apartment, [
    :shared("/_calls/account/join"),
    :shared("/_calls/reset/*"),
    :shared("/_calls/apartments/time_zones"),
    :shared_input("/_calls/roommates/invitation", "code"),
    :shared_input("/_calls/roommates/move_in", "code"),
  ])
}

// What any roommate may use comes after `except`, so that a route that's added later is refused
// too.
const only_for_keepers = """
  /_calls/roommates/* except /_calls/roommates/invitation /_calls/roommates/move_in
  /_calls/roommates/move_out
  """

const apartment_settings = "/_calls/apartments/update"

// This is called for each of two apartments, on one server.
fn set_up_apartment(name: Str) -> Customer {
  signed_out = joined("old-{name}")
  expect signed_out.post("/_calls/sign_out", "").status() == 204
  first = keeper(name)
  second = moved_in("new-{name}", first)
  first.send(reserving([mondays], slot(7, 0, 10)))
  second.send(reserving([mondays, on_march(2)], slot(7, 10, 10)))
  second.send(Server.showers.cancel([on_march(2)], Seen.of([slot(7, 10, 10)])))
  leaver = moved_in("left-{name}", first)
  removing = first.new_call(Server.roommates.remove(household(leaver).people.me))
  Customer {
    leavers: [(leaver, removing)],
    people: [first, copy second],
    refused: [
      (signed_out, "/_calls/account/my_name"),
      (copy second, only_for_keepers),
      (second, apartment_settings),
    ],
  }
}

// This sends generated requests, moves the clock and restarts the server. It fails if a request
// breaks a rule in `State.rules` or panics, where it should have been refused in plain words.
test "no request breaks a rule" (seed: request_search.Seed) with scenarios {
  set_time_limit(10m)
  request_search.run(play, seed, set_up_apartment)
}

// This plays a scene twice, changing only a secret, and fails if any route then sends an outsider
// something different.
test "an outsider can't tell when someone showers" with scenarios {
  set_time_limit(5m)
  two_worlds.run(play, worlds => {
    (ann, mal, shower) = (keeper("ann"), keeper("mal"), slot(7, 0, 10))
    _ = worlds.secretly(
      owner: ann,
      outsiders: [copy mal, anonymous()],
      () => ann.post_call(reserving([mondays], shower)),
    )
    _ = mal.post_call(reserving([mondays], shower))
    _ = mal.post_call(Server.showers.cancel([mondays], Seen.of([shower])))
    _ = mal.post_call(Server.reset.set_password("a-guess", "a-password"))
  })
}

test "nor can someone who has the link, or who used to live there" with scenarios {
  set_time_limit(5m)
  two_worlds.run(
    play,
    worlds => {
      (ann, guest, shower) = (keeper("ann"), joined("guest"), slot(7, 0, 10))
      leaver = moved_in("leaver", ann)
      leaver.send(reserving([mondays], slot(8, 0, 10)))
      ann.send(Server.roommates.remove(household(leaver).people.me))
      code = household(ann).invitation
      _ = worlds.secretly(
        owner: ann,
        outsiders: [copy guest, copy leaver],
        () => ann.post_call(reserving([mondays], shower)),
      )
      _ = guest.post_call(Server.roommates.invitation(code))
      _ = leaver.post_call(reserving([mondays], shower))
      _ = leaver.post_call(Server.showers.cancel([mondays], Seen.of([shower])))
    },
    except: ["POST /_calls/roommates/move_in"],
  )
}
