import time
import server/access_test { Customer }
import server/request_search
import server/scenarios { TestClient, anonymous, move_clock }
import server/two_worlds
import ../share/days { Day, Weekday }
import ../share/reports { Report }
import ../share/routine { march }
import ../share/water { Slot, slot }
import ./account { joined }
import ./apartments { changing_zone, household, keeper }
import ./main { play }
import ./roommates { id_of, leave, moved_in, moving_out }
import ./showers { lineup, mondays, nothing_seen, on_march, reporting, reserving, seen }
import ./reset

const open_to_all: List<access_test.Exception> = [
  :shared("/_calls/account/join"),
  :shared("/_calls/reset/*"),
  :shared("/_calls/apartments/time_zones"),
  :shared_input("/_calls/roommates/move_in", "code"),
]

// This fails if someone can see or change what's in another apartment. It finds each export by
// itself.
test "each route keeps apartments apart" with scenarios {
  set_time_limit(5m)
  access_test.run(
    play,
    set_up_apartment,
    open_to_all + [access_test.Exception.shared_input("/_calls/roommates/invitation", "code")],
  )
}

// The link's code is the one id that any roommate can use, and a shared input isn't tried for a
// leaver. So this lets off the invitation's reply instead.
test "nothing works for someone who has been removed or has moved out" with scenarios {
  set_time_limit(5m)
  access_test.run(
    play,
    set_up_leavers,
    open_to_all + [access_test.Exception.shared_reply("/_calls/roommates/invitation")],
  )
}

// What any roommate may use comes after `except`, so that a route that's added later is refused
// too.
const only_for_keepers = """
  /_calls/roommates/* except /_calls/roommates/invitation /_calls/roommates/move_in
  /_calls/roommates/move_out
  """

const apartment_settings = "/_calls/apartments/update /_calls/apartments/change_time_zone"

// This is called for each of two apartments, on one server.
fn set_up_apartment(name: Str) -> Customer {
  signed_out = joined("old-{name}")
  expect signed_out.post("/_calls/sign_out", "").status() == 204
  first = keeper(name)
  second = moved_in("new-{name}", first)
  first.send(reserving([mondays], slot(7, 0, 10)))
  second.send(reserving([mondays, on_march(2)], slot(7, 10, 10)))
  second.send(Server.showers.cancel([on_march(2)], seen([on_march(2)], slot(7, 10, 10))))

  // Generated requests are variations of the set-up's, so it sends one for each weekday.
  for weekday in Weekday.all[1..] {
    first.send(reserving([:weekly(weekday)], slot(9, 0, 5)))
    first.send(Server.showers.cancel([:weekly(weekday)], seen([:weekly(weekday)], slot(9, 0, 5))))
  }

  first.send(Server.showers.cancel([on_march(2), on_march(3)], nothing_seen()))

  report_in_each_way(first, slot(4, name.size, 1))

  // It ends in the zone that it began in, so that the first of these can be sent again.
  first.send(changing_zone("America/Toronto"))
  first.send(changing_zone("America/New_York", from: "America/Toronto"))

  // This roommate is a spare, for the keeper to remove.
  _ = moved_in("spare-{name}", first)
  Customer {
    people: [first, copy second],
    refused: [
      (signed_out, "/_calls/account/my_name"),
      (copy second, only_for_keepers),
      (second, apartment_settings),
    ],
  }
}

// They step in for a minute, and report on it afterward. It's a little after 4:00. Each apartment
// has its own `real` time, since that's all that names a shower.
fn report_in_each_way(client: TestClient, real: Slot) {
  minute = time.time_of_day(Clock.now()).minute
  (me, shower) = (id_of(client), slot(4, minute + 1, 1))
  replacing = household(client).schedule.routine_of(me).slots_on(on_march(1))[0]
  client.send(Server.showers.reserve([on_march(1)], shower, [], seen([on_march(1)], replacing)))
  move_clock(15m)
  for report in [Report.out, Report.missed, Report.corrected(real)] {
    shown = reports.listings(household(client).schedule.routine_of(me), march(1))[0]
    client.send(Server.showers.report(shown, report))
  }
}

fn set_up_leavers(name: Str) -> Customer {
  var customer = set_up_apartment(name)
  first = copy customer.people[0]
  (removed, mover) = (moved_in("removed-{name}", first), moved_in("mover-{name}", first))
  removed.send(reserving([mondays], slot(10, 0, 5)))
  mover.send(reserving([mondays], slot(11, 0, 5)))
  _ = removed.send(Server.roommates.invitation(household(first).invitation))
  removing = first.new_call(Server.roommates.remove(id_of(removed)))
  leaving = mover.new_call(moving_out(mover))
  customer.leavers = [(removed, removing), (mover, leaving)]
  customer
}

type Outsider = stranger | link_holder | neighbor | removed | moved_out

// Returns someone who doesn't live with `host`. A leaver had `shower` on `day` until they left.
fn outsider(
  kind: Outsider,
  host: TestClient,
  day: Day,
  shower: Slot,
  stay: Duration = 0s,
) -> TestClient {
  if kind == :neighbor { return keeper("mal") }
  (mal, code) = (joined("mal"), household(host).invitation)
  if kind == :link_holder { _ = mal.send(Server.roommates.invitation(code)) }
  if kind is :removed | :moved_out {
    mal.send(Server.roommates.move_in(code))
    mal.send(reserving([day], shower))
    move_clock(stay)
    if kind == :removed { host.send(Server.roommates.remove(id_of(mal))) } else { leave(mal) }
  }

  mal
}

// The access tests above can't make up a `reserve` or a `cancel` that works for both kinds of day.
test "no outsider or leaver changes anything by reserving or canceling, weekly or by date"
    with scenarios {
  set_time_limit(2m)
  play(() => {
    (day, kind) = (each(mondays, on_march(8)), Outsider.all[each(0..Outsider.all.size)])
    (anns, theirs, wanted) = (slot(7, 0, 10), slot(8, 0, 10), slot(9, 0, 10))
    ann = keeper("ann")
    ann.send(reserving([day], anns))
    mal = outsider(kind, ann, day, theirs)
    before = household(ann)

    // They claim to have seen nothing, Ann's shower, or the one that a leaver had.
    var statuses = List<Int>()
    for saw in [nothing_seen(), seen([day], anns), seen([day], theirs)] {
      for call in [
        Server.showers.cancel([day], saw),
        Server.showers.reserve([day], wanted, [], saw),
      ] {
        statuses.push(mal.post_call(call).status())
        expect household(ann) == before
      }
    }

    if kind == :neighbor {
      expect statuses == [200, 200, 400, 400, 400, 400] and lineup(mal, day) == ["mal 9:00–9:10"]
    } else {
      expect statuses == [403, 403, 403, 403, 403, 403]
    }

    // The same requests work for someone who lives there.
    ann.send(Server.showers.cancel([day], seen([day], anns)))
    ann.send(Server.showers.reserve([day], wanted, [], nothing_seen()))
    expect lineup(ann, day) == ["ann 9:00–9:10"]
  })
}

// The generated requests can't repeat a `report`, which only works once. A leaver's shower here has
// begun, so it's still listed under their id.
test "no outsider or leaver changes anything by reporting" with scenarios {
  set_time_limit(2m)
  play(() => {
    kind = Outsider.all[each(0..Outsider.all.size)]
    (anns, theirs) = (slot(4, 1, 5), slot(4, 6, 5))
    ann = keeper("ann")
    ann.send(reserving([mondays], anns))
    mal = outsider(kind, ann, mondays, theirs, stay: 15m)
    move_clock(15m)
    before = household(ann)
    expect lineup(ann, on_march(1)).size == if kind is :removed | :moved_out { 2 } else { 1 }

    for shown in [anns, theirs] {
      for report in [Report.out, Report.missed, Report.corrected(slot(4, 0, 1))] {
        status = mal.post_call(reporting(shown, report)).status()
        expect status == (if kind == :neighbor { 400 } else { 403 }) and household(ann) == before
      }
    }

    ann.send(reporting(anns, :missed))
  })
}

// The search seldom gets anyone out of an apartment unless it has requests to copy.
fn set_up_with_departures(name: Str) -> Customer {
  customer = set_up_apartment(name)
  (first, second) = (customer.people[0], customer.people[1])
  first.send(Server.roommates.remove(household(first).people.roommates[2].id))
  leave(second)
  second.send(Server.roommates.move_in(household(first).invitation))
  second.send(reserving([mondays], slot(7, 10, 10)))
  customer
}

// This sends generated requests, moves the clock and restarts the server. It fails if a request
// breaks a rule in `State.rules` or panics, where it should have been refused in plain words.
test "no request breaks a rule" (seed: request_search.Seed) with scenarios {
  set_time_limit(10m)
  request_search.run(play, seed, set_up_with_departures)
}

// This plays a scene twice, changing only a secret, and fails if any route then sends an outsider
// something different.
test "an outsider can't tell when someone showers" with scenarios {
  set_time_limit(5m)
  two_worlds.run(play, worlds => {
    (ann, mal, shower) = (keeper("ann"), keeper("mal"), slot(7, 0, 10))
    _ = worlds.secretly(
      owner: ann,
      outsiders: [copy mal, anonymous()],
      () => ann.post_call(reserving([mondays], shower)),
    )
    _ = mal.post_call(reserving([mondays], shower))
    _ = mal.post_call(Server.showers.cancel([mondays], seen([mondays], shower)))
    _ = mal.post_call(reporting(shower, :missed))
    _ = mal.post_call(Server.reset.set_password("a-guess", "a-password"))
  })
}

test "someone who has the link, or used to live there, can't tell when anyone showers"
    with scenarios {
  set_time_limit(5m)
  two_worlds.run(
    play,
    worlds => {
      (ann, guest, shower) = (keeper("ann"), joined("guest"), slot(7, 0, 10))
      leaver = moved_in("leaver", ann)
      leaver.send(reserving([mondays], slot(8, 0, 10)))
      ann.send(Server.roommates.remove(id_of(leaver)))
      code = household(ann).invitation
      _ = worlds.secretly(
        owner: ann,
        outsiders: [copy guest, copy leaver],
        () => ann.post_call(reserving([mondays], shower)),
      )
      _ = guest.post_call(Server.roommates.invitation(code))
      _ = leaver.post_call(reserving([mondays], shower))
      _ = leaver.post_call(reporting(shower, :missed))
      _ = leaver.post_call(Server.showers.cancel([mondays], seen([mondays], shower)))
    },
    except: ["POST /_calls/roommates/move_in"],
  )
}
