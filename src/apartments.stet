// Setting up an apartment, its tank and its time zone, and what its roommates see of it.
import calls { Edit, Seen }
import json { Json }
import text_search
import time
import tzdata
import server/backend { Now, Tx, User }
import server/private_rows { Private }
import ../share/fairness { Asked }
import ../share/people { People, Roommate }
import ../share/problems { Proposal }
import ../share/schedule { Schedule }
import ../share/tank { Tank }
import ../share/wording
import ./access { Home }
import ./account
import ./kept_lists
import ./rules
import ./state { Apartment, State }

pub type ApartmentName = state.ApartmentName

// An apartment as one of its roommates sees it. `keeper` is an id.
pub data Household {
  name: Text,
  time_zone: Text,
  people: People,
  keeper: Text,
  invitation: Text,
  schedule: Schedule,
}

pub fn people(db: State, apartment: Apartment, me: Str) -> People {
  People {
    me,
    roommates: apartment.roommates.map(id => Roommate { id, name: account.name_of(db, id) }),
  }
}

// This is none for someone who has yet to set up or join an apartment.
export query mine(user: User, db: State) -> Household? {
  Home { apartment, .. } = try access.find_home(db, user.id)
  Household {
    name: apartment.name,
    time_zone: apartment.time_zone,
    people: people(db, apartment, user.id),
    keeper: apartment.keeper,
    invitation: apartment.invitation,
    schedule: apartment.schedule,
  }
}

// When the current minute began, and how far the apartment's clock is ahead of UTC.
pub data ClockReading { minute_began: Moment, utc_offset: time.Seconds }

// A page from an earlier release may still be open, and knows the field by its old name.
ClockReading is Json { minute_began as "minute" }

// Pages follow this, so it only changes once a minute. It's none when `mine` is.
export query clock(user: User, db: State, now: Now) -> ClockReading? {
  Home { apartment, .. } = try access.find_home(db, user.id)
  ClockReading {
    minute_began: Moment.from_ms(now.ms() - now.ms().floor_mod(60_000)),
    utc_offset: state.utc_offset(apartment.time_zone, now),
  }
}

export query server_time(_user: User, now: Now) -> Moment { now }

export mutation set_up(
  edit db: State,
  edit tx: Tx,
  name: ApartmentName,
  time_zone: Text,
  tank: Tank,
) {
  access.check_lives_nowhere(db, tx.user_id)
  check_is_a_zone(time_zone)
  invitation = tx.new_id()
  apartment = Apartment {
    name,
    time_zone,
    keeper: tx.user_id,
    roommates: [tx.user_id],
    invitation,
    schedule: Schedule(tank),
    kept_from: kept_lists.all_kept,
  }

  id = tx.new_id()
  db.apartments.insert(id, Private(id, apartment))
}

pub data Details { name: ApartmentName, tank: Tank }

fn Details.new(apartment: Apartment) -> Details {
  Details { name: apartment.name, tank: apartment.schedule.tank }
}

export mutation update(edit db: State, edit tx: Tx, details: Edit<Details>) -> Details {
  var home = access.keepers_home(db, tx.user_id)
  entered = details.over(Details(home.apartment))
  readers = people(db, home.apartment, tx.user_id)
  home.apartment = with_details(home.apartment, entered, tx.now, readers)
  home.save(edit db, tx)
  entered
}

// A smaller or slower tank is refused if it would take a hot minute from a shower that has yet to
// begin.
fn with_details(apartment: Apartment, details: Details, at: Moment, readers: People) -> Apartment {
  claim succeeds == fairness.is_fair_from(
    apartment.schedule,
    Schedule { ..apartment.schedule, tank: details.tank },
    Asked {},
    apartment.local_now(at),
  )
  claim if succeeds {
    result.schedule.tank == details.tank and result.name == details.name
  }

  claim if succeeds { rules.keeps_showers_hot(apartment, result, at) }
  claim if succeeds {
    identical(result.schedule.routines, apartment.schedule.routines)
  }

  claim if succeeds { identical(result.roommates, apartment.roommates) }

  Details { name, tank } = details
  now = apartment.local_now(at)
  schedule = Schedule { ..copy apartment.schedule, tank }
  if not fairness.finds_fair_from(apartment.schedule, schedule, Asked {}, now) {
    fail calls.invalid(
      Proposal { earlier: copy apartment.schedule, later: schedule }.summary(now, readers)
    )
  }

  Apartment { ..copy apartment, name, schedule }
}

fn check_is_a_zone(time_zone: Str) {
  if tzdata.load(time_zone) is none { fail calls.invalid(wording.unknown_zone, field: "time_zone") }
}

const zone_changed_elsewhere = "The time zone has been changed since you saw it. Take another look."

// `seen` is the zone that the caller's screen showed.
export mutation change_time_zone(edit db: State, edit tx: Tx, seen: Seen<Text>, time_zone: Text) {
  var home = access.keepers_home(db, tx.user_id)
  seen.check_unchanged(home.apartment.time_zone, message: zone_changed_elsewhere)
  check_is_a_zone(time_zone)
  if time_zone == home.apartment.time_zone { return }
  change = home.apartment.clock_change(time_zone, tx.now)
  first_kept = kept_lists.first_kept(home.apartment, change.was)
  readers = people(db, home.apartment, tx.user_id)
  change.check_is_harmless(home.apartment.schedule, first_kept, readers)
  home.apartment.time_zone = time_zone
  home.save(edit db, tx)
}

// The first few zones whose names have these words, as "new york" finds America/New_York.
export query time_zones(_user: User, words: Text) -> List<Text> {
  wanted = words.first_bytes(100)
  var found = tzdata.names().filter(name => text_search.contains(name.replace("_", " "), wanted))
  found.truncate(20)
  found
}
