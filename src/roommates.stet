// Moving in and out, and who keeps the apartment.
import calls { Seen }
import server/backend { Tx, User }
import ../share/fairness
import ../share/leavers
import ../share/people { People }
import ./access { Home }
import ./account
import ./apartments
import ./kept_lists
import ./rules
import ./state { Apartment, State, max_roommates }

// All that a link shows to someone who hasn't moved in.
pub data Invitation { apartment: Text, keeper: Text, is_home: Bool }

export query invitation(user: User, db: State, code: Text) -> Invitation {
  apartment = access.invited_home(db, code).apartment
  Invitation {
    apartment: apartment.name,
    keeper: account.name_of(db, apartment.keeper),
    is_home: apartment.roommates.has(user.id),
  }
}

export mutation move_in(edit db: State, edit tx: Tx, code: Text) {
  var home = access.invited_home(db, code)
  if home.apartment.roommates.has(tx.user_id) { return }
  access.check_lives_nowhere(db, tx.user_id)
  if home.apartment.roommates.size >= max_roommates {
    fail calls.invalid("That apartment already has {max_roommates} roommates.")
  }

  home.apartment.roommates.push(tx.user_id)
  home.save(edit db, tx)
}

export mutation replace_invitation(edit db: State, edit tx: Tx) {
  var home = access.keepers_home(db, tx.user_id)
  home.apartment.invitation = tx.new_id()
  home.save(edit db, tx)
}

// `seen` is who the caller thought they were leaving, since the last one out deletes the apartment.
export mutation move_out(edit db: State, edit tx: Tx, seen: Seen<People>) {
  var home = access.home(db, tx.user_id)
  seen.check_unchanged(apartments.people(db, home.apartment, tx.user_id))
  if home.apartment.roommates.all(id => id == tx.user_id) {
    db.apartments.remove(home.id)
    return
  }

  new_invitation = tx.new_id()
  home.apartment = without(home.apartment, tx.user_id, new_invitation, tx.now)
  home.save(edit db, tx)
}

export mutation remove(edit db: State, edit tx: Tx, id: Text) {
  var home = access.keepers_home(db, tx.user_id)
  check_is_another_roommate(home.apartment, id)
  new_invitation = tx.new_id()
  home.apartment = without(home.apartment, id, new_invitation, tx.now)
  home.save(edit db, tx)
}

export mutation hand_over(edit db: State, edit tx: Tx, id: Text) {
  var home = access.keepers_home(db, tx.user_id)
  check_is_another_roommate(home.apartment, id)
  home.apartment.keeper = id
  home.save(edit db, tx)
}

fn check_is_another_roommate(apartment: Apartment, id: Str) {
  if id == apartment.keeper { fail calls.invalid("Choose a roommate other than yourself.") }
  if not apartment.roommates.has(id) { fail calls.not_found("That person doesn't live here.") }
}

// The leaver knows the old invitation, so it's replaced.
fn without(apartment: Apartment, leaver: Str, invitation: Str, at: Moment) -> Apartment {
  claim rules.allow_as_ordinary(apartment, result, at)
    and rules.allow_leavers(apartment, result, at)
  claim every user: Text { rules.leaves_others_showers(apartment, result, user) }
  claim every id: Text {
    result.roommates.has(id) == (id != leaver and apartment.roommates.has(id))
  }

  claim result.name == apartment.name and result.schedule.tank == apartment.schedule.tank
  claim leaver == apartment.keeper or result.keeper == apartment.keeper

  roommates = apartment.roommates.filter(id => id != leaver)
  longest_there = roommates.first() else panic("the last one out deletes the apartment")
  now = apartment.local_now(at)
  rest = leavers.left_to(apartment.schedule, roommates, now)
  proof fairness.freeing_is_fair(apartment.schedule, rest, now)
  Apartment {
    ..kept_lists.with_showers(apartment, rest, now),
    keeper: if leaver == apartment.keeper { longest_there } else { apartment.keeper },
    roommates,
    invitation,
  }
}
