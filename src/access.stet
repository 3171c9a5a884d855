// Who may see and do what. Queries and mutations get their apartment from these functions, and
// don't test the user themselves.
import calls
import server/backend { Tx }
import server/private_rows { Private }
import ./rules
import ./state { Apartment, State }

// A copy of an apartment, to read, or to change and save.
pub data Home { id: Text, apartment: Apartment }

// Each caller proves that its edit keeps the rules, which makes short work of proving
// `State.rules`.
pub fn Home.save(self, edit db: State, tx: Tx) {
  spec was = state.opened((old db).apartments.row(@id))
  proved require was is some(earlier) and rules.allow(earlier, @apartment, tx.user_id, tx.now)
  claim db.apartments.differs_only_at(old db.apartments, @id)
  claim identical(state.opened(db.apartments.row(@id)), some(@apartment))

  db.apartments.put(@id, Private(@id, @apartment))
}

// Returns the apartment that this person lives in, if there is one.
pub fn find_home(db: State, user_id: Str) -> Home? {
  claim if result is some(home) { home.apartment.roommates.has(user_id) }

  (id, _) = try db.apartments.find(it => it.roommate, user_id)
  stored = try db.apartments.get(id)
  apartment = try stored.read(private_rows.read_as(id))
  if apartment.roommates.has(user_id) { Home { id, apartment } } else { none }
}

pub fn check_lives_nowhere(db: State, user_id: Str) {
  if find_home(db, user_id) is not none {
    fail calls.invalid("You already live in an apartment. Move out of it first.")
  }
}

// For what any roommate may do.
pub fn home(db: State, user_id: Str) -> Home {
  find_home(db, user_id) else fail calls.forbidden("You don't live in an apartment.")
}

// For what only the keeper may do.
pub fn keepers_home(db: State, user_id: Str) -> Home {
  found = home(db, user_id)
  if found.apartment.keeper != user_id {
    fail calls.forbidden("Only the apartment's keeper can do that.")
  }

  found
}

// For someone who has an invitation link, and may move in by it.
pub fn invited_home(db: State, code: Str) -> Home {
  claim if succeeds { result.apartment.invitation == code }

  if db.apartments.find(it => it.invitation, code) is some((id, _))
      and db.apartments.get(id) is some(stored)
      and stored.read(private_rows.read_as(id)) is some(apartment)
      and apartment.invitation == code {
    return Home { id, apartment }
  }

  fail calls.not_found("That invitation link doesn't work. Ask a roommate for the current one.")
}
