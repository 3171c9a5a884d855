// Who may see and do what. Queries and mutations get their apartment from these functions, and
// don't test the user themselves.
import server/private_rows { Private }
import ./state { Apartment, State }

// A copy of an apartment, to read, or to change and save.
pub data Home { id: Text, apartment: Apartment }

pub fn Home.save(self, edit db: State) { db.apartments.put(@id, Private(@id, @apartment)) }

// Returns the apartment that this person lives in, if there is one.
pub fn find_home(db: State, user_id: Str) -> Home? {
  claim if result is some(home) { home.apartment.roommates.has(user_id) }

  (id, _) = try db.apartments.find(it => it.roommate, user_id)
  stored = try db.apartments.get(id)
  apartment = try stored.read(private_rows.read_as(id))
  if apartment.roommates.has(user_id) { Home { id, apartment } } else { none }
}
