// Proves that someone who doesn't live in an apartment can't learn its showers or its tank from a
// query, even if they have its invitation link. Nothing calls this code. Add a function here for
// each new query that reads an apartment.
import server/backend { Now, User }
import server/private_rows { Private }
import ./apartments
import ./roommates
import ./state { Apartment, State }

// Two versions of the apartment with this id.
pub data Secret { id: Text, apartment: Apartment, other: Apartment }

// The user doesn't live there, and the versions differ only in their schedule and time zone.
fn Secret.is_hidden_from(self, user: User) -> Bool {
  not @apartment.roommates.has(user.id)
    and @other.roommates == @apartment.roommates
    and @other.invitation == @apartment.invitation
    and @other.name == @apartment.name
    and @other.keeper == @apartment.keeper
}

pub fn mine_keeps_secret(edit db: State, user: User, secret: Secret) -> ProofOnly<Bool>
    fails nothing {
  claim result

  if not secret.is_hidden_from(user) { return proof_only(true) }
  db.apartments.put(secret.id, Private(secret.id, secret.apartment))
  before = outcome(() => apartments.mine(user, db))
  spec was = db
  db.apartments.put(secret.id, Private(secret.id, secret.other))
  after = outcome(() => apartments.mine(user, db))

  // The user's id finds any other apartment both times or neither.
  spec (found, found_again) = (
    was.apartments.find(it => it.roommate, user.id),
    db.apartments.find(it => it.roommate, user.id),
  )
  prove if found is some((id, _)) and id != secret.id { found_again?.0 == id }
  prove if found_again is some((id, _)) and id != secret.id { found?.0 == id }
  proof_only(identical(before, after))
}

pub fn clock_keeps_secret(edit db: State, user: User, now: Now, secret: Secret) -> ProofOnly<Bool>
    fails nothing {
  claim result

  if not secret.is_hidden_from(user) { return proof_only(true) }
  db.apartments.put(secret.id, Private(secret.id, secret.apartment))
  before = outcome(() => apartments.clock(user, db, now))
  spec was = db
  db.apartments.put(secret.id, Private(secret.id, secret.other))
  after = outcome(() => apartments.clock(user, db, now))

  // The user's id finds any other apartment both times or neither.
  spec (found, found_again) = (
    was.apartments.find(it => it.roommate, user.id),
    db.apartments.find(it => it.roommate, user.id),
  )
  prove if found is some((id, _)) and id != secret.id { found_again?.0 == id }
  prove if found_again is some((id, _)) and id != secret.id { found?.0 == id }
  proof_only(identical(before, after))
}

pub fn invitation_keeps_secret(
  edit db: State,
  user: User,
  code: Text,
  secret: Secret,
) -> ProofOnly<Bool> fails nothing {
  claim result

  if not secret.is_hidden_from(user) { return proof_only(true) }
  db.apartments.put(secret.id, Private(secret.id, secret.apartment))
  before = outcome(() => roommates.invitation(user, db, code))
  spec was = db
  db.apartments.put(secret.id, Private(secret.id, secret.other))
  after = outcome(() => roommates.invitation(user, db, code))

  // The code finds the same apartment both times.
  prove was.apartments.find(it => it.invitation, code)?.0
    == db.apartments.find(it => it.invitation, code)?.0
  prove (before is :replied(_)) == (after is :replied(_))
  prove if before is :replied(_) { identical(before, after) }
  proof_only(identical(before, after))
}

type Outcome<T, E> = replied(T) | refused(E)

fn outcome<T, E>(query: fn() -> T fails E) -> Outcome<T, E> {
  :replied(query() catch failure { return :refused(failure) })
}
