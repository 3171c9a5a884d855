// Moving in, by an invitation link.
import calls
import server/backend { Tx, User }
import ./access
import ./account
import ./state { State, max_roommates }

// All that a link shows to someone who hasn't moved in.
pub data Invitation { apartment: Text, keeper: Text, is_home: Bool }

export query invitation(user: User, db: State, code: Text) -> Invitation {
  apartment = access.invited_home(db, code).apartment
  Invitation {
    apartment: apartment.name,
    keeper: account.name_of(db, apartment.keeper),
    is_home: apartment.roommates.has(user.id),
  }
}

export mutation move_in(edit db: State, edit tx: Tx, code: Text) {
  var home = access.invited_home(db, code)
  if home.apartment.roommates.has(tx.user_id) { return }
  access.check_lives_nowhere(db, tx.user_id)
  if home.apartment.roommates.size >= max_roommates {
    fail calls.invalid("That apartment already has {max_roommates} roommates.")
  }

  home.apartment.roommates.push(tx.user_id)
  home.save(edit db)
}

export mutation replace_invitation(edit db: State, edit tx: Tx) {
  var home = access.kept_home(db, tx.user_id)
  home.apartment.invitation = tx.new_id()
  home.save(edit db)
}
