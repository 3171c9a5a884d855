// What the server saves, and the rules that it follows. Rows are held in memory, and each change is
// synced to a log on disk before the reply is sent.
import tzdata
import server/members
import server/private_rows { Private }
import server/saved_state
import server/store
import ../share/days { LocalNow }
import ../share/schedule { Schedule }

// A form shows the message that follows each `where`.
pub type UserName = Text
  where not it.is_blank() and it.char_count() <= 40, "Enter a name of up to 40 characters."

pub type ApartmentName = Text
  where not it.is_blank() and it.char_count() <= 60, "Enter a name of up to 60 characters."

pub const max_roommates = 12

// People are named by their account's id. `roommates` is in the order that they moved in, and
// `invitation` is the code in the link that lets someone else do so.
pub data Apartment {
  name: ApartmentName,
  time_zone: Text,
  keeper: Text,
  roommates: List<Text>,
  invitation: Text,
  schedule: Schedule,
} where roommates.has(keeper)

pub fn Apartment.local_now(self, now: Moment) -> LocalNow {
  zone = tzdata.load(@time_zone) else panic("the zone was found when the apartment was set up")
  LocalNow(now, Duration.from_ms(zone.offset_at(now).seconds * 1000))
}

pub data ApartmentIndexes { roommate: store.Index<Text>, invitation: store.Index<Text> }

pub ApartmentIndexes is store.Indexes<Text, Private<Apartment>> {
  fn add_keys(edit self, _id: Text, stored: Private<Apartment>) {
    @invitation.add_unique(stored.read_for_index(@invitation).invitation)

    // The key is unique, so nobody lives in two apartments.
    for id in stored.read_for_index(@roommate).roommates { @roommate.add_unique(id) }
  }
}

pub type State {
  // By account id. Show these to others, and not email addresses.
  pub names: store.Table<Text, UserName> = store.Table(),

  // By id, which is also the row's owner. A row tells when its people are home, so it's private.
  pub apartments: store.Table<Text, Private<Apartment>, store.InMemory, ApartmentIndexes> =
    store.Table(),
}

pub State is store.Tables

pub const database = saved_state.Database<State>.new()

// Users sign in with an email address that they've shown is theirs. Their session is in a cookie.
pub const store_options: saved_state.Options = saved_state.Options {
  members: members.Options { token_transport: :cookie, names: :confirmed_emails },
}

pub State is saved_state.Stored {
  keeps_members = true
  keeps_jobs = true

  // This runs after every change, whichever mutation made it. If a rule is broken, nothing is
  // saved.
  fn rules(before: State, after: State, edit tx: saved_state.Tx) {
    State { names, apartments: _ } = after

    only_own_name = names.all_changes(before.names, (member_id, _, _) => member_id == tx.user_id)
    tx.guard_rule("nobody can set someone else's name", only_own_name)
  }
}
