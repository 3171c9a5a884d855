// Who lives in an apartment, and what to call the owner of a shower.

pub data Roommate { key id: Text, name: Text }

// The people in an apartment, and which of them is reading.
pub data People { me: Text, roommates: List<Roommate> }

// A shower that has begun stays on the list if its owner moves out.
pub const leavers_name = "Former roommate"

pub fn People.has_left(self, id: Str) -> Bool { @roommates.all(it => it.id != id) }

pub fn People.name_of(self, id: Str) -> Text {
  @roommates.first_where(it => it.id == id)?.name else leavers_name
}
