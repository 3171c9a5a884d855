// What the server saves, and the rules that it follows. Rows are held in memory, and each change is
// synced to a log on disk before the reply is sent.
import time { Date }
import tzdata
import server/members
import server/private_rows { Private }
import server/saved_state
import server/store
import ../share/days { LocalNow }
import ../share/schedule { Schedule }
import ./clock_change { ClockChange }
import ./report_rule { is_report }
import ./rules

// A form shows the message that follows each `where`.
pub type UserName = Text
  where not it.is_blank() and it.char_count() <= 40, "Enter a name of up to 40 characters."

pub type ApartmentName = Text
  where not it.is_blank() and it.char_count() <= 60, "Enter a name of up to 60 characters."

pub const max_roommates = 12

// People are named by their account's id. `roommates` is in the order that they moved in, and
// `invitation` is the code in the link that lets someone else do so.
pub data Apartment {
  name: ApartmentName,
  time_zone: Text,
  keeper: Text,
  roommates: List<Text>,
  invitation: Text,
  schedule: Schedule,
  kept_from: Date? = none,  // kept_lists.stet looks after this.
}
  where roommates.has(keeper)
    and schedule.routines.all((id, routine) => roommates.has(id) or routine.weekly.is_empty())

pub fn Apartment.local_now(self, now: Moment) -> LocalNow { local_now(@time_zone, now) }

pub fn Apartment.clock_change(self, time_zone: Str, now: Moment) -> ClockChange {
  ClockChange { was: @local_now(now), now: local_now(time_zone, now) }
}

fn local_now(time_zone: Str, now: Moment) -> LocalNow {
  // With a claim to go by, the proofs of the rules don't have to look inside the time zone tables.
  claim 0 <= result.minute < 24 * 60

  LocalNow(now, utc_offset(time_zone, now))
}

pub fn utc_offset(time_zone: Str, now: Moment) -> Duration {
  zone = tzdata.load(time_zone) else panic("the zone was found when it was chosen")
  Duration.from_ms(zone.offset_at(now).seconds * 1000)
}

pub data ApartmentIndexes { roommate: store.Index<Text>, invitation: store.Index<Text> }

pub ApartmentIndexes is store.Indexes<Text, Private<Apartment>> {
  fn add_keys(edit self, _id: Text, stored: Private<Apartment>) {
    claim every code: Text {
      @invitation.has(code)
        == ((old @invitation).has(code) or code == stored.read_for_index(@invitation).invitation)
    }

    @invitation.add_unique(stored.read_for_index(@invitation).invitation)

    // The key is unique, so nobody lives in two apartments.
    for id in stored.read_for_index(@roommate).roommates { @roommate.add_unique(id) }
  }
}

pub type State {
  // By account id. Show these to others, and not email addresses.
  pub names: store.Table<Text, UserName> = store.Table(),

  // By id, which is also the row's owner. A row tells when its people are home, so it's private.
  pub apartments: store.Table<Text, Private<Apartment>, store.InMemory, ApartmentIndexes> =
    store.Table(),
}

pub State is store.Tables

pub const database = saved_state.Database<State>.new()

// Users sign in with an email address that they've shown is theirs. Their session is in a cookie.
pub const store_options: saved_state.Options = saved_state.Options {
  members: members.Options { token_transport: :cookie, names: :confirmed_emails },
}

pub State is saved_state.Stored {
  keeps_members = true
  keeps_jobs = true

  // This runs after every change, whichever mutation made it. If a rule is broken, nothing is
  // saved. A `proved require` has the prover show that no mutation can break that rule.
  fn rules(before: State, after: State, edit tx: saved_state.Tx) {
    State { names, apartments: _ } = after
    (user, now) = (copy tx.user_id, tx.now)

    only_own_name = names.all_changes(before.names, (member_id, _, _) => member_id == user)
    tx.guard_rule("nobody can set someone else's name", only_own_name)

    stays_hot = all_edits(before, after, (was, saved) => {
      rules.keeps_showers_hot(was, saved, now) or is_report(was, saved, user, now)
    })

    stays_hot_holds = tx.keeps_rule(
      "no new shower overlaps another or runs cold, and only a report takes a hot minute",
      stays_hot,
    )
    proved require stays_hot_holds

    own_showers =
      all_edits(before, after, (was, saved) => rules.leaves_others_showers(was, saved, user))
    own_showers_holds = tx.keeps_rule("nobody can change another roommate's showers", own_showers)
    proved require own_showers_holds

    fixed_past = all_edits(before, after, (was, saved) => {
      rules.keeps_begun_showers(was, saved, now) or is_report(was, saved, user, now)
    })

    fixed_past_holds =
      tx.keeps_rule("only a report adds, changes or cancels a shower that has begun", fixed_past)
    proved require fixed_past_holds

    safe_zone = all_edits(before, after, (was, saved) => rules.changes_zone_safely(was, saved, now))
    safe_zone_holds = tx.keeps_rule(
      "a new time zone alters no shower, moves the clock past none, and reopens no lost list",
      safe_zone,
    )
    proved require safe_zone_holds

    leavers_freed =
      all_edits(before, after, (was, saved) => rules.frees_leavers_showers(was, saved, now))
    leavers_freed_holds =
      tx.keeps_rule("someone who doesn't live there has no shower to come", leavers_freed)
    proved require leavers_freed_holds

    only_roommates = all_changes(before, after, (was, saved) => match (was, saved) {
      (some(earlier), some(later)) => rules.keeps_outsiders_out(earlier, later, user)
      (none, some(created)) =>
        rules.is_only_users(created, user) and created.schedule.routines.is_empty()
      (some(deleted), none) => rules.is_only_users(deleted, user)
      (none, none) => true
    })

    only_roommates_holds =
      tx.keeps_rule("only its roommates can change an apartment", only_roommates)
    proved require only_roommates_holds

    only_keeper = all_edits(before, after, (was, saved) => rules.respects_keeper(was, saved, user))
    only_keeper_holds = tx.keeps_rule(
      "only the keeper can change the tank, the zone, the link or the keeper, or remove a roommate",
      only_keeper,
    )
    proved require only_keeper_holds

    // This is only checked, since a proof can't tell that a new code differs from the old one.
    link_is_replaced = all_edits(before, after, (was, saved) => rules.locks_leavers_out(was, saved))
    tx.guard_rule("the invitation link is replaced when someone leaves", link_is_replaced)

    loss_is_noted =
      all_edits(before, after, (was, saved) => rules.notes_lost_lists(was, saved, now))
    tx.guard_rule("a morning whose list has been wiped out doesn't count as kept", loss_is_noted)
  }
}

// Tests each apartment that has changed. It's none before it's set up, and after it's deleted.
fn all_changes(
  before: State,
  after: State,
  is_allowed: fn(Apartment?, Apartment?) -> Bool,
) -> Bool {
  after.apartments.all_changes(
    before.apartments,
    (_, was, saved) => is_allowed(opened(was), opened(saved)),
  )
}

fn all_edits(before: State, after: State, is_allowed: fn(Apartment, Apartment) -> Bool) -> Bool {
  all_changes(
    before,
    after,
    (was, saved) => is_allowed(was else return true, saved else return true),
  )
}

pub fn opened(row: Private<Apartment>?) -> Apartment? {
  stored = try row
  stored.read(private_rows.read_as(stored.owner))
}
