// Proves that `reserve`, `cancel`, `report` and `change_time_zone` accept each request that they
// should, and save just what it asks for. `State.rules` would also be kept by a server that refused
// everything, or saved some other shower. Nothing calls this code.
import calls { Seen }
import tzdata
import server/backend { Tx }
import server/private_rows { Private }
import ../share/refusals
import ../share/reports { Listing, Report }
import ../share/routine { Booking, Change, Dates, Days }
import ../share/water { Slot }
import ./access { Home }
import ./apartments
import ./kept_lists
import ./showers
import ./state { Apartment, State }

pub fn reserve_does_as_asked(
  edit db: State,
  edit tx: Tx,
  days: Days,
  slot: Slot,
  skipped: Dates,
  seen: List<Booking>,
) -> ProofOnly<Bool> fails nothing {
  claim result

  request = Request { user: tx.user_id, at: tx.now, change: Change { days, slot, skipped }, seen }
  before = copy db
  showers.reserve(edit db, edit tx, days, slot, skipped, Seen.of(seen)) catch _ {
    return proof_only(not request.is_valid(before))
  }

  prove request.is_valid(before)
  prove request.is_saved(before, db)
  proof_only(request.is_valid(before) and request.is_saved(before, db))
}

pub fn cancel_does_as_asked(
  edit db: State,
  edit tx: Tx,
  days: Days,
  seen: List<Booking>,
) -> ProofOnly<Bool> fails nothing {
  claim result

  request = Request { user: tx.user_id, at: tx.now, change: Change { days, slot: none }, seen }
  before = copy db
  showers.cancel(edit db, edit tx, days, Seen.of(seen)) catch _ {
    return proof_only(not request.is_valid(before))
  }

  prove request.is_valid(before)
  prove request.is_saved(before, db)
  proof_only(request.is_valid(before) and request.is_saved(before, db))
}

// `seen` has the showers that the user's screen said the change would replace.
data Request { user: Text, at: Moment, change: Change, seen: List<Booking> }

// The user has an apartment, their screen was up to date, and the schedule allows the change.
spec fn Request.is_valid(self, db: State) -> Bool {
  Home { apartment, .. } = access.find_home(db, @user) else return false
  now = apartment.local_now(@at)
  @seen == apartment.schedule.routine_of(@user).replaced_by(@change, now)
    and refusals.find(apartment.schedule, @user, @change, now) is none
}

// The user's apartment has the change to their own showers, and no apartment differs in any other
// way.
spec fn Request.is_saved(self, before: State, after: State) -> Bool {
  Home { id, apartment } = access.find_home(before, @user) else return false
  now = apartment.local_now(@at)
  schedule = apartment.schedule.after(@user, @change, now)
  saved = kept_lists.with_showers(apartment, schedule, now)
  after.apartments.differs_only_at(before.apartments, id)
    and identical(after.apartments.row(id), some(Private(id, saved)))
}

pub fn report_does_as_asked(
  edit db: State,
  edit tx: Tx,
  shown: Listing,
  report: Report,
) -> ProofOnly<Bool> fails nothing {
  claim result

  request = ReportRequest { user: tx.user_id, at: tx.now, shown, report }
  before = copy db
  showers.report(edit db, edit tx, shown, report) catch _ {
    return proof_only(not request.is_valid(before))
  }

  // As above, it was valid and it's saved.
  prove request.is_valid(before)
  prove request.is_saved(before, db)
  proof_only(request.is_valid(before) and request.is_saved(before, db))
}

data ReportRequest { user: Text, at: Moment, shown: Listing, report: Report }

// The user has an apartment, and may make this report on their own showers.
spec fn ReportRequest.is_valid(self, db: State) -> Bool {
  Home { apartment, .. } = access.find_home(db, @user) else return false
  @report.objection(apartment.schedule.routine_of(@user), @shown, apartment.local_now(@at)) is none
}

spec fn ReportRequest.is_saved(self, before: State, after: State) -> Bool {
  Home { id, apartment } = access.find_home(before, @user) else return false
  now = apartment.local_now(@at)
  schedule = apartment.schedule.after_report(@user, @report, @shown, now)
  saved = kept_lists.with_showers(apartment, schedule, now)
  after.apartments.differs_only_at(before.apartments, id)
    and identical(after.apartments.row(id), some(Private(id, saved)))
}

pub fn change_time_zone_does_as_asked(
  edit db: State,
  edit tx: Tx,
  seen: Text,
  time_zone: Text,
) -> ProofOnly<Bool> fails nothing {
  claim result

  request = ZoneRequest { user: tx.user_id, at: tx.now, seen, time_zone }
  before = copy db
  apartments.change_time_zone(edit db, edit tx, Seen.of(seen), time_zone) catch _ {
    return proof_only(not request.is_valid(before))
  }

  prove request.is_valid(before)
  prove request.is_saved(before, db)
  proof_only(request.is_valid(before) and request.is_saved(before, db))
}

data ZoneRequest { user: Text, at: Moment, seen: Text, time_zone: Text }

// The user is a keeper whose screen was up to date, and the zone is a real one that does no harm.
spec fn ZoneRequest.is_valid(self, db: State) -> Bool {
  Home { apartment, .. } = access.find_home(db, @user) else return false
  apartment.keeper == @user
    and @seen == apartment.time_zone
    and tzdata.load(@time_zone) is not none
    and (@time_zone == apartment.time_zone or @is_harmless(apartment))
}

spec fn ZoneRequest.is_harmless(self, apartment: Apartment) -> Bool {
  change = apartment.clock_change(@time_zone, @at)
  change.is_harmless(apartment.schedule, kept_lists.first_kept(apartment, change.was))
}

// The user's apartment has that zone, and nothing else about any apartment differs.
spec fn ZoneRequest.is_saved(self, before: State, after: State) -> Bool {
  Home { id, apartment } = access.find_home(before, @user) else return false
  if @time_zone == apartment.time_zone { return identical(after.apartments, before.apartments) }
  saved = Apartment { ..apartment, time_zone: @time_zone }
  after.apartments.differs_only_at(before.apartments, id)
    and identical(after.apartments.row(id), some(Private(id, saved)))
}
