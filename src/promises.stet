// Proves that `reserve`, `cancel` and `report` accept each request that they should, and save just
// what it asks for. `State.rules` would also be kept by a server that refused everything, or saved
// some other shower. Nothing calls this code.
import calls { Seen }
import server/backend { Tx }
import server/private_rows { Private }
import ../share/reports { Listing, Report }
import ../share/routine { Booking, Change, Dates, Days }
import ../share/water { Slot }
import ./access { Home }
import ./showers
import ./state { State }

pub fn reserve_does_as_asked(
  edit db: State,
  edit tx: Tx,
  days: Days,
  slot: Slot,
  skipped: Dates,
  seen: List<Booking>,
) -> ProofOnly<Bool> fails nothing {
  claim result

  request = Request { user: tx.user_id, at: tx.now, change: Change { days, slot, skipped }, seen }
  before = copy db
  showers.reserve(edit db, edit tx, days, slot, skipped, Seen.of(seen)) catch _ {
    return proof_only(not request.is_valid(before))
  }

  proof_only(request.is_valid(before) and request.is_saved(before, db))
}

pub fn cancel_does_as_asked(
  edit db: State,
  edit tx: Tx,
  days: Days,
  seen: List<Booking>,
) -> ProofOnly<Bool> fails nothing {
  claim result

  request = Request { user: tx.user_id, at: tx.now, change: Change { days, slot: none }, seen }
  before = copy db
  showers.cancel(edit db, edit tx, days, Seen.of(seen)) catch _ {
    return proof_only(not request.is_valid(before))
  }

  proof_only(request.is_valid(before) and request.is_saved(before, db))
}

// `seen` has the showers that the user's screen said the change would replace.
data Request { user: Text, at: Moment, change: Change, seen: List<Booking> }

// The user has an apartment, their screen was up to date, and the schedule allows the change.
spec fn Request.is_valid(self, db: State) -> Bool {
  Home { apartment, .. } = access.find_home(db, @user) else return false
  now = apartment.local_now(@at)
  @seen == apartment.schedule.routine_of(@user).replaced_by(@change, now)
    and apartment.schedule.refusal(@user, @change, now) is none
}

// The user's apartment has the change to their own showers, and no apartment differs in any other
// way.
spec fn Request.is_saved(self, before: State, after: State) -> Bool {
  Home { id, apartment } = access.find_home(before, @user) else return false
  now = apartment.local_now(@at)
  saved = apartment.with_showers(apartment.schedule.after(@user, @change, now), now)
  after.apartments.differs_only_at(before.apartments, id)
    and identical(after.apartments.row(id), some(Private(id, saved)))
}

pub fn report_does_as_asked(
  edit db: State,
  edit tx: Tx,
  shown: Listing,
  report: Report,
) -> ProofOnly<Bool> fails nothing {
  claim result

  request = ReportRequest { user: tx.user_id, at: tx.now, shown, report }
  before = copy db
  showers.report(edit db, edit tx, shown, report) catch _ {
    return proof_only(not request.is_valid(before))
  }

  proof_only(request.is_valid(before) and request.is_saved(before, db))
}

data ReportRequest { user: Text, at: Moment, shown: Listing, report: Report }

// The user has an apartment, and may make this report on their own showers.
spec fn ReportRequest.is_valid(self, db: State) -> Bool {
  Home { apartment, .. } = access.find_home(db, @user) else return false
  @report.objection(apartment.schedule.routine_of(@user), @shown, apartment.local_now(@at)) is none
}

spec fn ReportRequest.is_saved(self, before: State, after: State) -> Bool {
  Home { id, apartment } = access.find_home(before, @user) else return false
  now = apartment.local_now(@at)
  saved = apartment.with_showers(apartment.schedule.after_report(@user, @report, @shown, now), now)
  after.apartments.differs_only_at(before.apartments, id)
    and identical(after.apartments.row(id), some(Private(id, saved)))
}
