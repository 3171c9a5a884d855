// Reserving, canceling and reporting. None of these takes an owner, since it's always the caller.
import calls { Seen }
import server/backend { Tx }
import ../share/fairness { Asked }
import ../share/people { People }
import ../share/problems { Proposal }
import ../share/refusals
import ../share/reports { Listing, Report }
import ../share/routine { Booking, Change, Dates, Days }
import ../share/water { Slot }
import ./access { Home }
import ./apartments
import ./kept_lists
import ./report_rule
import ./rules
import ./state { Apartment, State }

const changed_elsewhere =
  "Your shower has begun or been changed since you saw it. Take another look."

// `replacing` has the caller's showers that they saw on those days, so a screen that's out of date
// can't replace one that they don't know of.
export mutation reserve(
  edit db: State,
  edit tx: Tx,
  days: Days,
  slot: Slot,
  skipped: Dates,
  replacing: Seen<List<Booking>>,
) {
  make_change(edit db, tx, Change { days, slot, skipped }, replacing)
}

// Canceling a date skips any weekly shower on it.
export mutation cancel(edit db: State, edit tx: Tx, days: Days, seen: Seen<List<Booking>>) {
  make_change(edit db, tx, Change { days, slot: none }, seen)
}

fn make_change(edit db: State, tx: Tx, change: Change, seen: Seen<List<Booking>>) {
  var home = access.home(db, tx.user_id)
  seen.check_unchanged(own_showers(home, tx, change), message: changed_elsewhere)
  people = apartments.people(db, home.apartment, tx.user_id)
  home.apartment = changed(home.apartment, tx.user_id, change, tx.now, people)
  home.save(edit db, tx)
}

fn own_showers(home: Home, tx: Tx, change: Change) -> List<Booking> {
  home.apartment.schedule.routine_of(tx.user_id)
    .replaced_by(change, home.apartment.local_now(tx.now))
}

// Returns the apartment with the owner's change in it, or else tells them why it's refused.
fn changed(
  apartment: Apartment,
  owner: Str,
  change: Change,
  at: Moment,
  people: People,
) -> Apartment {
  spec local = apartment.local_now(at)
  claim succeeds == (refusals.find(apartment.schedule, owner, change, local) is none)
  claim if succeeds {
    wanted = apartment.schedule.after(owner, change, local)
    identical(result, kept_lists.with_showers(apartment, wanted, local))
  }

  // `Home.save` needs this, which only follows from those by the lemmas that are used below.
  claim if succeeds { rules.allow_as_ordinary(apartment, result, at) }

  now = apartment.local_now(at)
  proposed = apartment.schedule.after(owner, change, now)
  if refusals.find(apartment.schedule, owner, change, now) is some(refusal) {
    proposal = Proposal {
      earlier: copy apartment.schedule,
      later: proposed,
      asked: Asked(owner, change),
    }

    fail calls.invalid(proposal.explain(refusal, now, people))
  }

  // It's fair either because that was checked, or because it only cancels.
  proof if change.slot is none {
    fairness.freeing_is_fair(apartment.schedule, proposed, now)
  } else {
    fairness.fair_without_asking(apartment.schedule, proposed, Asked(owner, change), now)
  }

  kept_lists.with_showers(apartment, proposed, now)
}

// `shown` is the shower that the report is on, as the caller's screen showed it. It has to be among
// their own.
export mutation report(edit db: State, edit tx: Tx, shown: Listing, report: Report) {
  var home = access.home(db, tx.user_id)
  home.apartment = reported(home.apartment, tx.user_id, report, shown, tx.now)
  home.save(edit db, tx)
}

// Returns the apartment with the owner's report in it, or else tells them why it's refused.
fn reported(
  apartment: Apartment,
  owner: Str,
  report: Report,
  shown: Listing,
  at: Moment,
) -> Apartment {
  spec local = apartment.local_now(at)
  claim succeeds == (report.objection(apartment.schedule.routine_of(owner), shown, local) is none)
  claim if succeeds {
    wanted = apartment.schedule.after_report(owner, report, shown, local)
    identical(result, kept_lists.with_showers(apartment, wanted, local))
  }

  // That counts as a report, which lets it off the rules about hot and begun showers.
  claim if succeeds { rules.allow_as_report(apartment, result, owner, at) }

  now = apartment.local_now(at)
  if report.objection(apartment.schedule.routine_of(owner), shown, now) is some(objection) {
    fail calls.invalid(objection.explain())
  }

  next = apartment.schedule.after_report(owner, report, shown, now)
  proof if report.outcome(shown, now) is some(outcome) {
    report_rule.replacing_is_one_report(
      apartment.schedule.routine_of(owner),
      next.routine_of(owner),
      report,
      shown,
      outcome,
      now,
    )
  }

  kept_lists.with_showers(apartment, next, now)
}
