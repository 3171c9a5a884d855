// Reserving and canceling. None of these takes an owner, since it's always the caller.
import calls { Seen }
import server/backend { Tx }
import ../share/days { Day }
import ../share/problems
import ../share/routine { Change, Dates, Days }
import ../share/water { Slot }
import ./access { Home }
import ./apartments
import ./state { State }

const changed_elsewhere =
  "Your shower has begun or been changed since you saw it. Take another look."

// `replacing` has the caller's showers that they saw on those days, so a screen that's out of date
// can't replace one that they don't know of.
export mutation reserve(
  edit db: State,
  edit tx: Tx,
  days: Days,
  slot: Slot,
  skipped: Dates,
  replacing: Seen<List<Slot>>,
) {
  home = access.home(db, tx.user_id)
  replacing.check_unchanged(own_showers(home, tx, days), message: changed_elsewhere)
  make_change(edit db, tx, home, Change { days, slot, skipped })
}

// Canceling a date skips any weekly shower on it.
export mutation cancel(edit db: State, edit tx: Tx, days: Days, seen: Seen<List<Slot>>) {
  home = access.home(db, tx.user_id)
  seen.check_unchanged(own_showers(home, tx, days), message: changed_elsewhere)
  make_change(edit db, tx, home, Change { days, slot: none })
}

fn own_showers(home: Home, tx: Tx, days: [Day]) -> List<Slot> {
  home.apartment.schedule.routine_of(tx.user_id).upcoming_on(days, home.apartment.local_now(tx.now))
}

fn make_change(edit db: State, tx: Tx, take home: Home, change: Change) {
  now = home.apartment.local_now(tx.now)
  proposed = home.apartment.schedule.after(tx.user_id, change, now)
  if home.apartment.schedule.refusal(tx.user_id, change, now) is some(refusal) {
    people = apartments.people(db, home.apartment, tx.user_id)
    fail calls.invalid(problems.explain(refusal, proposed, now.first_morning(), people))
  }

  home.apartment.schedule = proposed
  home.save(edit db)
}
