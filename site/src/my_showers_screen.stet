// The reader's own showers: their usual week, and the dates that differ from it.
import calls
import icons { Icon }
import time { Date }
import ../../share/days { Day, LocalNow, Weekday, weekday_of }
import ../../share/routine { Booking, Routine }
import ../../share/water { Slot }
import ../../share/wording
import ../../src/showers
import ./away_form { AwayForm }
import ./cancel_button { CancelButton }
import ./layout { Indoors, at_home }
import ../../src/apartments
import ./taps

view MyShowersScreen() at "/my-showers" in Indoors {
  live found = await Server.apartments.mine()
  live clock = await Server.apartments.clock()

  (household, now) = at_home(@found, @clock) else return
  routine = household.schedule.routine_of(household.people.me)

  <title>"My showers"</title>
  <header>
    <h1>"My showers"</h1>
    <a class="button primary" href="/reserve"><Icon name={icons.plus}/>"Reserve a shower"</a>
  </header>
  <div class="panels even">
    <section class="card stack">
      <h2>"Every week"</h2>
      <ul class="list plans weekly">
        for weekday in Weekday.all {
          <WeeklyRow weekday={weekday} slot={routine.weekly.get(weekday)}/>
        }
      </ul>
    </section>
    <div class="stack">
      <DatedPlans routine={routine} now={now}/>
      <AwayForm routine={routine} now={now}/>
    </div>
  </div>
}

view WeeklyRow(weekday: Weekday, slot: Slot?) {
  live days = wording.day(:weekly(weekday))

  <li>
    <span class="when">{weekday.label}</span>
    if slot is some(usual) {
      <div><b>{wording.span(usual)}</b></div>
      <a
        class="button ghost small"
        aria-label="Change {@days}"
        href="/reserve?weekdays={weekday.name}"
      >
        "Change"
      </a>
      <CancelButton
        class="ghost small"
        aria-label="Cancel {@days}"
        day={:weekly(weekday)}
        slot={usual}
      >
        "Cancel"
      </CancelButton>
    } else {
      <div class="muted">"None"</div>
      <a
        class="button ghost small"
        aria-label="Add {@days}"
        href="/reserve?weekdays={weekday.name}"
      >
        "Add"
      </a>
    }
  </li>
}

view DatedPlans(routine: Routine, now: LocalNow) {
  live dates = routine.dated.keys().filter(date => can_still_change(routine, date, now)).sorted()

  <section class="card stack">
    <h2>"On certain dates"</h2>
    if @dates.is_empty() {
      <p class="muted">
        "Showers that you reserve, move or skip for one date will be listed here."
      </p>
    } else {
      <ul class="list plans dated">
        for date in @dates key date.day_number() {
          <DatedRow routine={routine} date={date} now={now}/>
        }
      </ul>
    }
  </section>
}

// The weekly shower that someone could go back to. They can't once they've had one that morning.
fn usual_to_come(routine: Routine, date: Date, now: LocalNow) -> Slot? {
  usual = try routine.weekly.get(weekday_of(date))
  if now.has_passed(date, usual.start) or not routine.begun(date, now).is_empty() {
    none
  } else {
    usual
  }
}

fn can_still_change(routine: Routine, date: Date, now: LocalNow) -> Bool {
  routine.upcoming(:date(date), now) is not none or usual_to_come(routine, date, now) is not none
}

view DatedRow(routine: Routine, date: Date, now: LocalNow) {
  // A change of time zone can leave a plan beyond the open mornings.
  is_open = now.is_open(date)
  name = wording.day(:date(date))
  (slot, usual) = (routine.upcoming(:date(date), now), usual_to_come(routine, date, now))

  <li>
    if is_open {
      <a class="when" href="/?date={date}">{name}</a>
    } else {
      <span class="when">{name}</span>
    }
    <div>
      if slot is some(planned) { <b>{wording.span(planned)}</b> } else { "Skipped" }
      if not is_open {
        <small>"Can be changed once it opens"</small>
      } else if usual is some(weekly) {
        <small>"Usually {wording.span(weekly)}"</small>
      }
    </div>
    if is_open { <DatedButtons date={date} slot={slot} usual={usual}/> }
  </li>
}

view DatedButtons(date: Date, slot: Slot?, usual: Slot?) {
  live day = Day.date(date)
  live name = wording.day(@day)
  live showers: List<Booking> = slot.map(it => [Booking { day: @day, slot: it }]) else []
  live decision = calls.deciding_on(@showers)

  if usual is some(weekly) {
    <button
      class="ghost small"
      aria-label="Back to usual on {@name}"
      on.click={
        save = taps.begin_save() else return
        await Server.showers.reserve([@day], weekly, [], @decision.seen)
        save.succeeded()
      }
    >
      "Back to usual"
    </button>
  } else if slot is some(planned) {
    <a class="button ghost small" aria-label="Change {@name}" href="/reserve?date={date}">
      "Change"
    </a>
    <CancelButton class="ghost small" aria-label="Cancel {@name}" day={@day} slot={planned}>
      "Cancel"
    </CancelButton>
  }
}
