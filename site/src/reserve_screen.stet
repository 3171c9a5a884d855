// Reserving or changing a shower, with a preview that follows the form.
import calls
import router
import time { Date, TimeOfDay }
import widgets/toasts
import ../../share/days { Day, LocalNow, Weekday, weekday_of }
import ../../share/routine { Change, Dates, Days, Routine }
import ../../share/water { Slot }
import ../../share/wording
import ../../src/apartments { Household }
import ../../src/showers
import ./day_pickers { DatePicker, WeekdayPicker }
import ./latest_offer { LatestOffer }
import ./layout { Indoors, at_home }
import ./outcome { Outcome }
import ./outcome_views { OutcomeChart, OutcomeVerdict }
import ./phrases { date_list }
import ./slot_fields { SlotDraft, SlotFields }
import ./taps

// The form starts on `date` if there is one, and otherwise on a weekly shower for `weekdays`.
view ReserveScreen(date: Date? = none, weekdays: List<Weekday> = []) at "/reserve" in Indoors {
  live found = await Server.apartments.mine()
  live clock = await Server.apartments.clock()

  (household, now) = at_home(@found, @clock) else return

  <title>"Reserve a shower"</title>
  <h1>"Reserve a shower"</h1>
  <Planner
    household={household}
    now={now}
    first_date={date}
    first_weekdays={date.map(it => [weekday_of(it)]) else weekdays}
  />
}

view Planner(
  household: Household,
  now: LocalNow,
  first_date: Date?,
  first_weekdays: List<Weekday>,
) {
  var is_weekly = first_date is none
  var weekdays = Weekday.all.filter(it => first_weekdays.has(it))
  var dates: List<Date> = first_date.map(it => [it]) else []
  var draft = first_draft(household, now, first_date, first_weekdays)
  var ticked_skips: Dates = []

  live days: Days = if @is_weekly {
    @weekdays.map(it => Day.weekly(it))
  } else {
    @dates.filter(it => now.is_open(it)).map(it => Day.date(it))
  }

  live may_skip: Dates = if @is_weekly { @ticked_skips } else { [] }
  live outcome = Outcome(household, @days, @draft.slot(), @may_skip, now)

  // Unlike `household`, this has a change as soon as it's saved.
  live saved = Server.apartments.mine()
  live decision = calls.deciding_on(@outcome.replacing)

  fn reserve() {
    change = copy @outcome.change
    slot = change.slot else fail calls.invalid(@draft.problem())
    save = taps.begin_save() else return
    await Server.showers.reserve(change.days, slot, change.skipped, @decision.seen)
    save.succeeded()

    // This goes by what was saved, since today's time may have passed on the way.
    schedule = if @saved is some(some(latest)) { latest.schedule } else { @outcome.proposal.later }
    left_out = schedule.routine_of(household.people.me).left_out_of(change, now.first_morning())
    exception: Text = if left_out.is_empty() { "" } else { ", except {date_list(left_out, now)}" }
    toasts.show("You have the shower {wording.span(slot)}{exception}.", kind: :success)
    router.push(if change.days[0] is :date(date) { "/?date={date}" } else { "/" })
  }

  <form class="planner" data-never-store="" on.submit={await reserve()}>
    <div class="card stack request">
      <div class="segmented" role="group" aria-label="How often">
        <button type="button" aria-pressed={@is_weekly} on.click={@is_weekly = true}>
          "Every week"
        </button>
        <button type="button" aria-pressed={not @is_weekly} on.click={@is_weekly = false}>
          "On certain dates"
        </button>
      </div>
      if @is_weekly {
        <WeekdayPicker chosen={edit @weekdays} spoiled={@outcome.spoiled}/>
      } else {
        <DatePicker chosen={edit @dates} spoiled={@outcome.spoiled} now={now}/>
      }
      <SlotFields draft={edit @draft}/>
      <LatestOffer
        household={household}
        days={@days}
        may_skip={@may_skip}
        minutes={@draft.length()}
        now={now}
        on.accept={@draft = SlotDraft.of(value)}
        on.accept_skipping={
          @draft = SlotDraft.of(value.slot)
          @ticked_skips = value.skipped
        }
      />
    </div>
    <div class="card stack">
      <OutcomeChart outcome={@outcome}/>
    </div>
    <div class="card stack decision">
      if @draft.slot() is none {
        <p class="alert" role="status">{@draft.problem()}</p>
      } else {
        <OutcomeVerdict outcome={@outcome} may_skip={edit @ticked_skips}/>
      }
      <div class="row">
        <button class="primary" disabled={not @outcome.can_save()}>"Reserve"</button>
        <button type="button" class="ghost" on.click={router.return_to("/")}>"Cancel"</button>
      </div>
    </div>
  </form>
}

// Starts from the shower that's being changed, or else from another of the reader's.
fn first_draft(household: Household, now: LocalNow, date: Date?, weekdays: [Weekday]) -> SlotDraft {
  routine = household.schedule.routine_of(household.people.me)
  day = date.map(it => Day.date(it)) else weekdays.first().map(it => Day.weekly(it))
  current = if day is some(known) { routine.upcoming(known, now) } else { none }
  SlotDraft.of(current
    else routine.weekly.values().first()
    else Slot { start: 7 * 60, minutes: 10 })
}
