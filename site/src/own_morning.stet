// What the reader can do about their own morning, once it's under way.
import time { Date }
import ../../share/days { LocalNow }
import ../../share/reports { Listing }
import ../../share/water { Chill }
import ../../share/way_out
import ../../src/apartments { Household }
import ./preview { Warnings }
import ./report_buttons { CorrectionDialog, ReportButtons }
import ./way_out_offers { WayOutOffers }

// The app can't tell whether someone whose shower has begun is in it, or still at the door.
const advice = "If you haven't got in, you can say that you missed it and get another start."

// `chills` has their own showers that would run cold.
pub view OwnMorning(household: Household, date: Date, now: LocalNow, chills: List<Chill>) {
  var correcting: Listing? = none
  live routine = household.schedule.routine_of(household.people.me)

  // The latest comes first, since it's the likeliest to need a report.
  live begun =
    reports.listings(@routine, date).filter(it => now.has_passed(date, it.slot.start)).reversed()

  live lost = if date == now.today {
    way_out.lost_shower(household.schedule, household.people.me, now)
  } else {
    none
  }

  if @begun.is_empty() and chills.is_empty() { return }

  // The offers come just after what they're a way out of.
  <section class="card stack own-morning" aria-label="Your morning">
    <Warnings
      chills={chills}
      people={household.people}
      advice={
        if chills.any(it => now.has_passed(date, it.shower.slot.start)) { advice } else { none }
      }
    />
    if @lost is some(short) and short.mark != :missed {
      <WayOutOffers key={short} household={household} lost={short} now={now}/>
    }
    for i, shown in @begun key (i, shown) {
      <ReportButtons routine={@routine} shown={shown} now={now} on.correct={@correcting = shown}/>
      if i == 0 and @lost is some(missed) and missed.mark == :missed {
        <WayOutOffers household={household} lost={missed} now={now}/>
      }
    }
  </section>
  if @correcting is some(shown) {
    <CorrectionDialog routine={@routine} shown={shown} now={now} on.close={@correcting = none}/>
  }
}
