// What the reader can do about their own morning, once it's under way.
import time { Date }
import ../../share/days { LocalNow }
import ../../share/reports { Listing }
import ../../src/apartments { Household }
import ./report_buttons { CorrectionDialog, ReportButtons }

pub view OwnMorning(household: Household, date: Date, now: LocalNow) {
  var correcting: Listing? = none
  live routine = household.schedule.routine_of(household.people.me)

  // The latest comes first, since it's the likeliest to need a report.
  live begun = reports.listings(@routine, date).filter(it => now.has_passed(date, it.slot.start)).reversed()

  if @begun.is_empty() { return }

  <section class="card stack own-morning" aria-label="Your morning">
    for i, shown in @begun key (i, shown) {
      <ReportButtons routine={@routine} shown={shown} now={now} on.correct={@correcting = shown}/>
    }
  </section>
  if @correcting is some(shown) {
    <CorrectionDialog routine={@routine} shown={shown} now={now} on.close={@correcting = none}/>
  }
}
