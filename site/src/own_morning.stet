// What the reader can do about their own morning, once it's under way.
import time { Date }
import ../../share/days { LocalNow }
import ../../share/reports { Listing }
import ../../share/water { Chill }
import ../../share/way_out
import ../../src/apartments { Household }
import ./report_buttons { CorrectionDialog, ReportButtons }
import ./verdict { Warnings }
import ./way_out_offers { WayOutOffers }

// The app can't tell whether someone whose shower has begun is in it, or still at the door.
const advice = "If you haven't got in, you can say that you missed it and get another start."

// `chills` has their own showers that would run cold.
pub view OwnMorning(household: Household, date: Date, now: LocalNow, chills: List<Chill>) {
  var correcting: Listing? = none
  live routine = household.schedule.routine_of(household.people.me)

  // The latest comes first, since it's the likeliest to need a report.
  live begun =
    reports.listings(@routine, date).filter(it => now.has_passed(date, it.slot.start)).reversed()

  live lost = if date == now.today {
    way_out.lost_shower(household.schedule, household.people.me, now)
  } else {
    none
  }

  if @begun.is_empty() and chills.is_empty() { return }

  <section class="card stack own-morning" aria-label="Your morning">
    <Warnings
      chills={chills}
      people={household.people}
      advice={
        if chills.any(it => now.has_passed(date, it.shower.slot.start)) { advice } else { none }
      }
    />
    for row in rows(@begun, @lost) key row {
      match row {
        :buttons(_, shown) => <ReportButtons
          routine={@routine}
          shown={shown}
          now={now}
          on.correct={@correcting = shown}
        />
        :offers(shower) => <WayOutOffers household={household} lost={shower} now={now}/>
      }
    }
  </section>
  if @correcting is some(shown) {
    <CorrectionDialog routine={@routine} shown={shown} now={now} on.close={@correcting = none}/>
  }
}

// Two missed showers can look just alike, so `position` tells their rows apart.
type Row = buttons(position: Int, shown: Listing) | offers(lost: Listing)

// The offers come just after what they're a way out of. That's the warning, or else the missed
// shower's own row, which is the first.
fn rows(begun: [Listing], lost: Listing?) -> List<Row> {
  var all = List.filled_by(begun.size, i => Row.buttons(i, begun[i]))
  shower = lost else return all
  at = if shower.mark == :missed { 1 } else { 0 }
  if at <= all.size { all.insert(at, :offers(shower)) }
  all
}
