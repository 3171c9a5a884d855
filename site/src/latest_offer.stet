// Offers the latest start that gets the reader out on time.
import time { TimeOfDay }
import ../../share/days { Day, LocalNow }
import ../../share/latest_start { Wish }
import ../../share/routine { Dates }
import ../../share/water { Length, Slot }
import ../../share/wording
import ../../src/apartments { Household }
import ./outcome { Outcome, listed }
import ./slot_fields { minute_of, time_at }

pub view LatestOffer(
  household: Household,
  days: List<Day>,
  may_skip: Dates,
  minutes: Length?,
  now: LocalNow,
  on.accept: Slot,
) {
  var out_by: TimeOfDay? = time_at(8 * 60)
  live wish = if minutes is some(length) and @out_by is some(deadline) and not days.is_empty() {
    some(Wish {
      owner: household.people.me,
      days,
      minutes: length,
      out_by: minute_of(deadline),
      may_skip,
    })
  } else {
    none
  }

  live latest = if @wish is some(wish) { wish.latest(household.schedule, now) } else { none }

  <div class="stack offer">
    <label>"I have to be out by" <input type="time" value={edit @out_by}/></label>
    <div class="row" role="status">
      if @latest is some(slot) {
        <p>"The latest you can start is " <b>{wording.clock(slot.start)}</b> "."</p>
        <button type="button" class="end" on.click={on.accept(slot)}>"Use it"</button>
        if @wish is some(wish) {
          left_out = Outcome(household, wish.days, slot, may_skip, now).left_out()
          if not left_out.is_empty() { <small>"That leaves out {listed(left_out, now)}."</small> }
        }
      } else if @wish is not none {
        <p>
          "No start gets you out by then with enough hot water for everyone. Try a shorter shower or a later time."
        </p>
      } else {
        <p class="muted">
          "Choose your days, a length and this time to see how late you can start."
        </p>
      }
    </div>
  </div>
}
