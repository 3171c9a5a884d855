// Offers the latest start that gets the reader out on time, and a later one if they'd skip a date.
import time { TimeOfDay }
import ../../share/days { Day, LocalNow }
import ../../share/latest_start { SkippingOffer, Wish }
import ../../share/routine { Dates }
import ../../share/water { Length, Slot }
import ../../share/wording
import ../../src/apartments { Household }
import ./outcome { Outcome }
import ./phrases { date_list }
import ./slot_fields { minute_of, time_at }

pub view LatestOffer(
  household: Household,
  days: List<Day>,
  may_skip: Dates,
  minutes: Length?,
  now: LocalNow,
  on.accept: Slot,
  on.accept_skipping: SkippingOffer,
) {
  var out_by: TimeOfDay? = time_at(8 * 60)
  live wish = if minutes is some(length) and @out_by is some(deadline) and not days.is_empty() {
    some(Wish {
      owner: household.people.me,
      days,
      minutes: length,
      out_by: minute_of(deadline),
      may_skip,
    })
  } else {
    none
  }

  live offers = @wish.map(it => it.offers(household.schedule, now))

  <div class="stack offer">
    // This only asks a question, so Enter mustn't send the form. `on.keydown.enter` misses Shift.
    <label on.keydown={if event.key == "Enter" { event.prevent_default() }}>
      "I have to be out by" <input type="time" value={edit @out_by}/>
    </label>
    <div class="stack" role="status">
      <div class="row">
        if @wish is some(wish) and @offers?.first is some(slot) {
          left_out = Outcome(household, wish.days, slot, may_skip, now).left_out()
          <div>
            <p>"The latest you can start is " <b>{wording.clock(slot.start)}</b> "."</p>
            if not left_out.is_empty() {
              <small>"That leaves out {date_list(left_out, now)}."</small>
            }
          </div>
          <button type="button" on.click={on.accept(slot)}>"Use it"</button>
        } else if @wish is not none {
          <p>
            "No start gets you out by then with enough hot water for everyone. Try a shorter shower or a later time."
          </p>
        } else {
          <p class="muted">
            "Choose your days, a length and this time to see how late you can start."
          </p>
        }
      </div>
      if @wish is some(wish) and @offers?.second is some(offer) {
        start = wording.clock(offer.slot.start)
        others = Outcome(household, wish.days, offer.slot, offer.skipped, now).left_out_unskipped()
        <div class="row">
          <div>
            <p>"Or start at " <b>{start}</b> ", skipping {date_list(offer.skipped, now)}."</p>
            if not others.is_empty() {
              <small>"That also leaves out {date_list(others, now)}."</small>
            }
          </div>
          <button type="button" on.click={on.accept_skipping(offer)}>"Use {start}"</button>
        </div>
      }
    </div>
  </div>
}
