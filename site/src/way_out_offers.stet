// Offers another shower for today, in place of one that's missed or would run cold.
import calls
import widgets/toasts
import ../../share/days { LocalNow }
import ../../share/reports { Listing }
import ../../share/routine { Booking }
import ../../share/water { Slot }
import ../../share/way_out
import ../../share/wording
import ../../src/apartments { Household }
import ../../src/showers
import ./taps

pub view WayOutOffers(household: Household, lost: Listing, now: LocalNow) {
  live soonest = way_out.soonest(household.schedule, household.people.me, lost, now)
  live shorter = way_out.shorter(household.schedule, household.people.me, lost, now)

  // A missed shower stays listed, so nothing is replaced.
  live replacing: List<Booking> = if lost.mark == :missed {
    []
  } else {
    [Booking { day: :date(lost.date), slot: lost.slot }]
  }

  live decision = calls.deciding_on(@replacing)

  fn reserve(slot: Slot) {
    save = taps.begin_save() else return
    await Server.showers.reserve(way_out.change_to(slot, now).days, slot, [], @decision.seen)
    save.succeeded()
    toasts.show("You have the shower {wording.span(slot)} today.", kind: :success)
  }

  <div class="way-out" role="group" aria-label="A way out">
    if @soonest is none and @shorter is none {
      <p>"There's no other start today at that length, and no shorter shower would work."</p>
    } else {
      <p>"Reserve instead, just for today:"</p>
    }
    if @soonest is some(slot) {
      <Offer slot={slot} now={now} on.click={await reserve(slot)}/>
    }
    if @shorter is some(slot) {
      <Offer slot={slot} now={now} on.click={await reserve(slot)}/>
    }
  </div>
}

view Offer(slot: Slot, now: LocalNow, ...button) {
  <button ...>
    <b>{wording.minutes(slot.minutes)}</b>
    " "
    <span>
      if slot.start == now.minute { "now, " }
      "at {wording.clock(slot.start)}"
    </span>
  </button>
}
