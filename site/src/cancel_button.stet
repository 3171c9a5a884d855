// Cancels one of the reader's showers, once they've confirmed it.
import calls
import widgets/dialog
import ../../share/days { Day }
import ../../share/routine { Booking }
import ../../share/water { Slot }
import ../../share/wording
import ../../src/showers
import ./taps

pub view CancelButton(day: Day, slot: Slot, children: view(), ...button) {
  live decision = calls.deciding_on(List.filled(1, Booking { day, slot }))

  fn cancel() {
    is_sure = await dialog.confirm(
      "Give up {wording.span(slot)} on {wording.day(day)}?",
      detail: "A roommate can then reserve that time and its hot water.",
      accept: "Give it up",
      decline: "Keep it",
      is_destructive: true,
    )
    if not is_sure { return }
    save = taps.begin_save() else return
    await Server.showers.cancel([day], @decision.seen)
    save.succeeded()
  }

  <button on.click={await cancel()} ...>children()</button>
}
