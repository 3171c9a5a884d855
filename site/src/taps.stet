// Keeps a second tap from saving whatever the first has put under the finger. A claim in app.stet
// has every save go through this:
//
//     save = taps.begin_save() else return
//     await Server.showers.report(shown, :out)
//     save.succeeded()
import browser
import runs { OnExit }
import widgets/toasts

const pause = 2s

// In pixels. A finger lands a little differently each time, and a list's rows are 48 apart.
const reach = 30.0

// A mouse's click counts too. Its position is only read when there's another to compare it with,
// since reading one moves a test from the simulated browser to Chromium.
data Tap { number: Int, event: MouseEvent }

var count = 0
var latest: Tap? = none  // It's none after a press by a key.

// The taps whose saves are on their way, and those whose saves have just succeeded.
var saving: List<Tap> = []
var saved: List<Tap> = []

task watch {
  window.on_click(event => {
    @count += 1
    @latest = if event.detail > 0 { Tap { number: @count, event } } else { none }
  }, capture: true)
}

fn Tap.is_near(self, other: Tap) -> Bool {
  (@event.client_x - other.event.client_x).abs() <= reach
    and (@event.client_y - other.event.client_y).abs() <= reach
}

// A save is on its way for as long as this is held.
pub unique type Save { tap: Tap?, end: OnExit }

// Returns none if the press that's being handled is a second tap, which mustn't save anything.
pub fn begin_save() -> Save? {
  tap = @latest else return Save { tap: none, end: on_exit(() => {}) }
  if (@saving + @saved).last_where(it => it.is_near(tap)) is some(first) {
    // Someone who has pressed another control in between may well have meant it.
    if tap.number > first.number + 1 {
      toasts.show("That came too soon after your last change, so it wasn't saved.", kind: :warning)
    }

    return none
  }

  @saving.push(tap)
  Save { tap, end: on_exit(() => @saving.retain(it => it.number != tap.number)) }
}

pub fn Save.succeeded(self) {
  if @tap is some(tap) { guard(tap) }
}

// For a save that signs someone in. That loads the page afresh, so the spot is left for the next.
pub fn Save.signed_in(self) {
  @succeeded()
  tap = @tap else return
  _ = Storage.set(:tab, spot_key, "{tap.event.client_x} {tap.event.client_y}")
}

const spot_key = "signing-in-tap"

task guard_after_signing_in {
  (x, some(y)) = (Storage.get(:tab, spot_key) else return).cut(' ') else return
  _ = Storage.set(:tab, spot_key, none)
  guard(Tap {
    number: 0,
    event: MouseEvent("click", client_x: x.to_float(), client_y: y.to_float()),
  })
}

action guard(tap: Tap) {
  overlap if running

  @saved.push(tap)
  await sleep(pause)
  @saved.retain(it => it.number != tap.number)
}
