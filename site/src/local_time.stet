// The time on the apartment's clock, which may not be the device's.
import locale
import ../../share/days { LocalNow }

pub var moment = Clock.now()

// Ticks every ten seconds, so as to catch up soon after a device wakes, and just as a minute
// begins.
task tick {
  loop {
    @moment = Clock.now()
    await sleep(Duration.from_ms(10_000 - @moment.ms() % 10_000))
  }
}

// An old browser may not know a new zone. The device's own is then the best guess, since its owner
// lives there, and the server goes by the real one anyway.
pub fn in_zone(time_zone: Str) -> LocalNow {
  LocalNow(@moment, locale.utc_offset(@moment, time_zone) else locale.utc_offset(@moment) else 0s)
}
