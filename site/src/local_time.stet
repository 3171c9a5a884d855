// The time on the apartment's clock, which may not be the device's.
import locale
import ../../share/days { LocalNow }

pub var moment = Clock.now()

// Ticks as each minute begins, and catches up soon after a device wakes.
task tick {
  loop {
    @moment = Clock.now()
    await sleep(Duration.from_ms(10_000 - @moment.ms() % 10_000))
  }
}

pub fn in_zone(time_zone: Str) -> LocalNow {
  offset =
    locale.utc_offset(@moment, time_zone) else panic("this browser doesn't know the time zone")
  LocalNow(@moment, offset)
}
