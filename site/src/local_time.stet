// The time on the apartment's clock. It comes from the server, since the device's may be wrong.
// The device only measures how long it has been since then.
import ../../share/days { LocalNow }
import ../../src/apartments { ClockReading }

// The server's time when it was last asked, and when its answer came.
var heard: (Moment, MonotonicTime)? = none
var moment: Moment? = none

// Ticks every ten seconds, and just as a minute begins.
task tick {
  restart on @heard

  (server_time, at) = @heard else return
  loop {
    counted = server_time + (Clock.monotonic() - at)
    @moment = counted
    await sleep(Duration.from_ms(10_000 - counted.ms() % 10_000))
  }
}

// A reading only gives the minute, and may come two seconds into it, so this asks for the rest.
pub fn set_by_server(reading: ClockReading) {
  if @heard is none { @heard = (reading.minute_began, Clock.monotonic()) }
  server_time = await Server.apartments.server_time() catch _ {
    return  // The count goes on, and the page says by itself that it's out of date.
  }

  @heard = (server_time, Clock.monotonic())
}

// The reading is ahead of the count at first, and if the device has been asleep.
pub fn now(reading: ClockReading) -> LocalNow {
  LocalNow(max(reading.minute_began, @moment else reading.minute_began), reading.utc_offset)
}
