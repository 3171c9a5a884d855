// Scenes run the real main on a simulated network, disk and clock.
import time
import server/scenarios
import ./account { joined }  // so that stet eval has it

// Starts the server and runs a scene.
pub fn play(scene: fn()) {
  settings: [Str] = [
    "SMTP={scenarios.mail_relay_address("smtp")}",
    "MAIL_FROM=app@example.com",
    "SITE_URL=https://app.example",
  ]

  scenarios.run(main, settings: settings, scene)
}

// Waits until this time in New York on Monday, March 1, 2027. A scene starts there at 4:00, which
// is 9:00 UTC. By default, this leaves most of the minute for what follows.
pub fn wait_until(hour: Int, minute: Int, second: Int = 1) {
  midnight = time.parse("2027-03-01T05:00:00Z") else panic("that's a time")
  scenarios.wait(midnight + 1m * (hour * 60 + minute) + 1s * second - Clock.now())
}

// Puts the clock at a moment such as "2027-11-07T11:30:00Z", with no time passing.
pub fn set_clock(moment: Str) {
  scenarios.move_clock((time.parse(moment) else panic("that's a time")) - Clock.now())
}
