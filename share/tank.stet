// The hot water tank, and the morning that it has to last through.

// Times are in minutes since midnight, on the apartment's clock.
pub const morning_start = 4 * 60
pub const morning_end = 12 * 60

const hours_overnight = 16

pub type Capacity = Int where 1 <= it <= 240, "Enter from 1 to 240 minutes."
pub type Recovery = Int where 1 <= it <= 240, "Enter from 1 to 240 minutes."

// `capacity` is the minutes of showering that a full tank gives, and `recovery` is the minutes that
// it regains in an hour. Each morning is worked out from a full tank, so it has to refill
// overnight.
pub data Tank { capacity: Capacity, recovery: Recovery }
  where capacity <= recovery * hours_overnight,
    "That tank wouldn't refill overnight. Check both numbers."

// Even an empty tank is full again by the time that the next morning starts, in a day of 24 hours.
pub proof fn refills_overnight(tank: Tank) {
  claim (24 * 60 - morning_end + morning_start) * tank.recovery >= tank.capacity * 60
}
