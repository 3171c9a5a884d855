// One morning's showers, and what they do to the tank. Water is counted in seconds of showering, so
// a minute's shower takes 60, a minute's rest gives back `tank.recovery`, and nothing is rounded.
//
// A shower that starts before the minute `cutoff` has begun. Its water counts, but it can't be
// changed, so it holds up no change to a morning.
import ./tank { Tank, morning_end, morning_start }

pub type Start = Int where morning_start <= it < morning_end, "Choose a time from 4:00 to 11:59."
pub type Length = Int where 1 <= it <= 60, "Enter from 1 to 60 minutes."

pub data Slot { start: Start, minutes: Length }
  where start + minutes <= morning_end, "A shower has to end by 12:00."

// `owner` is a roommate's id.
pub data Shower { owner: Text, slot: Slot }

// The first minute that the bathroom is free again.
pub fn Slot.end(self) -> Int { @start + @minutes }

pub fn Slot.overlaps(self, other: Slot) -> Bool { @start < other.end() and other.start < @end() }

pub fn in_order(showers: [Shower]) -> List<Shower> {
  claim is_permutation(result, showers)

  showers.sorted_by(shower => shower.slot.start)
}

// ## What the rules mean

pub spec fn is_running(showers: [Shower], minute: Int) -> Bool {
  any shower in showers {
    shower.slot.start <= minute < shower.slot.start + shower.slot.minutes
  }
}

// The water that's in the tank as this minute begins.
pub spec fn water_at(tank: Tank, showers: [Shower], minute: Int) -> Int {
  // The tank never counts as more than full.
  claim 0 <= result <= tank.capacity * 60

  if minute <= morning_start { return tank.capacity * 60 }
  earlier = water_at(tank, showers, minute - 1)
  if is_running(showers, minute - 1) {
    max(earlier - 60, 0)
  } else {
    min(earlier + tank.recovery, tank.capacity * 60)
  }
}

// Each shower that has yet to begin has a whole minute's water for each of its minutes.
pub spec fn stays_hot(tank: Tank, showers: [Shower], cutoff: Int) -> Bool {
  every shower in showers {
    shower.slot.start < cutoff
      or every minute in shower.slot.start..shower.slot.start + shower.slot.minutes {
        water_at(tank, showers, minute) >= 60
      }
  }
}

// No shower that has yet to begin overlaps another, even one that has begun.
pub spec fn take_turns(showers: [Shower], cutoff: Int) -> Bool {
  every a in showers {
    a.slot.start < cutoff or every b in showers {
      a == b
        or a.slot.start + a.slot.minutes <= b.slot.start
        or b.slot.start + b.slot.minutes <= a.slot.start
    }
  }
}

pub spec fn is_warm_morning(tank: Tank, showers: [Shower], cutoff: Int) -> Bool {
  take_turns(showers, cutoff) and stays_hot(tank, showers, cutoff)
}

// A shower that's new, or is asked for again, answers for itself. Any other may already be short.
pub spec fn is_new(shower: Shower, earlier: [Shower], asked: Shower?) -> Bool {
  asked == shower or not earlier.has(shower)
}

// The morning may go from `earlier` to `showers`. Of those that have yet to begin, a new one is hot
// throughout and overlaps nothing, and any other keeps each hot minute that it had.
pub spec fn is_fair_change(
  earlier_tank: Tank,
  earlier: [Shower],
  tank: Tank,
  showers: [Shower],
  asked: Shower?,
  cutoff: Int,
) -> Bool {
  opaque

  has_no_new_clash = every a in showers {
    a.slot.start < cutoff or every b in showers {
      a == b
        or a.slot.start + a.slot.minutes <= b.slot.start
        or b.slot.start + b.slot.minutes <= a.slot.start
        or not (is_new(a, earlier, asked) or not earlier.has(b))
    }
  }

  has_its_water = every shower in showers {
    shower.slot.start < cutoff
      or every minute in shower.slot.start..shower.slot.start + shower.slot.minutes {
        water_at(tank, showers, minute) >= 60
          or (not is_new(shower, earlier, asked) and water_at(earlier_tank, earlier, minute) < 60)
      }
  }

  has_no_new_clash and has_its_water
}

// ## Working them out

// The tank's level at each minute of the morning, up to and including its end.
pub type Forecast { levels: List<Int> }
  claim @levels.size == morning_end - morning_start + 1

pub fn Forecast.new(tank: Tank, showers: [Shower]) -> Forecast {
  claim every minute in morning_start..=morning_end {
    result.at(minute) == water_at(tank, showers, minute)
  }

  full = tank.capacity * 60
  var level = full, levels: List<Int> = [full]
  for minute in morning_start..morning_end {
    invariant level == water_at(tank, showers, minute) and levels.size == minute - morning_start + 1
    invariant every i in 0..levels.size { levels[i] == water_at(tank, showers, morning_start + i) }

    is_in_use = showers.any(shower => shower.slot.start <= minute < shower.slot.end())
    level = if is_in_use { max(level - 60, 0) } else { min(level + tank.recovery, full) }
    levels.push(level)
  }

  Forecast { levels }
}

pub fn Forecast.at(self, minute: Int) -> Int {
  require morning_start <= minute <= morning_end

  @levels[minute - morning_start]
}

// How many of this slot's minutes would be cold, wholly or in part.
pub fn Forecast.cold_minutes(self, slot: Slot) -> Int {
  claim (result == 0) == every minute in slot.start..slot.end() { @at(minute) >= 60 }
  claim result == range_list(slot.start, slot.end()).count(minute => @at(minute) < 60)

  var cold = 0
  for minute in slot.start..slot.end() {
    if @at(minute) < 60 { cold += 1 }
  }

  cold
}

// A shower that runs cold at the minute `from`, with `minutes` to go.
pub data Chill { shower: Shower, from: Int, minutes: Int }

// The shower is hot until `from`, and short of water in each minute from then to its end.
pub spec fn Chill.is_right(self, tank: Tank, showers: [Shower]) -> Bool {
  Slot { start, minutes } = @shower.slot
  showers.has(@shower)
    and start <= @from < start + minutes
    and @from + @minutes == start + minutes
    and every minute in start..start + minutes {
      (water_at(tank, showers, minute) < 60) == (minute >= @from)
    }
}

// Who would run cold and when, in the order of `showers`.
pub fn chills(tank: Tank, showers: [Shower], cutoff: Int) -> List<Chill> {
  claim every chill in result {
    chill.is_right(tank, showers) and chill.shower.slot.start >= cutoff
  }

  // Nobody who has yet to begin and would run cold is left out.
  claim every shower in showers {
    shower.slot.start < cutoff or every minute in shower.slot.start..shower.slot.end() {
      water_at(tank, showers, minute) >= 60 or any chill in result { chill.shower == shower }
    }
  }

  forecast = Forecast(tank, showers)
  var found = List<Chill>()
  for shower in showers {
    if shower.slot.start < cutoff { continue }
    from = forecast.first_cold(shower.slot) else continue

    // Once it's cold, it's cold to its end.
    proof cold_stays_cold(tank, showers, shower, from)
    found.push(Chill { shower, from, minutes: shower.slot.end() - from })
  }

  found
}

fn Forecast.first_cold(self, slot: Slot) -> Int? {
  claim if result is some(first) { slot.start <= first < slot.end() and @at(first) < 60 }
  claim every minute in slot.start..(result else slot.end()) { @at(minute) >= 60 }

  for minute in slot.start..slot.end() {
    if @at(minute) < 60 { return minute }
  }

  none
}

// Whether everyone who has yet to begin has the bathroom to themselves, and hot water to the end.
pub fn finds_warm(tank: Tank, showers: [Shower], cutoff: Int) -> Bool {
  claim result == is_warm_morning(tank, showers, cutoff)

  to_come = showers.filter(shower => shower.slot.start >= cutoff)
  if to_come.any(a => showers.any(b => a != b and a.slot.overlaps(b.slot))) { return false }
  forecast = Forecast(tank, showers)
  to_come.all(shower => forecast.cold_minutes(shower.slot) == 0)
}

// Whether a change to a morning spoils nothing. `asked` is the shower that it asks for, if any.
pub fn finds_fair(
  earlier_tank: Tank,
  earlier: [Shower],
  tank: Tank,
  showers: [Shower],
  asked: Shower?,
  cutoff: Int,
) -> Bool {
  claim result == is_fair_change(earlier_tank, earlier, tank, showers, asked, cutoff)

  // Most changes leave most mornings alone.
  if asked is none and tank == earlier_tank and showers == earlier { return true }

  to_come = showers.filter(shower => shower.slot.start >= cutoff)
  has_new_clash = to_come.any(a => showers.any(b => {
    a.slot.overlaps(b.slot) and a != b and (asked == a or not earlier.has(a) or not earlier.has(b))
  }))

  if has_new_clash { return false }

  forecast = Forecast(tank, showers)
  short = to_come.filter(shower => forecast.cold_minutes(shower.slot) > 0)
  if short.is_empty() { return true }
  if short.any(shower => asked == shower or not earlier.has(shower)) { return false }

  earlier_forecast = Forecast(earlier_tank, earlier)
  short.all(shower => forecast.keeps_hot_minutes(earlier_forecast, shower.slot))
}

pub fn Forecast.keeps_hot_minutes(self, earlier: Forecast, slot: Slot) -> Bool {
  claim result
    == every minute in slot.start..slot.end() { @at(minute) >= 60 or earlier.at(minute) < 60 }

  for minute in slot.start..slot.end() {
    if @at(minute) < 60 and earlier.at(minute) >= 60 { return false }
  }

  true
}

// ## What follows from them

// The tank doesn't reheat during a shower.
proof fn cold_stays_cold(tank: Tank, showers: [Shower], shower: Shower, from: Int) {
  require showers.has(shower) and shower.slot.start <= from and water_at(tank, showers, from) < 60
  decreases max(shower.slot.end() - from, 0)
  claim every minute in from..shower.slot.end() { water_at(tank, showers, minute) < 60 }

  if from + 1 < shower.slot.end() { cold_stays_cold(tank, showers, shower, from + 1) }
}

// Leaving out some showers never spoils the rest.
pub proof fn fewer_is_warm(tank: Tank, fewer: [Shower], showers: [Shower], cutoff: Int) {
  require every shower in fewer { showers.has(shower) }
  require is_warm_morning(tank, showers, cutoff)
  claim is_warm_morning(tank, fewer, cutoff)

  // With fewer showers, the tank is at least as full at every minute.
  prove every minute in morning_start..morning_end {
    water_at(tank, fewer, minute) >= water_at(tank, showers, minute)
  } by {
    // That follows a minute at a time.
    fewer_leaves_more(tank, fewer, showers, minute)
  }
}

// Nor does it take a hot minute from any of them.
pub proof fn fewer_is_fair(tank: Tank, fewer: [Shower], showers: [Shower], cutoff: Int) {
  require every shower in fewer { showers.has(shower) }
  claim is_fair_change(tank, showers, tank, fewer, none, cutoff)

  // Here too, the tank is at least as full at every minute.
  prove every minute in morning_start..morning_end {
    water_at(tank, fewer, minute) >= water_at(tank, showers, minute)
  } by {
    // That follows a minute at a time.
    fewer_leaves_more(tank, fewer, showers, minute)
  }
}

// The order that they're listed in makes no difference.
pub proof fn same_showers(tank: Tank, some_order: [Shower], other_order: [Shower]) {
  require every shower: Shower { some_order.has(shower) == other_order.has(shower) }
  claim every minute in morning_start..morning_end {
    water_at(tank, some_order, minute) == water_at(tank, other_order, minute)
  }

  // The two agree at every minute.
  prove every minute in morning_start..morning_end {
    water_at(tank, some_order, minute) == water_at(tank, other_order, minute)
  } by {
    // Each list has only showers that are in the other.
    fewer_leaves_more(tank, some_order, other_order, minute)

    // The same goes the other way around.
    fewer_leaves_more(tank, other_order, some_order, minute)
  }
}

// Nor does it to whether a change is fair.
pub proof fn same_change(
  earlier_tank: Tank,
  earlier: [Shower],
  same_earlier: [Shower],
  tank: Tank,
  showers: [Shower],
  same: [Shower],
  asked: Shower?,
  cutoff: Int,
) {
  require every shower: Shower { earlier.has(shower) == same_earlier.has(shower) }
  require every shower: Shower { showers.has(shower) == same.has(shower) }
  claim is_fair_change(earlier_tank, earlier, tank, showers, asked, cutoff)
    == is_fair_change(earlier_tank, same_earlier, tank, same, asked, cutoff)

  same_showers(earlier_tank, earlier, same_earlier)
  same_showers(tank, showers, same)
}

proof fn fewer_leaves_more(tank: Tank, fewer: [Shower], showers: [Shower], minute: Int) {
  require every shower in fewer { showers.has(shower) }
  claim water_at(tank, fewer, minute) >= water_at(tank, showers, minute)

  if minute > morning_start { fewer_leaves_more(tank, fewer, showers, minute - 1) }
}

// The water that's used from one minute until another, less all that could be reheated in between.
spec fn net_use(tank: Tank, showers: [Shower], from: Int, until: Int) -> Int {
  decreases max(until - from, 0)

  if until <= from { return 0 }
  last_minute = if is_running(showers, until - 1) { 60 } else { -tank.recovery }
  net_use(tank, showers, from, until - 1) + last_minute
}

// Once the showers that have begun are over, no stretch of a morning that stays hot takes more than
// what was in the tank and what's reheated during that stretch. However long the tank has stood
// idle, that's at most one tankful.
pub proof fn water_is_never_promised_twice(
  tank: Tank,
  showers: [Shower],
  cutoff: Int,
  from: Int,
  until: Int,
) {
  require stays_hot(tank, showers, cutoff) and morning_start <= from <= until <= morning_end
  require every shower in showers { shower.slot.start >= cutoff or shower.slot.end() <= from }
  claim net_use(tank, showers, from, until)
    <= water_at(tank, showers, from) - water_at(tank, showers, until)
  claim net_use(tank, showers, from, until) <= tank.capacity * 60

  if until > from {
    water_is_never_promised_twice(tank, showers, cutoff, from, until - 1)
  }
}
