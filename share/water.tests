// This holds 20 minutes, and regains one in every two.
pub const test_tank = Tank { capacity: 20, recovery: 30 }

pub fn slot(hour: Int, minute: Int, minutes: Length) -> Slot {
  Slot { start: hour * 60 + minute, minutes }
}

fn showers(slots: [Slot]) -> List<Shower> {
  List.filled_by(slots.size, i => Shower { owner: "{i}", slot: slots[i] })
}

test "the level falls during a shower, climbs after it, and stops at full" {
  forecast = Forecast(test_tank, showers([slot(7, 0, 12)]))
  minutes = [240, 420, 421, 432, 433, 455, 456, 720]
  expect minutes.map(minute => forecast.at(minute))
    == [1200, 1200, 1140, 480, 510, 1170, 1200, 1200]
}

test "a shower may use the last drop, but no more" {
  expect finds_warm(test_tank, showers([slot(7, 0, 12), slot(7, 20, 12)]), 0)
  expect not finds_warm(test_tank, showers([slot(7, 0, 12), slot(7, 19, 12)]), 0)
}

test "hours of standing idle don't make more than a tankful" {
  expect finds_warm(test_tank, showers([slot(11, 40, 20)]), 0)
  expect not finds_warm(test_tank, showers([slot(11, 0, 21)]), 0)
}

test "an early shower can leave the one after next short, in whatever order they're listed" {
  slots = [slot(7, 10, 10), slot(6, 50, 8), slot(7, 0, 8)]
  forecast = Forecast(test_tank, showers(slots))
  expect slots.map(it => forecast.cold_minutes(it)) == [4, 0, 0]
}

test "a chill begins in the first minute that lacks a whole minute's water" {
  found =
    chills(test_tank, showers([slot(7, 0, 15), slot(7, 16, 8), slot(7, 24, 3), slot(9, 0, 20)]), 0)
  expect found.map(it => (it.shower.owner[..], it.from, it.minutes))
    == [("1", 7 * 60 + 21, 3), ("2", 7 * 60 + 24, 3)]
}

test "a shower may start as another ends, but not before" {
  expect finds_warm(test_tank, [], 0)
  expect finds_warm(test_tank, showers([slot(7, 0, 5), slot(7, 5, 5)]), 0)
  expect not finds_warm(
    test_tank,
    showers([slot(7, 0, 5), each(slot(7, 4, 5), slot(7, 0, 5), slot(7, 1, 1))]),
    0,
  )
}

test "a shower that has begun may be short, but it empties the tank and holds the bathroom" {
  long = slot(7, 0, 30)
  expect not finds_warm(test_tank, showers([long]), 7 * 60)
  expect finds_warm(test_tank, showers([long, slot(7, 40, 5)]), 7 * 60 + 1)
  expect not finds_warm(test_tank, showers([long, slot(7, 39, 5)]), 7 * 60 + 1)
  expect not finds_warm(test_tank, showers([slot(7, 0, 5), slot(7, 4, 1)]), 7 * 60 + 1)
}

// The first has run over, which leaves the second 6 hot minutes and the third 8, with half a minute
// to spare.
const short_morning = showers([slot(6, 30, 16), slot(6, 50, 8), slot(7, 15, 12)])

fn may_add(wanted: Slot) -> Bool {
  shower = Shower { owner: "new", slot: wanted }
  finds_fair(
    test_tank,
    short_morning,
    test_tank,
    short_morning + [copy shower],
    shower,
    6 * 60 + 46,
  )
}

test "on a short morning, a new shower has to be hot, overlap nothing and cost nobody a minute" {
  expect may_add(slot(7, 37, 5))
  expect not may_add(each(slot(7, 36, 5), slot(7, 5, 1), slot(6, 46, 1), slot(6, 50, 1)))
}

test "a shower that's short may stay, but can't be asked for again" {
  (morning, cutoff) = (short_morning, 6 * 60 + 46)
  expect finds_fair(test_tank, morning, test_tank, morning.reversed(), none, cutoff)
  expect not finds_fair(test_tank, morning, test_tank, morning, morning[1], cutoff)
}

test "only whole minutes count as lost" {
  earlier = showers([slot(6, 0, 20), slot(6, 37, 12)])
  for (recovery, is_allowed) in [(31, true), (29, true), (28, false)] {
    tank = Tank { capacity: 20, recovery }
    expect finds_fair(test_tank, earlier, tank, earlier, none, 6 * 60 + 30) == is_allowed
  }
}

type Gap = Int where 0 <= it <= 30

// This goes a shower at a time, as someone would on paper.
test "whether everyone is warm agrees with sums done by hand" (
  tank: Tank,
  turns: List<(Gap, Length)>,
  begun: Gap,
) {
  cutoff = morning_start + begun * 5
  var slots = List<Slot>(), free_at = morning_start, level = tank.capacity * 60, is_enough = true
  for (gap, minutes) in turns {
    if free_at + gap + minutes > morning_end { break }
    slots.push(Slot { start: free_at + gap, minutes })
    level = min(level + gap * tank.recovery, tank.capacity * 60) - minutes * 60
    is_enough = is_enough and (level >= 0 or free_at + gap < cutoff)
    level = max(level, 0)
    free_at += gap + minutes
    expect finds_warm(tank, showers(slots.reversed()), cutoff) == is_enough
  }
}
