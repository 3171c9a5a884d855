import ./people { Roommate }
import ./routine { monday_at, weekly }
import ./schedule { planned }
import ./water { slot }

const readers = People {
  me: "ann",
  roommates: [
    Roommate { id: "ann", name: "Ann" },
    Roommate { id: "bo", name: "Bo" },
    Roommate { id: "cy", name: "Cy" },
  ],
}

type Gap = Int where 0 <= it <= 20
type Minutes = Int where 1 <= it <= 30

// This goes a shower at a time, as someone would on paper. Water is in half minutes, so the tank
// holds 40 and regains one a minute.
test "each warning's name, time and count agree with sums done by hand" (
  turns: [(Gap, Minutes); 3],
) {
  var schedule = planned([]), warnings = List<Text>(), minute = 7 * 60, level = 40
  for i, (owner, name) in [("cy", "Cy"), ("ann", "You"), ("bo", "Bo")] {
    (gap, minutes) = turns[i]
    start = minute + gap
    schedule = schedule.after(owner, weekly(:monday, slot(0, start, minutes)), monday_at(4, 0))
    level = min(level + gap, 40)
    (cold_at, to_go) = (start + level / 2, minutes - level / 2)
    if to_go > 0 {
      count: Text = if to_go == 1 { "1 minute" } else { "{to_go} minutes" }
      warnings.push(
        "{name} would run cold at {cold_at / 60}:{cold_at % 60 / 10}{cold_at % 10}, with {count} to go."
      )
    }

    level = max(level - 2 * minutes, 0)
    minute = start + minutes
  }

  proposal = Proposal { earlier: planned([]), later: schedule }
  expect proposal.on_day(:weekly(:monday), monday_at(4, 0), readers) == warnings
}
