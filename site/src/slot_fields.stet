// The fields for a shower's length and start.
import icons { Icon }
import time { TimeOfDay }
import ../../share/tank { morning_end, morning_start }
import ../../share/water { Length, Slot, Start }

// What's in the fields, either of which may be blank or out of range.
pub data SlotDraft { start: TimeOfDay?, minutes: Int? }

pub fn SlotDraft.of(slot: Slot) -> SlotDraft {
  SlotDraft { start: time_at(slot.start), minutes: slot.minutes }
}

pub fn SlotDraft.length(self) -> Length? { Length.of(try @minutes) }

pub fn SlotDraft.slot(self) -> Slot? {
  (start, minutes) = (try Start.of(minute_of(try @start)), try @length())
  if start + minutes <= morning_end { Slot { start, minutes } } else { none }
}

// Says why there's no slot.
pub fn SlotDraft.problem(self) -> Str {
  if @length() is none {
    "Enter a length from 1 to 60 minutes."
  } else {
    "Choose a time that starts from 4:00 on and ends by 12:00."
  }
}

pub fn minute_of(of_day: TimeOfDay) -> Int { of_day.hour * 60 + of_day.minute }
pub fn time_at(minute: Int) -> TimeOfDay { TimeOfDay.from_ms_since_midnight(minute * 60_000) }

pub view SlotFields(edit draft: SlotDraft) {
  fn lengthen(minutes: Int) {
    @draft.minutes = ((@draft.minutes else 0).clamp(0, 61) + minutes).clamp(1, 60)
  }

  fn delay(minutes: Int) {
    start = @draft.start.map(minute_of) else morning_start
    @draft.start = time_at((start + minutes).clamp(morning_start, morning_end - 1))
  }

  <Stepper less="A minute shorter" more="A minute longer" on.step={lengthen(value)}>
    <label>"Minutes in the shower" <input inputmode="numeric" value={edit @draft.minutes}/></label>
  </Stepper>
  <Stepper less="Five minutes earlier" more="Five minutes later" on.step={delay(value * 5)}>
    <label>"Start at" <input type="time" value={edit @draft.start}/></label>
  </Stepper>
}

view Stepper(less: Str, more: Str, on.step: Int, children: view()) {
  <div class="stepper">
    children()
    <button type="button" class="icon" aria-label={less} data-tip={less} on.click={on.step(-1)}>
      <Icon name={icons.minus}/>
    </button>
    <button type="button" class="icon" aria-label={more} data-tip={more} on.click={on.step(1)}>
      <Icon name={icons.plus}/>
    </button>
  </div>
}
