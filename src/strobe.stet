// The two dials, spin and flash interval, and how far they turn the table between flashes.
import ./turns { FigureCount, Travel, whole_turn }

const max_turn_tenths = 36
const min_flash_ms = 40
const max_flash_ms = 2000
const flash_click_ms = 5

pub type TurnTenths = Int where 1 <= it <= max_turn_tenths
pub type FlashMs = Int where min_flash_ms <= it <= max_flash_ms

pub data Strobe {
  turn_tenths: TurnTenths = 18,  // the time for one turn, in tenths of a second
  is_clockwise: Bool = true,
  flash_ms: FlashMs = 150,  // the time from one flash to the next
}

// How far the table really turns in the dark between two flashes.
pub fn Strobe.step(self) -> Travel {
  // **Exact.** The step is the flash interval over the time for one turn, with nothing rounded.
  claim result.abs() * (100 * @turn_tenths) == @flash_ms * whole_turn by { cases @turn_tenths }
  claim (result > 0) == @is_clockwise

  size = @flash_ms * (whole_turn / (100 * @turn_tenths))
  if @is_clockwise { size } else { -size }
}

pub fn Strobe.interval(self) -> Duration { Duration.from_ms(@flash_ms) }

// A dial stops at the end of its range.
pub fn Strobe.add_turn_time(edit self, tenths: i8) {
  @turn_tenths = (@turn_tenths + tenths).clamp(1, max_turn_tenths)
}

pub fn Strobe.add_flash_time(edit self, clicks: i8) {
  @flash_ms = (@flash_ms + Int(clicks) * flash_click_ms).clamp(min_flash_ms, max_flash_ms)
}

// The dials that turn a ring by exactly one gap at each flash, with the least change to the flash
// interval. It only chooses intervals that the dial can reach by hand.
pub fn Strobe.matched_to(self, count: FigureCount) -> Strobe {
  claim result.step().abs() == turns.gap(count) and result.is_clockwise == @is_clockwise
  claim result.flash_ms % flash_click_ms == 0

  var best = Strobe { ..self, turn_tenths: count, flash_ms: 100 }
  for turn_tenths in 1..=max_turn_tenths {
    invariant best.flash_ms * count == 100 * best.turn_tenths and best.is_clockwise == @is_clockwise

    flash_ms = FlashMs.of(100 * turn_tenths / count) else continue
    is_exact = flash_ms * count == 100 * turn_tenths and flash_ms % flash_click_ms == 0
    if is_exact and (flash_ms - @flash_ms).abs() < (best.flash_ms - @flash_ms).abs() {
      best = Strobe { ..self, turn_tenths, flash_ms }
    }
  }

  best
}
