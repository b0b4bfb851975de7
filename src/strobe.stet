// The two dials, spin and flash interval, and how far they turn the table between flashes.
import ./turns { Travel, whole_turn }

const max_turn_tenths = 36
const min_flash_ms = 40
const max_flash_ms = 2000

pub type TurnTenths = Int where 1 <= it <= max_turn_tenths
pub type FlashMs = Int where min_flash_ms <= it <= max_flash_ms

pub data Strobe {
  turn_tenths: TurnTenths = 18,  // the time for one turn, in tenths of a second
  is_clockwise: Bool = true,
  flash_ms: FlashMs = 150,  // the time from one flash to the next
}

// How far the table really turns in the dark between two flashes.
pub fn Strobe.step(self) -> Travel {
  // **Exact.** The step is the flash interval over the time for one turn, with nothing rounded.
  claim result.abs() * (100 * @turn_tenths) == @flash_ms * whole_turn by { cases @turn_tenths }
  claim (result > 0) == @is_clockwise

  size = @flash_ms * (whole_turn / (100 * @turn_tenths))
  if @is_clockwise { size } else { -size }
}

pub fn Strobe.interval(self) -> Duration { Duration.from_ms(@flash_ms) }
