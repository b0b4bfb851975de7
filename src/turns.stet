// Exact fractions of a turn.
//
// A turn is cut into so many notches that every step of the table, and every gap between two
// figures, is a whole number of them. So nothing is rounded until it's drawn.

// This is 100 times the least common multiple of 1 to 36. Raising `max_figures` or the strobe's
// `max_turn_tenths` past 36 needs a larger number here.
pub const whole_turn = 14_440_355_289_360_000

pub const max_figures = 24

// Notches clockwise from the top of the screen.
pub type Angle = Int where 0 <= it < whole_turn

// How far something moves, in notches. Clockwise is positive, and it may be several turns.
pub type Travel = Int where -20 * whole_turn <= it <= 20 * whole_turn

pub type FigureCount = Int where 1 <= it <= max_figures

pub fn moved(angle: Angle, travel: Travel) -> Angle {
  claim (angle + travel - result) % whole_turn == 0

  (angle + travel).floor_mod(whole_turn)
}

// The distance between neighbors, in a ring of evenly spaced figures.
pub fn gap(count: FigureCount) -> Travel {
  claim result * count == whole_turn

  whole_turn / count
}

// Writes a size in lowest terms, as in "2", "5/6" or "1 and 1/2".
pub fn fraction_text(numerator: Travel, denominator: Travel) -> Text {
  require numerator >= 0, denominator > 0

  whole = numerator / denominator
  rest = numerator % denominator
  if rest == 0 { return "{whole}" }

  common = rest.gcd(denominator)
  part = "{rest / common}/{denominator / common}"
  if whole == 0 { part } else { "{whole} and {part}" }
}

expect moved(0, -gap(4)) == 3 * gap(4)
expect moved(gap(7), 20 * whole_turn) == gap(7)

expect fraction_text(0, whole_turn) == "0"
expect fraction_text(gap(12), whole_turn) == "1/12"
expect fraction_text(gap(12), gap(10)) == "5/6"
expect fraction_text(gap(8), gap(12)) == "1 and 1/2"
expect fraction_text(gap(6), gap(12)) == "2"
