// Where the illusion comes from. The eye can't see the table turn in the dark, so after a flash it
// takes the nearest figure to be the one that it was watching.
import ./turns { FigureCount, Travel, gap }

// A figure that the next flash catches near the spot where the watched one is now.
pub data Landing {
  places: Int,     // how many places counterclockwise of the watched figure it stands on the ring
  offset: Travel,  // how far from that spot it lands, which is how far the figure seems to move
}

// Whether the figure seems to move the way that the table really spins.
pub fn Landing.is_forward(self, step: Travel) -> Bool {
  require @offset != 0

  (@offset > 0) == (step > 0)
}

pub type Prediction = follows(Landing) | ambiguous(clockwise: Landing, counterclockwise: Landing)

// Where the figure that many places away lands. Counting on past the end of the ring comes back to
// the same figures, a turn earlier or later.
pub spec fn offset_of(places: Int, step: Travel, count: FigureCount) -> Int {
  step - places * gap(count)
}

pub fn predict(step: Travel, count: FigureCount) -> Prediction {
  // **Nearest.** If the eye follows one figure, every other lands farther away.
  claim if result is :follows(nearest) {
    nearest.offset == offset_of(nearest.places, step, count) and every places: Int {
      places == nearest.places or offset_of(places, step, count).abs() > nearest.offset.abs()
    }
  }

  // **Ambiguous.** Otherwise two neighbors land equally near on opposite sides, and none nearer.
  claim if result is :ambiguous(one, other) {
    one.offset == offset_of(one.places, step, count)
      and other.offset == offset_of(other.places, step, count)
      and one.offset > 0
      and other.offset == -one.offset
      and every places: Int { offset_of(places, step, count).abs() >= one.offset }
  }

  spacing = gap(count)
  past = Landing { places: step.floor_div(spacing), offset: step.floor_mod(spacing) }
  short = Landing { places: past.places + 1, offset: past.offset - spacing }
  if past.offset < -short.offset { return :follows(past) }
  if past.offset > -short.offset { return :follows(short) }
  :ambiguous(past, short)
}

// What the figures seem to do. Forward is the way that the table really spins.
pub type Motion = in_place | forward | backward | ambiguous

pub fn apparent_motion(step: Travel, count: FigureCount) -> Motion {
  // These say it in terms of the part of a gap that's left over, whichever way the table spins.
  spec left_over = step.abs() % gap(count)
  claim (result is :in_place) == (left_over == 0)
  claim (result is :forward) == (0 < 2 * left_over < gap(count))
  claim (result is :ambiguous) == (2 * left_over == gap(count))

  match predict(step, count) {
    :ambiguous(_, _) => :ambiguous
    :follows(nearest) if nearest.offset == 0 => :in_place
    :follows(nearest) => if nearest.is_forward(step) { :forward } else { :backward }
  }
}
