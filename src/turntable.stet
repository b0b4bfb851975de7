// The table as the latest flash showed it. It has no state for the dark between flashes.
import ./drawings { Character, Extent }
import ./eye
import ./rings { Ring }
import ./strobe { Strobe }
import ./turns { Angle, FigureCount }

pub const max_rings = 3

// From the outside in.
pub type Rings = List<Ring> where 1 <= it.size <= max_rings

// The sizes of figure that the table is built for. The screen is laid out from these, and not from
// the rings as they are now, so that changing one ring can't move the figures of another.
pub data Layout {
  first_outer: Extent,  // the outer ring's first character, which the inner rings stand clear of
  largest: Extent,      // room for any character that may be put on the table
}

pub type Turntable {
  pub strobe: Strobe,
  pub rings: Rings,
  pub readonly layout: Layout,
  pub readonly angle: Angle = 0,
}

// `cast` has the characters that may be put in a ring later.
pub fn Turntable.new(strobe: Strobe, take rings: Rings, cast: [Character] = []) -> Turntable {
  layout = Layout { first_outer: rings[0].character.extent(), largest: room_for(rings, cast) }
  Turntable { strobe, rings, layout }
}

// Sizes the table again, after the cast has changed.
pub fn Turntable.fit_to(edit self, cast: [Character]) { @layout.largest = room_for(@rings, cast) }

fn room_for(rings: Rings, cast: [Character]) -> Extent {
  var largest = Extent { columns: 0, rows: 0 }
  for character in rings.map(ring => ring.character) + copy cast {
    largest.columns = max(largest.columns, character.columns)
    largest.rows = max(largest.rows, character.rows)
  }

  largest
}

// Turns the table to where the next flash catches it.
pub fn Turntable.flash(edit self) {
  claim @angle == turns.moved(old @angle, @strobe.step()) and @strobe == old @strobe

  // **Still figures.** Every ring keeps the same figures, in the same poses.
  claim @rings.size == old @rings.size
  claim every i in 0..@rings.size {
    @rings[i].character == (old @rings)[i].character and @rings[i].count == (old @rings)[i].count
  }

  claim every i in 0..@rings.size {
    every figure: rings.Figure { @rings[i].pose_of(figure) == (old @rings)[i].pose_of(figure) }
  }

  // The eye ends up on a figure that was predicted for this very step.
  claim every i in 0..@rings.size { (old @rings)[i].next(@strobe.step()).has(@rings[i].watched) }

  // **No drift.** In a matched ring, that figure is on the very spot where the eye already was.
  claim every i, ring in @rings {
    if eye.apparent_motion(@strobe.step(), ring.count) is :in_place {
      ring.position(ring.watched, @angle) == ring.position((old @rings)[i].watched, old @angle)
    }
  }

  step = @strobe.step()
  prove every ring in @rings {
    if eye.apparent_motion(step, ring.count) is :in_place {
      ring.next(step) is :one(figure)
        and ring.position(figure, turns.moved(@angle, step)) == ring.position(ring.watched, @angle)
    }
  } by {
    if eye.apparent_motion(step, ring.count) is :in_place {
      rings.a_matched_ring_holds_the_eye(ring, @angle, step)
    }
  }

  @angle = turns.moved(@angle, step)
  for edit ring in @rings { ring.follow(step) }
}

// **Matches and ties, from the dials alone.** In the dark, the table turns by some whole gaps and a
// part of one. This says what each part looks like, and doesn't depend on the notches.
pub proof fn the_dials_decide_the_motion(dials: Strobe, count: FigureCount) {
  spec turn_ms = 100 * dials.turn_tenths
  spec left_over = dials.flash_ms * count % turn_ms
  spec motion = eye.apparent_motion(dials.step(), count)
  claim (motion is :in_place) == (left_over == 0)
  claim (motion is :forward) == (0 < 2 * left_over < turn_ms)
  claim (motion is :ambiguous) == (2 * left_over == turn_ms)

  gap = turns.gap(count)
  whole_gaps = dials.flash_ms * count / turn_ms
  rest = dials.step().abs() - whole_gaps * gap

  // The rest is the same share of a gap as `left_over` is of the time for one turn.
  prove rest * turn_ms == left_over * gap

  // It is less than one gap, so it is the remainder of the step.
  prove 0 <= rest < gap
  prove dials.step().abs() % gap == rest
}
