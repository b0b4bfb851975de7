// The table as the latest flash showed it. It has no state for the dark between flashes.
import ./rings { Ring }
import ./strobe { Strobe }
import ./turns { Angle }

pub const max_rings = 3

// From the outside in.
pub type Rings = List<Ring> where 1 <= it.size <= max_rings

pub type Turntable { pub strobe: Strobe, pub rings: Rings, pub readonly angle: Angle = 0 }

pub fn Turntable.new(strobe: Strobe, take rings: Rings) -> Turntable { Turntable { strobe, rings } }

// Turns the table to where the next flash catches it.
pub fn Turntable.flash(edit self) {
  claim @angle == turns.moved(old @angle, @strobe.step()) and @strobe == old @strobe

  // **Still figures.** Every ring keeps the same figures, in the same poses.
  claim @rings.size == old @rings.size
  claim every i in 0..@rings.size {
    @rings[i].character == (old @rings)[i].character and @rings[i].count == (old @rings)[i].count
  }

  claim every i in 0..@rings.size {
    every figure: rings.Figure { @rings[i].pose_of(figure) == (old @rings)[i].pose_of(figure) }
  }

  // The eye ends up on a figure that was predicted for this very step.
  claim every i in 0..@rings.size { (old @rings)[i].next(@strobe.step()).has(@rings[i].watched) }

  step = @strobe.step()
  @angle = turns.moved(@angle, step)
  for edit ring in @rings { ring.follow(step) }
}
