// The table as the latest flash showed it. It has no state for the dark between flashes.
import ./strobe { Strobe }
import ./turns { Angle }

pub type Turntable { pub strobe: Strobe, pub readonly angle: Angle = 0 }

pub fn Turntable.new(strobe: Strobe) -> Turntable { Turntable { strobe } }

// Turns the table to where the next flash catches it.
pub fn Turntable.flash(edit self) {
  claim @angle == turns.moved(old @angle, @strobe.step()) and @strobe == old @strobe

  @angle = turns.moved(@angle, @strobe.step())
}
