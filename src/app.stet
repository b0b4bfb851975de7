// The state of the toy, and what a child can do to it.
import ./drawings
import ./rings { Ring }
import ./strobe { Strobe }
import ./turntable { Turntable }

pub type App { pub readonly turntable: Turntable, pub readonly selected: Size = 0 }
  claim @selected < @turntable.rings.size

// The first view shows three illusions at once: one ring walks in place, one crawls backward and
// one splits apart.
pub fn App.new() -> App {
  cast = drawings.built_in()
  rings = [Ring.new(cast[0], 12), Ring.new(cast[1], 10), Ring.new(cast[2], 6)]
  App { turntable: Turntable.new(Strobe {}, rings) }
}

pub fn App.flash(edit self) { @turntable.flash() }
