// The state of the toy, and what a child can do to it.
import ./drawings
import ./rings { Ring }
import ./strobe { Strobe }
import ./turns { FigureCount }
import ./turntable { Turntable }

pub type App {
  pub readonly turntable: Turntable,
  pub readonly selected: Size = 0,  // the ring that the keys change
  pub readonly is_paused: Bool = false,
}
  claim @selected < @turntable.rings.size

// The first view shows three illusions at once: one ring walks in place, one crawls backward and
// one splits apart.
pub fn App.new() -> App {
  cast = drawings.built_in()
  rings = [Ring.new(cast[0], 12), Ring.new(cast[1], 10), Ring.new(cast[2], 6)]
  App { turntable: Turntable.new(Strobe {}, rings) }
}

pub fn App.flash(edit self) { @turntable.flash() }

pub fn App.ring(self) -> read Ring { @turntable.rings[@selected] }

pub fn App.select_next_ring(edit self) { @selected = (@selected + 1) % @turntable.rings.size }

pub fn App.toggle_pause(edit self) { @is_paused = not @is_paused }

pub fn App.flash_once(edit self) {
  @is_paused = true
  @flash()
}

pub fn App.add_turn_time(edit self, tenths: i8) { @turntable.strobe.add_turn_time(tenths) }

pub fn App.add_flash_time(edit self, clicks: i8) { @turntable.strobe.add_flash_time(clicks) }

pub fn App.reverse_spin(edit self) {
  @turntable.strobe.is_clockwise = not @turntable.strobe.is_clockwise
}

pub fn App.match_ring(edit self) {
  @turntable.strobe = @turntable.strobe.matched_to(@ring().count)
}

// The ring is set up again, so that its figures are still evenly spaced.
pub fn App.add_figures(edit self, more: i8) {
  count = FigureCount.of(@ring().count + more) else return
  @turntable.rings[@selected] = Ring.new(@ring().character, count)
}
