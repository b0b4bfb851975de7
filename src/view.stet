// What the screen shows, and what each key does.
import extra/term_ui as ui
import ./turns
import ./turntable { Turntable }

// This runs again after every key or timer, so the state only changes inside a handler.
pub fn show(edit turntable: Turntable) {
  ui.label("Turned {turns.fraction_text(turntable.angle, turns.whole_turn)} of a turn")

  // A beat is one flash even if it comes late, so a slow terminal can't spoil the illusion.
  if ui.every("flash", turntable.strobe.interval()) { turntable.flash() }
  if ui.is_pressed(:char('q')) { ui.quit() }
}
