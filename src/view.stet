// What the screen shows, and what each key does.
import extra/term_ui as ui
import ./app { App }
import ./scene

// This runs again after every key or timer, so the state only changes inside a handler.
pub fn show(edit app: App) {
  ui.canvas((edit frame) => scene.draw(edit frame, app.turntable, app.selected))

  // A beat is one flash even if it comes late, so a slow terminal can't spoil the illusion.
  if ui.every("flash", app.turntable.strobe.interval()) { app.flash() }
  if ui.is_pressed(:char('q')) { ui.quit() }
}
