// What the main screen shows, and the keys that work the table.
import extra/term_ui as ui
import extra/tui { Run, Style }
import ./app { App }
import ./keys { is_typed }
import ./pacing { Delivery }
import ./paints
import ./scene
import ./strip
import ./turntable
import ./words

// In a narrower window than this, the line of dials leaves out the word "spin".
const full_dials_columns = 79

// In narrower windows than these, the line of keys has shorter words, and then has e and d as one.
const full_keys_columns = 89
const both_drawing_keys_columns = 80

pub fn show(app: App, columns: Size) {
  ui.row(height: :fill, gap: 1, padding: (1, 0), () => {
    ui.canvas((edit frame) => scene.draw(edit frame, app.turntable, app.selected, app.looks))
    strip.show(app.turntable, app.selected, app.looks)
  })

  dials_line(app, columns)
  keys_line(app, columns)
}

fn dials_line(app: App, columns: Size) {
  strobe = app.turntable.strobe
  arrow = words.spin_arrow(strobe.is_clockwise)
  spin = if columns >= full_dials_columns { "spin {arrow}" } else { "{arrow}" }
  key_line(paints.plain, [
    ("←→", "{spin} one turn in {strobe.turn_tenths / 10}.{strobe.turn_tenths % 10} s"),
    ("↑↓", "flash every {strobe.flash_ms / 1000}.{(strobe.flash_ms % 1000).zero_pad(3)} s"),
    ("+-", app.ring().count.with_noun("figure", "figures")),
    ("r", "reverse"),
  ])
}

fn keys_line(app: App, columns: Size) {
  is_wide = columns >= full_keys_columns
  var hints: List<(Text, Text)> = [
    ("Tab", "ring"),
    ("c", if is_wide { "character" } else { "swap" }),
    ("m", "match"),
    ("Space", if app.is_paused { "play " } else { "pause" }),
    ("n", if is_wide { "one flash" } else { "flash" }),
  ]

  if columns >= both_drawing_keys_columns {
    hints.extend([("e", "edit"), ("d", "draw")])
  } else {
    hints.push(("e d", "draw"))
  }

  key_line(paints.faint, hints + [("?", "help"), ("q", "quit")])
}

fn key_line(style: Style, hints: [(Text, Text)]) {
  var runs = List<Run>()
  for (key, meaning) in hints {
    runs.push(Run { text: if runs.is_empty() { " {key}" } else { "  {key}" }, style: paints.key })
    runs.push(Run { text: " {meaning}", style })
  }

  ui.styled_text(runs, wraps: false)
}

pub fn handle_keys(edit app: App, delivery: Delivery, is_showing: Bool) {
  if ui.is_pressed(:left) { app.add_turn_time(1) }
  if ui.is_pressed(:right) { app.add_turn_time(-1) }
  if ui.is_pressed(:up) { app.add_flash_time(1) }
  if ui.is_pressed(:down) { app.add_flash_time(-1) }
  if ui.is_pressed(:page_up) { app.add_flash_time(10) }
  if ui.is_pressed(:page_down) { app.add_flash_time(-10) }
  if ui.is_pressed(:tab) { app.select_next_ring() }
  if is_typed("+=") { app.add_figures(1) }
  if is_typed("-_") { app.add_figures(-1) }
  if is_typed("cC") { app.swap_character() }
  for count in 1..=turntable.max_rings {
    if is_typed("{count}") { app.set_ring_count(count) }
  }

  if is_typed("mM") { app.match_ring() }
  if is_typed("rR") { app.reverse_spin() }
  if is_typed(" ") { app.toggle_pause() }
  if is_typed("nN") { pacing.pause_after_one_flash(edit app, delivery, is_showing) }

  // These would open a desk that can't be seen either.
  if is_showing and is_typed("eE") { app.edit_character() }
  if is_showing and is_typed("dD") { app.draw_new_character() }
}
