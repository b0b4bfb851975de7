// What the screen shows, and what each key does.
import extra/term_ui as ui
import extra/tui { Run, Style }
import ./app { App }
import ./desk_view
import ./help
import ./keys { is_typed, take_every_key }
import ./pacing { Delivery }
import ./paints
import ./quit_view
import ./saving
import ./scene
import ./strip
import ./turntable
import ./words

// In less room than this, the figures pile up or the help and quit keys are cut off.
const min_columns = 74
const min_rows = 20

// In a narrower window than this, the line of dials leaves out the word "spin".
const full_dials_columns = 79

// In narrower windows than these, the line of keys has shorter words, and then has e and d as one.
const full_keys_columns = 89
const both_drawing_keys_columns = 80

// This runs again after every key or timer, so the state only changes inside a handler.
pub fn show(edit app: App, delivery: Delivery) {
  // **Held views.** The table only turns at the strobe's beat, or when n asks for one flash.
  claim app.turntable.angle == old app.turntable.angle
    or (not old app.is_paused and ui.every returned true)
    or ui.is_pressed(:char('n')) returned true
    or ui.is_pressed(:char('N')) returned true

  // **No view skipped.** Nothing turns the table while the terminal is behind on a flash's view.
  claim if delivery is :stuck { app.turntable.angle == old app.turntable.angle }

  // The beat is the flash interval, which the step and the strip's sums are worked out from.
  claim before ui.every(_, period) { period.ms() == old app.turntable.strobe.flash_ms }

  // **A still table.** Nothing at the desk turns the table or moves the dials, nor does leaving it.
  claim if old app.desk is not none {
    app.turntable.angle == old app.turntable.angle
      and app.turntable.strobe == old app.turntable.strobe
  }

  // **No drawing lost.** It only quits when all is saved, or at a yes to the question.
  claim before ui.quit() {
    (old app).is_all_saved()
      or last saving.save_all(_) returned _
      or (old app.quitting is :asking and last keys.answer(_, _) returned :yes)
  }

  // **Only when asked.** Everything is only saved at an s to that question.
  claim before saving.save_all(_) {
    old app.quitting is :asking and last keys.answer(_, _) returned :save
  }

  var has_room = true
  ui.column(height: :fill, style: paints.plain, () => ui.with_size((columns, rows) => {
    has_room = columns >= min_columns and rows >= min_rows
    if app.quitting is :failed(name, reason) {
      ui.column(
        width: :at_most(76),
        padding: (2, 0),
        () => quit_view.show_failed_save(name, reason),
      )
    } else if app.quitting is :asking {
      ui.column(width: :at_most(76), padding: (2, 0), () => quit_view.show_question(app))
    } else if not has_room {
      ui.text("Please make the window bigger, to 80 by 24 or more. Press q to quit.")
    } else if app.desk is some(desk) {
      ui.column(width: :at_most(76), padding: (2, 0), () => desk_view.show(desk, app.looks))
    } else if app.is_showing_help {
      ui.column(width: :at_most(76), padding: (2, 0), () => help.show(app.looks))
    } else {
      show_toy(app, columns)
    }
  }))

  pacing.keep_beat(edit app, delivery)

  if app.quitting is :asking { return quit_view.handle_answer(edit app) }
  if app.quitting is :failed(_, _) { return quit_view.go_back_at_any_key(edit app) }
  if app.desk is not none and has_room { return handle_desk_keys(edit app) }

  quit_view.handle_quit_key(edit app)
  if app.desk is not none { return }
  if is_typed("?hH") { app.is_showing_help = not app.is_showing_help }
  if ui.is_pressed(:escape) { app.is_showing_help = false }
  if app.is_showing_help { return }

  handle_toy_keys(edit app)

  if is_typed("nN") {
    pacing.pause_after_one_flash(edit app, delivery, is_table_showing: has_room)
  }

  if has_room and is_typed("eE") { app.edit_character() }
  if has_room and is_typed("dD") { app.draw_new_character() }
}

fn show_toy(app: App, columns: Size) {
  ui.row(height: :fill, gap: 1, padding: (1, 0), () => {
    ui.canvas((edit frame) => scene.draw(edit frame, app.turntable, app.selected, app.looks))
    strip.show(app.turntable, app.selected, app.looks)
  })

  dials_line(app, columns)
  keys_line(app, columns)
}

fn handle_toy_keys(edit app: App) {
  if ui.is_pressed(:left) { app.add_turn_time(1) }
  if ui.is_pressed(:right) { app.add_turn_time(-1) }
  if ui.is_pressed(:up) { app.add_flash_time(1) }
  if ui.is_pressed(:down) { app.add_flash_time(-1) }
  if ui.is_pressed(:page_up) { app.add_flash_time(10) }
  if ui.is_pressed(:page_down) { app.add_flash_time(-10) }
  if ui.is_pressed(:tab) { app.select_next_ring() }
  if is_typed("+=") { app.add_figures(1) }
  if is_typed("-_") { app.add_figures(-1) }
  if is_typed("cC") { app.swap_character() }
  for count in 1..=turntable.max_rings {
    if is_typed("{count}") { app.set_ring_count(count) }
  }

  if is_typed("mM") { app.match_ring() }
  if is_typed("rR") { app.reverse_spin() }
  if is_typed(" ") { app.toggle_pause() }
}

fn handle_desk_keys(edit app: App) {
  take_every_key((key, mods) => {
    edit desk = app.desk else return
    if desk_view.press(edit desk, key, mods) { app.leave_desk() }
  })
}

fn dials_line(app: App, columns: Size) {
  strobe = app.turntable.strobe
  arrow = words.spin_arrow(strobe.is_clockwise)
  spin = if columns >= full_dials_columns { "spin {arrow}" } else { "{arrow}" }
  key_line(paints.plain, [
    ("←→", "{spin} one turn in {strobe.turn_tenths / 10}.{strobe.turn_tenths % 10} s"),
    ("↑↓", "flash every {strobe.flash_ms / 1000}.{(strobe.flash_ms % 1000).zero_pad(3)} s"),
    ("+-", app.ring().count.with_noun("figure", "figures")),
    ("r", "reverse"),
  ])
}

fn keys_line(app: App, columns: Size) {
  is_wide = columns >= full_keys_columns
  var hints: List<(Text, Text)> = [
    ("Tab", "ring"),
    ("c", if is_wide { "character" } else { "swap" }),
    ("m", "match"),
    ("Space", if app.is_paused { "play " } else { "pause" }),
    ("n", if is_wide { "one flash" } else { "flash" }),
  ]

  if columns >= both_drawing_keys_columns {
    hints.extend([("e", "edit"), ("d", "draw")])
  } else {
    hints.push(("e d", "draw"))
  }

  key_line(paints.faint, hints + [("?", "help"), ("q", "quit")])
}

fn key_line(style: Style, hints: [(Text, Text)]) {
  var runs = List<Run>()
  for (key, meaning) in hints {
    runs.push(Run { text: if runs.is_empty() { " {key}" } else { "  {key}" }, style: paints.key })
    runs.push(Run { text: " {meaning}", style })
  }

  ui.styled_text(runs, wraps: false)
}
