// Which screen is up, and so what's drawn and where each key goes.
import extra/term_ui as ui
import ./app { App }
import ./desk_view
import ./desks { NotSaved }
import ./help
import ./keys
import ./pacing { Delivery }
import ./paints
import ./quit_view
import ./saving
import ./table_view

// In less room than this, the figures pile up or the help and quit keys are cut off.
const min_columns = 74
const min_rows = 20

// Where the child is, behind any question.
type Page = table | help | desk

type Screen = showing(Page) | too_small_for(Page) | quit_question | failed_save(NotSaved)

fn screen_for(app: App, has_room: Bool) -> Screen {
  page: Page = if app.visit is not none {
    :desk
  } else if app.is_showing_help {
    :help
  } else {
    :table
  }

  match app.quitting {
    :asking => :quit_question
    :failed(not_saved) => :failed_save(not_saved)
    :no | :saved(_) => if has_room { :showing(page) } else { :too_small_for(page) }
  }
}

// This runs again after every key or timer, so the state only changes inside a handler.
pub fn show(edit app: App, delivery: Delivery) {
  // **Held views.** The table only turns at the strobe's beat, or when n asks for one flash.
  claim app.turntable.angle == old app.turntable.angle
    or (not old app.is_paused and ui.every returned true)
    or ui.is_pressed(:char('n')) returned true
    or ui.is_pressed(:char('N')) returned true

  // **No view skipped.** Nothing turns the table while the terminal is behind on a flash's view.
  claim if delivery is :stuck { app.turntable.angle == old app.turntable.angle }

  // The beat is the flash interval, which the step and the strip's sums are worked out from.
  claim before ui.every(_, period) { period.ms() == old app.turntable.strobe.flash_ms }

  // **A still table.** Nothing at the desk turns the table or moves the dials, nor does leaving it.
  claim if old app.visit is not none {
    app.turntable.angle == old app.turntable.angle
      and app.turntable.strobe == old app.turntable.strobe
  }

  // **No drawing lost.** It only quits when all is saved, or at a yes to the question.
  claim before ui.quit() {
    (old app).is_all_saved()
      or last saving.save_all(_) returned _
      or (old app.quitting is :asking and last keys.answer(_, _) returned :yes)
  }

  // **Only when asked.** Everything is only saved at an s to that question.
  claim before saving.save_all(_) {
    old app.quitting is :asking and last keys.answer(_, _) returned :save
  }

  // The window's size is only known while it's being laid out.
  var screen = screen_for(app, has_room: true)
  ui.column(height: :fill, style: paints.plain, () => ui.with_size((columns, rows) => {
    screen = screen_for(app, has_room: columns >= min_columns and rows >= min_rows)
    draw(screen, app, columns)
  }))

  pacing.keep_beat(edit app, delivery)
  handle_keys(screen, edit app, delivery)
}

fn draw(screen: Screen, app: App, columns: Size) {
  match screen {
    :showing(:table) => table_view.show(app, columns)
    :showing(:help) => with_margins(() => help.show(app.looks))
    :showing(:desk) => if app.visit is some(visit) {
      with_margins(() => desk_view.show(visit.desk, app.looks))
    }
    :too_small_for(_) =>
      ui.text("Please make the window bigger, to 80 by 24 or more. Press q to quit.")
    :quit_question => with_margins(() => quit_view.show_question(app))
    :failed_save(not_saved) => with_margins(() => quit_view.show_failed_save(not_saved))
  }
}

fn with_margins(children: fn()) { ui.column(width: :at_most(76), padding: (2, 0), children) }

// In a window that's too small, the table and the help still take their keys, but the desk doesn't.
fn handle_keys(screen: Screen, edit app: App, delivery: Delivery) {
  match screen {
    :showing(:table) | :too_small_for(:table) => {
      quit_view.handle_quit_key(edit app)
      handle_help_keys(edit app)
      table_view.handle_keys(edit app, delivery, is_showing: screen is :showing(_))
    }
    :showing(:help) | :too_small_for(:help) => {
      quit_view.handle_quit_key(edit app)
      handle_help_keys(edit app)
    }
    :showing(:desk) => keys.take_every_key((key, mods) => {
      if edit app.visit is some(visit) and desk_view.press(edit visit.desk, key, mods) {
        app.leave_desk()
      }
    })
    :too_small_for(:desk) => quit_view.handle_quit_key(edit app)
    :quit_question => quit_view.handle_answer(edit app)
    :failed_save(_) => quit_view.go_back_at_any_key(edit app)
  }
}

fn handle_help_keys(edit app: App) {
  if keys.is_typed("?hH") { app.is_showing_help = not app.is_showing_help }
  if ui.is_pressed(:escape) { app.is_showing_help = false }
}
