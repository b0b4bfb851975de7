// What q does, and the screens that it leads to when a drawing isn't saved.
import extra/term_ui as ui
import ./app { App }
import ./desks { NotSaved }
import ./keys
import ./paints
import ./saving

pub fn show_question(app: App) {
  ui.label("")
  ui.text("You have changes that aren't saved.", style: paints.key)
  ui.text("Press s to save them and quit, or y to quit and lose them.")
  ui.text("Press any other key to go back.")
  ui.label("")
  ui.text("Not saved: {app.unsaved_names().join(", ")}", style: paints.faint)
}

pub fn show_failed_save(not_saved: NotSaved) {
  ui.label("")
  ui.text(not_saved.sentence(), style: paints.key)
  ui.text("Press any key to go back.")
}

pub fn handle_quit_key(edit app: App) {
  claim before ui.quit() { (old app).is_all_saved() }

  if not keys.is_typed("qQ") { return }
  if app.unsaved_names().is_empty() { ui.quit() } else { app.quitting = :asking }
}

pub fn handle_answer(edit app: App) {
  keys.take_every_key((key, mods) => match keys.answer(key, mods) {
    :yes => ui.quit()
    :save => save_and_quit(edit app)
    :other => app.quitting = :no
  })
}

pub fn go_back_at_any_key(edit app: App) { keys.take_every_key((_, _) => app.quitting = :no) }

fn save_and_quit(edit app: App) {
  names = saving.save_all(edit app) catch e {
    app.quitting = :failed(e)
    return
  }

  app.quitting = :saved(names)
  ui.quit()
}
