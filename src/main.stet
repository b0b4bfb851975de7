// strobe [FILE]...
//
// Shows a turntable under a strobe until the user quits.
import cli
import io
import screen_io { ScreenIo }
import terminal
import extra/term_ui as ui
import ./app { App }
import ./desk_view
import ./desks
import ./loading
import ./pacing { Backlog }
import ./saving
import ./view

// **Nothing else is written.** Of these, only io.save can replace a file, and the one way to it is
// past the desk's question.
claim never uses files except [io.read, io.save_new, io.save]
claim never uses io.read except [loading.load]
claim never uses io.save_new except [saving.save_desk, saving.save_under_free_name]
claim never uses io.save except [saving.save_desk]
claim never uses saving.save_desk except [desk_view.press]

// **Only when asked.** The other way to a new file is past a key that asks for it.
claim never uses saving.save_under_free_name except [saving.save_all]
claim never uses saving.save_all except [view.show]

// A drawing only counts as saved once it has been.
claim never uses desks.Desk.mark_saved except [saving.save_desk, saving.save_open_desk]

claim never uses app.App.mark_saved except [saving.save_member]

// Shows clay figures on a turntable, under a strobe. Each FILE holds small text drawings of a
// character's poses, with a line that says "next" between them.
data Options { files: List<cli.File> }

Options is cli.Cli { files as "FILE" }

// How long the program has to finish after a signal such as SIGTERM.
const time_to_stop = 5s

// Takes over the terminal, runs the view until it ends, and then puts the terminal back.
fn run_on_screen(edit app: App) -> ui.Ending {
  (ending, received) = terminal.full_screen(time_to_stop, screen => with ScreenIo = screen.io() {
    if ScreenIo.palette() is :plain | :no_color { app.looks = :colorless }
    with Backlog = pacing.Tally.new() {
      with ScreenIo = pacing.WatchedScreen {} {
        ui.run(edit app, (edit draft, edit provider) => with ui.View = edit provider {
          view.show(edit draft, Backlog.delivery())
        })
      }
    }
  })

  // If a signal stopped the program, it exits by that signal once main has returned.
  if received is some(signal) { Signals.exit_with_signal(signal) }
  ending
}

fn main() -> u8 {
  options = cli.read<Options>("strobe") catch e { return cli.report(e) }
  loaded = loading.load(options.files) catch e { return io.report(1, "strobe: {e.message}") }
  var app = App.new(loaded)
  ending = run_on_screen(edit app) catch e {
    return io.report(1, "strobe: can't use the terminal: {e}")
  }

  if app.quitting is :saved(names) {
    for name in names { Console.print("Saved {name}.txt") }
  }

  match ending {
    :quit => 0
    :interrupted => 130  // as a shell reports Ctrl-C
  }
}
