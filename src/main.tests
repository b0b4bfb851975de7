// These tests run the real main on a fake terminal, and so do those in the main_*.tests files,
// which share the helpers here. Time is simulated, so waiting takes no time.
import extra/tui { Frame }
import ./key_codes { ctrl_c }

with main

// Runs main, and keeps `stet test` from trying again with damaged input or faults. Those could lose
// the key or the signal that ends the toy, which would then rightly keep running.
pub fn run_toy() -> u8 {
  run_as_written()
  main()
}

// Pauses the program, and types each group of keys after the one before has been read.
pub fn exit_code_after(groups: [Text]) -> u8 {
  Stdin.after(10ms, " ")
  for index, keys in groups { Stdin.after(200ms * (index + 1), keys) }
  run_toy()
}

// Writes a file, and names it on the command line.
pub fn name_file(name: Str, content: [u8]) {
  Fs.files[name] = copy content
  Env.arguments.push(name)
}

// What was on the terminal when the program gave it back.
pub fn last_frame() -> Frame {
  var pane = tui.Pane.new(Terminal.columns, Terminal.rows, 0)
  _ = pane.push(Stdout.out.cut_bytes("\x1b[?1049l").0)
  pane.frame(0)
}

pub fn last_screen() -> Text { last_frame().text() }

// The kinds of terminal, by the colors that they have.
pub table Kind | variables: List<(Text, Text)> {
  colorful     | [("TERM", "xterm-256color")]
  sixteen      | [("TERM", "xterm")]
  no_color     | [("TERM", "xterm-256color"), ("NO_COLOR", "1")]
  dumb         | [("TERM", "dumb")]
}

test "q quits, and the terminal is put back" {
  Stdin.after(2s, "q")
  expect run_toy() == 0 and Terminal.mode is :normal
  expect Stdout.out.contains("@..@")
}

test "Ctrl-C isn't a success" {
  Stdin.after(1s, ctrl_c)
  expect run_toy() == 130
}

test "the terminal is put back after SIGTERM" {
  Signals.after(1s, :term)
  _ = run_toy()
  expect Terminal.mode is :normal and Signals.exit_signal == :term
}

test "it says so if there's no terminal" {
  Terminal.attached = false
  expect main() == 1 and Log.lines.any(line => line.contains("can't use the terminal"))
}
