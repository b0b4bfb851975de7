// Types into the built program, PROGRAM, on a terminal of its own, and checks what it draws.
// Each scene that needs files makes them in a folder of its own.
import exec
import file_details
import io
import net
import settings
import tasks
import extra/tui

const right = "\x1b[C"
const page_down = "\x1b[6~"
const escape = "\x1b"
const ctrl_n = "\x0e"
const ctrl_s = "\x13"
const ctrl_z = "\x1a"

// Plays the program's output on `screen`, which is a terminal emulator, until that shows `text`.
fn wait_for(terminal: net.Conn, edit screen: tui.Pane, text: Str) {
  // The flashes never stop coming, so a limit on each read wouldn't be enough.
  deadline = Clock.monotonic() + 30s
  while not screen.frame(0).text().contains(text) {
    if Clock.monotonic() > deadline { panic("it didn't show {text}, but {screen.frame(0).text()}") }
    output = tasks.limit_waits(10s, () => terminal.next()) catch _ { none }
    _ = screen.push(output else panic("it stopped drawing before it showed {text}"))
  }
}

// Starts the program on a terminal of its own.
fn start(command: exec.Command, size: (u16, u16), folder: Path = ".") -> exec.Child {
  options = exec.Start {
    input: :terminal,
    output: :terminal,
    folder,
    columns: size.0,
    rows: size.1,
    input_permit: exec.any_input(),
  }

  :started(child) = exec.start(command, options) else panic("it didn't start")
  child
}

// Types the keys that make the program quit, and returns the rest of its output.
fn finish(take child: exec.Child, terminal: net.Conn, keys: Str) -> List<u8> {
  terminal.add(keys.bytes)

  // Read to the end, since it can't end while the terminal's buffer is full.
  var rest = List<u8>()
  while tasks.limit_waits(10s, () => terminal.next()) is some(output) { rest.extend(output) }
  if not exec.wait_for_end(child) is :exited(0) { panic("it didn't end cleanly") }
  rest
}

// Starts the program, and types each group of keys once the one before it has had its effect.
// Returns what's left on the terminal after `last_keys`.
fn play(
  command: exec.Command,
  size: (u16, u16),
  steps: [(Str, Str)],
  folder: Path = ".",
  last_keys: Str = "q",
) -> Text {
  child = start(command, size, folder)
  terminal = Exec.stream(child, :input) else panic("it has no terminal")
  var screen = tui.Pane.new(size.0, size.1, 0)
  for (keys, expected) in steps {
    terminal.add(keys.bytes)
    wait_for(terminal, edit screen, expected)
  }

  _ = screen.push(finish(child, terminal, last_keys))
  screen.frame(0).text().trim()
}

fn poses_in(sent: [u8]) -> List<Int> {
  sent.utf8_lossy().split_text("now #").list()[1..].filter_map(rest => rest.first_bytes(1).to_int())
}

// Takes the output of sixteen views at this speed, with a stall after the fourth, and then quits.
fn watch_walkers(command: exec.Command, bytes_per_second: Int, stall: Duration) {
  child = start(command, (80, 24))
  terminal = Exec.stream(child, :input) else panic("it has no terminal")
  var sent = List<u8>(), stall_left = stall
  while poses_in(sent).size < 16 {
    output = tasks.limit_waits(10s, () => terminal.next()) else panic("it stopped drawing")
    sent.extend(output)
    _ = tasks.sleep(Duration.from_ms(1000 * output.size / bytes_per_second))
    if poses_in(sent).size >= 4 { _ = tasks.sleep(replace(edit stall_left, 0s)) }
  }

  sent.extend(finish(child, terminal, "q"))
  poses = poses_in(sent)
  if poses != List.filled_by(poses.size, i => i % 4 + 1) { panic("the poses came as {poses}") }
}

// The file of a character that's as large as one can be, and is all of one mark.
fn largest_text(mark: Str) -> Text {
  List.filled(24, "{mark.repeat(12)}\n".repeat(6)).join("next\n")
}

// The keys that draw that character, from the table.
fn largest_keys(mark: Str) -> Text { "d" + "{mark.repeat(12)}\r".repeat(6) + ctrl_n.repeat(23) }

fn try_each_illusion(program: exec.Command) {
  _ = play(program, (80, 24), [
    ("", "Walks in place"),
    ("", "now #3"),
    ("-", "Crawls backward"),
    ("-----", "Direction: ambiguous"),
    ("m", "Walks in place"),
  ])
}

// Three full rings of the largest character, at the fastest flash, go through every pose.
fn spin_the_largest_rings(program: exec.Command) {
  io.make_folders("spin")
  io.save("spin/wall.txt", largest_text("#") + "next\n")
  steps: List<(Str, Str)> = [
    ("", "24 × wall"),
    (page_down.repeat(3), "flash every 0.040 s"),
    (right.repeat(26), "one turn in 1.0 s"),
    ("", "now #24"),
  ]

  _ = play("{program} wall.txt wall.txt wall.txt", (240, 70), steps, folder: "spin")
}

// A terminal that wasn't set up for them would stop at Ctrl-S or Ctrl-Z.
fn draw_and_save_the_largest_character(program: exec.Command) {
  io.make_folders("draw")
  io.save("draw/wall.txt", "o")
  steps: List<(Str, Str)> = [
    ("", "Walks in place"),
    (largest_keys("#"), "pose 24 of 24"),
    ("!", "###########!"),
    ("{ctrl_z}{ctrl_s}wall\r", "wall.txt already exists"),
    ("y", "Saved as wall.txt"),
    (escape, "12 × wall"),
  ]

  _ = play(program, (74, 20), steps, folder: "draw")

  if io.read_text("draw/wall.txt") != largest_text("#") { panic("it saved wrongly") }
}

// The limits in package.stet mustn't refuse a link from the folder that the toy saves in.
fn load_through_a_link(program: exec.Command) {
  io.make_folders("link/club")
  io.save("link/club/wall.txt", largest_text("#"))
  file_details.make_symlink("club/wall.txt", "link/linked.txt")
  _ = play("{program} linked.txt", (80, 24), [("", "24 × linked")], folder: "link")
}

// A file that's named may be outside the starting folder, but a link can't lead out to it.
fn load_from_outside_the_folder(program: exec.Command) {
  io.make_folders("outside/club")
  io.save("outside/cat.txt", "o")
  _ = play("{program} ../cat.txt", (80, 24), [("", "12 × cat")], folder: "outside/club")

  file_details.make_symlink("../cat.txt", "outside/club/out.txt")
  refused = exec.run("{program} out.txt", exec.Start { folder: "outside/club" })
  if refused.status is not :exited(1) or not refused.error.contains("access is denied") {
    panic("it read through a link that leads out of its folder")
  }
}

// Twelve of the largest characters are saved by s, past a link that the limits won't follow.
fn save_on_the_way_out(program: exec.Command) {
  io.make_folders("quit/club")
  io.save("quit/cat.txt", "o")
  file_details.make_symlink("../cat.txt", "quit/club/drawing.txt")

  marks = ["a", "b", "c", "d", "e", "f", "g", "h", "i", "j", "k", "l"]
  keys = marks.map(mark => largest_keys(mark))
  var steps: List<(Str, Str)> = [("", "Walks in place")]
  for typed in keys {
    steps.extend([(typed, "pose 24 of 24"), (escape, "12 × unnamed")])
  }

  left = play(program, (74, 20), steps, folder: "quit/club", last_keys: "qs")
  if left.lines().size != marks.size or io.read_text("quit/cat.txt") != "o" {
    panic("it left {left}")
  }

  for index, mark in marks {
    name = "drawing-{index + 2}.txt"
    saved = io.read_text("quit/club/{name}")
    if left.lines()[index].trim() != "Saved {name}" or saved != largest_text(mark) {
      panic("it saved {name} wrongly, and left {left}")
    }
  }
}

fn main() {
  program = settings.program("PROGRAM") else panic("PROGRAM isn't set")
  watch_walkers(program, 11_520, 0s)
  watch_walkers(program, 100_000_000, 3s)
  try_each_illusion(program)
  spin_the_largest_rings(program)
  draw_and_save_the_largest_character(program)
  load_through_a_link(program)
  load_from_outside_the_folder(program)
  save_on_the_way_out(program)
}
