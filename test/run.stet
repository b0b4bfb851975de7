// Types into the built program, PROGRAM, on a terminal of its own, and checks what it draws.
import exec
import file_details
import io
import net
import settings
import tasks
import extra/tui

// Plays the program's output on `screen`, which is a terminal emulator, until that shows `text`.
fn wait_for(terminal: net.Conn, edit screen: tui.Pane, text: Str) {
  // The flashes never stop coming, so a limit on each read wouldn't be enough.
  deadline = Clock.monotonic() + 30s
  while not screen.frame(0).text().contains(text) {
    if Clock.monotonic() > deadline { panic("it didn't show {text}, but {screen.frame(0).text()}") }
    output = tasks.limit_waits(10s, () => terminal.next()) catch _ { none }
    _ = screen.push(output else panic("it stopped drawing before it showed {text}"))
  }
}

// Starts the program on a terminal of its own.
fn start(command: exec.Command, size: (u16, u16), folder: Path = ".") -> exec.Child {
  options = exec.Start {
    input: :terminal,
    output: :terminal,
    folder,
    columns: size.0,
    rows: size.1,
    input_permit: exec.any_input(),
  }

  :started(child) = exec.start(command, options) else panic("it didn't start")
  child
}

// Starts the program, and types each group of keys once the one before it has had its effect.
// Returns what's left on the terminal after `last_keys`.
fn play(
  command: exec.Command,
  size: (u16, u16),
  steps: [(Str, Str)],
  folder: Path = ".",
  last_keys: Str = "q",
) -> Text {
  child = start(command, size, folder)
  terminal = Exec.stream(child, :input) else panic("it has no terminal")
  var screen = tui.Pane.new(size.0, size.1, 0)
  for (keys, expected) in steps {
    terminal.add(keys.bytes)
    wait_for(terminal, edit screen, expected)
  }

  terminal.add(last_keys.bytes)

  // Read to the end, since it can't end while the terminal's buffer is full.
  while tasks.limit_waits(10s, () => terminal.next()) is some(output) { _ = screen.push(output) }
  if not exec.wait_for_end(child) is :exited(0) { panic("it didn't end cleanly") }
  screen.frame(0).text().trim()
}

fn poses_in(sent: [u8]) -> List<Int> {
  sent.utf8_lossy().split_text("now #").list()[1..].filter_map(rest => rest.first_bytes(1).to_int())
}

// Takes the output of sixteen views at this speed, with a stall after the fourth, and then quits.
fn watch_walkers(command: exec.Command, bytes_per_second: Int, stall: Duration) {
  child = start(command, (80, 24))
  terminal = Exec.stream(child, :input) else panic("it has no terminal")
  var sent = List<u8>(), stall_left = stall
  while poses_in(sent).size < 16 {
    output = tasks.limit_waits(10s, () => terminal.next()) else panic("it stopped drawing")
    sent.extend(output)
    _ = tasks.sleep(Duration.from_ms(1000 * output.size / bytes_per_second))
    if poses_in(sent).size >= 4 { _ = tasks.sleep(replace(edit stall_left, 0s)) }
  }

  terminal.add("q".bytes)
  while tasks.limit_waits(10s, () => terminal.next()) is some(output) { sent.extend(output) }
  if not exec.wait_for_end(child) is :exited(0) { panic("it didn't end cleanly") }

  poses = poses_in(sent)
  if poses != List.filled_by(poses.size, i => i % 4 + 1) { panic("the poses came as {poses}") }
}

fn main() {
  program = settings.program("PROGRAM") else panic("PROGRAM isn't set")
  watch_walkers("{program}", 11_520, 0s)
  watch_walkers("{program}", 100_000_000, 3s)

  _ = play("{program}", (80, 24), [
    ("", "Walks in place"),
    ("", "now #3"),
    ("-", "Crawls backward"),
    ("-----", "Direction: ambiguous"),
    ("m", "Walks in place"),
  ])

  // Three full rings of the largest character, at the fastest flash, go through every pose.
  pose = "############\n".repeat(6)
  io.save("wall.txt", "{pose}next\n".repeat(24))
  _ = play("{program} wall.txt wall.txt wall.txt", (240, 70), [
    ("", "24 × wall"),
    ("\x1b[6~".repeat(3), "flash every 0.040 s"),
    ("\x1b[C".repeat(26), "one turn in 1.0 s"),
    ("", "now #24"),
  ])

  // The largest character is drawn by hand and saved. A terminal would stop at Ctrl-S or Ctrl-Z.
  typed_pose = "############\r".repeat(6)
  _ = play("{program}", (74, 20), [
    ("", "Walks in place"),
    ("d{typed_pose}{"\x0e".repeat(23)}", "pose 24 of 24"),
    ("!", "###########!"),
    ("\x1a\x13wall\r", "wall.txt already exists"),
    ("y", "Saved as wall.txt"),
    ("\x1b", "12 × wall"),
  ])

  if io.read_text("wall.txt") != List.filled(24, copy pose).join("next\n") {
    panic("it saved wrongly")
  }

  // The limits in package.stet mustn't refuse a link from the folder that the toy saves in.
  io.make_folders("club")
  io.rename("wall.txt", "club/wall.txt")
  file_details.make_symlink("club/wall.txt", "linked.txt")
  _ = play("{program} linked.txt", (80, 24), [("", "24 × linked")])

  // A file that's named may be outside the starting folder, but a link can't lead out to it.
  io.save("cat.txt", "o")
  _ = play("{program} ../cat.txt", (80, 24), [("", "12 × cat")], folder: "club")
  file_details.make_symlink("../cat.txt", "club/out.txt")
  refused = exec.run("{program} out.txt", exec.Start { folder: "club" })
  if refused.status is not :exited(1) or not refused.error.contains("access is denied") {
    panic("it read through a link that leads out of its folder")
  }

  // Twelve of the largest characters are saved by s, past links that the limits won't follow.
  file_details.make_symlink("../cat.txt", "club/drawing.txt")
  drawings = ["a", "b", "c", "d", "e", "f", "g", "h", "i", "j", "k", "l"]
  keys = drawings.map(mark => "d{typed_pose.replace("#", mark)}{"\x0e".repeat(23)}")
  var steps: List<(Str, Str)> = [("", "Walks in place")]
  for typed in keys {
    steps.extend([(typed, "pose 24 of 24"), ("\x1b", "12 × unnamed")])
  }

  left = play("{program}", (74, 20), steps, folder: "club", last_keys: "qs")
  if left.lines().size != drawings.size or io.read_text("cat.txt") != "o" {
    panic("it left {left}")
  }

  for index, mark in drawings {
    name = "drawing-{index + 2}.txt"
    text = List.filled(24, pose.replace("#", mark)).join("next\n")
    if left.lines()[index].trim() != "Saved {name}" or io.read_text("club/{name}") != text {
      panic("it saved {name} wrongly, and left {left}")
    }
  }
}
