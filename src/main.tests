// These tests run the real main on a fake terminal. Time is simulated, so waiting takes no time.
import sockets { FakeSignals }
import system { FakeDisk, FakeEnv, FakeLog, FakeStdin, FakeStdout }
import tasks
import unix { FakeTerminal }
import extra/tui { Color, Frame, Style }
import ./children
import ./drawings
import ./key_codes {
  backspace, ctrl_c, ctrl_n, ctrl_s, ctrl_z, escape, page_up, right, shift_right,
}
import ./paints
import ./screens

with Env = FakeEnv.new(),
  Fs, Disk = FakeDisk.new(),
  Log = FakeLog.new(),
  Signals = FakeSignals.new(),
  Stdin = FakeStdin { input: [], stays_open: true },
  Stdout, Console = FakeStdout.new(),
  Terminal = FakeTerminal.new()

test "q quits, and the terminal is put back" {
  // If the q were lost, the program would rightly keep running.
  run_as_written()
  Stdin.after(2s, "q")
  expect main() == 0 and Terminal.mode is :normal
  expect Stdout.out.contains("@..@")
}

test "Ctrl-C isn't a success" {
  run_as_written()
  Stdin.after(1s, ctrl_c)
  expect main() == 130
}

test "the terminal is put back after SIGTERM" {
  run_as_written()  // If the signal were lost, the program would rightly keep running.
  Signals.after(1s, :term)
  _ = main()
  expect Terminal.mode is :normal and Signals.exit_signal == :term
}

test "it says so if there's no terminal" {
  Terminal.attached = false
  expect main() == 1 and Log.lines.any(line => line.contains("can't use the terminal"))
}

// Runs the program on these files, and quits after a second.
fn run_with(files: [(Text, Text)]) -> u8 {
  for (name, text) in files {
    Fs.files[name] = copy text.bytes
    Env.arguments.push(name)
  }

  Stdin.after(1s, "q")
  main()
}

test "a file's poses are stood on the table" {
  run_as_written()
  expect run_with([("cat.txt", "=^.^=\nnext\n=^o^=\n")]) == 0
  expect Stdout.out.contains("12 × cat") and Stdout.out.contains("=^o^=")
}

test "files with one drawing each are the poses of one character" {
  run_as_written()
  expect run_with([("sit.txt", "s1"), ("dog.txt", "d1\nnext\nd2"), ("hop.txt", "s2")]) == 0
  expect Stdout.out.contains("12 × sit") and Stdout.out.contains("10 × dog")
  expect Stdout.out.contains("s2") and not Stdout.out.contains("× hop")
}

// What was on the terminal when the program gave it back.
fn last_frame() -> Frame {
  var pane = tui.Pane.new(Terminal.columns, Terminal.rows, 0)
  _ = pane.push(Stdout.out.cut_bytes("\x1b[?1049l").0)
  pane.frame(0)
}

fn last_screen() -> Text { last_frame().text() }

test "single drawings play in the order that they were listed, lined up as they were drawn" {
  run_as_written()

  // There are six flashes before it quits, so the eye is back on the first of three poses.
  expect run_with([("b.txt", "  first"), ("c.txt", "   second"), ("a.txt", "  third")]) == 0
  expect last_screen().contains("now #1   next #2") and last_screen().contains(" first      second")
}

test "single drawings don't join a character that was listed before them" {
  run_as_written()
  expect run_with([("dog.txt", "d1\nnext\nd2"), ("sit.txt", "s1"), ("hop.txt", "s2")]) == 0
  expect last_screen().contains("10 × sit")
  expect (last_screen().count("s1"), last_screen().count("s2")) == (5, 5)
}

test "c reaches a fourth file, which had no ring to start with" {
  run_as_written()
  Stdin.after(500ms, "ccc")
  expect run_with(["a", "b", "c", "d"].map(name => ("{name}.txt", "{name}1\nnext\n{name}2"))) == 0
  expect last_screen().contains("▸12 × d")
}

test "twenty-four single drawings are accepted" {
  run_as_written()
  expect run_with(List.filled_by(24, i => ("{i + 1}.txt", "o"))) == 0
  expect Stdout.out.contains("24 × 1")
}

test "a twenty-fifth single drawing is refused" {
  run_as_written()
  expect run_with(List.filled_by(25, i => ("{i + 1}.txt", "o"))) == 1
  expect Log.lines == ["strobe: 25.txt: there are too many poses. A character can have 24"]
}

test "a bad drawing is reported before the screen is taken" {
  run_as_written()
  expect run_with([("cat.txt", "o\nnext\n1234567890123")]) == 1 and Stdout.out.is_empty()
  expect Log.lines
    == ["strobe: cat.txt, line 3: this line is too wide. A pose can be 12 columns across"]
}

// Runs the program afresh, and returns its last screen, or else its complaint.
fn outcome_of(files: [(Text, Text)]) -> Text {
  (Env.arguments, Stdout.out, Log.lines) = ([], [], [])
  exit_code = run_with(files)
  expect exit_code == if Log.lines.is_empty() { 0 } else { 1 }
  if exit_code == 0 { last_screen() } else { Log.lines.join("\n") }
}

fn indented(spaces: Int, line: Str) -> Text { " ".repeat(spaces) + line }

fn too_wide_at(file: Str, line_number: Int) -> Text {
  "strobe: {file}, line {line_number}: this line is too wide. A pose can be 12 columns across"
}

test "a small drawing in the middle of the page is shown as it is at the left" {
  run_as_written()
  at_left = outcome_of([("a.txt", "\\o/\nnext\n_o_")])
  expect at_left.contains("_o_")
  expect outcome_of([("a.txt", "{indented(12, `\o/`)}\nnext\n{indented(12, "_o_")}")]) == at_left
}

test "the twelve columns are counted from the margin that all the poses share" {
  run_as_written()
  screen = outcome_of([("a.txt", "{indented(20, "o")}\nnext\n{indented(31, "o")}")])
  expect screen == outcome_of([("a.txt", "o\nnext\n{indented(11, "o")}")])
  expect outcome_of([("a.txt", "{indented(20, "o")}\nnext\n{indented(32, "o")}")])
    == too_wide_at("a.txt", 3)
}

test "an indent isn't counted even if the leftmost mark would join up with it" {
  run_as_written()
  at_left = outcome_of([("k.txt", "ﾟ+.(^___^).+")])
  expect at_left.contains("(^___^)") and outcome_of([("k.txt", "    ﾟ+.(^___^).+")]) == at_left
  expect outcome_of([("k.txt", "    ﾟ+.(^____^).+")]) == too_wide_at("k.txt", 1)
}

test "single drawings that each fit can be too wide together" {
  run_as_written()
  a = ("a.txt", indented(20, "o"))
  b = ("b.txt", indented(32, "o"))
  expect outcome_of([a]).contains("12 × a") and outcome_of([b]).contains("12 × b")
  expect outcome_of([a, b]) == too_wide_at("b.txt", 1)
  expect outcome_of([b, a]) == too_wide_at("b.txt", 1)
}

test "a bad drawing stops the toy even among good ones, and its own file is named" {
  run_as_written()
  expect run_with([("cat.txt", "o"), ("dog.txt", "o\no\u{200b}"), ("owl.txt", "o")]) == 1
  expect Stdout.out.is_empty()
  expect Log.lines == [
    "strobe: dog.txt, line 2: this line has an invisible character or a stray accent, which can't be shown",
  ]
}

test "a file that isn't UTF-8 is refused, with the line" {
  run_as_written()
  Fs.files["cat.txt"] = ['o', '\n', 0xb0]
  Env.arguments.push("cat.txt")
  expect main() == 1 and Stdout.out.is_empty()
  expect Log.lines
    == ["strobe: cat.txt, line 2: this line isn't UTF-8 text. Save the file as UTF-8"]
}

// Anything that spoils a line: bytes that aren't UTF-8, a character that's cut short, a tab, an
// invisible character, or too many columns.
const spoilers: List<List<u8>> = [
  [0xb0],
  [0xe2, 0x94],
  ['\t', 'o'],
  copy "\u{200b}o".bytes,
  copy "############".bytes,
]

test "whatever spoils a line of a file, the message names that line" {
  run_as_written()
  lines = ["\u{feff}o", "猫", "next", "", "é/", "next", "o"]
  spoiled = each(0, 1, 4, 6)
  (spoiler, ending) = (spoilers[each(0..spoilers.size)], each("\n", "\r\n"))
  var content = List<u8>()
  for index, line in lines {
    if index > 0 { content.extend(ending) }
    content.extend(line)
    if index == spoiled { content.extend(spoiler) }
  }

  Fs.files["cat.txt"] = content
  Env.arguments.push("cat.txt")
  expect main() == 1 and Stdout.out.is_empty()
  expect Log.lines is [message] and message.starts_with("strobe: cat.txt, line {spoiled + 1}: ")
}

test "a file can have 1 MiB, and no more" {
  run_as_written()
  extra = each(0, 1)
  exit_code = run_with([("cat.txt", "o".pad_end(1024 * 1024 + extra))])
  if extra == 0 {
    expect exit_code == 0 and Log.lines == []
  } else {
    expect exit_code == 1 and Log.lines == [`strobe: can't read "cat.txt": it's too large`]
  }
}

test "a missing file is reported" {
  run_as_written()
  Env.arguments.push("cat.txt")
  expect main() == 1
  expect Log.lines == [`strobe: can't read "cat.txt": no such file or folder`]
}

table Kind | variables: List<(Text, Text)> {
  colorful | [("TERM", "xterm-256color")]
  sixteen  | [("TERM", "xterm")]
  no_color | [("TERM", "xterm-256color"), ("NO_COLOR", "1")]
  dumb     | [("TERM", "dumb")]
}

// Runs the program afresh on that kind of terminal, pauses it and presses the keys.
fn screen_on(kind: Kind, keys: Str) -> Frame {
  (Env.vars, Stdout.out) = (Map.of_pairs(kind.variables), [])
  Stdin.after(10ms, " {keys}")
  Stdin.after(1s, "q")
  expect main() == 0
  last_frame()
}

fn table_cells(screen: Frame) -> List<screens.Cell> {
  screens.cells(screens.part_of(screen, 1, screens.table_size))
}

test "without colors, one walker looks watched and the two behind it look predicted" {
  run_as_written()
  screen = screen_on(:no_color, "++++++")
  expect screen.text().contains("Direction: ambiguous")

  cards = screens.cells(screen).filter(cell => cell.column >= 48 and cell.row == 6)
  [watched, next, other_next] = cards.map(cell => cell.look) else panic("there are three heads")
  expect next == other_next and watched != next and watched != Style {} and next != Style {}

  // A frog's wide eyes are the only other O's.
  circles = table_cells(screen).filter(cell => cell.glyph == 'O')
  heads = circles.filter(cell => {
    not circles.any(other => other.row == cell.row and (other.column - cell.column).abs() == 1)
  })

  // The watched one is at the top, and the two behind it are 20 and 40 degrees to its left.
  from_left = heads.filter(head => head.look != Style {}).sorted_by(head => head.column)
  expect from_left.map(head => (head.column, head.row, head.look))
    == [(11, 3, next), (16, 2, next), (23, 1, watched)]
  expect heads.count(head => head.look == Style {}) == 15
}

test "without colors, the mark can be seen on the rim, and goes round with the table" {
  run_as_written()
  flashes = each(0..12)
  rim = table_cells(screen_on(:no_color, "++++++" + "n".repeat(flashes)))
    .filter(cell => Int(cell.glyph) > 127)
  mark = rim.filter(cell => cell.glyph is not '█' | '▀' | '▄')
  screens.expect_mark_cells(mark, F64(flashes) / 12.0)
}

test "without colors, the help says what to look for, and fits the smallest window" {
  run_as_written()
  (Terminal.columns, Terminal.rows) = (74, 20)
  help = screen_on(:no_color, "?").text()
  expect ["highlighted", "underlined", "▒"].all(word => help.contains(word))
  expect help.contains("Press Esc to go back.") and not help.contains("…")
}

// Yellow, blue and cyan, and their bright forms.
const yellows_and_blues: List<Color> = [
  :yellow,
  :blue,
  :cyan,
  :numbered(3),
  :numbered(4),
  :numbered(6),
  :numbered(11),
  :numbered(12),
  :numbered(14),
]

test "with 16 colors, the sparks aren't blue" {
  run_as_written()
  sparks = table_cells(screen_on(:sixteen, "")).filter(cell => cell.glyph is '+' | 'x' | '*')
  expect sparks.size == 6 and sparks.filter(cell => yellows_and_blues.has(cell.color)) == []
}

table Press | keys: Str {
  flash     | "n"
  next_ring | "\t"
  more      | "+++"
  fewer     | "--"
  swap      | "c"
  longer    | page_up
}

type Presses = List<Press> where it.size <= 8

// How the cells look on a poorer terminal that have one of these colors on a colorful one.
fn appearances(pairs: [(screens.Cell, screens.Cell)], colors: [Color]) -> Set<(Color, Style)> {
  Set.of(pairs.filter(pair => colors.has(pair.0.color)).map(pair => (pair.1.color, pair.1.look)))
}

test "what colors tell apart can be told apart with few or none, and no drawing changes" (
  presses: Presses,
) {
  run_as_written()
  keys = presses.map(press => press.keys).join("")
  kind = each(Kind.sixteen, :no_color, :dumb)
  colorful = screens.cells(screen_on(:colorful, keys))
  poorer = screens.cells(screen_on(kind, keys))
  expect poorer.map(cell => (cell.column, cell.row))
    == colorful.map(cell => (cell.column, cell.row))

  pairs = List.filled_by(poorer.size, i => (colorful[i], poorer[i]))
  rim_colors = [paints.rim, paints.rim_mark]
  expect pairs.all(pair => pair.0.glyph == pair.1.glyph or rim_colors.has(pair.0.color))

  // Each look is the same on the table and in the strip, and no other figure has it.
  watched = appearances(pairs, [paints.watched.color])
  next = appearances(pairs, [paints.next.color])
  on_table = pairs.filter(pair => pair.0.column < 48 and pair.0.row < 22)
  clay = appearances(on_table, List.filled_by(3, i => paints.clay(i).color))
  expect watched.size == 1 and next.size == 1 and watched != next
  expect not clay.has_any(watched) and not clay.has_any(next)
  expect not clay.any(((color, _)) => yellows_and_blues.has(color))

  // Every cell of the mark differs from what the rest of the rim is made of.
  rim = appearances(pairs, [paints.rim])
  expect pairs.any(pair => pair.0.color == paints.rim_mark)
  for (original, cell) in pairs {
    if original.color != paints.rim_mark { continue }
    expect cell.glyph is not '█' | '▀' | '▄' or not rim.has((cell.color, cell.look))
  }
}

// Pauses the program, and types each group of keys after the one before has been read.
fn exit_code_after(groups: [Text]) -> u8 {
  Stdin.after(10ms, " ")
  for index, keys in groups { Stdin.after(200ms * (index + 1), keys) }
  main()
}

test "q and y exit with 0, and write nothing" {
  run_as_written()
  expect exit_code_after(["\tccce{right}Q{escape}", "q", "n", "q", "y"]) == 0
  expect last_screen().contains("aren't saved") and Fs.files.is_empty()
}

test "q doesn't ask about a drawing that has only been slid, whatever its leftmost mark" {
  run_as_written()
  Fs.files["k.txt"] = copy each("*o*", "ﾟoﾟ").bytes
  Env.arguments.push("k.txt")
  expect exit_code_after(["e{shift_right}", escape, "q", ctrl_c]) == 0
  expect Fs.files.keys() == ["k.txt"]
}

// What's left on the terminal once the program has given it back.
fn left_on_terminal() -> Text {
  var pane = tui.Pane.new(Terminal.columns, Terminal.rows, 0)
  _ = pane.push(Stdout.out.replace("\n", "\r\n"))
  pane.frame(0).text().trim()
}

test "q and s save each character, exit with 0, and leave a line for each file" {
  run_as_written()
  keys = each("s", "S", "ss", "sy", "s{ctrl_c}")
  expect exit_code_after(["\t+-ez{escape}", "\tdo{escape}", "q", keys]) == 0
  expect left_on_terminal() == "Saved frog.txt\nSaved drawing.txt" and Terminal.mode is :normal
  expect Fs.files.keys() == ["frog.txt", "drawing.txt"] and Fs.files["drawing.txt"] == "o\n".bytes
  frog = Fs.files["frog.txt"].utf8_lossy()
  expect frog.starts_with("z\n\n@..@\nnext\n") and drawings.read_poses(frog).size == 5
}

test "s saves a character that's on no ring" {
  run_as_written()
  expect exit_code_after(["do{escape}", "c", "q", "S"]) == 0
  expect Fs.files.keys() == ["drawing.txt"] and left_on_terminal() == "Saved drawing.txt"
}

test "s saves a loaded character in the starting folder, and leaves the file that it came from" {
  run_as_written()
  (source, saved) =
    each(("club/my cat.txt", "drawing.txt"), ("club/cat.txt", "cat.txt"), ("cat.txt", "cat-2.txt"))
  Fs.files[source] = copy "a\nnext\nb\n".bytes
  Env.arguments.push(source)
  expect exit_code_after(["+-ex{escape}", "q", "s"]) == 0 and left_on_terminal() == "Saved {saved}"
  expect Fs.files.keys() == [source, saved]
  expect Fs.files[saved] == "x\nnext\nb\n".bytes and Fs.files[source] == "a\nnext\nb\n".bytes
}

test "s shortens the longest name to make room for its number" {
  run_as_written()
  (source, saved) = ("abcdefghijklmnopqrst.txt", "abcdefghijklmnopqr-2.txt")
  Fs.files[source] = copy "a\n".bytes
  Env.arguments.push(source)
  expect exit_code_after(["ex{escape}", "q", "s"]) == 0 and left_on_terminal() == "Saved {saved}"
  expect Fs.files[saved] == "x\n".bytes and Fs.files[source] == "a\n".bytes
}

test "q doesn't ask about a character whose file another was saved over" {
  run_as_written()
  Fs.files["cat.txt"] = copy "a\nnext\nb\n".bytes
  Env.arguments.push("cat.txt")
  expect exit_code_after(["do{ctrl_s}cat\ry{escape}", "q", ctrl_c]) == 0
  expect Fs.files.keys() == ["cat.txt"] and Fs.files["cat.txt"] == "o\n".bytes
}

test "s does nothing on the main screen, and only draws at the desk" {
  run_as_written()
  expect exit_code_after(if each(true, false) { ["s", "q"] } else { ["ds{escape}", "q", "y"] }) == 0
  expect Fs.files.is_empty() and left_on_terminal() == ""
}

test "after a failed s, Ctrl-C still quits, and only what a later s writes gets a line" {
  run_as_written()
  Fs.denied = ["drawing.txt"]
  (keys, exit_code, lines) = each(
    (ctrl_c, 130, ""),
    ("yqy", 0, ""),
    ("ye{ctrl_s}sam\r", 0, ""),
    ("ye{ctrl_s}sam\r!", 0, "Saved sam-2.txt"),
  )
  groups: List<Text> = ["\t+-ez{escape}", "\tdo{escape}", "qs", keys, escape, "qs"]
  expect exit_code_after(groups) == exit_code and left_on_terminal() == lines
  expect Fs.files.has("frog.txt") and not Fs.files.has("drawing.txt")
}

test "Ctrl-C quits at once from the desk and from every question" {
  run_as_written()
  Fs.files["a.txt"] = ['x']
  keys = each("", ctrl_s, "{ctrl_s}a\r", escape)
  expect exit_code_after(["do{keys}", if keys == escape { "q" } else { "" }, ctrl_c]) == 130
  expect Fs.files.keys() == ["a.txt"] and Fs.files["a.txt"] == ['x'] and Terminal.mode is :normal
}

test "keys that are typed ahead of a save aren't lost, and Ctrl-Z undoes" {
  run_as_written()
  expect exit_code_after(["dox{ctrl_z}{ctrl_s}a\r{ctrl_n}{ctrl_s}b\r{escape}", "q"]) == 0
  expect Fs.files["a.txt"] == "o\n".bytes and Fs.files["ab.txt"] == "o\nnext\no\n".bytes
}

// The cells of the desk's grid on that kind of terminal, after these keys.
fn grid_on(kind: Kind, keys: Text) -> List<screens.Cell> {
  Env.vars = Map.of_pairs(kind.variables)
  expect exit_code_after([keys, ctrl_c]) == 130
  children.grid_cells(last_frame())
}

test "on any terminal, the walker's one ghost can be seen, and doesn't look like a mark" {
  run_as_written()
  kind = each(Kind.all)
  cells = grid_on(kind, "+-nne")
  [ghost] = cells.filter(cell => cell.column == 1) else panic("only the ghost is in column 1")
  marks = cells.filter(cell => cell.column > 1)
  expect ghost.row == 2 and marks.size == 5 and marks.all(mark => mark.look != ghost.look)
  if kind is :no_color | :dumb {
    expect ghost.glyph == '░'
  } else {
    expect ghost.glyph == '(' and ghost.color != ghost.background
    expect marks.all(mark => mark.color != ghost.color)
  }
}

test "without colors, a ghost doesn't look like a mark even in a pose that's drawn with shades" {
  run_as_written()
  cells = grid_on(each(Kind.no_color, :dumb), "d░·o{ctrl_n}{backspace}")
  expect cells.size == 3 and cells[..2].all(mark => mark.look != cells[2].look)
}

// What a terminal has been shown: each new watched pose, and how long after the start it came.
port Viewer {
  look(output: [u8], time: Duration)
}

shared type Watcher { pane: tui.Pane = tui.Pane.new(80, 24, 0), views: List<(Int, Duration)> = [] }

Watcher is Viewer {
  fn look(edit self, output: [u8], time: Duration) {
    _ = @pane.push(output)
    screen = @pane.frame(0).text()
    caption = screen.cut_text("now #").1 else return
    pose = caption.cut(' ').0.to_int() else panic("a pose has a number")
    if @views.last()?.0 != pose { @views.push((pose, time)) }
  }
}

// A line that takes output at its own speed, and takes none between the two times of its stall.
type Line { bytes_per_second: Int, stall: (Duration, Duration), start: MonotonicTime }

Line is Stdout {
  fn write(self, data: [u8]) { Stdout.write(data) }

  fn flush(self) -> Stdout.flush { Stdout.flush() }

  fn write_unbuffered(self, data: [u8], _more_ms: Int) -> Stdout.write_unbuffered {
    _ = tasks.sleep(Duration.from_ms(1000 * data.size / @bytes_per_second))
    time = Clock.monotonic() - @start
    if @stall.0 <= time < @stall.1 { _ = tasks.sleep(@stall.1 - time) }
    Stdout.write(data)
    Viewer.look(data, Clock.monotonic() - @start)
    :done
  }
}

const fast = 100_000_000

// Plays on such a line until a signal stops the toy, if q hasn't, and returns the views.
fn views_for(
  time: Duration,
  bytes_per_second: Int,
  stall: (Duration, Duration) = (0s, 0s),
) -> List<(Int, Duration)> {
  Env.vars = Map.of_pairs(Kind.colorful.variables)
  Signals.after(time, :term)
  line = Line { bytes_per_second, stall, start: Clock.monotonic() }
  with Viewer = Watcher {} {
    with Stdout = line { _ = main() }
    Viewer.views
  }
}

fn expect_in_order(views: [(Int, Duration)], pose_count: Int) {
  expect views.map(view => view.0) == List.filled_by(views.size, i => i % pose_count + 1)
}

test "a slow terminal is shown every view, in order, and q still quits" {
  run_as_written()
  Stdin.after(15s, "q")
  views = views_for(20s, 11_520)
  expect_in_order(views, 4)
  expect views.size >= 12 and Signals.exit_signal is none
}

test "a terminal that stalls is shown every view, and then the usual beat" {
  run_as_written()
  views = views_for(5s, fast, stall: (each(1s, 900ms), 4s))
  expect_in_order(views, 4)
  expect views.count(view => view.1 >= 4s) == 7
}

type Speed = Int where 1000 <= it <= 100_000
type Time = Int where 0 <= it <= 8000  // in milliseconds
type Times = List<Time> where it.size <= 4

// With 24 poses, a skip can't be a whole lap that looks like none. This flashes every 150 ms.
fn load_24_poses() {
  Fs.files["dots.txt"] = copy "o\nnext\n".repeat(24).bytes
  Env.arguments.push("dots.txt")
}

test "however the terminal lags and whenever keys come, no view is skipped, and no beat is made up" (
  speed: Speed,
  stall: (Time, Time),
  presses: Times,
) {
  run_as_written()
  load_24_poses()

  // These redraw the screen, and leave the watched ring alone.
  for index, time in presses.sorted() { Stdin.after(Duration.from_ms(time), ["3", "1"][index % 2]) }

  (stall_start, stall_size) = (Duration.from_ms(stall.0), Duration.from_ms(stall.1))
  bytes_per_second = each(Int(speed), fast)
  stall_end = stall_start + stall_size

  // There's time after the stall for 30,000 bytes, which is several frames.
  time = stall_end + 2s + Duration.from_ms(30_000_000 / bytes_per_second)
  views = views_for(time, bytes_per_second, stall: (stall_start, stall_end))
  expect_in_order(views, 24)
  expect views.size >= 3

  // A view may be slow to arrive, and the flash after it late but still on the beat. Beyond those
  // two, each view takes a whole interval.
  for last in 0..views.size {
    for first in 0..last {
      expect views[last].1 - views[first].1 > 150ms * (last - first - 2)
    }
  }
}

test "n doesn't skip the view of a timed flash, however close behind it comes" {
  run_as_written()
  load_24_poses()
  (bytes_per_second, time) = each((fast, 290ms), (2000, 5s))
  Stdin.after(time + 1ms * each(0..20), "n")
  expect_in_order(views_for(time + 10s, bytes_per_second), 24)
}

test "a terminal that keeps up has a view at every beat, even with a key held down" {
  run_as_written()
  for i in 0..100 { Stdin.after(33ms * i, ["2", "3"][i % 2]) }
  views = views_for(3100ms, each(fast, 1_000_000))
  expect_in_order(views, 4)
  expect views.size == 21
  for i, (_, time) in views { expect 150ms * i <= time < 150ms * i + 30ms }
}

test "the toy plays on behind the help, though those flashes draw nothing" {
  run_as_written()
  load_24_poses()
  for time in [200ms, 1100ms] { Stdin.after(time, "?") }
  expect views_for(1300ms, fast).map(view => view.0) == [1, 2, 8, 9]
}
