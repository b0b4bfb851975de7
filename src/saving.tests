import file_details
import system { FakeDisk }
import tasks
import extra/tui { Frame }
import ./children { Child }
import ./key_codes {
  backspace, ctrl_n, ctrl_s, ctrl_y, ctrl_z, escape, left, right, shift_down, shift_left,
  shift_right, shift_up, up,
}
import ./paints
import ./samples
import ./screens
import ./visits { Opening, Stroke }

with Fs, Disk, FileInfo, FileControl = FakeDisk.new()

fn started_with(file: Str) -> Child { Child.new(samples.load_files([file])) }

fn file(name: Str) -> Text? { Fs.files.get(name).map(bytes => bytes.utf8_lossy()) }

// Whatever name is offered is rubbed out first.
fn save_as(name: Str) -> Text { "{ctrl_s}{backspace.repeat(20)}{name}\r" }

fn Child.quits_without_asking(edit self) -> Bool {
  @press("q")
  @session.has_quit()
}

test "a new character is saved, goes on the outer ring, and loads back" {
  var child = Child.new()
  before = copy child.app.turntable
  child.press("d\\o/\r |{ctrl_n}{up}{left}{left}_o_{ctrl_s}sam\r")
  expect child.sees("Saved as sam.txt") and Fs.files.keys() == ["sam.txt"]
  expect file("sam.txt") == "\\o/\n |\nnext\n_o_\n |\n"

  child.press(escape)
  after = copy child.app.turntable
  expect child.screen().lines()[0].contains("12 × sam") and child.sees("Walks in place")
  expect after.rings[1..] == before.rings[1..] and after.strobe == before.strobe
  expect after.layout == before.layout and after.angle == before.angle
  child.press("c")
  expect child.sees("12 × walker")
  child.press("cccc")
  expect child.sees("12 × sam") and child.quits_without_asking()
  expect started_with("sam.txt").app.ring().character == after.rings[0].character
}

// Where the rim's cells and the strip's pointer are.
fn rim_and_strip(screen: Frame) -> List<(Int, Int)> {
  cells = screens.cells(screen).filter(cell => {
    cell.color == paints.rim or cell.color == paints.rim_mark or cell.glyph == '▸'
  })

  cells.map(cell => (cell.column, cell.row))
}

test "a character that reaches the far corner resizes the table as its file would" {
  var child = Child.new()
  first = rim_and_strip(child.frame())
  child.press("do{shift_left}{shift_up}")
  expect child.marks() == [(1, 1, 'o')]
  child.press(ctrl_n + shift_right.repeat(12) + shift_down.repeat(6))
  child.press(save_as("far") + escape)
  expect file("far.txt") == "o\nnext\n\n\n\n\n\n           o\n"

  // A corner of so large a figure can cover a cell of the rim, so both need the same figures.
  var restarted = started_with("far.txt")
  restarted.press("+".repeat(12 - restarted.app.ring().count))
  expect rim_and_strip(child.frame()) == rim_and_strip(restarted.frame())
  expect rim_and_strip(child.frame()) != first
}

test "a file is only replaced on y, and a folder never is" {
  Fs.files["sam.txt"] = ['x']
  io.make_folders("box.txt")
  var child = Child.new()
  child.press("do{ctrl_s}../s am")
  expect child.sees("save it as: sam")
  child.press("\r")
  expect child.sees("sam.txt already exists. Replace it?")
  child.press(each("n", "\r", " ", ctrl_y, escape, ctrl_s, ctrl_z))
  expect file("sam.txt") == "x" and not child.sees("Replace")

  child.press("{ctrl_s}box\ry")
  expect child.sees("Couldn't save box.txt: it's a folder.") and child.marks() == [(1, 1, 'o')]
  child.press(escape)
  expect child.sees("12 × unnamed") and not child.quits_without_asking()

  child.press("ne{ctrl_s}sam\r" + each("y", "Y") + escape)
  expect file("sam.txt") == "o\n" and Fs.files.keys() == ["sam.txt"]
  expect child.sees("12 × sam") and child.quits_without_asking()
}

test "a character with a margin is shown as its file is, without it" {
  var child = Child.new()
  child.press("d🐸{left}x{right.repeat(9)}🐸")
  expect child.marks() == [(1, 2, 'x')] and child.cursor() == (1, 12)
  child.press(save_as("w") + escape)
  expect file("w.txt") == " x\n" and child.app.ring().character.poses == [["x"]]
  expect child.app.ring().character == started_with("w.txt").app.ring().character
}

test "a row that says next or a blank pose can't be saved, even as it was opened" {
  var child = Child.new()
  (keys, words) = each(("dNext\r", "Row 1 only says next"), ("d", "This pose is blank"))
  child.press(keys + ctrl_s)
  expect child.sees(words) and child.cursor().0 == 1 and not child.sees("save it as")
}

test "a name takes up to 20 of the right characters, with no dash first" {
  var child = Child.new()
  child.press("do{ctrl_s}\r{backspace}--é猫.\t{left}{ctrl_z}\r")
  expect child.sees("save it as:") and Fs.files.is_empty()
  child.press("_Q-9x{backspace}" + "z".repeat(30) + "\r")
  expect Fs.files.keys() == ["_Q-9{"z".repeat(16)}.txt"] and child.marks() == [(1, 1, 'o')]
}

test "Esc cancels the name, and stays at the desk" {
  var child = Child.new()
  child.press("e")
  before = child.frame()
  child.press("{ctrl_s}x{escape}")
  expect child.frame().runs() == before.runs() and child.frame().cursor == before.cursor
  expect Fs.files.is_empty()
}

test "the character's name is offered if it qualifies, except unnamed" {
  (name, saved) = each(
    ("cat", "cat2"),
    ("unnamed", "2"),
    ("my cat", "2"),
    ("cat.v2", "2"),
    ("-cat", "2"),
    ("abcdefghijklmnopqrstu", "2"),
  )
  Fs.files["club/{name}.txt"] = ['o']
  var child = started_with("club/{name}.txt")
  child.press("e{ctrl_s}2\r")
  expect file("{saved}.txt") == "o\n" and file("club/{name}.txt") == "o"
}

test "saving an unchanged character renames it in every ring, and moves nothing" {
  var child = Child.new()
  child.press("\tcccnn")
  before = child.app.turntable.rings.map(ring => ring.watched)
  child.press("e" + save_as("bob") + escape)
  expect child.sees("12 × bob") and child.sees("10 × bob")
  expect child.app.turntable.rings.map(ring => ring.watched) == before
  child.press("cccc")
  expect child.sees("10 × bob") and child.quits_without_asking()
}

test "q asks about a character that has changed since it was saved, even back to how it came" {
  var child = Child.new()
  child.press("e!" + save_as("bob") + each("!", ctrl_z, "{escape}e?") + escape)
  expect not child.quits_without_asking() and child.sees("Not saved: bob")
}

test "a failed save says why, and leaves the drawing and the old file whole" {
  Fs.files["sam.txt"] = ['x']
  var child = Child.new()
  child.press("do" + save_as("sam"))
  if each(true, false) { Fs.free_bytes = 0 } else { Fs.denied = ["sam.txt"] }
  child.press("y")
  reason = if Fs.free_bytes == 0 { system.FsError.full } else { :denied }
  expect child.sees("Couldn't save sam.txt: {reason}.") and child.marks() == [(1, 1, 'o')]
  expect file("sam.txt") == "x" and Fs.files.keys() == ["sam.txt"]
  child.press(escape)
  expect child.sees("12 × unnamed") and not child.quits_without_asking()
}

test "wherever the disk fails, no file is left in part, and only a whole save is called saved" {
  had: Text? = each(none, "x")
  if had is some(text) { Fs.files["sam.txt"] = copy text.bytes }
  var child = Child.new()
  Fs.failing_changes = [each(0..12)]
  child.press("do" + save_as("sam"))
  if child.sees("Replace it?") { child.press("y") }

  is_saved = child.sees("Saved as sam.txt")
  expect is_saved != child.sees("Couldn't save sam.txt")
  expect file("sam.txt") == "o\n" or (file("sam.txt") == had and not is_saved)
  expect Fs.files.keys().all(name => name == "sam.txt")
  child.press(escape)
  expect child.quits_without_asking() == is_saved
}

test "a file that appears while the name is being typed is asked about" {
  var child = Child.new(), other = Child.new()
  child.press("da{ctrl_s}sam")
  other.press("db{ctrl_s}sam\r")
  child.press("\r")
  expect child.sees("Replace it?") and file("sam.txt") == "b\n"
}

test "a link isn't saved through" {
  had: Text? = each(none, "x")
  if had is some(text) { Fs.files["diary"] = copy text.bytes }
  file_details.make_symlink("diary", "sam.txt")
  var child = Child.new()
  child.press("do" + save_as("sam") + "y")
  expect child.sees("Couldn't save sam.txt") and file("diary") == had
}

test "every word of the desk and its questions fits a window that the toy accepts" {
  long_name = "w".repeat(20)
  var child = Child.new([], (each(74, 75, 80, 200), each(20, 21, 60)))
  for (keys, last_words) in [
    ("d{ctrl_s}", "Draw something in it."),
    (ctrl_n + ctrl_s, "delete it with Ctrl-D."),
    ("{ctrl_z}next{escape}", "Change that row."),
    ("!" + ctrl_n.repeat(23) + right.repeat(12), "has marks."),
    (ctrl_s + long_name, "Esc cancels."),
    ("\r", "Saved as {long_name}.txt."),
    ("!{ctrl_s}\r", "any other key to go back."),
    ("y", "{system.FsError.full}."),
  ] {
    if keys == "y" { Fs.free_bytes = 0 }
    child.press(keys)
    said = child.screen().words().list().join(" ")
    expect said.contains(last_words)
      and said.contains("try it on the table")
      and not said.contains("…")
  }

  child.press("{escape}q")
  expect child.sees("any other key to go back.") and child.sees(long_name) and not child.sees("…")
}

// These tests say for themselves when to save.
type DrawingStroke = Stroke where it is not :save

test "whatever is saved loads back as the table shows it, with every mark that the desk had" (
  strokes: List<DrawingStroke>,
) {
  var child = Child.new()
  child.press("d!" + strokes.map(stroke => stroke.keys).join("") + ctrl_s)
  if child.sees("is blank") or child.sees("only says next") { return }

  child.press("sam\r")
  desk = copy child.app.visit?.desk else panic("it's still open")
  child.press(escape)
  loaded = copy started_with("sam.txt").app.ring().character
  expect child.app.ring().character == loaded and child.quits_without_asking()

  // A file drops rows at the bottom that have only no-break spaces, so those aren't compared.
  drawn = desk.now.poses.map(pose => pose.marks.filter(mark => not mark.glyph.is_blank()))
  reopened = Desk.of(loaded, desks.History {}, 0).now.poses
    .map(pose => pose.marks.filter(mark => not mark.glyph.is_blank()))
  shift = drawn[0][0].column - reopened[0][0].column
  expect reopened.map(marks => marks.map(mark => (mark.row, mark.column + shift, mark.glyph)))
    == drawn.map(marks => marks.map(mark => (mark.row, Int(mark.column), mark.glyph)))
}

test "saving all uses each character's own name if Ctrl-S would take it, and drawing if not" {
  (name, saved) = each(
    ("cat", "cat"),
    ("abcdefghijklmnopqrst", "abcdefghijklmnopqrst"),
    ("abcdefghijklmnopqrstu", "drawing"),
    ("unnamed", "drawing"),
    ("my cat", "drawing"),
    ("-cat", "drawing"),
  )
  Fs.files["club/{name}.txt"] = copy "a\nnext\nb\n".bytes
  var child = started_with("club/{name}.txt")
  child.press("+-ex{escape}")
  expect save_all(edit child.app) == [saved] and Fs.files.size == 2
  expect file("{saved}.txt") == "x\nnext\nb\n" and file("club/{name}.txt") == "a\nnext\nb\n"
  expect child.sees("12 × {saved[..3]}") and child.quits_without_asking()
}

test "saving all replaces nothing, whatever has the name" {
  Fs.files["diary"] = ['x']
  match each(0..4) {
    0 => Fs.files["drawing.txt"] = ['x']
    1 => io.make_folders("drawing.txt")
    2 => file_details.make_symlink("diary", "drawing.txt")
    else => file_details.make_symlink("nothing", "drawing.txt")
  }

  before = copy Fs.files
  var child = Child.new()
  child.press("do{escape}")
  expect save_all(edit child.app) == ["drawing-2"] and file("drawing-2.txt") == "o\n"
  expect Fs.files.size == before.size + 1 and before.all((name, bytes) => Fs.files[name] == bytes)
}

test "saving all gives characters with one name a file each, even if the disk ignores case" {
  Fs.ignores_case = true
  Fs.files["Drawing-2.txt"] = ['x']
  var child = Child.new()
  child.press("da{escape}db{escape}dc")
  expect save_all(edit child.app) == ["drawing", "drawing-3", "drawing-4"]
  expect ["drawing", "Drawing-2", "drawing-3", "drawing-4"].map(name => file("{name}.txt"))
    == ["a\n", "x", "b\n", "c\n"]
}

test "saving all writes the desk's drawing last, and not the table's older one" {
  var child = Child.new()
  child.press("e!{escape}da{escape}ce?")
  expect save_all(edit child.app) == ["drawing", "walker"] and Fs.files.size == 2
  expect file("walker.txt") is some(text) and text.starts_with("?")
}

test "saving all stops at a drawing on the desk that a file can't hold" {
  (keys, reason) = each(
    ("do{ctrl_n}{backspace}", "pose 2 is blank"),
    ("do\rNext", "row 2 of pose 1 only says next"),
  )
  var child = Child.new()
  child.press("e!{escape}{keys}")
  visit = copy child.app.visit
  expect save_all(edit child.app) fails NotSaved { name: "drawing", reason }
  expect Fs.files.keys() == ["walker.txt"] and child.app.visit == visit
  expect child.app.unsaved_names() == ["unnamed"]
}

// The characters that the files with these names load as.
fn loaded_from(names: [Text]) -> List<drawings.Character> {
  names.map(name => copy started_with("{name}.txt").app.ring().character)
}

type Strokes = List<DrawingStroke> where it.size <= 8
type Visits = List<(Opening, Strokes)> where 1 <= it.size <= 5

test "each file that s names loads as its character, and nothing else is written or replaced" (
  plan: Visits,
  ends_at_desk: Bool,
) {
  for name in ["drawing", "drawing-3", "frog"] { Fs.files["{name}.txt"] = ['x'] }
  before = copy Fs.files
  var child = Child.new()
  for index, (opening, strokes) in plan {
    child.press(opening.keys + "!" + strokes.map(stroke => stroke.keys).join(""))
    if ends_at_desk and index == plan.size - 1 { break }
    child.press(escape)
    if child.app.visit is not none { break }
  }

  child.session.resize((40, 10))
  child.press("q")
  expect Fs.files == before
  if child.session.has_quit() { return }

  var drawn = child.app.unsaved_cast().map(index => copy child.app.cast[index].character.poses)
  if child.app.visit?.desk is some(desk) and desk.is_unsaved() {
    if desk.first_fault() is not none {
      child.press("s")
      expect child.sees("Couldn't save") and Fs.files.size == before.size + drawn.size
      return
    }

    drawn.push(desk.character().poses)
  }

  child.press("s")
  :saved(names) = child.app.quitting else panic("it didn't save")
  expect child.session.has_quit() and loaded_from(names).map(each => each.poses) == drawn
  expect Fs.files.size == before.size + names.size
  expect before.all((name, bytes) => Fs.files[name] == bytes)
}

test "wherever the disk fails during s, no file is left in part, and trying again loses nothing" {
  Fs.files["drawing.txt"] = ['x']
  var child = Child.new()
  child.press("da{escape}db{escape}q")
  Fs.failing_changes = [each(0..40)]
  child.press("s")
  expect child.session.has_quit() != child.sees("Couldn't save drawing")
  Fs.failing_changes = []
  if not child.session.has_quit() { child.press("nqs") }

  expect child.session.has_quit() and file("drawing.txt") == "x"
  expect Set.of(Fs.files.values().map(bytes => bytes.utf8_lossy())) == Set.of(["x", "a\n", "b\n"])
  expect Fs.files.keys().all(name => name.starts_with("drawing") and name.ends_with(".txt"))
  :saved(names) = child.app.quitting else panic("it didn't save")
  expect loaded_from(names).map(each => each.poses[0][0]).join("") is "ab" | "b"
}

test "toys that save in one folder at the same time each get a file of their own" {
  marks = ["a", "b", "c"]
  names = simulate(only: [], () => tasks.map(marks, mark => {
    var child = Child.new()
    child.press("d{mark}{escape}")
    save_all(edit child.app)
  }))

  expect names.map(saved => saved.map(name => file("{name}.txt") else ""))
    == [["a\n"], ["b\n"], ["c\n"]]
}

// This is the same race without the rest of the toy, so that many more orders can be tried.
test "saves that want one name at the same time each get a file of their own" {
  texts: List<Text> = ["a", "b", "c"]
  names = simulate(only: [], () => tasks.map(texts, text => save_under_free_name("drawing", text)))
  expect names.map(name => file("{name}.txt") else "") == texts
}
