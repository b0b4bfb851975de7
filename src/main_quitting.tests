// What main saves, prints and exits with when a child goes home.
import extra/tui
import ./drawings
import ./key_codes { ctrl_c, ctrl_n, ctrl_s, ctrl_z, escape, right, shift_right }
import ./main { exit_code_after, last_screen, name_file }

with main

// What's left on the terminal once the program has given it back.
fn left_on_terminal() -> Text {
  var pane = tui.Pane.new(Terminal.columns, Terminal.rows, 0)
  _ = pane.push(Stdout.out.replace("\n", "\r\n"))
  pane.frame(0).text().trim()
}

test "q and y exit with 0, and write nothing" {
  expect exit_code_after(["\tccce{right}Q{escape}", "q", "n", "q", "y"]) == 0
  expect last_screen().contains("aren't saved") and Fs.files.is_empty()
}

test "q doesn't ask about a drawing that has only been slid, whatever its leftmost mark" {
  name_file("k.txt", each("*o*", "ﾟoﾟ"))
  expect exit_code_after(["e{shift_right}", escape, "q", ctrl_c]) == 0
  expect Fs.files.keys() == ["k.txt"]
}

test "q and s save each character, exit with 0, and leave a line for each file" {
  keys = each("s", "S", "ss", "sy", "s{ctrl_c}")
  expect exit_code_after(["\t+-ez{escape}", "\tdo{escape}", "q", keys]) == 0
  expect left_on_terminal() == "Saved frog.txt\nSaved drawing.txt" and Terminal.mode is :normal
  expect Fs.files.keys() == ["frog.txt", "drawing.txt"] and Fs.files["drawing.txt"] == "o\n".bytes
  frog = Fs.files["frog.txt"].utf8_lossy()
  expect frog.starts_with("z\n\n@..@\nnext\n") and drawings.read_poses(frog).size == 5
}

test "s saves a character that's on no ring" {
  expect exit_code_after(["do{escape}", "c", "q", "S"]) == 0
  expect Fs.files.keys() == ["drawing.txt"] and left_on_terminal() == "Saved drawing.txt"
}

test "s saves a loaded character in the starting folder, and leaves the file that it came from" {
  (source, saved) =
    each(("club/my cat.txt", "drawing.txt"), ("club/cat.txt", "cat.txt"), ("cat.txt", "cat-2.txt"))
  name_file(source, "a\nnext\nb\n")
  expect exit_code_after(["+-ex{escape}", "q", "s"]) == 0 and left_on_terminal() == "Saved {saved}"
  expect Fs.files.keys() == [source, saved]
  expect Fs.files[saved] == "x\nnext\nb\n".bytes and Fs.files[source] == "a\nnext\nb\n".bytes
}

test "s shortens the longest name to make room for its number" {
  (source, saved) = ("abcdefghijklmnopqrst.txt", "abcdefghijklmnopqr-2.txt")
  name_file(source, "a\n")
  expect exit_code_after(["ex{escape}", "q", "s"]) == 0 and left_on_terminal() == "Saved {saved}"
  expect Fs.files[saved] == "x\n".bytes and Fs.files[source] == "a\n".bytes
}

test "q doesn't ask about a character whose file another was saved over" {
  name_file("cat.txt", "a\nnext\nb\n")
  expect exit_code_after(["do{ctrl_s}cat\ry{escape}", "q", ctrl_c]) == 0
  expect Fs.files.keys() == ["cat.txt"] and Fs.files["cat.txt"] == "o\n".bytes
}

test "s does nothing on the main screen, and only draws at the desk" {
  expect exit_code_after(if each(true, false) { ["s", "q"] } else { ["ds{escape}", "q", "y"] }) == 0
  expect Fs.files.is_empty() and left_on_terminal() == ""
}

test "after a failed s, Ctrl-C still quits, and only what a later s writes gets a line" {
  Fs.denied = ["drawing.txt"]
  (keys, exit_code, lines) = each(
    (ctrl_c, 130, ""),
    ("yqy", 0, ""),
    ("ye{ctrl_s}sam\r", 0, ""),
    ("ye{ctrl_s}sam\r!", 0, "Saved sam-2.txt"),
  )
  groups: List<Text> = ["\t+-ez{escape}", "\tdo{escape}", "qs", keys, escape, "qs"]
  expect exit_code_after(groups) == exit_code and left_on_terminal() == lines
  expect Fs.files.has("frog.txt") and not Fs.files.has("drawing.txt")
}

test "Ctrl-C quits at once from the desk and from every question" {
  Fs.files["a.txt"] = ['x']
  keys = each("", ctrl_s, "{ctrl_s}a\r", escape)
  expect exit_code_after(["do{keys}", if keys == escape { "q" } else { "" }, ctrl_c]) == 130
  expect Fs.files.keys() == ["a.txt"] and Fs.files["a.txt"] == ['x'] and Terminal.mode is :normal
}

test "keys that are typed ahead of a save aren't lost, and Ctrl-Z undoes" {
  expect exit_code_after(["dox{ctrl_z}{ctrl_s}a\r{ctrl_n}{ctrl_s}b\r{escape}", "q"]) == 0
  expect Fs.files["a.txt"] == "o\n".bytes and Fs.files["ab.txt"] == "o\nnext\no\n".bytes
}
