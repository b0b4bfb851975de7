// What q does when there's a drawing to lose.
import system { FakeDisk }
import ./children { Child }
import ./drawings
import ./key_codes { backspace, ctrl_l, ctrl_s, ctrl_y, ctrl_z, escape, right, shift_right, up }

with Fs, Disk, FileInfo, FileControl = FakeDisk.new()

fn Child.is_asked(edit self) -> Bool { @sees("aren't saved") and not @session.has_quit() }

test "q asks about a changed character, and any key but s or y only goes back" {
  var child = Child.new()
  child.press("\tccce{right}Q{escape}" + each("", "?"))
  before = child.frame().runs()
  child.press("q")
  expect child.is_asked() and child.sees("Not saved: walker")
  child.press(
    each("n", "q", "e", "d", "?", " ", "+", "\t", "\r", ctrl_y, ctrl_l, escape, up, ctrl_z, ctrl_s)
  )
  expect child.frame().runs() == before and not child.session.has_quit()
  child.press("q" + each("y", "Y"))
  expect child.session.has_quit() and Fs.files.is_empty()
}

test "q asks about a character that's on no ring any more" {
  var child = Child.new()
  child.press(each("do{escape}c", "e!{escape}c", "\t\te!{escape}1") + "q")
  expect child.is_asked()
}

test "q names every character that isn't saved" {
  var child = Child.new()
  child.press("do{escape}\te!{escape}q")
  expect child.sees("Not saved: frog, unnamed")
  expect child.sees("s to save them and quit") and child.sees("y to quit and lose them")
}

test "opening a changed character again doesn't make it saved" {
  var child = Child.new()
  child.press(each("e!", "do") + "{escape}e" + each("", "{right}{right}?") + "{escape}q")
  expect child.is_asked()
}

test "q doesn't ask if every character is as it came" {
  var child = Child.new()
  child.press(
    each(
      "d{escape}",
      "e{escape}",
      "e!{escape}e{backspace}{escape}",
      "e" + "{shift_right}\t".repeat(4) + escape,
    )
  )
  child.press("q")
  expect child.session.has_quit()
}

test "in a window that's too small for the desk, q asks about what's on it" {
  var child = Child.new()
  child.press(each("do", "dnext", "e!", "e!{escape}e", "e!{escape}d"))
  marks = child.marks()
  child.session.resize((40, 10))
  expect child.sees("Press q to quit")
  child.press("q")
  expect child.is_asked()
  child.press("n")
  child.session.resize((80, 24))
  expect child.marks() == marks
}

test "in a window that's too small for the desk, q quits if nothing would be lost" {
  var child = Child.new()
  child.press(each("d", "e", "e!{escape}e{backspace}"))
  child.session.resize((40, 10))
  _ = child.frame()
  child.press("q")
  expect child.session.has_quit()
}

test "s saves what's on the desk in a window that's too small for it" {
  var child = Child.new()
  child.press("do")
  child.session.resize((40, 10))
  child.press("q")
  expect child.sees("s to save") and child.sees("Not saved: unnamed")
  child.press("s")
  expect child.session.has_quit() and child.app.quitting == :saved(["drawing"])
  expect Fs.files.keys() == ["drawing.txt"] and Fs.files["drawing.txt"] == "o\n".bytes
}

test "s doesn't save a drawing that wouldn't load, and the desk still has it" {
  var child = Child.new()
  child.press("dnext")
  marks = child.marks()
  child.session.resize((40, 10))
  child.press("qs")
  expect child.says("Couldn't save drawing.txt: row 1 of pose 1 only says next.")
  child.press("y")
  child.session.resize((80, 24))
  expect child.marks() == marks and not child.session.has_quit() and Fs.files.is_empty()
}

test "a failed s stops there and says why, the next key only goes back, and the rest can be saved" {
  var child = Child.new([], each((74, 20), (80, 24)))
  child.press("\t+-ez{escape}\tdo{escape}")
  table = child.frame().runs()
  child.press("q")
  expect child.says("y to quit and lose them. Press any other key to go back.")
  expect child.sees("Not saved: frog, unnamed") and not child.sees("…")

  Fs.free_bytes = drawings.write_poses(child.app.turntable.rings[1].character.poses).size
  child.press("s")
  expect child.says("Couldn't save drawing.txt: {system.FsError.full}. Press any key to go back.")
  expect Fs.files.keys() == ["frog.txt"] and not child.sees("…")

  Fs.free_bytes = 1000
  child.press(each("y", "s", "q", "e", "+", " ", "\r", escape, ctrl_z))
  expect child.frame().runs() == table and not child.session.has_quit() and Fs.files.size == 1
  child.press("q")
  expect child.sees("Not saved: unnamed")
  child.press("s")
  expect child.session.has_quit() and child.app.quitting == :saved(["drawing"])
  expect Fs.files.keys() == ["frog.txt", "drawing.txt"]
}

test "nothing is tried after a write that fails, and what was written has its file's name" {
  Fs.denied = ["drawing-2.txt"]
  var child = Child.new()
  child.press("da{escape}\tdb{escape}\tdc{escape}qs")
  expect child.sees("Couldn't save drawing-2.txt") and Fs.files.keys() == ["drawing.txt"]
  child.press("n")
  expect child.sees("12 × drawing") and child.sees("10 × unnamed") and child.sees("6 × unnamed")
}

test "in the smallest window, the question's keys and a failure are whole however much is unsaved" {
  name = "w".repeat(20)
  var child = Child.new(List.filled(60, drawings.Character.new(name, [["o"]])), (74, 20))
  child.press("e!{escape}c".repeat(60) + "q")
  expect child.sees("aren't saved") and child.sees("Not saved: {name}")
  expect child.says(
    "save them and quit, or y to quit and lose them. Press any other key to go back."
  )
  Fs.free_bytes = 0
  child.press("s")
  expect child.says("Couldn't save {name}.txt: {system.FsError.full}. Press any key to go back.")
}

test "a toy that's playing plays on behind the question" {
  var child = Child.new([drawings.Character.new("many", List.filled(24, ["o"]))])
  child.press("ex{escape} q")
  expect child.sees("Not saved: many")
  for _ in 0..20 { child.wait(50ms) }
  child.press("n")
  expect child.sees("Space pause") and child.sees("now #7")
}
