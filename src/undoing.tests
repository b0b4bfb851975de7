// Ctrl-Z, across several visits to the desk.
import system { FakeDisk }
import ./app { App }
import ./players { Child, backspace, ctrl_s, ctrl_z, escape, shift_right }

with Fs, Disk, FileInfo, FileControl = FakeDisk.new()

test "a change that was tried on the table can still be undone" {
  var child = Child.new()
  child.press("dmine{escape}exxxx{escape}e{ctrl_z}")
  expect child.row(1) == "xxxe" and child.cursor() == (1, 4)
  child.press(ctrl_z.repeat(3))
  expect child.row(1) == "mine" and child.cursor() == (1, 1)
  expect child.app.ring().character.poses == [["xxxx"]]
  child.press(escape)
  expect child.app.ring().character.poses == [["mine"]]
  child.press("qs")
  expect Fs.files.keys() == ["drawing.txt"] and Fs.files["drawing.txt"] == "mine\n".bytes
}

test "undoing stops at the character as it came, and leaves the others alone" {
  var child = Child.new()
  child.press("ex{escape}\tez{escape}\t\te{ctrl_z}{ctrl_z}{escape}")
  rings = copy child.app.turntable.rings
  expect rings[0] == App.new([]).turntable.rings[0] and rings[1].character.poses[0][0] == "z"
  child.press("q")
  expect child.sees("Not saved: frog") and child.app.unsaved_names() == ["frog"]
}

test "undoing goes past a save to a new character's blank pose, which stops Esc" {
  var child = Child.new()
  child.press("do{ctrl_s}dot\r{escape}e{ctrl_z}")
  expect child.marks() == []
  child.press(escape)
  expect child.sees("This pose is blank")
  child.press("x{escape}")
  expect child.app.ring().character.poses == [["x"]] and Fs.files["dot.txt"] == "o\n".bytes
  child.press("q")
  expect child.sees("Not saved: dot")
}

test "undoing brings back the margin that the desk showed" {
  var child = Child.new()
  child.press("do{shift_right}{shift_right}{escape}e")
  for row in ["o", " o", "o", ""] {
    expect child.row(1) == row
    child.press(ctrl_z)
  }
}

test "a visit that ends as it began changes no ring, but its changes can be undone later" {
  var child = Child.new()
  child.press("n")
  before = copy child.app.turntable
  child.press("e!{backspace}{escape}")
  expect child.app.desk is none and child.app.turntable == before
  child.press("ne{ctrl_z}")
  expect child.marks()[0] == (1, 1, '!') and child.sees("pose 2 of 4")
}
