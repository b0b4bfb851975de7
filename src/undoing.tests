// Ctrl-Z, across several visits to the desk.
import system { FakeDisk }
import ./app { App }
import ./children { Child }
import ./drawings
import ./key_codes { backspace, ctrl_d, ctrl_n, ctrl_s, ctrl_z, escape, shift_down, shift_right }
import ./visits { Opening, Stroke }

with Fs, Disk, FileInfo, FileControl = FakeDisk.new()

test "a change that was tried on the table can still be undone" {
  var child = Child.new()
  child.press("dmine{escape}exxxx{escape}e{ctrl_z}")
  expect child.row(1) == "xxxe" and child.cursor() == (1, 4)
  child.press(ctrl_z.repeat(3))
  expect child.row(1) == "mine" and child.cursor() == (1, 1)
  expect child.app.ring().character.poses == [["xxxx"]]
  child.press(escape)
  expect child.app.ring().character.poses == [["mine"]]
  child.press("qs")
  expect Fs.files.keys() == ["drawing.txt"] and Fs.files["drawing.txt"] == "mine\n".bytes
}

test "undoing stops at the character as it came, and leaves the others alone" {
  var child = Child.new()
  child.press("ex{escape}\tez{escape}\t\te{ctrl_z}{ctrl_z}{escape}")
  rings = copy child.app.turntable.rings
  expect rings[0] == App.new([]).turntable.rings[0] and rings[1].character.poses[0][0] == "z"
  child.press("q")
  expect child.sees("Not saved: frog") and child.app.unsaved_names() == ["frog"]
}

test "undoing goes past a save to a new character's blank pose, which stops Esc" {
  var child = Child.new()
  child.press("do{ctrl_s}dot\r{escape}e{ctrl_z}")
  expect child.marks() == []
  child.press(escape)
  expect child.sees("This pose is blank")
  child.press("x{escape}")
  expect child.app.ring().character.poses == [["x"]] and Fs.files["dot.txt"] == "o\n".bytes
  child.press("q")
  expect child.sees("Not saved: dot")
}

test "undoing brings back the margin that the desk showed" {
  var child = Child.new()
  child.press("do{shift_right}{shift_right}{escape}e")
  for row in ["o", " o", "o", ""] {
    expect child.row(1) == row
    child.press(ctrl_z)
  }
}

test "a visit that ends as it began changes no ring, but its changes can be undone later" {
  var child = Child.new()
  child.press("n")
  before = copy child.app.turntable
  child.press("e!{backspace}{escape}")
  expect child.app.visit is none and child.app.turntable == before
  child.press("ne{ctrl_z}")
  expect child.marks()[0] == (1, 1, '!') and child.sees("pose 2 of 4")
}

// Every visit here has to end with Esc, which a row that says next or a pose with only no-break
// spaces would stop.
type HarmlessStroke = Stroke where it is not :divider | :hard_space
type Strokes = List<HarmlessStroke> where it.size <= 8
type Visits = List<(Opening, Strokes)> where it.size <= 6

// Every pose on the desk, with its margin, and where the child is among them.
data Sight { poses: List<List<Text>>, pose_index: Size, cursor: (Int, Int) }

fn Child.sight(edit self) -> Sight {
  cursor = @cursor()
  desk = @app.visit?.desk else panic("the desk isn't open")
  Sight { poses: desk.now.poses.map(pose => pose.lines()), pose_index: desk.now.pose_index, cursor }
}

// `trail` has what was seen just before each change to this character that hasn't been undone.
fn Child.make(edit self, stroke: Stroke, edit trail: List<Sight>) {
  before = @sight()
  @press(stroke.keys)
  if stroke is :save {
    if @sees("save it as") { @press("{backspace.repeat(20)}{Fs.files.size}\r") }
    return
  }

  if stroke is :undo {
    expect @sight() == (trail.pop() else before)
  } else if @sight().poses != before.poses {
    trail.push(before)
  }
}

// Each character is known by its place in the cast, which `c` moves a ring along.
test "every change to a character can be undone, and undoing touches no other" (plan: Visits) {
  var child = Child.new(), trails = List.filled(4, List<Sight>()), on_ring = [0, 1, 2]
  for (opening, strokes) in plan {
    child.press(opening.keys)
    edit index = on_ring[child.app.selected]
    if opening is :next_character { index = (index + 1) % trails.size }
    if opening is :new {
      index = trails.size
      trails.push([])
    }

    for stroke in strokes { child.make(stroke, edit trails[index]) }

    // Blank poses are filled in, so that Esc works and a new character isn't dropped.
    for _ in 0..child.sight().poses.size {
      if child.marks().is_empty() { child.make(:letter, edit trails[index]) }
      child.make(:next_pose, edit trails[index])
    }

    before = copy child.app.cast
    child.press(escape)
    expect child.app.visit is none
    for i, member in before { expect i == index or child.app.cast[i] == member }
  }

  child.press("c".repeat(trails.size - on_ring[child.app.selected]))
  for index, edit trail in trails {
    child.press("e")
    for _ in 0..=trail.size { child.make(:undo, edit trail) }

    if drawings.built_in().get(index) is some(character) {
      expect child.sight().poses.map(pose => pose.join("\n"))
        == character.poses.map(pose => pose.join("\n"))
    } else {
      expect child.sight().poses == [[]]
    }

    child.press("o{escape}c")
  }
}

test "a new character that's left blank is dropped, with its changes" {
  var child = Child.new()
  before = child.frame().runs()
  child.press("do{backspace}{escape}")
  expect child.frame().runs() == before
  child.press("d{ctrl_z}")
  expect child.marks() == []
  child.press("{escape}q")
  expect child.session.has_quit() and Fs.files.is_empty()
}

test "a file that's listed twice has its own changes to undo each time" {
  var child = Child.new(List.filled(2, drawings.Character.new("a", [["a"], ["b"]])))
  child.press("+-ex{escape}\t+-e{ctrl_z}")
  expect child.row(1) == "a"
  child.press("{escape}\te")
  expect child.row(1) == "x"
  child.press(ctrl_z)
  expect child.row(1) == "a"
  child.press("{escape}q")
  expect child.session.has_quit()
}
