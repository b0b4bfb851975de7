fn Desk.type_text(edit self, text: Str) {
  for char in text.chars {
    if char == '\n' { @start_next_row() } else { @type_char(char) }
  }
}

fn Desk.drawn(self) -> List<Text> { @now.poses.map(pose => pose.lines().join("\n")) }

fn Desk.point_out_first_fault(edit self) {
  (pose_index, fault) = @first_fault() else panic("there's no fault")
  @point_out(pose_index, fault)
}

fn desk_with(text: Str, pose_index: Size = 0) -> Desk {
  Desk.of(Character.new("sam", drawings.read_poses(text)), History {}, pose_index)
}

test "the cursor stops at the edges, and Enter does nothing on the last row" {
  var desk = Desk.blank()
  desk.move_cursor(-1, -1)
  expect (desk.now.row, desk.now.column) == (0, 0)
  desk.type_text("\n\n\n\n\nabcdefghijklm\n")
  desk.move_cursor(1, 1)
  expect (desk.now.row, desk.now.column) == (5, 11) and desk.drawn() == ["\n\n\n\n\nabcdefghijkm"]
}

test "a character that's ignored doesn't move the cursor" {
  var desk = Desk.blank()
  desk.type_text("🐸\u{301}")
  expect desk.now.column == 2
}

test "Backspace blanks the cell to the left, or the first cell from there" {
  var desk = desk_with("abc")
  desk.move_cursor(0, 2)
  desk.backspace()
  expect desk.drawn() == ["a c"] and desk.now.column == 1
  desk.move_cursor(0, -1)
  desk.backspace()
  expect desk.drawn() == ["  c"] and desk.now.column == 0
}

test "a copy goes after its pose, and deleting goes to the one before, or else the first" {
  var desk = desk_with("a\nnext\nb\nnext\nc", 1)
  desk.copy_pose()
  expect desk.drawn() == ["a", "b", "b", "c"] and desk.now.pose_index == 2
  for (drawn, pose_index) in [("abc", 1), ("ac", 0), ("c", 0), ("c", 0)] {
    desk.delete_pose()
    expect desk.drawn().join("") == drawn and desk.now.pose_index == pose_index
  }
}

test "undo shows the pose that the change was in, and skips keys that changed nothing" {
  var desk = desk_with("a\nnext\nb\nnext\nc", 1)
  desk.type_text("x  ")
  desk.slide(-1, 0)
  desk.turn_to_pose(1)
  desk.delete_pose()
  desk.turn_to_pose(-1)
  desk.undo()
  expect desk.drawn() == ["a", "x", "c"] and desk.now.pose_index == 2
  desk.undo()
  expect desk.is_as_opened() and desk.now.pose_index == 1 and desk.now.column == 0
}

test "undo goes all the way back to opening, however far that is" {
  var desk = desk_with("o")
  for _ in 0..2500 { desk.type_text("ab") }
  for _ in 0..4999 { desk.undo() }
  expect desk.drawn() == ["a"]
  desk.undo()
  desk.undo()
  expect desk.is_as_opened()
}

test "a drawing that's put back by hand is as it was opened" {
  var desk = desk_with("o")
  desk.type_text("x\nx")
  desk.backspace()
  desk.move_cursor(-1, 0)
  expect not desk.is_as_opened()
  desk.type_text("o")
  expect desk.is_as_opened()
}

test "a character that's opened is written as it would be drawn in a file, and is the same again" {
  character = drawings.built_in()[each(0..4)]
  desk = Desk.of(character, History {}, 0)
  expect desk.first_fault() is none and desk.character() == character
  expect desk_with("  o \n\nNEXT\n\n 猫").text() == " o\nnext\n\n猫\n"
}

test "the file keeps the margin that the desk shows, and the table cuts it off" {
  var desk = desk_with("o")
  desk.slide(1, 1)
  expect desk.text() == "\n o\n" and desk.character().poses == [["", "o"]]
}

test "a blank pose is a fault, even the last, which a file would quietly lose" {
  var desk = desk_with("a\nnext\nb\nnext\nc", each(0..3))
  blank_index = copy desk.now.pose_index
  desk.type_text(each(" ", "\u{a0}", "\u{3000}"))
  desk.turn_to_pose(1)
  desk.point_out_first_fault()
  expect desk.status == :fault(:blank_pose) and desk.now.pose_index == blank_index
}

test "the desk goes to the first fault of either kind" {
  var desk = desk_with("a\nnext\nb\nnext\nc", 2)
  desk.type_text(" ")
  desk.turn_to_pose(-1)
  desk.type_text("\n\n" + each("next", "  NEXT", "\u{a0}neXt") + "\nnext\n")
  desk.turn_to_pose(-1)
  desk.point_out_first_fault()
  expect desk.status == :fault(:divider(2))
  expect (desk.now.pose_index, desk.now.row) == (1, 2)

  desk.turn_to_pose(-1)
  desk.move_cursor(-2, 0)
  desk.backspace()
  desk.turn_to_pose(1)
  desk.point_out_first_fault()
  expect desk.status == :fault(:blank_pose) and desk.now.pose_index == 0
}

test "next with any other mark is no fault" {
  var desk = Desk.blank()
  desk.type_text("next day\n[NEXT]")
  expect desk.first_fault() is none and desk.character().poses == [["next day", "[NEXT]"]]
}
