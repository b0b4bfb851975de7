import ./children { Child }
import ./key_codes {
  backspace, ctrl_d, ctrl_h, ctrl_n, ctrl_s, ctrl_z, down, escape, left, page_up, right, up,
}

test "e opens the watched pose over its ghost, and Esc after an undo changes nothing" {
  var child = Child.new()
  child.press("+-nn")
  before = child.frame().runs()
  child.press("e")
  expect child.sees("walker") and child.sees("pose 3 of 4") and child.cursor() == (1, 1)
  expect child.ghosts() == [(2, 1, '(')]
  child.press("\t\t")
  expect child.sees("pose 1 of 4")
  child.press("q")
  expect child.marks()[0] == (1, 1, 'q')
  child.press(ctrl_z + escape)
  expect child.frame().runs() == before and child.sees("now #3")
}

test "Ctrl-Z puts the cursor back where it was, so typing again leaves no gap" {
  var child = Child.new()
  abc = [(1, 1, 'a'), (1, 2, 'b'), (1, 3, 'c')]
  child.press("dabX{ctrl_z}c")
  expect child.marks() == abc
  child.press(backspace + down + down + ctrl_z)
  expect child.marks() == abc and child.cursor() == (1, 4)
}

test "a change shows in both rings that have the character" {
  var child = Child.new()
  child.press("\tccc")
  sparks = copy child.app.turntable.rings[2]
  child.press("e{right}Q{escape}")
  [outer, middle, inner] = child.app.turntable.rings else panic("there are three rings")
  expect [outer, middle].all(ring => ring.character.poses[0] == [" Q", `/|\`, `/ \`])
  expect (outer.count, middle.count) == (12, 10) and inner == sparks
  expect child.sees("12 × walker") and child.sees("10 × walker") and child.sees("Q")
}

test "Esc is refused for a row that says next or a blank pose, unless nothing has changed" {
  var child = Child.new()
  before = child.frame().runs()
  child.press("dNext\r{escape}")
  expect child.sees("only says next") and child.cursor().0 == 1
  child.press(ctrl_z.repeat(4) + escape)
  expect child.frame().runs() == before

  child.press("do{ctrl_n}{backspace}\t{escape}")
  expect child.sees("pose 2 of 2") and child.sees("This pose is blank")
  child.press(ctrl_d)
  expect child.sees("pose 1 of 1") and not child.sees("blank")
  one_pose = child.frame().runs()
  child.press(ctrl_d)
  expect child.frame().runs() == one_pose
  child.press(ctrl_n.repeat(30))
  expect child.sees("pose 24 of 24")
}

test "no flash happens at the desk, and they go on afterward" {
  var child = Child.new()
  child.press(" ")
  child.wait(150ms)
  child.wait(100ms)
  before = copy child.app.turntable
  child.press("e")
  child.wait(3s)
  child.press(up + right + escape)
  child.wait(149ms)
  expect child.app.turntable == before and child.sees("Space pause")
  child.wait(1ms)
  expect child.app.turntable.angle == 2 * before.angle
}

test "an emoji's ghost is only a shade, even where a mark covers half of it" {
  var child = Child.new()
  child.press("d🐸🐸{ctrl_n}{backspace}{backspace}{backspace}x")
  expect child.marks() == [(1, 2, 'x')]
  expect child.ghosts() == [(1, 1, '░'), (1, 3, '░'), (1, 4, '░')]
  child.press("░")
  expect child.ghosts() == [(1, 1, '·'), (1, 4, '·')]
}

test "Caps Lock doesn't matter for e and d, and Backspace may come as Ctrl-H" {
  var child = Child.new()
  child.press("Dab{ctrl_h}")
  expect child.sees("unnamed") and child.marks() == [(1, 1, 'a')]
  child.press("{left} {escape}E")
  expect child.sees("pose 1 of 4")
}

test "in a window that's too small, the desk can't be opened or drawn on" {
  var child = Child.new([], (73, 20))
  child.press(each("e", "d"))
  child.session.resize((80, 24))
  expect child.sees("Walks in place")

  child.press("do")
  child.session.resize((74, 19))
  expect child.sees("bigger")
  child.press("x{escape}")
  child.session.resize((74, 20))
  expect child.marks() == [(1, 1, 'o')]
}

test "Backspace rubs out the mark that was just typed in column 12, and otherwise the one before" {
  var child = Child.new()
  child.press("dabcdefghijkl{backspace}")
  expect child.row(1) == "abcdefghijk" and child.cursor() == (1, 12)
  child.press(backspace)
  expect child.row(1) == "abcdefghij" and child.cursor() == (1, 11)
  child.press("kl\r{up}ABCDEFGHIJK{backspace}")
  expect child.row(1) == "ABCDEFGHIJ l" and child.cursor() == (1, 11)
}

test "any other key after typing in column 12 leaves Backspace to move left" {
  var child = Child.new()
  between = each(right, up, "\t", "猫", page_up, "m{ctrl_z}", "{ctrl_s}{escape}")
  child.press("dabcdefghijkl{between}{backspace}")
  expect child.row(1) == "abcdefghij l" and child.cursor() == (1, 11)
}

test "in every column, Backspace takes back just what was typed" {
  var child = Child.new()
  (column, typed) = (each(0..12), each("x", "#", " ", "猫"))
  width = tui.display_width(typed)
  if column + width > 12 { return }

  child.press("d############\r{up}{right.repeat(column)}{typed}" + each(backspace, ctrl_h))
  expect child.row(1).pad_end(12) == ("#".repeat(column) + " ".repeat(width)).pad_end(12, '#')
}
