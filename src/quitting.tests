// What q does when there's a drawing to lose.
import ./players { Child, backspace, ctrl_z, escape, right, shift_right, up }

fn Child.is_asked(edit self) -> Bool { @sees("aren't saved") and not @session.has_quit() }

test "q asks about a changed character, and any key but y only goes back" {
  var child = Child.new()
  child.press("\tccce{right}Q{escape}" + each("", "?"))
  before = child.frame().runs()
  child.press("q")
  expect child.is_asked() and child.sees("Not saved: walker")
  child.press(
    each("n", "q", "e", "d", "?", " ", "+", "\t", "\r", "\x19", "\x0c", escape, up, ctrl_z)
  )
  expect child.frame().runs() == before and not child.session.has_quit()
  child.press("q" + each("y", "Y"))
  expect child.session.has_quit()
}

test "q asks about a character that's on no ring any more" {
  var child = Child.new()
  child.press(each("do{escape}c", "e!{escape}c", "\t\te!{escape}1") + "q")
  expect child.is_asked()
}

test "q names every character that isn't saved" {
  var child = Child.new()
  child.press("do{escape}\te!{escape}q")
  expect child.sees("Not saved: frog, unnamed")
}

test "opening a changed character again doesn't make it saved" {
  var child = Child.new()
  child.press(each("e!", "do") + "{escape}e" + each("", "{right}{right}?") + "{escape}q")
  expect child.is_asked()
}

test "q doesn't ask if every character is as it came" {
  var child = Child.new()
  child.press(
    each(
      "d{escape}",
      "e{escape}",
      "e!{escape}e{backspace}{escape}",
      "e" + "{shift_right}\t".repeat(4) + escape,
    )
  )
  child.press("q")
  expect child.session.has_quit()
}

test "in a window that's too small for the desk, q asks about what's on it" {
  var child = Child.new()
  child.press(each("do", "dnext", "e!", "e!{escape}e", "e!{escape}d"))
  marks = child.marks()
  child.session.resize((40, 10))
  expect child.sees("Press q to quit")
  child.press("q")
  expect child.is_asked()
  child.press("n")
  child.session.resize((80, 24))
  expect child.marks() == marks
}

test "in a window that's too small for the desk, q quits if nothing would be lost" {
  var child = Child.new()
  child.press(each("d", "e", "e!{escape}e{backspace}"))
  child.session.resize((40, 10))
  _ = child.frame()
  child.press("q")
  expect child.session.has_quit()
}
