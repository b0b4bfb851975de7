// Saves the desk's drawing as NAME.txt, in the folder that the toy was started in.
import io
import ./desks { Desk }

const max_name_size = 20

// The screen is frozen while another program's save of the same name is waited for.
const longest_wait = 2s

pub fn is_name(text: Str) -> Bool {
  1 <= text.size <= max_name_size
    and text[0] != '-'
    and text.bytes.all(byte => byte.is_letter() or byte.is_digit() or byte is '-' | '_')
}

expect ["a", "Sam_2-b", "_", "unnamed", "x".repeat(20)].all(text => is_name(text))
expect not ["", "-a", "a b", "a.b", "../a", "é", "x".repeat(21)].any(text => is_name(text))

// A drawing that a file can't hold is refused before any name is typed.
pub fn ask_for_name(edit desk: Desk) {
  if not desk.check() { return }
  is_offered = is_name(desk.name) and desk.name != desks.unnamed
  desk.message = :naming(if is_offered { desk.name } else { "" })
}

// Only the disk can say whether the name is free, in the same step as it's taken.
pub fn save_new(edit desk: Desk, name: Str) {
  claim before io.save_new(_, content, _) { content == (old desk).text().bytes }

  // It only counts as saved once it's on the disk, and a failure leaves the drawing alone.
  claim desk.poses == old desk.poses
  claim desk.kept == old desk.kept or io.save_new returned _

  io.save_new("./{name}.txt", desk.text(), wait: longest_wait) catch e {
    desk.message = if e.reason is :exists { :replacing(name) } else { :failed(name, "{e.reason}") }
    return
  }

  desk.mark_saved(name)
}

pub fn save_over(edit desk: Desk, name: Str) {
  claim before io.save(_, content, _) { content == (old desk).text().bytes }
  claim desk.poses == old desk.poses
  claim desk.kept == old desk.kept or io.save returned _

  io.save("./{name}.txt", desk.text()) catch e {
    desk.message = :failed(name, "{e.reason}")
    return
  }

  desk.mark_saved(name)
}
