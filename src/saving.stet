// Saves drawings as NAME.txt, in the folder that the toy was started in.
import io
import ./app { App }
import ./desks { Desk, NotSaved }
import ./drawings

const max_name_size = 20

// The screen is frozen while another program's save of the same name is waited for.
const longest_wait = 2s

pub fn is_name(text: Str) -> Bool {
  1 <= text.size <= max_name_size
    and text[0] != '-'
    and text.bytes.all(byte => byte.is_letter() or byte.is_digit() or byte is '-' | '_')
}

expect ["a", "Sam_2-b", "_", "unnamed", "x".repeat(20)].all(text => is_name(text))
expect not ["", "-a", "a b", "a.b", "../a", "é", "x".repeat(21)].any(text => is_name(text))

fn is_own_name(name: Str) -> Bool { is_name(name) and name != desks.unnamed }

// A drawing that a file can't hold is refused before any name is typed.
pub fn ask_for_name(edit desk: Desk) {
  if desk.first_fault() is some((pose_index, fault)) { return desk.point_out(pose_index, fault) }
  desk.status = :naming(if is_own_name(desk.name) { desk.name } else { "" })
}

// What a save does if something already has the name.
pub type IfTaken = ask | replace

// Only the disk can say whether the name is free, in the same step as it's taken.
pub fn save_desk(edit desk: Desk, name: Str, if_taken: IfTaken) {
  // It's the desk's drawing that's written, and a file is only replaced if the caller says so.
  claim before io.save_new(_, content, _) {
    if_taken is :ask and content == (old desk).text().bytes
  }

  claim before io.save(_, content, _) {
    if_taken is :replace and content == (old desk).text().bytes
  }

  // It only counts as saved once it's on the disk, and a failure leaves the drawing alone.
  claim desk.now.poses == old desk.now.poses
  claim desk.history.kept == old desk.history.kept or io.save_new returned _ or io.save returned _

  path: Path = "./{name}.txt"
  {
    match if_taken {
      :ask => io.save_new(path, desk.text(), wait: longest_wait)
      :replace => io.save(path, desk.text())
    }
  } catch e {
    should_ask = e.reason is :exists and if_taken is :ask
    desk.status = if should_ask {
      :replacing(name)
    } else {
      :failed(NotSaved { name, reason: "{e.reason}" })
    }

    return
  }

  desk.mark_saved(name)
}

// Saves each character that quitting would lose, and returns the names that their files got. If one
// fails, those before it stay saved.
pub fn save_all(edit app: App) -> List<Text> {
  // **Nothing left out.** It saves as many as the question listed, and then none is left to lose.
  claim if succeeds { app.is_all_saved() }
  claim if succeeds {
    if (old app).unsaved_names() returns listed { result.size == listed.size }
  }

  // Even if it fails, it changes no drawing.
  claim app.cast.size == old app.cast.size
    and every i, member in app.cast { member.character.poses == (old app.cast)[i].character.poses }
  claim app.visit?.desk.now.poses == old app.visit?.desk.now.poses

  var names = List<Text>()
  unsaved = app.unsaved_cast()
  for at, index in unsaved {
    invariant names.size == at and app.visit == old app.visit
    invariant every i in 0..app.cast.size {
      app.is_saved_or_on_desk(i) or any later in at..unsaved.size { unsaved[later] == i }
    }

    names.push(save_member(edit app, index))
  }

  if edit app.visit is some(visit) and visit.desk.is_unsaved() {
    names.push(save_open_desk(edit visit.desk))
  }

  names
}

fn save_member(edit app: App, index: Size) -> Text {
  require index < app.cast.size

  // It's this character that's written, and only this one counts as saved, once it's on the disk.
  claim before save_under_free_name(_, text) {
    text == drawings.write_poses((old app.cast)[index].character.poses)
  }

  claim if succeeds {
    last save_under_free_name(_, _) returned name and name == result
  }

  claim if fails { app.cast == old app.cast }
  claim every i, member in old app.cast { i == index or app.cast.get(i) == member }
  claim if succeeds { app.is_saved_or_on_desk(index) }
  claim every i in 0..app.cast.size {
    if (old app).is_saved_or_on_desk(i) { app.is_saved_or_on_desk(i) }
  }

  character = app.cast[index].character
  name = save_under_free_name(usual_name(character.name), drawings.write_poses(character.poses))
  app.mark_saved(index, name)
  name
}

// In a window that's too small, q can be pressed before the drawing has been checked.
fn save_open_desk(edit desk: Desk) -> Text {
  claim before save_under_free_name(_, text) {
    (old desk).first_fault() is none and text == (old desk).text()
  }

  claim if succeeds {
    last save_under_free_name(_, _) returned name and name == result
  }

  claim if fails { desk.history.kept == old desk.history.kept } else { not desk.is_unsaved() }

  if desk.first_fault() is some((pose_index, fault)) {
    reason = match fault {
      :blank_pose => "pose {pose_index + 1} is blank"
      :divider(row) => "row {row + 1} of pose {pose_index + 1} only says next"
    }

    fail NotSaved { name: usual_name(desk.name), reason }
  }

  name = save_under_free_name(usual_name(desk.name), desk.text())
  desk.mark_saved(name)
  name
}

fn usual_name(name: Str) -> Text {
  if is_own_name(name) { name } else { "drawing" }
}

// Nobody has said yes to replacing a file, so a name that's taken gets a number.
fn save_under_free_name(usual: Str, text: Str) -> Text {
  claim before io.save_new(_, content, _) { content == text.bytes }
  claim if succeeds { last io.save_new(_, _, _) returned _ }

  var number = 1
  loop {
    name = numbered(usual, number)
    io.save_new("./{name}.txt", text, wait: longest_wait) catch e {
      if e.reason is not :exists { fail NotSaved { name, reason: "{e.reason}" } }
      number += 1
      continue
    }

    return name
  }
}

// A long name loses its end, so that Ctrl-S would still take it.
fn numbered(name: Str, number: Int) -> Text {
  ending = if number == 1 { "" } else { "-{number}" }
  name.first_bytes(max_name_size - ending.size) + ending
}

expect [1, 2, 10].map(number => numbered("sam", number)) == ["sam", "sam-2", "sam-10"]
expect numbered("x".repeat(20), 10) == "x".repeat(17) + "-10"
