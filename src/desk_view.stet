// What the drawing desk shows, and what each key does there.
import extra/term_ui as ui
import extra/tui { Frame, Key, Mods, Style }
import ./desks { Desk }
import ./drawings { max_pose_columns, max_pose_rows }
import ./keys
import ./paints { Looks }
import ./saving
import ./sketches { Sketch }

const hints = [
  ("Type", "draw a mark"),
  ("← → ↑ ↓", "move the cursor"),
  ("Enter", "start the next row"),
  ("Backspace", "rub out"),
  ("Shift-arrows", "slide the whole pose"),
  ("Tab Shift-Tab", "next pose, or the one before"),
  ("Ctrl-N", "add a copy of this pose"),
  ("Ctrl-D", "delete this pose"),
  ("Ctrl-Z", "undo"),
  ("Ctrl-S", "save"),
  ("Esc", "try it on the table"),
]

pub fn show(desk: Desk, looks: Looks) {
  ui.label("")
  ui.label("Drawing desk: {desk.name}", style: paints.key)
  ui.label("")
  ui.row(() => {
    ui.column(width: :fixed(24), () => {
      ui.label("pose {desk.now.pose_index + 1} of {desk.now.poses.size}")
      ui.canvas(
        height: :fixed(max_pose_rows + 2),
        (edit frame) => draw_grid(edit frame, desk, looks),
      )
      ui.label("row {desk.now.row + 1}, column {desk.now.column + 1}", style: paints.faint)
    })

    ui.column(
      width: :fill,
      () => for (key, meaning) in hints {
        ui.row(() => {
          ui.label(key, style: paints.key, width: :fixed(15))
          ui.label(meaning)
        })
      },
    )
  })

  ui.label("")
  match desk.status {
    :drawing | :typed_in_last_column => if desk.now.poses.size > 1 {
      ui.text("The faint ghost shows where the pose before has marks.", style: paints.faint)
    }
    :fault(:blank_pose) if desk.now.poses.size == 1 =>
      say("This pose is blank. Draw something in it.")
    :fault(:blank_pose) =>
      say("This pose is blank. Draw something in it, or delete it with Ctrl-D.")
    :fault(:divider(row)) =>
      say("Row {row + 1} only says next, which would divide the pose in two. Change that row.")
    :naming(typed) => {
      ui.canvas(height: :fixed(1), (edit frame) => draw_name(edit frame, typed))
      ui.text("Type up to 20 letters, digits, - or _. Enter saves, and Esc cancels.")
    }
    :replacing(name) => {
      say("{name}.txt already exists. Replace it?")
      ui.text("Press y to replace it, or any other key to go back.")
    }
    :saved => say("Saved as {desk.name}.txt.")
    :failed(not_saved) => say(not_saved.sentence())
  }
}

fn say(words: Str) { ui.text(words, style: paints.key) }

fn draw_name(edit frame: Frame, typed: Str) {
  line = "Name to save it as: {typed}"
  frame.put(0, 0, line, paints.key)
  frame.cursor = (line.size, 0)
}

// The cells are inside a border, so they begin at column 1 and row 1.
fn draw_grid(edit frame: Frame, desk: Desk, looks: Looks) {
  edge = "─".repeat(max_pose_columns)
  frame.put(0, 0, "┌{edge}┐", paints.faint)
  for row in 1..=max_pose_rows {
    frame.put(0, row, "│{" ".repeat(max_pose_columns)}│", paints.faint)
  }

  frame.put(0, max_pose_rows + 1, "└{edge}┘", paints.faint)

  draw_ghost(edit frame, desk.pose_before(), desk.pose(), looks)
  for mark in desk.pose().marks {
    frame.put(mark.column + 1, mark.row + 1, mark.glyph, paints.ink)
  }

  if desk.status is not :naming(_) | :replacing(_) {
    frame.cursor = (desk.now.column + 1, desk.now.row + 1)
  }
}

// Only a color can set a mark's own shape apart as a ghost, and an emoji ignores even that.
fn draw_ghost(edit frame: Frame, ghost: Sketch, pose: Sketch, looks: Looks) {
  shade = if pose.marks.any(mark => mark.glyph == "░") { "·" } else { "░" }
  for mark in ghost.marks {
    glyph = if looks is :colored and mark.glyph.is_ascii() { mark.glyph[..] } else { shade }
    for column in mark.column..mark.end {
      if pose.marks.any(cover => cover.overlaps(mark.row, column, column + 1)) { continue }
      frame.put(column + 1, mark.row + 1, glyph, paints.ghost)
    }
  }
}

// Returns true if the child asks to go back to the table.
pub fn press(edit desk: Desk, key: Key, mods: Mods) -> Bool {
  // **Only on y.** A file is replaced only at a yes to the question about that file.
  claim before saving.save_desk(_, name, if_taken) {
    if if_taken is :replace {
      old desk.status is :replacing(asked) and asked == name and key is :char('y' | 'Y')
    }
  }

  // **Only when asked.** A new file is only made at Enter, after a name has been asked for.
  claim before saving.save_desk(_, name, if_taken) {
    if if_taken is not :replace {
      old desk.status is :naming(typed) and typed == name and key is :enter
    }
  }

  match replace(edit desk.status, :drawing) {
    :naming(typed) => press_in_name(edit desk, typed, key, mods)
    :replacing(name) => if keys.answer(key, mods) is :yes {
      saving.save_desk(edit desk, name, :replace)
    }
    :typed_in_last_column if is_backspace(key, mods) => desk.rub_out(desk.now.column)
    _ if (key, mods) is (:escape, :plain) => return true
    else => press_on_grid(edit desk, key, mods)
  }

  false
}

fn press_in_name(edit desk: Desk, take typed: Text, key: Key, mods: Mods) {
  match (key, mods) {
    (:escape, :plain) => return
    (:enter, :plain) if saving.is_name(typed) => return saving.save_desk(edit desk, typed, :ask)
    (:char(char), :plain) if saving.is_name("{typed}{char}") => typed.push_char(char)
    _ if is_backspace(key, mods) => _ = typed.pop()
    else => {}
  }

  desk.status = :naming(typed)
}

fn press_on_grid(edit desk: Desk, key: Key, mods: Mods) {
  match (key, mods) {
    (:char(char), :plain) => desk.type_char(char)
    (:enter, :plain) => desk.start_next_row()
    (:tab, :plain) => desk.turn_to_pose(1)
    (:tab, :shift) => desk.turn_to_pose(-1)
    (:char('n'), :ctrl) => desk.copy_pose()
    (:char('d'), :ctrl) => desk.delete_pose()
    (:char('z'), :ctrl) => desk.undo()
    (:char('s'), :ctrl) => saving.ask_for_name(edit desk)
    _ if is_backspace(key, mods) => desk.backspace()
    (_, :plain) if direction(key) is some((down, right)) => desk.move_cursor(down, right)
    (_, :shift) if direction(key) is some((down, right)) => desk.slide(down, right)
    else => {}
  }
}

// Some terminals send Ctrl-H for it.
fn is_backspace(key: Key, mods: Mods) -> Bool {
  (key, mods) is (:backspace, :plain) | (:char('h'), :ctrl)
}

// How many rows down and columns right an arrow points.
table direction(key: Key) -> (i8, i8)? {
  :up    => (-1, 0)
  :down  => (1, 0)
  :left  => (0, -1)
  :right => (0, 1)
  else   => none
}
