// Characters, and the text that they're drawn in: one pose after another, with a line that says
// "next" between them.
import unicode
import extra/tui
import ./turns

// The side strip has to fit three poses side by side.
pub const max_pose_columns = 12
pub const max_pose_rows = 6

// No ring could show more poses than it has figures.
pub const max_poses = turns.max_figures

// A pose's lines, from the top. Blank lines above it count, and those below it are left out.
pub type Pose = List<Text> where 1 <= it.size <= max_pose_rows

pub type Poses = List<Pose> where 1 <= it.size <= max_poses

pub table Mistake  | message: LogLine {
  blank_pose       | "this pose has nothing drawn in it"
  too_wide         | "this line is too wide. A pose can be 12 columns across"
  too_tall         | "this pose is too tall. It can have 6 lines, counting blank ones above it"
  too_many_poses   | "there are too many poses. A character can have 24"
  hidden_character | "this line has a tab or another hidden character. Draw with spaces"
  cant_be_shown    | "this line has an invisible character or a stray accent, which can't be shown"
  not_utf8         | "this line isn't UTF-8 text. Save the file as UTF-8"
}

pub data BadDrawing { line_number: Int, mistake: Mistake }

pub fn decode(content: [u8]) -> Str {
  if content.find_invalid_utf8() is some(at) {
    line_number = content[..at].count(byte => byte == '\n') + 1
    fail BadDrawing { line_number, mistake: :not_utf8 }
  }

  content.utf8() else panic("it has no invalid bytes")
}

pub fn is_divider(line: Str) -> Bool {
  // **Only next.** The claims below rest on this, and would let any other line be dropped too.
  claim result == (unicode.trim(line).bytes is ['n' | 'N', 'e' | 'E', 'x' | 'X', 't' | 'T'])

  unicode.trim(line).equals_no_case_ascii("next")
}

// Each line is in its own row, and only blank space to the right and below is left out.
spec fn is_as_drawn(pose: [Text], lines: [Str]) -> Bool {
  pose.size <= lines.size and every row, line in lines {
    if row < pose.size { pose[row] == line.trim_end() } else { line.is_blank() }
  }
}

// What a text holds, with the number of the line on which each pose begins.
pub data Reading { poses: Poses, first_line_numbers: List<Int> }

pub fn read_text(text: Str) -> Reading {
  // **As drawn.** What's between the dividers becomes the poses, in order, and no mark is lost.
  claim if succeeds {
    drawings = text.lines().split_where(is_divider)
    result.poses.size <= drawings.size and every i, lines in drawings {
      is_as_drawn(if i < result.poses.size { result.poses[i] } else { [] }, lines)
    }
  }

  drawings = text.lines().split_where(is_divider)
  var poses = List<Pose>(), first_line_numbers = List<Int>(), line_number = 1
  for index, lines in drawings {
    invariant poses.size == index and every i, pose in poses { is_as_drawn(pose, drawings[i]) }

    // A divider at the very end is a slip that loses nothing.
    is_leftover = index == drawings.size - 1 and lines.all(line => line.is_blank())
    if is_leftover and not poses.is_empty() { break }

    if poses.size == max_poses { fail BadDrawing { line_number, mistake: :too_many_poses } }

    poses.push(read_pose(lines, line_number))
    first_line_numbers.push(line_number)
    line_number += lines.size + 1
  }

  Reading { poses, first_line_numbers }
}

pub fn read_poses(text: Str) -> Poses { read_text(text).poses }

// The poses as a file has them.
pub fn write_poses(poses: [List<Text>]) -> Text {
  poses.map(pose => pose.join("\n") + "\n").join("next\n")
}

fn read_pose(lines: [Str], first_line_number: Int) -> Pose {
  claim if succeeds { is_as_drawn(result, lines) }
  claim if succeeds {
    every row, line in result { mistake_in(line, row) is none }
  }

  // **Or else told where.** It's only refused if it's blank, or for a mistake on the line named.
  claim if fails BadDrawing { line_number, mistake } {
    if mistake is :blank_pose {
      line_number == first_line_number and lines.all(line => line.is_blank())
    } else {
      any row, line in lines {
        line_number == first_line_number + row and mistake_in(line.trim_end(), row) == mistake
      }
    }
  }

  last = lines.find_last_where(line => not line.is_blank())
    else fail BadDrawing { line_number: first_line_number, mistake: :blank_pose }

  var pose = List<Text>()
  for row, line in lines[..last + 1] {
    drawn = line.trim_end()
    if mistake_in(drawn, row) is some(mistake) {
      fail BadDrawing { line_number: first_line_number + row, mistake }
    }

    pose.push(drawn)
  }

  pose
}

// A line's width isn't judged here, since that depends on the character's other poses.
pub fn mistake_in(line: Str, row: Size) -> Mistake? {
  if row >= max_pose_rows { return :too_tall }
  if line.chars.any(char => char.is_unsafe_to_print()) { return :hidden_character }
  if not can_be_shown(line) { return :cant_be_shown }
  none
}

// The screen leaves out whatever has no cell to go in, so the line is tried on one.
fn can_be_shown(line: Str) -> Bool {
  marks = line[indent(line)..]
  var frame = tui.Frame.new((tui.display_width(marks), 1))
  frame.put(0, 0, marks, tui.Style {})
  frame.text().trim_end() == marks
}

// The number of bare spaces that a line begins with. One that carries an accent is part of the
// drawing, and the accent can't be shown without it. Unicode also joins a space to some marks that
// have a cell of their own, such as ﾟ, but those don't need it.
pub fn indent(line: Str) -> Size {
  claim result <= line.size and line.bytes[..result].all(byte => byte.is_space())

  spaces = line.size - line.trim_start().size
  (first_mark, _) = line.bytes.decode_char(spaces) else return spaces
  if tui.display_width("{first_mark}") > 0 { spaces } else { unicode.grapheme_start(line, spaces) }
}

// A set of poses, and the size of the box that they all fit in.
pub type Character {
  pub readonly name: Text,
  pub readonly poses: Poses,
  pub readonly columns: Size,
  pub readonly rows: Size,
}
  claim @columns <= max_pose_columns

pub data Extent { columns: Size, rows: Size }

pub fn Character.extent(self) -> Extent { Extent { columns: @columns, rows: @rows } }

pub fn Character.rename(edit self, name: Str) { @name = name }

// The widest left margin that every pose has.
fn shared_margin(poses: Poses) -> Size {
  claim every pose in poses {
    every line in pose { line.is_empty() or result <= indent(line) }
  }

  claim any pose in poses {
    any line in pose { not line.is_empty() and result == indent(line) }
  } or poses.all(pose => pose.all(line => line.is_empty()))

  drawn_lines = poses.flat_map(pose => pose.filter(line => not line.is_empty()))
  drawn_lines.map(line => indent(line)).min() else 0
}

spec fn is_moved_left(moved: [Text], pose: [Text], margin: Size) -> Bool {
  moved.size == pose.size
    and every row, line in pose { moved[row].bytes == line.bytes[min(margin, line.size)..] }
}

fn moved_left(pose: Pose, margin: Size) -> Pose {
  claim is_moved_left(result, pose, margin)

  pose.map(line => if line.is_empty() { "" } else { copy line[margin..] })
}

pub data TooWide { pose_index: Size, row: Size }

// Only a left margin that every pose shares is cut off, so the poses stay lined up as drawn.
pub fn Character.new(name: Str, poses: Poses) -> Character {
  claim if succeeds {
    result.poses.size == poses.size
      and every i, pose in poses { is_moved_left(result.poses[i], pose, shared_margin(poses)) }
  }

  // **Anywhere on the page.** It's only refused for a line that's too wide without the margin.
  claim if fails TooWide { pose_index, row } {
    pose_index < poses.size
      and row < poses[pose_index].size
      and tui.display_width(moved_left(poses[pose_index], shared_margin(poses))[row]) > 12
  }

  margin = shared_margin(poses)
  trimmed: Poses = poses.map(pose => moved_left(pose, margin))
  var columns = 0, rows = 0
  for pose_index, pose in trimmed {
    rows = max(rows, pose.size)
    for row, line in pose {
      width = tui.display_width(line)
      if width > max_pose_columns { fail TooWide { pose_index, row } }
      columns = max(columns, width)
    }
  }

  Character { name, poses: trimmed, columns, rows }
}

const walker: Str = embed "characters/walker.txt"
const frog: Str = embed "characters/frog.txt"
const spark: Str = embed "characters/spark.txt"
const bird: Str = embed "characters/bird.txt"

// The characters that come with the toy.
pub fn built_in() -> List<Character> {
  [("walker", walker), ("frog", frog), ("spark", spark), ("bird", bird)].map(((name, text)) => {
    Character.new(name, read_poses(text)) catch _ { panic("a built-in drawing is bad") }
  })
}
