// Characters, and the text that they're drawn in: one pose after another, with a line that says
// "next" between them.
import unicode
import extra/tui
import ./turns { max_figures }

// The side strip has to fit three poses side by side.
pub const max_pose_columns = 12
pub const max_pose_rows = 6

// A pose's lines, from the top. Blank lines above it count, and those below it are left out.
pub type Pose = List<Text> where 1 <= it.size <= max_pose_rows

// No ring could show more poses than it has figures.
pub type Poses = List<Pose> where 1 <= it.size <= max_figures

pub table Mistake  | message: LogLine {
  blank_pose       | "this pose has nothing drawn in it"
  too_wide         | "this line is too wide. A pose can be 12 columns across"
  too_tall         | "this pose is too tall. It can have 6 lines, counting blank ones above it"
  too_many_poses   | "there are too many poses. A character can have 24"
  hidden_character | "this line has a tab or another hidden character. Draw with spaces"
  cant_be_shown    | "this line has an invisible character or a stray accent, which can't be shown"
}

pub data BadDrawing { line_number: Int, mistake: Mistake }

fn is_divider(line: Str) -> Bool { line.trim().equals_no_case_ascii("next") }

pub fn read_poses(text: Str) -> Poses {
  lines = text.lines()
  var poses = List<Pose>(), start = 0
  for end in 0..=lines.size {
    if end < lines.size and not is_divider(lines[end]) { continue }

    // A divider at the very end is a slip that loses nothing.
    is_leftover = end == lines.size and lines[start..].all(line => line.is_blank())
    if is_leftover and not poses.is_empty() { break }

    if poses.size == max_figures {
      fail BadDrawing { line_number: start + 1, mistake: :too_many_poses }
    }

    poses.push(read_pose(lines[start..end], start + 1))
    start = end + 1
  }

  poses
}

fn read_pose(lines: [Str], first_line_number: Int) -> Pose {
  last = lines.find_last_where(line => not line.is_blank())
    else fail BadDrawing { line_number: first_line_number, mistake: :blank_pose }

  var pose = List<Text>()
  for row, line in lines[..last + 1] {
    drawn = line.trim_end()
    if mistake_in(drawn, row) is some(mistake) {
      fail BadDrawing { line_number: first_line_number + row, mistake }
    }

    pose.push(drawn)
  }

  pose
}

fn mistake_in(line: Str, row: Size) -> Mistake? {
  if row >= max_pose_rows { return :too_tall }
  if line.chars.any(char => char.is_unsafe_to_print()) { return :hidden_character }
  if tui.display_width(line) > max_pose_columns { return :too_wide }
  if not can_be_shown(line) { return :cant_be_shown }
  none
}

// The screen leaves out whatever has no cell to go in, so the line is tried on one.
fn can_be_shown(line: Str) -> Bool {
  var frame = tui.Frame.new((max_pose_columns, 1))
  frame.put(0, 0, line, tui.Style {})
  frame.text().trim_end() == line
}

// The number of bare spaces that a line begins with. One that carries an accent is part of the
// drawing, and the accent can't be shown without it.
pub fn indent(line: Str) -> Size {
  unicode.grapheme_start(line, line.size - line.trim_start().size)
}

// A set of poses, and the size of the box that they all fit in.
pub type Character {
  pub readonly name: Text,
  pub readonly poses: Poses,
  pub readonly columns: Size,
  pub readonly rows: Size,
}

// Only a left margin that every pose shares is cut off, so the poses stay lined up as drawn.
pub fn Character.new(name: Str, poses: Poses) -> Character {
  drawn_lines = poses.flat_map(pose => pose.filter(line => not line.is_empty()))
  margin = drawn_lines.map(line => indent(line)).min() else 0
  var trimmed = copy poses, columns = 0, rows = 0
  for edit pose in trimmed {
    rows = max(rows, pose.size)
    for edit line in pose {
      if not line.is_empty() { line = copy line[margin..] }
      columns = max(columns, tui.display_width(line))
    }
  }

  Character { name, poses: trimmed, columns, rows }
}

const walker: Str = embed "characters/walker.txt"
const frog: Str = embed "characters/frog.txt"
const spark: Str = embed "characters/spark.txt"
const bird: Str = embed "characters/bird.txt"

// The characters that come with the toy.
pub fn built_in() -> List<Character> {
  [("walker", walker), ("frog", frog), ("spark", spark), ("bird", bird)].map(((name, text)) => {
    Character.new(name, read_poses(text) catch _ { panic("a built-in drawing is bad") })
  })
}
