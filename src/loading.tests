import system { FakeDisk }
import ./samples

with Fs, Disk = FakeDisk.new()

// Saves the texts as 0.txt, 1.txt and so on, and loads them in that order.
fn load_texts(texts: [Text]) -> List<Character> {
  for i, text in texts { Fs.files["{i}.txt"] = copy text.bytes }
  samples.load_files(List.filled_by(texts.size, i => "{i}.txt"))
}

table Marks | text: Str      | columns: Int {
  blank     | ""             | 0
  dot       | "o"            | 1
  eyebrow   | " \u{361}"     | 1
  sparkle   | "ﾟ----------ﾟ" | 12
  wide      | "猫 猫"        | 5
  long      | "<-------->"   | 10
  longest   | "<---------->" | 12
}

type Indent = Int where 0 <= it <= 3
data Line { indent: Indent, marks: Marks }
type Lines = List<Line> where it.size <= 2
data DottedPose { above: Lines, dot_indent: Indent }
type Page = List<DottedPose> where 1 <= it.size <= 2
type Pages = List<Page> where 1 <= it.size <= 4

// A dot on the last line keeps the pose from being blank.
fn DottedPose.lines(self) -> List<Line> {
  copy @above + [Line { indent: @dot_indent, marks: :dot }]
}

// The lines as they're typed, so many columns further to the right.
fn DottedPose.typed(self, shift: Int) -> List<Text> {
  @lines().map(line => {
    if line.marks is :blank { "" } else { " ".repeat(shift + line.indent) + line.marks.text }
  })
}

// The poses of the character that this file belongs to.
fn poses_with(page: Page, pages: [Page]) -> List<DottedPose> {
  if page.size > 1 { return copy page }
  pages.filter(other => other.size == 1).map(other => other[0])
}

fn margin_of(poses: [DottedPose]) -> Int {
  drawn = poses.flat_map(pose => pose.lines()).filter(line => line.marks is not :blank)
  drawn.map(line => line.indent).min() else panic("every pose has a dot")
}

// The first line that ends over 12 columns from its character's margin, as the message names it.
fn first_too_wide(pages: [Page]) -> Text? {
  for file, page in pages {
    margin = margin_of(poses_with(page, pages))
    var line_number = 0
    for pose in page {
      for line in pose.lines() {
        line_number += 1
        if line.indent + line.marks.columns - margin > 12 {
          return "{file}.txt, line {line_number}"
        }
      }

      line_number += 1
    }
  }

  none
}

test "wherever on the page they're drawn, files give the same poses or the same complaint" (
  pages: Pages,
) {
  shift = each(0, 9, 40, 1000)
  texts = pages.map(page => page.map(pose => pose.typed(shift).join("\n")).join("\nnext\n"))
  loaded = load_texts(texts) catch e {
    place = first_too_wide(pages) else "no line"
    expect "{e.message}" == "{place}: this line is too wide. A pose can be 12 columns across"
    return
  }

  expect first_too_wide(pages) is none
  for character in loaded {
    file = character.name.to_int() else panic("the files are numbered")
    poses = poses_with(pages[file], pages)
    expect character.poses.map(pose => pose.join("\n"))
      == poses.map(pose => pose.typed(-margin_of(poses)).join("\n"))
  }
}

test "the line that's named is the first too wide, though a later one is too wide by itself" {
  margin = " ".repeat(20)
  too_wide = "{margin}#############"
  texts: List<Text> = each(
    ["{margin}o", "{margin}{margin}o", too_wide],
    ["{margin}o", "{margin}{margin}o", "{too_wide}\nnext\n{margin}o"],
    ["{margin}o", "{too_wide}\nnext\n{margin}o", too_wide],
  )
  _ = load_texts(texts) catch e {
    expect "{e.message}".starts_with("1.txt, line 1: this line is too wide")
    return
  }

  panic("it wasn't refused")
}
