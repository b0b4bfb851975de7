fn is_refused(text: Str, line_number: Int, mistake: Mistake) -> Bool {
  reading = read_text(text) catch e { return e == BadDrawing { line_number, mistake } }
  _ = Character.new("any", reading.poses) catch e {
    return mistake is :too_wide and reading.first_line_numbers[e.pose_index] + e.row == line_number
  }

  false
}

test "poses are split at next, and keep the blank lines above them" {
  expect read_poses("\n o  \n/\\\n\nnext\n o\n||\n") == [["", " o", "/\\"], [" o", "||"]]
}

test "a file from another editor reads the same" {
  expect read_poses("\u{feff}a\r\n Next \r\nb\r\nNEXT\r\n\r\n") == [["a"], ["b"]]
}

test "a no-break or wide space beside next doesn't join two poses" {
  expect read_poses("a\nnext\u{a0}\nb\n\u{3000}next\nc") == [["a"], ["b"], ["c"]]
}

test "a line of dashes is the ground, and next with other words is a sign" {
  expect read_poses(" o\n---\nnext day\nnext\n O\n===\n")
    == [[" o", "---", "next day"], [" O", "==="]]
}

fn expect_drawn(line: Str) {
  expect read_poses("o\n{line}\no") == [["o", line.trim_end(), "o"]]
}

test "no row of one key divides poses, and nor does next with any other mark" {
  for byte in u8('!')..=u8('~') {
    mark = "{Char(byte)}"
    for length in 1..=12 { expect_drawn(mark.repeat(length)) }
    for line in [
      "next{mark}",
      "next {mark}",
      "{mark}next",
      "{mark} next",
      "{mark}next{mark}",
      "ne{mark}xt",
    ] {
      expect_drawn(line)
    }
  }

  for line in ["", " ", "nex", "ext", "n e x t", "next next", "- - -", "───"] { expect_drawn(line) }
}

test "the largest character is accepted" {
  pose = "############\n".repeat(6)
  character = Character.new("wall", read_poses("{pose}next\n".repeat(24)))
  expect (character.poses.size, character.columns, character.rows) == (24, 12, 6)
}

test "a mistake is reported with its line" {
  expect is_refused("", 1, :blank_pose)
  expect is_refused("next\na", 1, :blank_pose)
  expect is_refused("a\nnext\n \nnext\nb", 3, :blank_pose)
  expect is_refused("a\nnext\nb\n1234567890123", 4, :too_wide)
  expect is_refused("a\n\n\nnext\n\nb\n\nnext\n1234567890123", 9, :too_wide)
  expect is_refused("猫猫猫猫猫猫猫", 1, :too_wide)
  expect is_refused("a\nnext\n\n\n\n\n\nb\nc", 9, :too_tall)
  expect is_refused("a\nnext\n".repeat(25), 49, :too_many_poses)
  expect is_refused("a\n\tb", 2, :hidden_character)
  expect is_refused("\x1b[2J", 1, :hidden_character)
}

test "a line that the screen would leave something out of is refused" {
  expect is_refused("a\nb\u{200b}c", 2, :cant_be_shown)
  expect is_refused("a\n\u{301}", 2, :cant_be_shown)
  expect is_refused("a" + "\u{301}".repeat(50), 1, :cant_be_shown)

  // Joining two files from some editors leaves a byte order mark, which hides this divider.
  expect is_refused("a\n\u{feff}next\nb", 2, :cant_be_shown)
}

test "accents, emoji and other scripts are accepted" {
  line = each("e\u{301}", "👨\u{200d}👩\u{200d}👧", "❤\u{fe0f}", "🇫🇷", "a\u{a0}b", "猫猫猫猫猫猫")
  expect read_poses(line) == [[line]]
}

test "only the margin that all the poses share is cut off" {
  character = Character.new("dot", read_poses("   o\nnext\n\n  o"))
  expect character.poses == [[" o"], ["", "o"]] and character.columns == 2 and character.rows == 2
}

test "a pose can reach the twelfth column from the margin" {
  character = Character.new("dot", read_poses("{" ".repeat(20)}o\nnext\n{" ".repeat(31)}o"))
  expect character.poses == [["o"], ["           o"]] and character.columns == 12
}

test "a wide margin hides no other mistake" {
  margin = " ".repeat(20)
  expect is_refused("{margin}\to", 1, :hidden_character)
  expect is_refused("{margin}o\n{margin}o\u{200b}o", 2, :cant_be_shown)
  expect is_refused("{margin}o\n\u{feff}{margin}o", 2, :cant_be_shown)
}

test "a character's box fits its tallest and widest poses, wherever they come" {
  character = Character.new("dot", read_poses("o\nnext\no\no\no\nnext\no猫o\nnext\no"))
  expect (character.columns, character.rows) == (4, 3)
}

table Piece | text: Str {
  space     | " "
  stroke    | "/"
  wide      | "猫"
  accent    | "\u{301}"
  new_line  | "\n"
  divider   | "\nnext\n"
}

test "a drawing that's accepted fits the limits, and loses no mark" (pieces: List<Piece>) {
  text = pieces.map(piece => piece.text).join("")
  character = Character.new("any", read_poses(text)) catch _ { return }
  expect character.columns <= max_pose_columns and character.rows <= max_pose_rows

  marks = character.poses.map(pose => pose.join("")).join("").replace(" ", "")
  expect marks == text.replace("next", "").replace("\n", "").replace(" ", "")
}

test "any text is read or refused" (text: Text) {
  _ = Character.new("any", read_poses(text)) catch _ { return }
}

expect built_in().map(character => character.poses.size) == [4, 5, 3, 4]

fn character_in(text: Str) -> Character? {
  Character.new("any", read_poses(text)) catch _ { none }
}

// Beyond the first two planes of Unicode there are only ideographs, tags and private marks.
test "whichever mark is leftmost, a drawing that fits is the same with an indent" {
  set_time_limit(120s)
  var changed = List<Text>()
  for code in 0..0x20000 {
    mark = Char.of(u32(code)) else continue
    line = "{mark}" + "o".repeat(12 - tui.display_width("{mark}"))

    // The blank line above keeps the mark from being read as the file's byte order mark.
    at_left = character_in("\n{line}") else continue
    if character_in("\n   {line}") != at_left { changed.push(code.hex(4)) }
  }

  expect changed.first_items(5) == []
}
