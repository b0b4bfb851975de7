// What main does with the files that are named on its command line.
import ./main { last_screen, name_file, run_toy }

with main

// Runs the program on these files, and quits after a second.
fn run_with(files: [(Text, Text)]) -> u8 {
  for (name, text) in files { name_file(name, text) }

  Stdin.after(1s, "q")
  run_toy()
}

// Runs the program afresh, and returns its last screen, or else its complaint.
fn outcome_of(files: [(Text, Text)]) -> Text {
  (Env.arguments, Stdout.out, Log.lines) = ([], [], [])
  exit_code = run_with(files)
  expect exit_code == if Log.lines.is_empty() { 0 } else { 1 }
  if exit_code == 0 { last_screen() } else { Log.lines.join("\n") }
}

fn indented(spaces: Int, line: Str) -> Text { " ".repeat(spaces) + line }

fn too_wide_at(file: Str, line_number: Int) -> Text {
  "strobe: {file}, line {line_number}: this line is too wide. A pose can be 12 columns across"
}

// Anything that spoils a line: bytes that aren't UTF-8, a character that's cut short, a tab, an
// invisible character, or too many columns.
const spoilers: List<List<u8>> = [
  [0xb0],
  [0xe2, 0x94],
  ['\t', 'o'],
  copy "\u{200b}o".bytes,
  copy "############".bytes,
]

test "a file's poses are stood on the table" {
  expect run_with([("cat.txt", "=^.^=\nnext\n=^o^=\n")]) == 0
  expect Stdout.out.contains("12 × cat") and Stdout.out.contains("=^o^=")
}

test "files with one drawing each are the poses of one character" {
  expect run_with([("sit.txt", "s1"), ("dog.txt", "d1\nnext\nd2"), ("hop.txt", "s2")]) == 0
  expect Stdout.out.contains("12 × sit") and Stdout.out.contains("10 × dog")
  expect Stdout.out.contains("s2") and not Stdout.out.contains("× hop")
}

test "single drawings play in the order that they were listed, lined up as they were drawn" {
  // There are six flashes before it quits, so the eye is back on the first of three poses.
  expect run_with([("b.txt", "  first"), ("c.txt", "   second"), ("a.txt", "  third")]) == 0
  expect last_screen().contains("now #1   next #2") and last_screen().contains(" first      second")
}

test "single drawings don't join a character that was listed before them" {
  expect run_with([("dog.txt", "d1\nnext\nd2"), ("sit.txt", "s1"), ("hop.txt", "s2")]) == 0
  expect last_screen().contains("10 × sit")
  expect (last_screen().count("s1"), last_screen().count("s2")) == (5, 5)
}

test "c reaches a fourth file, which had no ring to start with" {
  Stdin.after(500ms, "ccc")
  expect run_with(["a", "b", "c", "d"].map(name => ("{name}.txt", "{name}1\nnext\n{name}2"))) == 0
  expect last_screen().contains("▸12 × d")
}

test "twenty-four single drawings are accepted" {
  expect run_with(List.filled_by(24, i => ("{i + 1}.txt", "o"))) == 0
  expect Stdout.out.contains("24 × 1")
}

test "a twenty-fifth single drawing is refused" {
  expect run_with(List.filled_by(25, i => ("{i + 1}.txt", "o"))) == 1
  expect Log.lines == ["strobe: 25.txt: there are too many poses. A character can have 24"]
}

test "a bad drawing is reported before the screen is taken" {
  expect run_with([("cat.txt", "o\nnext\n1234567890123")]) == 1 and Stdout.out.is_empty()
  expect Log.lines
    == ["strobe: cat.txt, line 3: this line is too wide. A pose can be 12 columns across"]
}

test "a small drawing in the middle of the page is shown as it is at the left" {
  at_left = outcome_of([("a.txt", "\\o/\nnext\n_o_")])
  expect at_left.contains("_o_")
  expect outcome_of([("a.txt", "{indented(12, `\o/`)}\nnext\n{indented(12, "_o_")}")]) == at_left
}

test "the twelve columns are counted from the margin that all the poses share" {
  screen = outcome_of([("a.txt", "{indented(20, "o")}\nnext\n{indented(31, "o")}")])
  expect screen == outcome_of([("a.txt", "o\nnext\n{indented(11, "o")}")])
  expect outcome_of([("a.txt", "{indented(20, "o")}\nnext\n{indented(32, "o")}")])
    == too_wide_at("a.txt", 3)
}

test "an indent isn't counted even if the leftmost mark would join up with it" {
  at_left = outcome_of([("k.txt", "ﾟ+.(^___^).+")])
  expect at_left.contains("(^___^)") and outcome_of([("k.txt", "    ﾟ+.(^___^).+")]) == at_left
  expect outcome_of([("k.txt", "    ﾟ+.(^____^).+")]) == too_wide_at("k.txt", 1)
}

test "single drawings that each fit can be too wide together" {
  a = ("a.txt", indented(20, "o"))
  b = ("b.txt", indented(32, "o"))
  expect outcome_of([a]).contains("12 × a") and outcome_of([b]).contains("12 × b")
  expect outcome_of([a, b]) == too_wide_at("b.txt", 1)
  expect outcome_of([b, a]) == too_wide_at("b.txt", 1)
}

test "a bad drawing stops the toy even among good ones, and its own file is named" {
  expect run_with([("cat.txt", "o"), ("dog.txt", "o\no\u{200b}"), ("owl.txt", "o")]) == 1
  expect Stdout.out.is_empty()
  expect Log.lines == [
    "strobe: dog.txt, line 2: this line has an invisible character or a stray accent, which can't be shown",
  ]
}

test "a file that isn't UTF-8 is refused, with the line" {
  name_file("cat.txt", ['o', '\n', 0xb0])
  expect run_toy() == 1 and Stdout.out.is_empty()
  expect Log.lines
    == ["strobe: cat.txt, line 2: this line isn't UTF-8 text. Save the file as UTF-8"]
}

test "whatever spoils a line of a file, the message names that line" {
  lines = ["\u{feff}o", "猫", "next", "", "é/", "next", "o"]
  spoiled = each(0, 1, 4, 6)
  (spoiler, ending) = (spoilers[each(0..spoilers.size)], each("\n", "\r\n"))
  var content = List<u8>()
  for index, line in lines {
    if index > 0 { content.extend(ending) }
    content.extend(line)
    if index == spoiled { content.extend(spoiler) }
  }

  name_file("cat.txt", content)
  expect run_toy() == 1 and Stdout.out.is_empty()
  expect Log.lines is [message] and message.starts_with("strobe: cat.txt, line {spoiled + 1}: ")
}

test "a file can have 1 MiB, and no more" {
  extra = each(0, 1)
  exit_code = run_with([("cat.txt", "o".pad_end(1024 * 1024 + extra))])
  if extra == 0 {
    expect exit_code == 0 and Log.lines == []
  } else {
    expect exit_code == 1 and Log.lines == [`strobe: can't read "cat.txt": it's too large`]
  }
}

test "a missing file is reported" {
  Env.arguments.push("cat.txt")
  expect run_toy() == 1
  expect Log.lines == [`strobe: can't read "cat.txt": no such file or folder`]
}
