fn after_typing(line: Str, column: Column, char: Char) -> Text {
  var sketch = Sketch.of([line])
  _ = sketch.put(0, column, char)
  sketch.lines().join("\n")
}

test "a typed character replaces what's in its cell" {
  expect after_typing("abc", 1, 'q') == "aqc"
  expect after_typing("abc", 1, ' ') == "a c"
  expect after_typing("abc", 2, ' ') == "ab"
  expect after_typing("a", 11, 'z') == "a          z"
}

test "a wide character takes two cells, and is ignored if it doesn't fit" {
  expect after_typing("abcd", 1, '🐸') == "a🐸d"
  expect after_typing("a", 10, '🐸') == "a         🐸"
  expect after_typing("123456789012", 11, '🐸') == "123456789012"
}

test "overwriting half of a wide character blanks the other half" {
  expect after_typing("🐸o", 0, 'x') == "x o"
  expect after_typing("🐸o", 1, 'x') == " xo"
  expect after_typing("猫猫o", 1, '🐸') == " 🐸 o"
}

test "a character that couldn't be shown as typed is ignored" {
  char =
    each('\t', '\u{85}', '\u{301}', '\u{200b}', '\u{202e}', '\u{feff}', '🏽', '\u{93f}', '\u{d4e}')
  expect after_typing("ab", each(0, 1, 2, 5), char) == "ab"
}

test "a character that would join up with its neighbor is ignored" {
  expect after_typing("🇫", 1, '🇷') == "🇫"
  expect after_typing(" 🇷", 0, '🇫') == " 🇷"
  expect after_typing("🇫", 2, '🇷') == "🇫 🇷"
  expect after_typing("👨\u{200d}", 2, '👩') == "👨\u{200d}"
}

test "a loaded mark is kept whole, and is blanked whole" {
  glyph =
    each("e\u{301}", " \u{361}", "👨\u{200d}👩\u{200d}👧", "❤\u{fe0f}", "🇫🇷", "👍🏽", "\u{ad}\u{301}")
  width = tui.display_width(glyph)
  expect Sketch.of([" {glyph}|", "", "o"]).lines() == [" {glyph}|", "", "o"]
  expect after_typing("{glyph}|", width, 'x') == "{glyph}x"
  expect after_typing("{glyph}|", 0, 'x') == "x".pad_end(width) + "|"
}

test "a pose slides, unless a mark would fall off" {
  var sketch = Sketch.of([" o", "猫"])
  sketch.slide(0, -1)
  sketch.slide(-1, 0)
  expect sketch.lines() == [" o", "猫"]

  for _ in 0..20 {
    sketch.slide(0, 1)
    sketch.slide(1, 0)
  }

  expect sketch.lines() == ["", "", "", "", "           o", "          猫"]
}

// Among these are characters that join up with one another, and ones that have no cell.
const awkward = "o 猫🐸🇫🇷🏽❤\u{fe0f}\u{200d}\u{301}\u{ad}\u{a0}\u{1100}\u{1161}가\u{915}\u{94d}\u{93f}".char_list()

type Key = any_char(Char) | awkward_char(u8)

test "whatever is typed, a file can hold the pose, and has each mark in the same cells" (
  typed: List<(Column, Key)>,
) {
  var sketch = Sketch.of(["", "o"])
  for (column, key) in typed {
    _ = sketch.put(0, column, match key {
      :any_char(char) => char
      :awkward_char(choice) => awkward[choice % awkward.size]
    })

    expect Sketch.of(sketch.lines()) == sketch
    expect drawings.mistake_in(sketch.lines()[0], 0) is none
    expect tui.display_width(sketch.lines()[0]) <= 12
  }
}

test "whichever mark is leftmost, a pose that's slid right opens again as it was left" {
  var sketch = Sketch.of([each("*", "猫", "ﾟ", "\u{93f}", "🏽", "\u{a0}", " \u{361}") + "o", " o"])
  for _ in 0..3 {
    sketch.slide(0, 1)
    expect Sketch.of(sketch.lines()) == sketch
  }
}
