import ./drawings { Character }
import ./samples { table_of }
import ./screens
import ./strobe { Strobe }
import ./turns { FigureCount }

const letters = "A\nnext\nB\nnext\nC\nnext\nD"

// The strip's lines, in the room that it has on a screen of 24 rows.
fn lines_of(turntable: Turntable, selected: Size = 0) -> List<Text> {
  frame_of(turntable, selected).text().lines().map(line => copy line.trim_end())
}

fn frame_of(turntable: Turntable, selected: Size, rows: Int = 22) -> Frame {
  var session = ui.Session.new((40, rows))
  session.render((edit provider) => with ui.View = edit provider {
    show(turntable, selected, :colored)
  })
}

test "a matched ring has one next pose, right below the watched one" {
  expect lines_of(table_of(letters, 12))[..10] == [
    "▸12 × test             in place",
    "───────────────────────────────",
    "Walks in place",
    "  now #1   next #2",
    "    A         B",
    "Poses in order.",
    "",
    "now   ··2·········1·········4··",
    "eye               │",
    "next  ··3·········2·········1··",
  ]
}

test "a ring that goes backward shows the eye jumping to the left" {
  expect lines_of(table_of(letters, 8))[7..10]
    == ["now   ··2·········1·········4··", "eye            ┌──┘", "next  ·········2·········1·····"]
}

test "a tie shows both poses, and chooses neither" {
  expect lines_of(table_of(letters, 18))[..10] == [
    "▸18 × test            ambiguous",
    "───────────────────────────────",
    "Splits! Direction: ambiguous",
    "  now #1   next #3    or #2",
    "    A         C         B",
    "It could be either one.",
    "",
    "now   ··2·········1·········2··",
    "eye          ┌────┴────┐",
    "next  ·······3·········2·······",
  ]
}

test "a pose that's shown as next is shown as now after the flash" (
  dials: Strobe,
  count: FigureCount,
) {
  var turntable = table_of(letters, count, dials)
  for _ in 0..3 {
    predicted = lines_of(turntable)[4].words().map(word => copy word)
    turntable.flash()
    expect predicted[1..].has(lines_of(turntable)[4].trim()[..1])
  }
}

test "the whole explanation fits beside three rings" (dials: Strobe, count: FigureCount) {
  ring = table_of("#\n".repeat(each(3, 6)), count).rings[0]
  text = lines_of(Turntable.new(dials, [ring, ring, ring])).join("").replace(" ", "")
  expect text.ends_with(words.explanation(ring, dials.step()).replace(" ", ""))
}

test "three of the widest poses fit side by side" {
  expect lines_of(table_of("<==========>", 6))[4] == "<==========> <==========> <==========>"
}

test "the cards show each pose in its own shape" {
  expect lines_of(table_of(" O\n/|\\\n/ \\\nnext\n\n  o\n<_ >", 12))[3..7] == [
    "  now #1   next #2",
    "    O",
    "   /|\\         o",
    "   / \\       <_ >",
  ]
}

test "every ring's motion is listed, and the rest of the strip is about the chosen one" {
  rings = [(letters, 12), ("K\nnext\nL\nnext\nM", 10), ("x\nx\nnext\ny\ny", 6)].map(
    ((drawing, count)) => table_of(drawing, count).rings[0]
  )
  var turntable = Turntable.new(Strobe {}, rings)
  turntable.flash()

  selected = each(0..3)
  lines = lines_of(turntable, selected)
  expect lines[..3].map(line => line.replace("▸", " ")) == [
    " 12 × test             in place",
    " 10 × test             backward",
    "  6 × test            ambiguous",
  ]
  expect lines.count(line => line.contains("▸")) == 1 and lines[selected].starts_with("▸")

  alone = lines_of(Turntable.new(Strobe {}, [turntable.rings[selected]]))
  expect lines[3..].join("\n").trim_end() == alone[1..].join("\n").trim_end()
}

test "a long name doesn't push the ring's motion out of sight" {
  ring = Ring.new(Character.new(each("long ", "猫").repeat(20), [["o"]]), 6)
  expect lines_of(Turntable.new(Strobe {}, [ring]))[0].ends_with("… ambiguous")
}

test "the shortest window drops the ruler, and still shows the tallest poses whole" {
  ring = table_of("#\n".repeat(6), 6).rings[0]
  text = frame_of(Turntable.new(Strobe {}, [ring, ring, ring]), 0, rows: 18).text()
  expect text.contains("Direction: ambiguous") and text.count("    #         #         #") == 6
  expect not text.contains("┴")
}

test "the shortest window has the whole explanation, even below the tallest poses" {
  ring = table_of("#\n".repeat(6), 6).rings[0]
  dials = Strobe { turn_tenths: 9, flash_ms: 155 }
  text = frame_of(Turntable.new(dials, [ring, ring, ring]), 0, rows: 18).text()
  expect text.words().list().join(" ").ends_with(words.explanation(ring, dials.step()))
}

// The pose numbers on one row of the ruler, each with its color and its column from the middle.
fn numbers_on(frame: Frame, row: Int) -> List<(Int, Int, tui.Color)> {
  screens.cells(frame).filter(cell => cell.row == row).filter_map(cell => {
    (cell.column - 18, Int(try cell.glyph.to_digit(10)), cell.color)
  })
}

test "the ruler shows where the figures around the eye really land" (dials: Strobe) {
  count = each(1, 2, 6, 9)
  var turntable = table_of("o\nnext\n".repeat(count), count, dials)
  turntable.flash()
  watched = turntable.rings[0].watched
  frame = frame_of(turntable, 0)
  expect numbers_on(frame, 7) == [
    (-10, (watched + 1) % count + 1, paints.plain.color),
    (0, watched + 1, paints.watched.color),
    (10, (watched + count - 1) % count + 1, paints.plain.color),
  ]

  // A gap is ten columns, and each figure has a pose of its own here.
  travel = F64(10 * count * dials.flash_ms) / F64(100 * dials.turn_tenths)
  landed = numbers_on(frame, 9)
  nearest = landed.map(number => number.0.abs()).min()
  expect landed.size >= 2
  for (column, pose_number, color) in landed {
    landing = F64(10 * (watched + 1 - pose_number))
      + if dials.is_clockwise { travel } else { -travel }
    laps = (landing - F64(column)) / F64(10 * count)
    expect (laps - laps.round()).abs() * F64(10 * count) < 1.0
    expect (color == paints.next.color) == (column.abs() == nearest)
  }

  // The eye's path runs from the middle to the nearest, or to both at a tie.
  tips = screens.cells(frame).filter(cell => cell.row == 8 and cell.glyph is '┌' | '│' | '┐')
  expect tips.map(cell => cell.column - 18)
    == landed.map(number => number.0).filter(column => column.abs() == nearest)
}

test "reversing the spin changes the pose that's predicted, and all that's said of it" {
  expect lines_of(table_of(letters, 11, Strobe { is_clockwise: false }))[2..6] == [
    "Crawls backward ↻",
    "  now #1   next #3",
    "    A         C",
    "Poses reversed, with a hiccup.",
  ]
}

test "the cards have the colors that their figures have on the table" {
  cards = screens.cells(frame_of(table_of(letters, 18), 0)).filter(cell => cell.row == 4)
  expect cards.map(cell => cell.color)
    == [paints.watched.color, paints.next.color, paints.next.color]
}

test "an inner ring's wide poses fit too" {
  rings = ["o", "<==========>"].map(drawing => table_of(drawing, 6).rings[0])
  expect lines_of(Turntable.new(Strobe {}, rings), 1)[5] == "<==========> <==========> <==========>"
}

test "a number on the ruler is never cut short, so that 13 can't read as 1" {
  dials = Strobe { turn_tenths: 24, flash_ms: 5 * each(8..30) }
  var turntable = table_of("o\nnext\n".repeat(24), 24, Strobe { turn_tenths: 2, flash_ms: 100 })
  turntable.flash()
  turntable.strobe = dials
  numbers = lines_of(turntable)[9].replace("·", " ").words().filter_map(word => word.to_int())
  expect numbers.size >= 2 and numbers.all(number => 12 <= number <= 15)
}
