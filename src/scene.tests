import ./drawings { Character }
import ./rings { Ring }
import ./samples { table_of }
import ./screens
import ./strobe { Strobe }
import ./turns { FigureCount }

fn frame_of(turntable: Turntable, size: (Int, Int) = (47, 22)) -> Frame {
  var frame = Frame.new(size)
  draw(edit frame, turntable, 0, :colored)
  frame
}

fn picture(turntable: Turntable, size: (Int, Int) = (47, 22)) -> Text {
  frame_of(turntable, size).text()
}

// The column and row of the first cell that shows this character.
fn find(picture: Str, mark: Char) -> (Int, Int)? {
  for row, line in picture.lines() {
    if line.char_list().find(mark) is some(column) { return (column, row) }
  }

  none
}

test "a figure goes clockwise from the top" {
  var turntable = table_of("X", 1, Strobe { turn_tenths: 4, flash_ms: 100 })
  for expected in [(23, 1), (44, 11), (23, 20), (2, 11), (23, 1)] {
    expect find(picture(turntable), 'X') == expected
    turntable.flash()
  }
}

test "a matched ring covers the same cells at every flash, even if it's crowded" {
  count = each(1, 7, 13, 24)
  var turntable =
    table_of("abcdefgh\n ijklmn\nop    qr", count, Strobe { turn_tenths: count, flash_ms: 100 })
  first = picture(turntable)
  for _ in 0..50 {
    turntable.flash()
    expect picture(turntable) == first
  }
}

test "each spot of a matched ring shows the poses in order" {
  var turntable = table_of("A\nnext\nB\nnext\nC", 3, Strobe { turn_tenths: 3, flash_ms: 100 })
  top = find(picture(turntable), 'A')
  for pose in "BCAB".chars {
    turntable.flash()
    expect find(picture(turntable), pose) == top
  }
}

test "every view has the same figures, in the same poses" (dials: Strobe) {
  var turntable = table_of("(a)\nnext\n[b]\nnext\n<c>", 10, dials)
  for _ in 0..3 {
    turntable.flash()
    view = picture(turntable)
    expect (view.count("(a)"), view.count("[b]"), view.count("<c>")) == (4, 3, 3)
  }
}

test "a frame of any size can be drawn" (columns: u8, rows: u8, count: FigureCount) {
  _ = picture(table_of("############\n".repeat(6), count, Strobe {}), (Int(columns), Int(rows)))
}

test "the watched figure and the next ones have their own colors" {
  var frame = Frame.new((47, 22))
  draw(
    edit frame,
    table_of("A\nnext\nB\nnext\nC\nnext\nD", 4, Strobe { turn_tenths: 8, flash_ms: 300 }),
    0,
    :colored,
  )
  runs = frame.runs().flat_map(row => copy row)
  expect runs.filter(run => run.style.color == paints.watched.color).map(run => run.text) == ["A"]
  expect runs.filter(run => run.style.color == paints.next.color).map(run => run.text) == ["B", "C"]
}

test "a figure keeps its shape all the way around, even on a short or narrow table" {
  drawing = each(
    " O\n/|\\\n/ \\",
    "   猫\n\n a  b\nc",
    "#          #\n" + "     ##\n".repeat(4) + "#          #",
  )
  size = each((47, 22), (32, 18), (160, 18), (32, 60))
  var turntable = table_of(drawing, 1, Strobe { turn_tenths: 24, flash_ms: 100 })
  for _ in 0..24 {
    expect screens.shape(screens.figure_cells(frame_of(turntable, size))).join("\n") == drawing
    turntable.flash()
  }
}

test "poses stay lined up with each other, so that a figure can hop or lean" {
  var turntable =
    table_of("\n\n\n  A\nnext\n  B\nnext\n\n\n\n    C", 3, Strobe { turn_tenths: 3, flash_ms: 100 })
  (column, row) = find(picture(turntable), 'A') else panic("it isn't drawn")
  turntable.flash()
  expect find(picture(turntable), 'B') == (column, row - 3)
  turntable.flash()
  expect find(picture(turntable), 'C') == (column + 2, row)
}

table Glyph | text: Str {
  space     | " "
  slash     | "/"
  wide      | "猫"
  accented  | "e\u{301}"
  eyebrow   | " \u{361}"
}

type TypedLine = List<Glyph> where it.size <= 6
type TypedPose = List<TypedLine> where it.size <= 5

test "a pose is painted just as it was typed" (typed: TypedPose) {
  // The last line has no indent, so that there's no margin to cut off.
  lines = typed.map(line => line.map(glyph => glyph.text).join("")) + ["_"]
  character = Character.new("test", drawings.read_poses(lines.join("\n")))
  var frame = Frame.new((character.columns, character.rows))
  draw_pose(edit frame, 0, 0, character.poses[0], paints.plain)
  expect frame.text().lines() == lines.map(line => line.trim_end())
}

// These take no cell, or change the one before them, or look like a space and aren't one.
const odd_chars =
  " a猫🏽❤🇫\u{301}\u{93e}\u{600}\u{a0}\u{ad}\u{3000}\u{200b}\u{200d}\u{fe0f}\u{feff}"

test "any line of three odd characters is painted as it was typed, or else refused" {
  chars = odd_chars.char_list()
  first = chars[each(0..chars.size)]
  for second in chars {
    for third in chars {
      text = "_\n{first}{second}{third}\n_"
      poses = drawings.read_poses(text) catch e {
        expect e.line_number == 2
        continue
      }

      var frame = Frame.new((12, 3))
      draw_pose(edit frame, 0, 0, Character.new("test", poses).poses[0], paints.plain)
      expect frame.text().lines() == text.lines().map(line => line.trim_end())
    }
  }
}

test "an accent on a line's first space is drawn, and the rest of the line stays put" {
  face = " \u{361}° \u{35c}ʖ \u{361}°"
  expect picture(table_of("  {face}", 1, Strobe {})).contains(face)
}

fn dotted_ring(letters: Str, count: FigureCount) -> Ring {
  Ring.new(Character.new("test", letters.char_list().map(letter => ["{letter}"])), count)
}

// How far the table has turned clockwise, going by the dials alone.
fn turns_after(flashes: Int, dials: Strobe) -> F64 {
  turns = F64(flashes * dials.flash_ms) / F64(100 * dials.turn_tenths)
  if dials.is_clockwise { turns } else { -turns }
}

type RingIndex = Int where 0 <= it < 3

test "every ring turns with the table, and each figure keeps its place and pose" (
  dials: Strobe,
  counts: [FigureCount; 3],
  selected: RingIndex,
) {
  letters = ["abcd", "KLM", "vwxyz"]
  var turntable = Turntable.new(dials, List.filled_by(3, i => dotted_ring(letters[i], counts[i])))
  for flashes in 0..4 {
    var figures = List<screens.Expected>()
    for ring_index, ring in turntable.rings {
      for figure in 0..ring.count {
        style = match ring_index == selected {
          true if figure == ring.watched => paints.watched
          true if ring.next(dials.step()).has(figure) => paints.next
          else => paints.clay(ring_index)
        }

        figures.push(screens.Expected {
          ring_index,
          turns: turns_after(flashes, dials) - F64(figure) / F64(ring.count),
          glyph: Char(letters[ring_index][figure % letters[ring_index].size]),
          color: style.color,
        })
      }
    }

    var frame = Frame.new(screens.table_size)
    draw(edit frame, turntable, selected, :colored)
    screens.expect_figures(frame, figures)
    turntable.flash()
  }
}

test "the red mark shows the real spin, while a matched ring seems to stand still" {
  dials = Strobe { turn_tenths: 24, flash_ms: 100, is_clockwise: each(true, false) }
  var turntable = table_of("o", 24, dials)
  for flashes in 0..=24 {
    screens.expect_mark(frame_of(turntable, screens.table_size), turns_after(flashes, dials))
    turntable.flash()
  }
}

test "a matched inner ring covers the same cells at every flash, whichever way it spins" {
  count = each(1, 7, 24)
  dials = Strobe { turn_tenths: count, flash_ms: 100 * each(1, 5), is_clockwise: each(true, false) }
  var turntable = Turntable.new(dials, ["a", "b", "c"].map(letter => dotted_ring(letter, count)))
  turntable.strobe.flash_ms += 5
  turntable.flash()  // The match may be made at any angle.
  turntable.strobe = dials
  first = picture(turntable)
  for _ in 0..count {
    turntable.flash()
    expect picture(turntable) == first
  }
}

test "in a crowded ring, the lower figure covers the one behind it" {
  drawing = ["A", "B", "C", "D"].map(letter => "{letter.repeat(12)}\n".repeat(6)).join("next\n")
  rings = [table_of(drawing, 4, Strobe {}).rings[0], dotted_ring("o", 1)]
  var frame = Frame.new((32, 18))
  draw(edit frame, Turntable.new(Strobe {}, rings), 1, :colored)  // The eye is on the other ring.
  view = frame.text()
  expect view.count("C") == 72 and view.count("A") < view.count("B") < 72
}

type BlockColumns = Int where 1 <= it <= 12
type BlockRows = Int where 1 <= it <= 6
data BlockRing { columns: BlockColumns, rows: BlockRows, count: FigureCount }

// A letter for every figure of every ring, so that a cell shows whose it is.
const figure_letters = [
  "ABCDEFGHIJKLMNOPQRSTUVWX", "abcdefghijklmnopqrstuvwx", "αβγδεζηθικλμνξοπρστυφχψω",
]

fn BlockRing.ring(self, index: Size) -> Ring {
  poses: List<Pose> = figure_letters[index].char_list()
    .map(letter => { List.filled(@rows, "{letter}".repeat(@columns)) })

  Ring.new(Character.new("block", poses), @count)
}

// Each cell shows the watched figure if that's there, or else a predicted one, or else the lowest.
fn expect_right_overlaps(blocks: [BlockRing; 3], dials: Strobe, selected: RingIndex) {
  var turntable = Turntable.new(dials, List.filled_by(3, i => blocks[i].ring(i)))
  size = each((32, 18), screens.table_size)
  for _ in 0..3 {
    turntable.flash()
    var frame = Frame.new(size)
    draw(edit frame, turntable, selected, :colored)

    chosen = turntable.rings[selected]
    placed = stands(fit_disc(frame, turntable.layout), turntable)
    for cell in screens.cells(frame) {
      there = placed.filter(stand => {
        0 <= cell.column - stand.column < blocks[stand.ring_index].columns
          and 0 <= cell.row - stand.row < blocks[stand.ring_index].rows
      })

      top = there.max_by(stand => {
        is_watched = stand.ring_index == selected and stand.figure == chosen.watched
        is_next = stand.ring_index == selected and chosen.next(dials.step()).has(stand.figure)
        (is_watched, is_next, stand.row, stand.ring_index, stand.position)
      }) else continue

      expect cell.glyph == figure_letters[top.ring_index].char_list()[top.figure]
    }
  }
}

test "yellow covers every figure, blue all the rest, and otherwise the lower one covers" (
  blocks: [BlockRing; 3],
  dials: Strobe,
  selected: RingIndex,
) {
  expect_right_overlaps(blocks, dials, selected)
}

test "of a tie's two blue figures the lower one covers, wherever they are around the ring" {
  blocks = [BlockRing { columns: 7, rows: 4, count: 12 }; 3]
  dials = Strobe { turn_tenths: 24, flash_ms: each(100, 500, 900, 1500) }
  expect_right_overlaps(blocks, dials, each(0..3))
}

test "a figure that's both watched and predicted is yellow" {
  figures = screens.figure_cells(frame_of(table_of("o", 1, Strobe {})))
  expect figures.map(cell => cell.color) == [paints.watched.color]
}

test "what's behind a figure shows beside each line, but not through it" {
  var frame = Frame.new((5, 2))
  for row in 0..2 { frame.put(0, row, ".....", paints.plain) }
  draw_pose(edit frame, 1, 0, [" O", "/ \\"], paints.plain)
  expect frame.text().lines() == ["..O..", "./ \\."]
}

test "without colors, a look neither fills in a drawing's spaces nor blanks its blocks" {
  style = each(Looks.colorless.watched, Looks.colorless.next)
  var frame = Frame.new((5, 1))
  draw_pose(edit frame, 0, 0, ["/ \\█▀"], style)
  expect frame.text() == "/ \\█▀"
  for run in frame.runs()[0] {
    if run.text.contains("/") or run.text.contains("\\") { expect run.style == style }
    if run.text.contains(" ") { expect not run.style.underline and not run.style.reverse }
    if run.text.contains("█") or run.text.contains("▀") {
      expect run.style.bold and not run.style.reverse
    }
  }
}

test "an inner ring's figure is centered on its spot, whatever its size" {
  big = table_of("#####\n##X##\n#####", 1, Strobe {}).rings[0]
  outer = dotted_ring("o", 1)
  dot_spot = find(picture(Turntable.new(Strobe {}, [outer, dotted_ring("X", 1)])), 'X')
  expect dot_spot is not none
  expect find(picture(Turntable.new(Strobe {}, [outer, big])), 'X') == dot_spot
}

test "figures that mirror each other stand on the same row" {
  // A large character in the cast makes for a large table.
  large = Character.new("wall", [List.filled(6, "############")])
  turntable = Turntable.new(Strobe {}, [dotted_ring("o", each(4, 6, 12))], [large])
  lines = picture(turntable, (140, each(18..=60))).lines().map(line => line.count("o"))

  // Only the figures at the top and the bottom have no twin.
  expect lines.count(figures => figures % 2 == 1) == 2
}
