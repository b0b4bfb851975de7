// Rules for the whole screen, which hold for drawings and windows of any size.
import extra/tui { Color, Frame }
import ./children { Child }
import ./drawings { Character }
import ./paints
import ./screens
import ./strobe { Strobe }
import ./words

type Columns = Int where 1 <= it <= 12
type Rows = Int where 1 <= it <= 6
data Block { columns: Columns, rows: Rows }

// A solid character, so that every cell which it covers has its color.
fn Block.character(self) -> Character {
  Character.new("block", [List.filled(@rows, "#".repeat(@columns))])
}

fn child_with(blocks: [Block], size: (Int, Int)) -> Child {
  Child.playing(blocks.map(block => block.character()), size)
}

// The strip begins at its pointer.
fn strip_column(screen: Frame) -> Int {
  screens.cells(screen).first_where(cell => cell.glyph == '▸')?.column
    else panic("there's no strip")
}

// What's on the table and its rim, by column and row.
fn table_cells(screen: Frame) -> Map<(Int, Int), screens.Cell> {
  cells = screens.cells(screen).filter(cell => cell.row < screen.rows - 2)
  end = strip_column(screen)
  Map.of(cells.filter(cell => cell.column < end), cell => ((cell.column, cell.row), cell))
}

// Whatever is in the first view is in the second too, unless a figure of these colors is there.
fn expect_unmoved(first: Frame, second: Frame, changed: [Color]) {
  others = table_cells(second)
  for spot, cell in table_cells(first) {
    other = others.get(spot)
    if changed.has(cell.color) or (other is some(cover) and changed.has(cover.color)) { continue }
    expect (spot, other?.glyph) == (spot, some(cell.glyph))
  }
}

table Change  | key: Str {
  swap        | "c"
  more        | "+"
  fewer       | "-"
  one_ring    | "1"
  two_rings   | "2"
  three_rings | "3"
}

fn expect_only_its_rings_change(blocks: [Block], change: Change) {
  var child = child_with(blocks, each((74, 20), (120, 50)))
  before = child.frame_after(each("n", "n\t", "n\t\t", "n1"))
  (chosen, ring_count) = (child.app.selected, child.app.turntable.rings.size)
  after = child.frame_after(change.key)

  var changed: List<Color> = [paints.watched.color, paints.next.color]
  if change is :swap | :more | :fewer { changed.push(paints.clay(chosen).color) }
  new_count = child.app.turntable.rings.size
  for index in min(ring_count, new_count)..max(ring_count, new_count) {
    changed.push(paints.clay(index).color)
  }

  expect_unmoved(before, after, changed)
  expect_unmoved(after, before, changed)
}

test "changing some rings moves neither the table nor the other rings' figures" (
  blocks: [Block; 4],
  change: Change,
) {
  expect_only_its_rings_change(blocks, change)
}

test "nothing else moves when the largest figure comes or goes" {
  var blocks = [Block { columns: 1, rows: 1 }; 4]
  blocks[each(0..4)] = Block { columns: 12, rows: 6 }
  expect_only_its_rings_change(blocks, each(:swap, :one_ring, :three_rings))
}

// Turns the dials from where they are, to these or the nearest that the keys can reach.
fn Child.set_dials(edit self, dials: Strobe) {
  while @app.turntable.strobe.turn_tenths != dials.turn_tenths {
    @app.add_turn_time(i8((dials.turn_tenths - @app.turntable.strobe.turn_tenths).sign()))
  }

  while (dials.flash_ms - @app.turntable.strobe.flash_ms).abs() >= 5 {
    @app.add_flash_time(i8((dials.flash_ms - @app.turntable.strobe.flash_ms).sign()))
  }
}

// Text that doesn't fit ends in an ellipsis.
fn Child.expect_whole_words(edit self) {
  frame = @frame()
  screen = frame.text()
  help = @screen_after("?")
  if screen.contains("bigger") {
    expect help == screen
    return
  }

  expect not screen.contains("…") and screen.contains("r reverse") and screen.contains("q quit")
  expect not help.contains("…") and help.contains("Press Esc to go back.")

  column = strip_column(frame)
  strip = screen.lines().map(line => line.char_list()).map(chars => {
    chars[min(column, chars.size)..].map(char => "{char}").join("")
  })

  (ring, step) = (@app.ring(), @app.turntable.strobe.step())
  said = strip.join("").replace(" ", "")
  expect said.contains(words.headline(ring, step).replace(" ", ""))
  expect said.contains(words.explanation(ring, step).replace(" ", ""))
}

type WindowColumns = Int where 70 <= it <= 84
type WindowRows = Int where 18 <= it <= 30

test "a window has all the words whole, or else asks for more room" (
  block: Block,
  dials: Strobe,
  columns: WindowColumns,
  rows: WindowRows,
) {
  var child = child_with([block], (columns, rows))
  child.set_dials(dials)
  child.press(each("1", "2", "3"))
  child.expect_whole_words()
}

test "the longest explanation is whole below poses of any height, in a window of any height" {
  var child = child_with([Block { columns: 1, rows: each(1..=6) }], (74, each(20..=28)))
  child.set_dials(Strobe { turn_tenths: 29, flash_ms: 1995 })
  child.press(each("1", "2", "3") + "+".repeat(24) + "-")
  explanation = words.explanation(child.app.ring(), child.app.turntable.strobe.step())
  expect tui.wrap([tui.Run { text: explanation }], 31).size == 6
  child.expect_whole_words()
}

test "the main screen and the help offer drawing, in a window of any width" {
  var child = child_with([], (each(74..=92), 20))
  screen = child.screen()
  expect screen.contains("e edit  d draw")
    or (screen.contains("e d draw") and child.frame().columns < 80)
  expect not screen.contains("…") and screen.contains("q quit")
  help = child.screen_after("?")
  expect help.contains("edit the character") and help.contains("draw a new character")
}

fn child_with_poses(block: Block, pose_count: Int, size: (Int, Int)) -> Child {
  Child.playing([Character.new("block", List.filled(pose_count, block.character().poses[0]))], size)
}

test "the strip names the poses that a ring has no figures for, even at a tie" {
  var child = child_with_poses(Block { columns: 1, rows: 1 }, 8, (80, 24))
  first = child.screen_after(" ")
  expect first.contains(" 8 × block") and not first.contains("more figures")
  expect child.screen_after("-").contains("Pose 8 needs more figures.")
  expect child.screen_after("-").contains("Poses 7-8 need more figures.")
  tie = child.screen_after("--")
  expect tie.contains("Splits! Direction: ambiguous") and tie.contains("It could be either one.")
  expect tie.contains("Poses 5-8 need more figures.")
  expect child.screen_after("++++") == first
}

test "the smallest window names the poses that are left out of the largest character" {
  var child = child_with_poses(Block { columns: 12, rows: 6 }, 24, (74, 20))
  expect child.screen_after(" 3" + "-".repeat(12)).contains("Poses 13-24 need more figures.")
  child.expect_whole_words()
}

// The numbers of the poses that are named on a line of the strip's own.
fn poses_said_to_be_left_out(screen: Frame) -> List<Int> {
  column = strip_column(screen)
  strip = screens.part_of(screen, column, (screen.columns - column, screen.rows - 2))
  var numbers = List<Int>()
  for line in strip.text().lines().filter(line => line.contains("need")) {
    (first, last) = match line.replace("-", " - ").words().map(word => copy word) {
      ["Pose", only, "needs", "more", "figures."] => (only.to_int(), only.to_int())
      ["Poses", from, "-", to, "need", "more", "figures."] if from != to =>
        (from.to_int(), to.to_int())
      else => (none, none)
    }

    (some(from), some(to)) = (first, last) else panic("it says {line}")
    for number in from..=to { numbers.push(number) }
  }

  numbers
}

fn Child.expect_every_pose_accounted_for(edit self) {
  ring = copy @app.ring()
  on_table = Set.of(List.filled_by(ring.count, figure => ring.pose_of(figure) + 1))
  numbers = List.filled_by(ring.character.poses.size, i => i + 1)
  expect poses_said_to_be_left_out(@frame()) == numbers.filter(number => not on_table.has(number))
  @expect_whole_words()
}

type Count = Int where 1 <= it <= 24

test "each of the chosen ring's poses is on the table, or else is named, and never both" (
  block: Block,
  pose_count: Count,
  figure_count: Count,
  dials: Strobe,
  rows: WindowRows,
) {
  var child = child_with_poses(block, pose_count, (74, max(rows, 20)))
  child.set_dials(dials)
  child.press("-".repeat(24) + "+".repeat(figure_count - 1) + each("1", "3", "2\t", "3\t\t---"))
  child.expect_every_pose_accounted_for()
}

test "a pose that's left out is named beside the longest explanation, in a window of any height" {
  var child = child_with_poses(Block { columns: 1, rows: each(1..=6) }, 24, (74, each(20..=29)))
  child.set_dials(Strobe { turn_tenths: 29, flash_ms: 1995 })
  screen = child.screen_after(each("1", "2", "3") + "-")

  // The sentence on the poses' order only makes way once there's no other row to give up.
  expect screen.contains("Poses jumbled.")
    or (screen.lines().size == 20 and not screen.contains("──"))
  child.expect_every_pose_accounted_for()
}
