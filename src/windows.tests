// Rules for the whole screen, which hold for drawings and windows of any size.
import extra/term_ui as ui
import extra/tui { Color, Frame }
import ./app { App }
import ./drawings { Character }
import ./paints
import ./screens
import ./view

type Columns = Int where 1 <= it <= 12
type Rows = Int where 1 <= it <= 6
data Block { columns: Columns, rows: Rows }

// A solid character, so that every cell which it covers has its color.
fn Block.character(self) -> Character {
  Character.new("block", [List.filled(@rows, "#".repeat(@columns))])
}

type Toy { app: App, session: ui.Session }

fn Toy.new(blocks: [Block], size: (Int, Int)) -> Toy {
  Toy { app: App.new(blocks.map(block => block.character())), session: ui.Session.new(size) }
}

fn Toy.press(edit self, keys: Str) -> Frame {
  @session.send_keys(keys)
  @session.render((edit provider) => with ui.View = edit provider { view.show(edit @app) })
}

// What's on the table and its rim, by column and row. The strip begins at its pointer.
fn table_cells(screen: Frame) -> Map<(Int, Int), screens.Cell> {
  cells = screens.cells(screen).filter(cell => cell.row < screen.rows - 2)
  pointer = cells.first_where(cell => cell.glyph == '▸') else panic("there's no strip")
  Map.of(
    cells.filter(cell => cell.column < pointer.column),
    cell => ((cell.column, cell.row), cell),
  )
}

// Whatever is in the first view is in the second too, unless a figure of these colors is there.
fn expect_unmoved(first: Frame, second: Frame, changed: [Color]) {
  others = table_cells(second)
  for spot, cell in table_cells(first) {
    other = others.get(spot)
    if changed.has(cell.color) or (other is some(cover) and changed.has(cover.color)) { continue }
    expect (spot, other?.glyph) == (spot, some(cell.glyph))
  }
}

table Change  | key: Str {
  swap        | "c"
  more        | "+"
  fewer       | "-"
  one_ring    | "1"
  two_rings   | "2"
  three_rings | "3"
}

fn expect_only_its_rings_change(blocks: [Block], change: Change) {
  var toy = Toy.new(blocks, each((74, 20), (120, 50)))
  before = toy.press(each("n", "n\t", "n\t\t", "n1"))
  (chosen, ring_count) = (toy.app.selected, toy.app.turntable.rings.size)
  after = toy.press(change.key)

  var changed: List<Color> = [paints.watched.color, paints.next.color]
  if change is :swap | :more | :fewer { changed.push(paints.clay(chosen).color) }
  new_count = toy.app.turntable.rings.size
  for index in min(ring_count, new_count)..max(ring_count, new_count) {
    changed.push(paints.clay(index).color)
  }

  expect_unmoved(before, after, changed)
  expect_unmoved(after, before, changed)
}

test "changing some rings moves neither the table nor the other rings' figures" (
  blocks: [Block; 4],
  change: Change,
) {
  expect_only_its_rings_change(blocks, change)
}

test "nothing else moves when the largest figure comes or goes" {
  var blocks = [Block { columns: 1, rows: 1 }; 4]
  blocks[each(0..4)] = Block { columns: 12, rows: 6 }
  expect_only_its_rings_change(blocks, each(:swap, :one_ring, :three_rings))
}
