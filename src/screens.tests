// Reads a drawn frame back, as a child would see it, for the other tests.
import math { tau }
import extra/tui { Color, Frame, Style }
import ./paints

// Something other than a space that's on the screen. Its look is its style without the colors.
pub data Cell { column: Int, row: Int, glyph: Char, color: Color, background: Color, look: Style }

pub fn cells(frame: Frame) -> List<Cell> {
  var found = List<Cell>()
  for row, runs in frame.runs() {
    var column = 0
    for run in runs {
      for glyph in run.text.chars {
        (color, background) = (run.style.color, run.style.background)
        look = Style { ..run.style, color: :usual, background: :usual }
        if glyph != ' ' {
          found.push(Cell { column, row, glyph, color, background, look })
        }

        column += tui.display_width("{glyph}")
      }
    }
  }

  found
}

pub fn part_of(screen: Frame, first_column: Int, size: (Int, Int)) -> Frame {
  var piece = Frame.new(size)
  for row, runs in screen.runs() { piece.put_row(-first_column, row, runs) }
  piece
}

// Everything on the table's top, which leaves out the rim and the side strip.
pub fn figure_cells(frame: Frame) -> List<Cell> {
  cells(frame).filter(cell => {
    cell.background == paints.table_top
      and cell.color != paints.rim
      and cell.color != paints.rim_mark
  })
}

// The picture that these cells make, with no margin above it or to its left.
pub fn shape(drawn: [Cell]) -> List<Text> {
  top = drawn.map(cell => cell.row).min() else return []
  left = drawn.map(cell => cell.column).min() else return []
  var lines = List<Text>()
  for cell in drawn {
    lines.grow_to(cell.row - top + 1, "")
    edit line = lines[cell.row - top]
    line.add(" ".repeat(cell.column - left - tui.display_width(line)))
    line.push_char(cell.glyph)
  }

  lines
}

// The table as a window of 80 by 24 has it, with figures of one cell each. These were measured
// from the screen, in rows, so that the tests don't work them out the way that the scene does.
pub const table_size = (46, 22)
const columns_per_row = 2.15
const ring_radii = [9.6, 5.76, 2.11]
const rim_radius = 10.4

// How many columns and rows a cell's middle is from the point that's so many turns from the top.
fn Cell.offset_from(self, radius: F64, turns: F64) -> (F64, F64) {
  column = F64(table_size.0) / 2.0 + radius * (turns * tau).sin() * columns_per_row
  row = F64(table_size.1) / 2.0 - radius * (turns * tau).cos()
  (F64(@column) + 0.5 - column, F64(@row) + 0.5 - row)
}

// A figure of one cell that should be on the table, so many turns clockwise from the top.
pub data Expected { ring_index: Size, turns: F64, glyph: Char, color: Color }

// The cell has to be the nearest one, give or take how well the radius was measured.
fn Expected.is_in(self, cell: Cell) -> Bool {
  (columns, rows) = cell.offset_from(ring_radii[@ring_index], @turns)
  columns.abs() < 0.52 and rows.abs() < 0.52
}

// Each of these figures is in its place, unless another covers it, and there's nothing else.
pub fn expect_figures(frame: Frame, figures: [Expected]) {
  drawn = figure_cells(frame)
  missing = figures.filter(figure => not drawn.any(cell => figure.is_in(cell)))
  expect missing == []

  stray = drawn.filter(cell => not figures.any(figure => {
    figure.glyph == cell.glyph and figure.color == cell.color and figure.is_in(cell)
  }))

  expect stray == []
}

// There's one red mark on the rim, about two rows long, so many turns clockwise from the top.
pub fn expect_mark(frame: Frame, turns: F64) {
  expect_mark_cells(cells(frame).filter(cell => cell.color == paints.rim_mark), turns)
}

pub fn expect_mark_cells(mark: [Cell], turns: F64) {
  expect not mark.is_empty()
  for cell in mark {
    (columns, rows) = cell.offset_from(rim_radius, turns)
    expect (columns / columns_per_row).hypot(rows) < 1.3
  }
}
