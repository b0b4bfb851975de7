// Reads a drawn frame back, as a child would see it, for the other tests.
import extra/tui { Color, Frame }
import ./paints

// Something other than a space that's on the screen.
pub data Cell { column: Int, row: Int, glyph: Char, color: Color, background: Color }

pub fn cells(frame: Frame) -> List<Cell> {
  var found = List<Cell>()
  for row, runs in frame.runs() {
    var column = 0
    for run in runs {
      for glyph in run.text.chars {
        (color, background) = (run.style.color, run.style.background)
        if glyph != ' ' { found.push(Cell { column, row, glyph, color, background }) }
        column += tui.display_width("{glyph}")
      }
    }
  }

  found
}

// Everything on the table's top, which leaves out the rim and the side strip.
pub fn figure_cells(frame: Frame) -> List<Cell> {
  cells(frame).filter(cell => {
    cell.background == paints.table_top
      and cell.color != paints.rim
      and cell.color != paints.rim_mark
  })
}

// The picture that these cells make, with no margin above it or to its left.
pub fn shape(drawn: [Cell]) -> List<Text> {
  top = drawn.map(cell => cell.row).min() else return []
  left = drawn.map(cell => cell.column).min() else return []
  var lines = List<Text>()
  for cell in drawn {
    lines.grow_to(cell.row - top + 1, "")
    edit line = lines[cell.row - top]
    line.add(" ".repeat(cell.column - left - tui.display_width(line)))
    line.push_char(cell.glyph)
  }

  lines
}
