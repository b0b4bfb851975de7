// One pose as the desk holds it: marks on a grid of 12 by 6 cells.
import unicode
import extra/tui
import ./drawings { max_pose_columns, max_pose_rows }

pub type Row = Int where 0 <= it < max_pose_rows
pub type Column = Int where 0 <= it < max_pose_columns

// One character as a person sees it, with any accents. `end` is the column just past it.
pub data Mark { row: Row, column: Column, end: Int, glyph: Text }

pub fn Mark.overlaps(self, row: Int, column: Int, end: Int) -> Bool {
  @row == row and @column < end and column < @end
}

// The marks are in reading order, and spaces aren't among them, so equal drawings compare equal.
pub type Sketch { pub readonly marks: List<Mark> = [] }

pub fn Sketch.blank() -> Sketch { Sketch {} }

// The lines have to fit the grid, as those of a character's pose do.
pub fn Sketch.of(lines: [Text]) -> Sketch {
  var marks = List<Mark>()
  for row, line in lines {
    indent = drawings.indent(line)
    var column: Int = indent
    for glyph in unicode.graphemes(line[indent..]) {
      end = column + tui.display_width(glyph)
      if end == column {
        // Unicode parts an accent from a soft hyphen, but the screen has them in one cell.
        marks[marks.size - 1].glyph.add(glyph)
      } else if glyph != " " {
        marks.push(Mark { row, column, end, glyph })
      }

      column = end
    }
  }

  Sketch { marks }
}

// The pose as a file has it, without the blank space to its right and below.
pub fn Sketch.lines(self) -> List<Text> {
  var lines = List<Text>(), column = 0
  for mark in @marks {
    if mark.row >= lines.size {
      lines.grow_to(mark.row + 1, "")
      column = 0
    }

    lines[mark.row].add(" ".repeat(mark.column - column) + mark.glyph)
    column = mark.end
  }

  lines
}

// Blanks every mark that has a cell between these columns.
pub fn Sketch.erase(edit self, row: Row, column: Column, end: Int) {
  @marks.retain(mark => not mark.overlaps(row, column, end))
}

// Returns the column just past the character, or none if it's ignored.
pub fn Sketch.put(edit self, row: Row, column: Column, char: Char) -> Int? {
  glyph = "{char}"
  end = column + tui.display_width(glyph)
  if end > max_pose_columns or not stands_alone(glyph) { return none }

  neighbors = @marks.filter(mark => mark.row == row)
  if neighbors.any(left => left.end == column and would_join(left.glyph, glyph)) { return none }
  if neighbors.any(right => right.column == end and would_join(glyph, right.glyph)) { return none }

  @erase(row, column, end)
  if char != ' ' {
    @marks.push(Mark { row, column, end, glyph })
    @marks.sort_by(mark => (mark.row, mark.column))
  }

  end
}

// Any cell beside it may be blanked later, so it mustn't join up with a space either.
fn stands_alone(glyph: Str) -> Bool {
  drawings.mistake_in(glyph, 0) is none
    and not would_join(" ", glyph)
    and not would_join(glyph, " ")
}

// Whether the two would be shown as something else side by side, as the halves of a flag are.
fn would_join(left: Str, right: Str) -> Bool {
  unicode.first_graphemes("{left}{right}", 1).size > left.size
}

// Moves every mark, unless one would fall off.
pub fn Sketch.slide(edit self, down: i8, right: i8) {
  // **Nothing falls off.** Either all of the marks move together and stay on the grid, or none
  // does.
  claim @marks == old @marks
    or (@marks.size == old @marks.size and every i, mark in @marks {
      spec was = (old @marks)[i]
      mark.glyph == was.glyph
        and (mark.row, mark.column, mark.end)
          == (was.row + down, was.column + right, was.end + right)
        and mark.end <= 12
    })

  is_room = @marks.all(mark => {
    0 <= mark.row + down < max_pose_rows
      and 0 <= mark.column + right
      and mark.end + right <= max_pose_columns
  })

  if not is_room { return }

  @marks = @marks.map(mark => Mark {
    row: mark.row + down,
    column: mark.column + right,
    end: mark.end + right,
    glyph: mark.glyph,
  })
}
