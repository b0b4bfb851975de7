// What main sends to terminals with few colors or none, at the table and at the desk.
import extra/tui { Color, Frame, Style }
import ./children
import ./key_codes { backspace, ctrl_c, ctrl_n, page_up }
import ./main { Kind, exit_code_after, last_frame, run_toy }
import ./paints
import ./screens

with main

// Runs the program afresh on that kind of terminal, pauses it and presses the keys.
fn screen_on(kind: Kind, keys: Str) -> Frame {
  (Env.vars, Stdout.out) = (Map.of_pairs(kind.variables), [])
  Stdin.after(10ms, " {keys}")
  Stdin.after(1s, "q")
  expect run_toy() == 0
  last_frame()
}

fn table_cells(screen: Frame) -> List<screens.Cell> {
  screens.cells(screens.part_of(screen, 1, screens.table_size))
}

// Yellow, blue and cyan, and their bright forms.
const yellows_and_blues: List<Color> = [
  :yellow,
  :blue,
  :cyan,
  :numbered(3),
  :numbered(4),
  :numbered(6),
  :numbered(11),
  :numbered(12),
  :numbered(14),
]

table Press | keys: Str {
  flash     | "n"
  next_ring | "\t"
  more      | "+++"
  fewer     | "--"
  swap      | "c"
  longer    | page_up
}

type Presses = List<Press> where it.size <= 8

// How the cells look on a poorer terminal that have one of these colors on a colorful one.
fn appearances(pairs: [(screens.Cell, screens.Cell)], colors: [Color]) -> Set<(Color, Style)> {
  Set.of(pairs.filter(pair => colors.has(pair.0.color)).map(pair => (pair.1.color, pair.1.look)))
}

// The cells of the desk's grid on that kind of terminal, after these keys.
fn grid_on(kind: Kind, keys: Text) -> List<screens.Cell> {
  Env.vars = Map.of_pairs(kind.variables)
  expect exit_code_after([keys, ctrl_c]) == 130
  children.grid_cells(last_frame())
}

test "without colors, one walker looks watched and the two behind it look predicted" {
  screen = screen_on(:no_color, "++++++")
  expect screen.text().contains("Direction: ambiguous")

  cards = screens.cells(screen).filter(cell => cell.column >= 48 and cell.row == 6)
  [watched, next, other_next] = cards.map(cell => cell.look) else panic("there are three heads")
  expect next == other_next and watched != next and watched != Style {} and next != Style {}

  // A frog's wide eyes are the only other O's.
  circles = table_cells(screen).filter(cell => cell.glyph == 'O')
  heads = circles.filter(cell => {
    not circles.any(other => other.row == cell.row and (other.column - cell.column).abs() == 1)
  })

  // The watched one is at the top, and the two behind it are 20 and 40 degrees to its left.
  from_left = heads.filter(head => head.look != Style {}).sorted_by(head => head.column)
  expect from_left.map(head => (head.column, head.row, head.look))
    == [(11, 3, next), (16, 2, next), (23, 1, watched)]
  expect heads.count(head => head.look == Style {}) == 15
}

test "without colors, the mark can be seen on the rim, and goes round with the table" {
  flashes = each(0..12)
  rim = table_cells(screen_on(:no_color, "++++++" + "n".repeat(flashes)))
    .filter(cell => Int(cell.glyph) > 127)
  mark = rim.filter(cell => cell.glyph is not '█' | '▀' | '▄')
  screens.expect_mark_cells(mark, F64(flashes) / 12.0)
}

test "without colors, the help says what to look for, and fits the smallest window" {
  (Terminal.columns, Terminal.rows) = (74, 20)
  help = screen_on(:no_color, "?").text()
  expect ["highlighted", "underlined", "▒"].all(word => help.contains(word))
  expect help.contains("Press Esc to go back.") and not help.contains("…")
}

test "with 16 colors, the sparks aren't blue" {
  sparks = table_cells(screen_on(:sixteen, "")).filter(cell => cell.glyph is '+' | 'x' | '*')
  expect sparks.size == 6 and sparks.filter(cell => yellows_and_blues.has(cell.color)) == []
}

test "what colors tell apart can be told apart with few or none, and no drawing changes" (
  presses: Presses,
) {
  keys = presses.map(press => press.keys).join("")
  kind = each(Kind.sixteen, :no_color, :dumb)
  colorful = screens.cells(screen_on(:colorful, keys))
  poorer = screens.cells(screen_on(kind, keys))
  expect poorer.map(cell => (cell.column, cell.row))
    == colorful.map(cell => (cell.column, cell.row))

  pairs = List.filled_by(poorer.size, i => (colorful[i], poorer[i]))
  rim_colors = [paints.rim, paints.rim_mark]
  expect pairs.all(pair => pair.0.glyph == pair.1.glyph or rim_colors.has(pair.0.color))

  // Each look is the same on the table and in the strip, and no other figure has it.
  watched = appearances(pairs, [paints.watched.color])
  next = appearances(pairs, [paints.next.color])
  on_table = pairs.filter(pair => pair.0.column < 48 and pair.0.row < 22)
  clay = appearances(on_table, List.filled_by(3, i => paints.clay(i).color))
  expect watched.size == 1 and next.size == 1 and watched != next
  expect not clay.has_any(watched) and not clay.has_any(next)
  expect not clay.any(((color, _)) => yellows_and_blues.has(color))

  // Every cell of the mark differs from what the rest of the rim is made of.
  rim = appearances(pairs, [paints.rim])
  expect pairs.any(pair => pair.0.color == paints.rim_mark)
  for (original, cell) in pairs {
    if original.color != paints.rim_mark { continue }
    expect cell.glyph is not '█' | '▀' | '▄' or not rim.has((cell.color, cell.look))
  }
}

test "on any terminal, the walker's one ghost can be seen, and doesn't look like a mark" {
  kind = each(Kind.all)
  cells = grid_on(kind, "+-nne")
  [ghost] = cells.filter(cell => cell.column == 1) else panic("only the ghost is in column 1")
  marks = cells.filter(cell => cell.column > 1)
  expect ghost.row == 2 and marks.size == 5 and marks.all(mark => mark.look != ghost.look)
  if kind is :no_color | :dumb {
    expect ghost.glyph == '░'
  } else {
    expect ghost.glyph == '(' and ghost.color != ghost.background
    expect marks.all(mark => mark.color != ghost.color)
  }
}

test "without colors, a ghost doesn't look like a mark even in a pose that's drawn with shades" {
  cells = grid_on(each(Kind.no_color, :dumb), "d░·o{ctrl_n}{backspace}")
  expect cells.size == 3 and cells[..2].all(mark => mark.look != cells[2].look)
}
