// Plays the toy with no terminal, and reads the screen as a child would, for the other tests.
import extra/term_ui as ui
import extra/tui { Frame }
import ./app { App }
import ./drawings { Character }
import ./paints
import ./screens
import ./view

pub data Child { app: App, session: ui.Session }

// Starts the toy, and leaves it playing.
pub fn Child.playing(loaded: [Character] = [], size: (Int, Int) = (80, 24)) -> Child {
  var child = Child { app: App.new(loaded), session: ui.Session.new(size) }
  _ = child.frame()
  child
}

// Starts the toy, and pauses it.
pub fn Child.new(loaded: [Character] = [], size: (Int, Int) = (80, 24)) -> Child {
  var child = Child.playing(loaded, size)
  child.press(" ")
  child
}

// Here every view counts as sent at once. main_pacing.tests has the terminals that fall behind.
pub fn Child.frame(edit self) -> Frame {
  @session.render((edit provider) => with ui.View = edit provider { view.show(edit @app, :sent) })
}

pub fn Child.screen(edit self) -> Text { @frame().text() }

pub fn Child.frame_after(edit self, keys: Str) -> Frame {
  @session.send_keys(keys, uses_alt: false)
  @frame()
}

pub fn Child.screen_after(edit self, keys: Str) -> Text { @frame_after(keys).text() }

pub fn Child.press(edit self, keys: Str) { _ = @frame_after(keys) }

pub fn Child.wait(edit self, time: Duration) {
  @session.advance(time)
  _ = @frame()
}

pub fn Child.sees(edit self, words: Str) -> Bool { @screen().contains(words) }

// As `sees`, but the words may be wrapped onto several lines.
pub fn Child.says(edit self, words: Str) -> Bool {
  @screen().words().list().join(" ").contains(words)
}

fn grid_corner(screen: Frame) -> (Int, Int) {
  corner =
    screens.cells(screen).first_where(cell => cell.glyph == '┌') else panic("there's no grid")
  (corner.column, corner.row)
}

// What's in the grid, with rows and columns that count from 1.
pub fn grid_cells(screen: Frame) -> List<screens.Cell> {
  (column, row) = grid_corner(screen)
  screens.cells(screen)
    .map(cell => screens.Cell { ..cell, column: cell.column - column, row: cell.row - row })
    .filter(cell => 1 <= cell.column <= 12 and 1 <= cell.row <= 6)
}

// The row, column and glyph of each of this pose's marks.
pub fn Child.marks(edit self) -> List<(Int, Int, Char)> { @cells_in(paints.ink.color) }

// The marks in one row, which each have one column, with spaces between them.
pub fn Child.row(edit self, row: Int) -> Text {
  var line = ""
  for (_, column, glyph) in @marks().filter(mark => mark.0 == row) {
    line = line.pad_end(column - 1) + "{glyph}"
  }

  line
}

pub fn Child.ghosts(edit self) -> List<(Int, Int, Char)> { @cells_in(paints.ghost.color) }

fn Child.cells_in(edit self, color: tui.Color) -> List<(Int, Int, Char)> {
  cells = grid_cells(@frame()).filter(cell => cell.color == color)
  cells.map(cell => (cell.row, cell.column, cell.glyph))
}

// Its row and column.
pub fn Child.cursor(edit self) -> (Int, Int) {
  screen = @frame()
  (column, row) = screen.cursor else panic("there's no cursor")
  (row - grid_corner(screen).1, column - grid_corner(screen).0)
}
