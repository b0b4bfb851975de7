// A Session runs the view with no terminal.
import ./children
import ./key_codes { down, escape, left, page_down, page_up, right, up }
import ./screens
import ./turns

type Player { app: App, session: ui.Session }

fn Player.new(size: (Int, Int) = (80, 24)) -> Player {
  var player = Player { app: App.new([]), session: ui.Session.new(size) }
  _ = player.screen()
  player
}

fn Player.frame(edit self) -> tui.Frame {
  @session.render((edit provider) => with ui.View = edit provider { show(edit @app) })
}

fn Player.screen(edit self) -> Text { @frame().text() }

fn Player.press(edit self, keys: Str) -> Text {
  @session.send_keys(keys)
  @screen()
}

fn Player.wait(edit self, time: Duration) -> Text {
  @session.advance(time)
  @screen()
}

test "the view holds still until the next flash" {
  var player = Player.new()
  first = player.screen()
  expect player.wait(149ms) == first
  expect player.wait(1ms) != first
  expect player.app.turntable.angle == turns.gap(12)
}

test "a key or a resize between flashes neither brings one on nor holds it up" {
  var player = Player.new()
  _ = player.wait(100ms)
  _ = player.press(each("\t", "+", "c", "1", "rr", "??", left + right, "x"))
  player.session.resize(each((80, 24), (100, 40)))
  _ = player.wait(49ms)
  expect player.app.turntable.angle == 0
  _ = player.wait(1ms)
  expect player.app.turntable.angle == turns.gap(12)
}

test "a late flash is still one step" {
  var player = Player.new()
  _ = player.wait(1s)
  expect player.app.turntable.angle == turns.gap(12)
}

test "the arrows turn the dials" {
  var player = Player.new()
  expect player.screen().contains("↻ one turn in 1.8 s") and player.screen().contains("0.150 s")
  expect player.press(right + right + left).contains("one turn in 1.7 s")
  expect player.press(up + up + down).contains("flash every 0.155 s")
  expect player.press(page_up + page_up + page_down).contains("flash every 0.205 s")
  expect player.press("r").contains("spin ↺")
  expect player.app.turntable.angle == 0
}

test "the flashes follow the interval dial" {
  var player = Player.new()
  _ = player.press(page_up)

  // The flash that was already on its way keeps its time.
  shown = player.wait(150ms)
  expect player.wait(199ms) == shown
  expect player.wait(1ms) != shown
}

test "plus and minus change only the chosen ring, from 1 figure to 24" {
  var player = Player.new()
  expect player.press("\t+=-").contains("11 figures")
  expect player.app.turntable.rings.map(ring => Int(ring.count)) == [12, 11, 6]
  expect player.press("+".repeat(30)).contains("24 figures")
  expect player.press("-".repeat(30)).contains("1 figure")
  expect player.press("\t\t").contains("12 figures")
}

test "m matches the chosen ring" {
  var player = Player.new()
  _ = player.press("\tM")
  expect player.app.turntable.strobe.step() == turns.gap(10)
}

test "Space holds the view, and n moves on by one flash" {
  var player = Player.new()
  paused = player.press(" ")
  expect player.wait(1m) == paused
  stepped = player.press("n")
  expect player.app.turntable.angle == turns.gap(12) and player.wait(1m) == stepped
  _ = player.press(" ")
  _ = player.wait(150ms)
  expect player.app.turntable.angle == 2 * turns.gap(12)
}

test "c swaps the character, and a digit sets the number of rings" {
  var player = Player.new()
  expect player.press("ccc").contains("▸12 × bird")
  expect not player.press("2").contains("spark")
  expect player.press("3").contains("6 × spark")
}

// The column and row at which each frog's wide eyes are drawn.
fn frog_spots(screen: Str) -> List<(Int, Int)> {
  var spots = List<(Int, Int)>()
  for row, line in screen.lines() {
    if line.cut_text("@OO@") is (before, some(_)) { spots.push((before.char_count(), row)) }
  }

  spots
}

test "the frogs stay where they are when the walkers are swapped for sparks" {
  var player = Player.new(each((80, 24), (140, 50)))
  spots = frog_spots(player.press(" "))
  expect spots.size == 2 and frog_spots(player.press("cc")) == spots
}

fn shape_in(cells: [screens.Cell], style: Style) -> List<Text> {
  screens.shape(cells.filter(cell => cell.color == style.color))
}

test "the yellow and blue sparks are always on the table, even among 24" {
  var player = Player.new()
  _ = player.press(" \t\t" + "+".repeat(18) + left)
  for _ in 0..200 {
    player.session.send_keys("n")
    figures = screens.figure_cells(player.frame())
    expect (shape_in(figures, paints.watched).size, shape_in(figures, paints.next).size) == (1, 1)
  }
}

test "the yellow frog has every mark that its card has, even among 24" {
  var player = Player.new()
  _ = player.press(" \t" + "+".repeat(14) + up)
  for _ in 0..200 {
    player.session.send_keys("n")
    frame = player.frame()
    card = screens.cells(frame).filter(cell => cell.column >= 48 and 6 <= cell.row < 9)
    expect shape_in(card, paints.watched).join("").contains("@")
    expect shape_in(screens.figure_cells(frame), paints.watched) == shape_in(card, paints.watched)
  }
}

test "any keys can be pressed, and none but n moves the table" (choices: List<u8>) {
  var player = Player.new()
  for choice in choices.first_items(40) {
    events = player.session.active_events()
    angle = player.app.turntable.angle
    event = events[choice % events.size]
    player.session.send_event(event)
    _ = player.screen()
    if event is not :key(:char('n' | 'N'), _) { expect player.app.turntable.angle == angle }
    _ = player.wait(2s)
  }
}

test "the help fits the screen, and the dials stay put while it's open" {
  var player = Player.new()
  page = player.press("?")
  expect page.contains("how it works") and page.contains("Press Esc to go back.")
  _ = player.press(up + "+")
  expect not player.press(each(escape, "?")).contains("how it works")
  expect player.screen() == Player.new().screen()
}

test "Shift and Caps Lock don't matter" {
  (key, shifted) = each(("=", "+"), ("-", "_"), ("c", "C"), ("r", "R"), ("n", "N"), ("h", "H"))
  var player = Player.new(), other = Player.new()
  first = player.screen()
  changed = player.press(key)
  expect changed != first and other.press(shifted) == changed
}

test "q quits from the help too" {
  var player = Player.new()
  _ = player.press("?q")
  expect player.session.has_quit()
}

test "the lines of keys fit in 80 columns" { expect not Player.new().screen().contains("…") }

test "a small window asks for more room, and the toy comes back when there is some" {
  var player = Player.new((40, 12))
  expect player.screen().contains("bigger")
  player.session.resize((80, 24))
  expect player.screen().contains("Walks in place")
}

test "the toy needs 74 columns and 20 rows" {
  expect Player.new((74, 20)).screen().contains("Walks in place")
  expect Player.new(each((73, 20), (74, 19))).screen().contains("bigger")
}

test "the smallest window has the whole line of dials" {
  expect Player.new((74, 20)).screen().contains("r reverse")
}

test "the smallest window has the whole help page" {
  expect Player.new((74, 20)).press("?").contains("poses evenly.")
}

test "a window that's too small for the help asks for more room" {
  expect Player.new((40, 12)).press("?").contains("bigger")
}

test "a screen of any size can be drawn" (columns: u8, rows: u8) {
  var player = Player.new((Int(columns), Int(rows)))
  _ = player.press("?")
}

test "no key of the table's does anything behind the help" {
  var child = children.Child.new()
  before = child.frame().runs()
  child.press("?ednc1 ")
  expect child.sees("how it works")
  child.press(escape)
  expect child.frame().runs() == before
}

test "a window that's too small still takes the table's keys, but doesn't open the desk" {
  var child = children.Child.new()
  child.session.resize((40, 10))
  child.press("-e")
  child.session.resize((80, 24))
  expect child.sees("11 × walker") and child.sees("Crawls backward")
}
