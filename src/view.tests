import extra/tui { Style }
import ./children { Child }
import ./key_codes { down, escape, left, page_down, page_up, right, up }
import ./paints
import ./screens
import ./turns

test "the view holds still until the next flash" {
  var child = Child.playing()
  first = child.screen()
  child.wait(149ms)
  expect child.screen() == first
  child.wait(1ms)
  expect child.screen() != first
  expect child.app.turntable.angle == turns.gap(12)
}

test "a key or a resize between flashes neither brings one on nor holds it up" {
  var child = Child.playing()
  child.wait(100ms)
  child.press(each("\t", "+", "c", "1", "rr", "??", left + right, "x"))
  child.session.resize(each((80, 24), (100, 40)))
  child.wait(49ms)
  expect child.app.turntable.angle == 0
  child.wait(1ms)
  expect child.app.turntable.angle == turns.gap(12)
}

test "a late flash is still one step" {
  var child = Child.playing()
  child.wait(1s)
  expect child.app.turntable.angle == turns.gap(12)
}

test "the arrows turn the dials" {
  var child = Child.playing()
  expect child.sees("↻ one turn in 1.8 s") and child.sees("0.150 s")
  expect child.screen_after(right + right + left).contains("one turn in 1.7 s")
  expect child.screen_after(up + up + down).contains("flash every 0.155 s")
  expect child.screen_after(page_up + page_up + page_down).contains("flash every 0.205 s")
  expect child.screen_after("r").contains("spin ↺")
  expect child.app.turntable.angle == 0
}

test "the flashes follow the interval dial" {
  var child = Child.playing()
  child.press(page_up)

  // The flash that was already on its way keeps its time.
  child.wait(150ms)
  shown = child.screen()
  child.wait(199ms)
  expect child.screen() == shown
  child.wait(1ms)
  expect child.screen() != shown
}

test "plus and minus change only the chosen ring, from 1 figure to 24" {
  var child = Child.playing()
  expect child.screen_after("\t+=-").contains("11 figures")
  expect child.app.turntable.rings.map(ring => Int(ring.count)) == [12, 11, 6]
  expect child.screen_after("+".repeat(30)).contains("24 figures")
  expect child.screen_after("-".repeat(30)).contains("1 figure")
  expect child.screen_after("\t\t").contains("12 figures")
}

test "m matches the chosen ring" {
  var child = Child.playing()
  child.press("\tM")
  expect child.app.turntable.strobe.step() == turns.gap(10)
}

test "Space holds the view, and n moves on by one flash" {
  var child = Child.playing()
  paused = child.screen_after(" ")
  child.wait(1m)
  expect child.screen() == paused
  stepped = child.screen_after("n")
  child.wait(1m)
  expect child.app.turntable.angle == turns.gap(12) and child.screen() == stepped
  child.press(" ")
  child.wait(150ms)
  expect child.app.turntable.angle == 2 * turns.gap(12)
}

test "c swaps the character, and a digit sets the number of rings" {
  var child = Child.playing()
  expect child.screen_after("ccc").contains("▸12 × bird")
  expect not child.screen_after("2").contains("spark")
  expect child.screen_after("3").contains("6 × spark")
}

// The column and row at which each frog's wide eyes are drawn.
fn frog_spots(screen: Str) -> List<(Int, Int)> {
  var spots = List<(Int, Int)>()
  for row, line in screen.lines() {
    if line.cut_text("@OO@") is (before, some(_)) { spots.push((before.char_count(), row)) }
  }

  spots
}

test "the frogs stay where they are when the walkers are swapped for sparks" {
  var child = Child.playing([], each((80, 24), (140, 50)))
  spots = frog_spots(child.screen_after(" "))
  expect spots.size == 2 and frog_spots(child.screen_after("cc")) == spots
}

fn shape_in(cells: [screens.Cell], style: Style) -> List<Text> {
  screens.shape(cells.filter(cell => cell.color == style.color))
}

test "the yellow and blue sparks are always on the table, even among 24" {
  var child = Child.playing()
  child.press(" \t\t" + "+".repeat(18) + left)
  for _ in 0..200 {
    figures = screens.figure_cells(child.frame_after("n"))
    expect (shape_in(figures, paints.watched).size, shape_in(figures, paints.next).size) == (1, 1)
  }
}

test "the yellow frog has every mark that its card has, even among 24" {
  var child = Child.playing()
  child.press(" \t" + "+".repeat(14) + up)
  for _ in 0..200 {
    frame = child.frame_after("n")
    card = screens.cells(frame).filter(cell => cell.column >= 48 and 6 <= cell.row < 9)
    expect shape_in(card, paints.watched).join("").contains("@")
    expect shape_in(screens.figure_cells(frame), paints.watched) == shape_in(card, paints.watched)
  }
}

test "any keys can be pressed, and none but n moves the table" (choices: List<u8>) {
  var child = Child.playing()
  for choice in choices.first_items(40) {
    events = child.session.active_events()
    angle = child.app.turntable.angle
    event = events[choice % events.size]
    child.session.send_event(event)
    _ = child.screen()
    if event is not :key(:char('n' | 'N'), _) { expect child.app.turntable.angle == angle }
    child.wait(2s)
  }
}

test "the help fits the screen, and the dials stay put while it's open" {
  var child = Child.playing()
  page = child.screen_after("?")
  expect page.contains("how it works") and page.contains("Press Esc to go back.")
  child.press(up + "+")
  expect not child.screen_after(each(escape, "?")).contains("how it works")
  expect child.screen() == Child.playing().screen()
}

test "Shift and Caps Lock don't matter" {
  (key, shifted) = each(("=", "+"), ("-", "_"), ("c", "C"), ("r", "R"), ("n", "N"), ("h", "H"))
  var child = Child.playing(), other = Child.playing()
  first = child.screen()
  changed = child.screen_after(key)
  expect changed != first and other.screen_after(shifted) == changed
}

test "q quits from the help too" {
  var child = Child.playing()
  child.press("?q")
  expect child.session.has_quit()
}

test "the lines of keys fit in 80 columns" { expect not Child.playing().sees("…") }

test "a small window asks for more room, and the toy comes back when there is some" {
  var child = Child.playing([], (40, 12))
  expect child.sees("bigger")
  child.session.resize((80, 24))
  expect child.sees("Walks in place")
}

test "the toy needs 74 columns and 20 rows" {
  expect Child.playing([], (74, 20)).sees("Walks in place")
  expect Child.playing([], each((73, 20), (74, 19))).sees("bigger")
}

test "the smallest window has the whole line of dials" {
  expect Child.playing([], (74, 20)).sees("r reverse")
}

test "the smallest window has the whole help page" {
  expect Child.playing([], (74, 20)).screen_after("?").contains("poses evenly.")
}

test "a window that's too small for the help asks for more room" {
  expect Child.playing([], (40, 12)).screen_after("?").contains("bigger")
}

test "a screen of any size can be drawn" (columns: u8, rows: u8) {
  var child = Child.playing([], (Int(columns), Int(rows)))
  child.press("?")
}

test "no key of the table's does anything behind the help" {
  var child = Child.new()
  before = child.frame().runs()
  child.press("?ednc1 ")
  expect child.sees("how it works")
  child.press(escape)
  expect child.frame().runs() == before
}

test "a window that's too small still takes the table's keys, but doesn't open the desk" {
  var child = Child.new()
  child.session.resize((40, 10))
  child.press("-e")
  child.session.resize((80, 24))
  expect child.sees("11 × walker") and child.sees("Crawls backward")
}
