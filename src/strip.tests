import ./drawings { Character }
import ./strobe { Strobe }
import ./turns { FigureCount }

const letters = "A\nnext\nB\nnext\nC\nnext\nD"

fn table_of(drawing: Str, count: FigureCount, dials: Strobe = Strobe {}) -> Turntable {
  Turntable.new(dials, [Ring.new(Character.new("test", drawings.read_poses(drawing)), count)])
}

// The strip's lines, in the room that it has on a screen of 24 rows.
fn lines_of(turntable: Turntable) -> List<Text> {
  var session = ui.Session.new((40, 22))
  frame = session.render((edit provider) => with ui.View = edit provider { show(turntable, 0) })
  frame.text().lines().map(line => copy line.trim_end())
}

test "a matched ring has one next pose, right below the watched one" {
  expect lines_of(table_of(letters, 12))[..10] == [
    "▸12 × test             in place",
    "───────────────────────────────",
    "Walks in place",
    "  now #1   next #2",
    "    A         B",
    "Poses in order.",
    "",
    "now   ··2·········1·········4··",
    "eye               │",
    "next  ··3·········2·········1··",
  ]
}

test "a ring that goes backward shows the eye jumping to the left" {
  expect lines_of(table_of(letters, 8))[7..10]
    == ["now   ··2·········1·········4··", "eye            ┌──┘", "next  ·········2·········1·····"]
}

test "a tie shows both poses, and chooses neither" {
  expect lines_of(table_of(letters, 18))[..10] == [
    "▸18 × test            ambiguous",
    "───────────────────────────────",
    "Splits! Direction: ambiguous",
    "  now #1   next #3    or #2",
    "    A         C         B",
    "It could be either one.",
    "",
    "now   ··2·········1·········2··",
    "eye          ┌────┴────┐",
    "next  ·······3·········2·······",
  ]
}

test "a pose that's shown as next is shown as now after the flash" (
  dials: Strobe,
  count: FigureCount,
) {
  var turntable = table_of(letters, count, dials)
  for _ in 0..3 {
    predicted = lines_of(turntable)[4].words().map(word => copy word)
    turntable.flash()
    expect predicted[1..].has(lines_of(turntable)[4].trim()[..1])
  }
}

test "the whole explanation fits beside three rings" (dials: Strobe, count: FigureCount) {
  ring = table_of("#\n".repeat(each(3, 6)), count).rings[0]
  text = lines_of(Turntable.new(dials, [ring, ring, ring])).join("").replace(" ", "")
  expect text.ends_with(words.explanation(ring, dials.step()).replace(" ", ""))
}

test "three of the widest poses fit side by side" {
  expect lines_of(table_of("<==========>", 6))[4] == "<==========> <==========> <==========>"
}

test "the cards show each pose in its own shape" {
  expect lines_of(table_of(" O\n/|\\\n/ \\\nnext\n\n  o\n<_ >", 12))[3..7] == [
    "  now #1   next #2",
    "    O",
    "   /|\\         o",
    "   / \\       <_ >",
  ]
}
