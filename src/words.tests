import extra/tui
import ./drawings { Character }
import ./strobe { Strobe }
import ./turns { FigureCount }

const twelfth = gap(12)

// The walker has four poses.
fn walkers(count: FigureCount) -> Ring { Ring.new(drawings.built_in()[0], count) }

test "each illusion has its headline" {
  expect headline(walkers(12), twelfth) == "Walks in place"
  expect headline(walkers(12), 4 * twelfth) == "Stands frozen"
  expect headline(walkers(13), twelfth) == "Drifts forward ↻"
  expect headline(walkers(16), twelfth) == "Runs forward ↻"
  expect headline(walkers(11), twelfth) == "Crawls backward ↺"
  expect headline(walkers(8), twelfth) == "Runs backward ↺"
  expect headline(walkers(6), twelfth) == "Splits! Direction: ambiguous"
}

test "forward and backward go by the real spin" {
  expect headline(walkers(13), -twelfth) == "Drifts forward ↺"
  expect headline(walkers(11), -twelfth) == "Crawls backward ↻"
}

test "the order of the poses is described" {
  expect poses_sentence(walkers(12), twelfth) == "Poses in order."
  expect poses_sentence(walkers(12), 5 * twelfth) == "Poses in order."
  expect poses_sentence(walkers(12), 2 * twelfth) == "Poses jumbled."
  expect poses_sentence(walkers(12), 3 * twelfth) == "Poses reversed."
  expect poses_sentence(walkers(12), 4 * twelfth) == "The pose stays the same."
  expect poses_sentence(walkers(11), twelfth) == "Poses in order, with a hiccup."
  expect poses_sentence(walkers(11), -twelfth) == "Poses reversed, with a hiccup."
}

test "what's said of the poses is what a lap of flashes shows" (dials: Strobe, count: FigureCount) {
  pose_count = each(1..=5)
  var ring =
    Ring.new(Character.new("dot", drawings.read_poses("o\nnext\n".repeat(pose_count))), count)
  step = dials.step()
  if ring.next(step) is :either(_, _) { return }

  sentence = poses_sentence(ring, step)
  var changes = List<Int>()
  for _ in 0..count {
    before = ring.pose_of(ring.watched)
    ring.follow(step)
    changes.push((ring.pose_of(ring.watched) - before).floor_mod(pose_count))
  }

  hiccups = if sentence.contains("hiccup") { 1 } else { 0 }
  expect sentence.contains("the same") == changes.all(change => change == 0)
  if sentence.contains("in order") { expect changes.count(change => change != 1) == hiccups }
  if sentence.contains("reversed") {
    expect changes.count(change => change != pose_count - 1) == hiccups
  }
}

test "the explanation gives exact fractions" {
  expect explanation(walkers(10), twelfth)
    == "In the dark the table makes 1/12 of a turn, or 5/6 of a gap between figures. "
      + "Another figure lands just 1/6 of a gap behind, so your eye jumps back to it."
  expect explanation(walkers(18), twelfth).contains("1 and 1/2 gaps between figures. Two figures")
  expect explanation(walkers(12), whole_turn).contains("1 turn, or 12 gaps")
}

test "the explanation doesn't speak of another figure when it's the same one" {
  expect explanation(walkers(4), twelfth).ends_with("so you see the real spin.")
  expect explanation(walkers(12), whole_turn).ends_with("comes right back to its spot.")
  expect explanation(walkers(1), 11 * twelfth)
    .contains("The same figure lands just 1/12 of a gap behind")
  expect explanation(walkers(1), 6 * twelfth).contains("equally near both ways round")
}

// The strip has 6 rows of 31 columns for it.
test "the explanation is short enough at every setting of the dials" {
  ring = walkers(each(1..=24))
  for turn_tenths in 1..=36 {
    for flash_ms in 40..=2000 by 5 {
      text = explanation(ring, Strobe { turn_tenths, flash_ms }.step())
      expect tui.wrap([tui.Run { text }], 31).size <= 6
    }
  }
}

// Reads an amount such as "2", "5/6" or "1 and 1/2" from the front, as a fraction.
fn amount_at_start(text: Str) -> (Int, Int) {
  var whole = 0
  for word in text.words() {
    if word == "and" { continue }
    (top, bottom) = word.cut('/')
    number = top.to_int() else break
    if bottom?.to_int() is some(parts) { return (whole * parts + number, parts) }
    whole = number
  }

  (whole, 1)
}

// Whether the amount that comes after `lead` is this fraction, in lowest terms.
fn says(text: Str, lead: Str, numerator: Int, denominator: Int) -> Bool {
  common = numerator.gcd(denominator)
  amount_at_start(text.cut_text(lead).1 else "") == (numerator / common, denominator / common)
}

test "the words and fractions agree with a sum done on the dials" (dials: Strobe) {
  count = each(1..=24)
  (title, text) =
    (headline(walkers(count), dials.step()), explanation(walkers(count), dials.step()))
  turn_ms = 100 * dials.turn_tenths
  expect says(text, "makes ", dials.flash_ms, turn_ms)
  expect says(text, ", or ", dials.flash_ms * count, turn_ms)

  left_over = dials.flash_ms * count % turn_ms
  (with_spin, against_spin) = if dials.is_clockwise { ("↻", "↺") } else { ("↺", "↻") }
  is_tie = 2 * left_over == turn_ms
  expect title.contains("ambiguous") == is_tie and text.contains("equally near") == is_tie
  expect title.ends_with("forward {with_spin}") == (0 < 2 * left_over < turn_ms)
  expect title.ends_with("backward {against_spin}") == (2 * left_over > turn_ms)
  expect text.contains("real spin") == (2 * dials.flash_ms * count < turn_ms)
  if is_tie { return }

  gaps_passed = (dials.flash_ms * count + turn_ms / 2) / turn_ms
  expect text.contains("The same figure") == (gaps_passed % count == 0)
  if 2 * left_over > turn_ms {
    expect says(text, "lands just ", turn_ms - left_over, turn_ms) and text.contains("behind")
  } else if left_over > 0 and gaps_passed > 0 {
    expect says(text, "lands just ", left_over, turn_ms) and text.contains("ahead")
  }
}
