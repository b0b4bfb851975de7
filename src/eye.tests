import ./strobe { Strobe }

test "one step makes a matched ring stay, a fuller one go forward and an emptier one go back" {
  step = each(gap(12), -gap(12))
  expect apparent_motion(step, 12) == :in_place
  expect apparent_motion(step, 24) == :in_place
  expect apparent_motion(step, 13) == :forward
  expect apparent_motion(step, 11) == :backward
  expect apparent_motion(step, 6) == :ambiguous
  expect apparent_motion(step, 18) == :ambiguous
}

test "a matched ring hands the eye to the next figure" {
  expect predict(gap(12), 12) == :follows(Landing { places: 1, offset: 0 })
  expect predict(-gap(12), 12) == :follows(Landing { places: -1, offset: 0 })
}

test "a tie is exact, and one notch either way settles it" {
  count = each(1..=turns.max_figures)
  half = gap(count) / 2
  expect predict(half, count)
    == :ambiguous(Landing { places: 0, offset: half }, Landing { places: 1, offset: -half })
  expect apparent_motion(half - 1, count) == :forward
  expect apparent_motion(half + 1, count) == :backward
}

test "the motion matches a sum done on the dials" (dials: Strobe, count: FigureCount) {
  turn_ms = 100 * dials.turn_tenths
  left_over = dials.flash_ms * count % turn_ms
  expected: Motion = match 2 * left_over {
    0 => :in_place
    twice if twice < turn_ms => :forward
    twice if twice > turn_ms => :backward
    else => :ambiguous
  }

  expect apparent_motion(dials.step(), count) == expected
}
