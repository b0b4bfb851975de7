expect Strobe {}.step() == turns.gap(12)
expect Strobe { is_clockwise: false }.step() == -turns.gap(12)
expect Strobe { turn_tenths: 1, flash_ms: 2000 }.step() == 20 * whole_turn

test "a flash every tenth of a second divides a turn exactly, at every spin" {
  turn_tenths = each(1..=max_turn_tenths)
  expect Strobe { turn_tenths, flash_ms: 100 }.step() * turn_tenths == whole_turn
}

test "the dials stop at their ends" {
  var fastest = Strobe {}, slowest = Strobe {}
  for _ in 0..50 {
    fastest.add_turn_time(-1)
    fastest.add_flash_time(-10)
    slowest.add_turn_time(1)
    slowest.add_flash_time(10)
  }

  expect fastest == Strobe { turn_tenths: 1, flash_ms: 40 }
  expect slowest == Strobe { turn_tenths: 36, flash_ms: 2000 }
}

test "matching keeps the flash interval as near as it can" {
  expect Strobe {}.matched_to(12) == Strobe {}
  expect Strobe {}.matched_to(10) == Strobe { turn_tenths: 15, flash_ms: 150 }
  expect Strobe { flash_ms: 180 }.matched_to(7) == Strobe { turn_tenths: 14, flash_ms: 200 }
  expect Strobe {}.matched_to(23) == Strobe { turn_tenths: 23, flash_ms: 100 }
}
