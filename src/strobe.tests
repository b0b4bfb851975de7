expect Strobe {}.step() == turns.gap(12)
expect Strobe { is_clockwise: false }.step() == -turns.gap(12)
expect Strobe { turn_tenths: 1, flash_ms: 2000 }.step() == 20 * whole_turn

test "a flash every tenth of a second divides a turn exactly, at every spin" {
  turn_tenths = each(1..=max_turn_tenths)
  expect Strobe { turn_tenths, flash_ms: 100 }.step() * turn_tenths == whole_turn
}
