import ./drawings
import ./turns { FigureCount, whole_turn }

fn walkers(count: FigureCount, dials: Strobe) -> Turntable {
  Turntable.new(dials, [Ring.new(drawings.built_in()[0], count)])
}

fn Turntable.watched_position(self) -> Angle { @rings[0].position(@rings[0].watched, @angle) }

fn Turntable.poses_seen(edit self, flashes: Int) -> List<Int> {
  var seen = List<Int>()
  for _ in 0..flashes {
    seen.push(@rings[0].pose_of(@rings[0].watched))
    @flash()
  }

  seen
}

test "a matched ring plays its poses in order, and backward if the spin is reversed" {
  var turntable = walkers(12, Strobe {})
  expect turntable.poses_seen(6) == [0, 1, 2, 3, 0, 1]
  turntable.strobe.is_clockwise = false
  expect turntable.poses_seen(4) == [2, 1, 0, 3]
}

test "seven matched figures haven't moved after a day of flashes" {
  var turntable = walkers(7, Strobe { turn_tenths: 7, flash_ms: 100 })
  for _ in 0..864_000 { turntable.flash() }
  expect turntable.watched_position() == 0
}

test "at a tie the watched figure goes neither way in the long run" {
  var turntable = walkers(6, Strobe {})
  turntable.flash()
  expect turntable.watched_position() == whole_turn / 12
  for _ in 0..99 { turntable.flash() }
  expect turntable.watched_position() == 0
}

test "changing the dials doesn't move the table until the next flash" (dials: Strobe) {
  var turntable = walkers(12, Strobe {})
  turntable.flash()
  turntable.strobe = dials
  expect turntable.angle == whole_turn / 12
  turntable.flash()
  expect turntable.angle == (whole_turn / 12 + dials.step()).floor_mod(whole_turn)
}

test "the figures predicted are the ones that a search finds nearest" (
  dials: Strobe,
  count: FigureCount,
) {
  var turntable = walkers(count, dials)
  for _ in 0..3 {
    spot = turntable.watched_position()
    predicted: List<Int> = match turntable.rings[0].next(dials.step()) {
      :one(figure) => [figure]
      :either(one, other) => if one == other { [one] } else { [min(one, other), max(one, other)] }
    }

    turntable.flash()
    misses = List.filled_by(count, figure => {
      apart = (turntable.rings[0].position(figure, turntable.angle) - spot).abs()
      min(apart, whole_turn - apart)
    })

    nearest = List.filled_by(count, i => Int(i)).filter(i => some(misses[i]) == misses.min())
    expect predicted == nearest and nearest.has(turntable.rings[0].watched)
  }
}
