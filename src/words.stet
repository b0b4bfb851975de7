// Says in a child's words what a ring seems to do, and why.
import ./eye
import ./rings { Ring }
import ./turns { Travel, fraction_text, gap, whole_turn }

pub table motion_name(motion: eye.Motion) -> Str {
  :in_place  => "in place"
  :forward   => "forward"
  :backward  => "backward"
  :ambiguous => "ambiguous"
}

pub fn spin_arrow(is_clockwise: Bool) -> Str {
  if is_clockwise { "↻" } else { "↺" }
}

pub fn headline(ring: Ring, step: Travel) -> Text {
  // **Ambiguous.** It says so at every tie, and at no other time.
  claim (result == "Splits! Direction: ambiguous") == (ring.next(step) is :either(_, _))

  :follows(nearest) = eye.predict(step, ring.count) else return "Splits! Direction: ambiguous"

  if nearest.offset == 0 {
    return if pose_order(ring, nearest.places) is :same {
      "Stands frozen"
    } else {
      "Walks in place"
    }
  }

  is_slow = 5 * nearest.offset.abs() <= gap(ring.count)
  arrow = spin_arrow(nearest.offset > 0)
  if nearest.is_forward(step) {
    if is_slow { "Drifts forward {arrow}" } else { "Runs forward {arrow}" }
  } else {
    if is_slow { "Crawls backward {arrow}" } else { "Runs backward {arrow}" }
  }
}

type PoseOrder = same | in_order | reversed | jumbled

// The order that poses come in, when the eye moves on by this many places at every flash.
fn pose_order(ring: Ring, places: Int) -> PoseOrder {
  period = if has_hiccup(ring) { Int(ring.count) } else { ring.character.poses.size }
  match places.floor_mod(period) {
    0 => :same
    1 => :in_order
    shift if shift == period - 1 => :reversed
    else => :jumbled
  }
}

// Whether the ring closes partway through the poses, so that the cycle jumps once on each lap.
fn has_hiccup(ring: Ring) -> Bool { ring.count % ring.character.poses.size != 0 }

pub fn poses_sentence(ring: Ring, step: Travel) -> Text {
  :follows(nearest) = eye.predict(step, ring.count) else return "It could be either one."

  ending = if has_hiccup(ring) { ", with a hiccup." } else { "." }
  match pose_order(ring, nearest.places) {
    :same => "The pose stays the same."
    :in_order => "Poses in order{ending}"
    :reversed => "Poses reversed{ending}"
    :jumbled => "Poses jumbled."
  }
}

pub fn left_out_sentence(ring: Ring) -> Text? {
  (first, last) = (ring.count + 1, ring.character.poses.size)
  if first > last { return none }
  if first == last {
    "Pose {last} needs more figures."
  } else {
    "Poses {first}-{last} need more figures."
  }
}

pub fn explanation(ring: Ring, step: Travel) -> Text {
  turned = amount(step, whole_turn, "turn")
  passed = amount(step, gap(ring.count), "gap")
  "In the dark the table makes {turned}, or {passed} between figures. {what_the_eye_does(ring, step)}"
}

fn what_the_eye_does(ring: Ring, step: Travel) -> Text {
  :follows(nearest) = eye.predict(step, ring.count) else {
    if ring.count == 1 {
      return "It lands equally near both ways round, so your eye can't choose."
    }

    return "Two figures land equally near, so your eye can't choose."
  }

  if nearest.places == 0 {
    return "The same figure is still the nearest, so you see the real spin."
  }

  is_same_figure = ring.figure_at(nearest.places) == ring.watched
  if nearest.offset == 0 {
    if is_same_figure { return "The same figure comes right back to its spot." }
    return "Another figure lands on the very same spot, and your eye thinks they're one."
  }

  who = if is_same_figure { "The same figure" } else { "Another figure" }
  distance = amount(nearest.offset, gap(ring.count), "gap")
  if nearest.is_forward(step) {
    "{who} lands just {distance} ahead, so your eye goes on to it."
  } else {
    "{who} lands just {distance} behind, so your eye jumps back to it."
  }
}

// Such as "5/6 of a gap", "1 gap" or "1 and 1/2 gaps".
fn amount(travel: Travel, unit: Travel, noun: Str) -> Text {
  size = travel.abs()
  number = fraction_text(size, unit)
  if size < unit { return "{number} of a {noun}" }
  if size == unit { "{number} {noun}" } else { "{number} {noun}s" }
}
