// A ring of still figures, and which of them the eye is on.
//
// Figures are numbered counterclockwise from 0, so a clockwise spin brings them past in order. A
// figure's pose and its place on the table both follow from its number alone.
import ./drawings { Character }
import ./eye
import ./turns { Angle, FigureCount, Travel, gap, whole_turn }

pub type Figure = Int where 0 <= it < turns.max_figures

pub type Ring {
  pub readonly character: Character,
  pub readonly count: FigureCount,
  pub readonly watched: Figure = 0,
  // At a tie the watched figure goes each way in turn, so that it doesn't suggest a direction.
  takes_clockwise_side: Bool = true,
}
  claim @watched < @count

pub fn Ring.new(character: Character, count: FigureCount) -> Ring { Ring { character, count } }

pub fn Ring.rename(edit self, name: Str) { @character.rename(name) }

// Returns an index into the character's poses, which repeat around the ring.
pub fn Ring.pose_of(self, figure: Figure) -> Size {
  claim result < @character.poses.size and (figure - result) % @character.poses.size == 0

  figure % @character.poses.size
}

// Where a figure is in the room, when the table is at this angle.
pub fn Ring.position(self, figure: Figure, angle: Angle) -> Angle {
  require figure < @count

  // **Fixed places.** Measured from the table, it's in the same place at every angle.
  claim (angle - result).floor_mod(whole_turn) * @count == figure * whole_turn

  turns.moved(angle, -figure * gap(@count))
}

// The figure that stands this many places counterclockwise of the watched one.
pub fn Ring.figure_at(self, places: Int) -> Figure {
  claim result < @count and (@watched + places - result) % @count == 0

  (@watched + places).floor_mod(@count)
}

// The figure that the eye goes to at the next flash, or the two that it can't choose between.
pub type Next = one(Figure) | either(clockwise: Figure, counterclockwise: Figure)

pub fn Next.has(self, figure: Figure) -> Bool {
  // The claims about a flash rest on this, and would say nothing if it were always true.
  claim if self is :one(only) { result == (figure == only) }
  claim if self is :either(one, other) { result == (figure == one or figure == other) }

  match self {
    :one(only) => figure == only
    :either(one, other) => figure == one or figure == other
  }
}

pub fn Ring.next(self, step: Travel) -> Next {
  // The poses that the strip shows agree with the word that it gives for the motion.
  claim (result is :either(_, _)) == (eye.apparent_motion(step, @count) is :ambiguous)

  match eye.predict(step, @count) {
    :follows(nearest) => :one(@figure_at(nearest.places))
    :ambiguous(one, other) => :either(@figure_at(one.places), @figure_at(other.places))
  }
}

// Moves the eye as a flash does. The figures aren't touched.
pub fn Ring.follow(edit self, step: Travel) {
  claim @character == old @character and @count == old @count
  claim (old self).next(step).has(@watched)

  match @next(step) {
    :one(figure) => @watched = figure
    :either(clockwise, counterclockwise) => {
      @watched = if @takes_clockwise_side { clockwise } else { counterclockwise }
      @takes_clockwise_side = not @takes_clockwise_side
    }
  }
}

// How far a figure lands from the watched one's spot at the next flash, the short way around.
spec fn miss(ring: Ring, figure: Figure, angle: Angle, step: Travel) -> Int {
  apart =
    (ring.position(figure, turns.moved(angle, step)) - ring.position(ring.watched, angle)).abs()
  min(apart, whole_turn - apart)
}

// **The prediction comes true.** This is about where the figures really are, and doesn't depend on
// how the prediction is worked out.
pub proof fn no_figure_lands_nearer(ring: Ring, angle: Angle, step: Travel, rival: Figure) {
  require rival < ring.count

  claim match ring.next(step) {
    :one(figure) =>
      rival == figure or miss(ring, figure, angle, step) < miss(ring, rival, angle, step)
    :either(one, other) => miss(ring, one, angle, step) == miss(ring, other, angle, step)
      and miss(ring, one, angle, step) <= miss(ring, rival, angle, step)
      and (one != other or ring.count == 1)
  }

  match eye.predict(step, ring.count) {
    :follows(nearest) => lands_at_its_offset(ring, angle, step, nearest.places)
    :ambiguous(one, other) => {
      lands_at_its_offset(ring, angle, step, one.places)
      lands_at_its_offset(ring, angle, step, other.places)
      prove ring.figure_at(one.places) != ring.figure_at(other.places) or ring.count == 1
    }
  }

  // Count to the rival the way that puts it just past the spot, and the way that puts it just
  // short.
  direct = rival - ring.watched
  past = direct + eye.offset_of(direct, step, ring.count).floor_div(whole_turn) * ring.count
  short = past + ring.count
  prove ring.figure_at(past) == rival and ring.figure_at(short) == rival
  prove 0 <= eye.offset_of(past, step, ring.count) < whole_turn
  prove eye.offset_of(short, step, ring.count) == eye.offset_of(past, step, ring.count) - whole_turn
  lands_at_its_offset(ring, angle, step, past)
}

proof fn lands_at_its_offset(ring: Ring, angle: Angle, step: Travel, places: Int) {
  require -1000 <= places <= 1000  // A step is at most 20 turns, of at most 24 places each.

  spec offset = eye.offset_of(places, step, ring.count)
  spec clockwise = offset.floor_mod(whole_turn)
  claim miss(ring, ring.figure_at(places), angle, step) == min(clockwise, whole_turn - clockwise)

  // Counting past the end of the ring only changes a figure's place by whole turns.
  spacing = gap(ring.count)
  figure = ring.figure_at(places)
  laps = (ring.watched + places).floor_div(ring.count)

  // `laps` is how many of those turns there are.
  prove figure * spacing == ring.watched * spacing + places * spacing - laps * whole_turn

  before = ring.position(ring.watched, angle)
  after = ring.position(figure, turns.moved(angle, step))
  prove (after - before).floor_mod(whole_turn) == clockwise
}

// **No drift.** When the step is a whole number of gaps, a flash puts a figure exactly where each
// one stood before. That holds from any angle, and so for any number of flashes.
pub proof fn a_matched_ring_never_drifts(
  ring: Ring,
  angle: Angle,
  gaps: Int,
  step: Travel,
  figure: Figure,
) {
  require figure < ring.count, step * ring.count == gaps * whole_turn

  claim ring.position((figure + gaps).floor_mod(ring.count), turns.moved(angle, step))
      == ring.position(figure, angle) by {
    cases ring.count
  }
}

// In a matched ring, the figure that the eye goes to is on the very spot that it was watching.
pub proof fn a_matched_ring_holds_the_eye(ring: Ring, angle: Angle, step: Travel) {
  require eye.apparent_motion(step, ring.count) is :in_place

  claim ring.next(step) is :one(figure)
    and ring.position(figure, turns.moved(angle, step)) == ring.position(ring.watched, angle)

  if eye.predict(step, ring.count) is :follows(nearest) {
    lands_at_its_offset(ring, angle, step, nearest.places)
  }
}
