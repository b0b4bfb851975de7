// The state of the toy, and what a child can do to it.
import ./desks { Desk, History, NotSaved }
import ./drawings { Character }
import ./eye
import ./paints { Looks }
import ./rings { Ring }
import ./strobe { Strobe }
import ./turns { FigureCount }
import ./turntable { Turntable, max_rings }

pub data Member { character: Character, history: History }

// A character's stay at the desk. The cast and the rings keep it as it was until the visit ends.
pub type Visit {
  pub desk: Desk,
  pub readonly cast_index: Size?,  // none for a new character, which isn't in the cast yet
}

// How far leaving has got, since q found a drawing that isn't saved.
pub type Quitting = no | asking | failed(NotSaved) | saved(names: List<Text>)

pub type App {
  pub readonly turntable: Turntable,
  pub readonly selected: Size = 0,  // the ring that the keys change
  pub readonly is_paused: Bool = false,
  pub is_showing_help: Bool = false,
  pub quitting: Quitting = :no,
  pub looks: Looks = :colored,
  pub visit: Visit? = none,
  pub readonly cast: List<Member>,      // the loaded characters, the built-in ones and the new ones
  cast_indexes: [Size; 3] = [0, 1, 2],  // which of them each ring has, or had last
}
  claim @selected < @turntable.rings.size

  // Each ring has a copy of its character in the cast, so either one will do.
  claim every i, ring in @turntable.rings {
    @cast_indexes[i] < @cast.size and ring.character == @cast[@cast_indexes[i]].character
  }

  // The rest cover any action that's added later. Only `leave_desk` and `mark_saved` change a
  // character, which may be on any ring, and each has its own claims on what that does to them.

  // **Only a flash turns the table.**
  claim every method except [flash] { @turntable.angle == old @turntable.angle }

  // Nothing else adds or removes a ring. The next two claims are about the rings that stay.
  claim every method except [set_ring_count] { @turntable.rings.size == old @turntable.rings.size }

  // **Still figures.** The next claim keeps `add_figures` and `swap_character` to the chosen ring.
  claim every method except [add_figures, swap_character, leave_desk, mark_saved] {
    every i, ring in @turntable.rings {
      if (old @turntable.rings).get(i) is some(was) { have_same_figures(ring, was) }
    }
  }

  // The other rings are left alone. A flash moves their eyes, but is held to the claim above.
  claim every method except [flash, leave_desk, mark_saved] {
    every i, ring in @turntable.rings {
      if (old @turntable.rings).get(i) is some(was) { i == old @selected or ring == was }
    }
  }

  // Only leaving the desk alters what there is to undo. Not even a save forgets a change.
  claim every method except [leave_desk] {
    @cast.size == old @cast.size
      and every i, member in @cast { member.history.past == (old @cast)[i].history.past }
  }

// A figure's pose and its place on the table follow from just these.
spec fn have_same_figures(ring: Ring, other: Ring) -> Bool {
  ring.character == other.character and ring.count == other.count
}

// With the built-in characters, these show three illusions at once: one ring walks in place, one
// crawls backward and one splits apart.
const usual_counts = [12, 10, 6]

// Each loaded character gets a ring while there are rings left, and the outer one starts matched.
pub fn App.new(loaded: [Character]) -> App {
  claim result.turntable.strobe.step() == turns.gap(result.turntable.rings[0].count)

  cast = copy loaded + drawings.built_in()
  ring_count = if loaded.is_empty() { max_rings } else { min(loaded.size, max_rings) }
  rings = List.filled_by(ring_count, index => new_ring(cast[index], index))
  App {
    turntable: Turntable.new(Strobe {}.matched_to(rings[0].count), rings, cast),
    cast: cast.map(character => Member { character, history: History { kept: character.poses } }),
  }
}

// The ring holds a whole number of sets of poses, so that they play with no hiccup.
fn new_ring(character: Character, index: Size) -> Ring {
  // The usual counts suit figures of up to 3 rows or 6 columns, and larger ones need more room.
  bulk = max(3, max(character.rows, character.columns.ceil_div(2)))
  room = usual_counts[index] * 3 / bulk
  pose_count = character.poses.size
  Ring.new(character, max(room / pose_count, 1) * pose_count)
}

pub fn App.flash(edit self) {
  claim @turntable.angle == turns.moved(old @turntable.angle, old @turntable.strobe.step())

  @turntable.flash()
}

pub fn App.ring(self) -> read Ring { @turntable.rings[@selected] }

pub fn App.select_next_ring(edit self) { @selected = (@selected + 1) % @turntable.rings.size }

pub fn App.toggle_pause(edit self) { @is_paused = not @is_paused }

pub fn App.pause(edit self) { @is_paused = true }

pub fn App.add_turn_time(edit self, tenths: i8) { @turntable.strobe.add_turn_time(tenths) }

pub fn App.add_flash_time(edit self, clicks: i8) { @turntable.strobe.add_flash_time(clicks) }

pub fn App.reverse_spin(edit self) {
  @turntable.strobe.is_clockwise = not @turntable.strobe.is_clockwise
}

pub fn App.match_ring(edit self) {
  claim eye.apparent_motion(@turntable.strobe.step(), @turntable.rings[@selected].count)
    is :in_place

  @turntable.strobe = @turntable.strobe.matched_to(@ring().count)
}

// The ring is set up again, so that its figures are still evenly spaced.
pub fn App.add_figures(edit self, more: i8) {
  count = FigureCount.of(@ring().count + more) else return
  @turntable.rings[@selected] = Ring.new(@ring().character, count)
}

pub fn App.swap_character(edit self) {
  cast_index = (@cast_indexes[@selected] + 1) % @cast.size
  @turntable.rings[@selected] = Ring.new(@cast[cast_index].character, @ring().count)
  @cast_indexes[@selected] = cast_index
}

// Rings come and go on the inside, and the others stay as they are.
pub fn App.set_ring_count(edit self, count: Size) {
  require 1 <= count <= max_rings

  claim @turntable.rings.size == count
  claim every i in 0..min(count, old @turntable.rings.size) {
    @turntable.rings[i] == (old @turntable.rings)[i]
  }

  @selected = min(@selected, count - 1)
  @turntable.rings.truncate(count)
  for index in @turntable.rings.size..count {
    @turntable.rings.push(new_ring(@cast[@cast_indexes[index]].character, index))
  }
}

pub fn App.edit_character(edit self) {
  claim @visit is some(visit)
    and visit.cast_index is some(index)
    and visit.desk.history == @cast[index].history

  cast_index = @cast_indexes[@selected]
  member = @cast[cast_index]
  desk = Desk.of(member.character, member.history, @ring().pose_of(@ring().watched))
  @visit = Visit { desk, cast_index }
}

pub fn App.draw_new_character(edit self) { @visit = Visit { desk: Desk.blank(), cast_index: none } }

// What goes back in the cast, which is nothing for a new character that was left blank.
fn Visit.outcome(self, cast: [Member]) -> Member? {
  if not @desk.is_as_opened() {
    return Member { character: @desk.character(), history: @desk.history }
  }

  // The drawing hasn't changed, but it may have been saved under another name.
  var character = cast[try @cast_index].character
  character.rename(@desk.name)
  Member { character, history: @desk.history }
}

// The desk stays open if it has a changed drawing that a file couldn't hold.
pub fn App.leave_desk(edit self) {
  // Where the character goes in the cast.
  spec place = (old @visit)?.cast_index else old @cast.size

  // **Trying it.** The dials stay, and so do every ring's number of figures and the other rings.
  claim @turntable.strobe == old @turntable.strobe and @is_paused == old @is_paused
  claim @turntable.rings.size == old @turntable.rings.size and every i, ring in @turntable.rings {
    ring.count == (old @turntable.rings)[i].count
      and (@cast_indexes[i] == place or ring == (old @turntable.rings)[i])
  }

  // If the drawing is as it was opened, only a name may change. If not, its rings are set up
  // afresh.
  claim if old @visit is some(left) and @visit is none {
    every i, ring in @turntable.rings {
      if left.desk.is_as_opened() {
        ring.character.poses == (old @turntable.rings)[i].character.poses
          and ring.watched == (old @turntable.rings)[i].watched
      } else {
        @cast_indexes[i] != place or (ring.character == left.desk.character() and ring.watched == 0)
      }
    }
  }

  // **No drawing lost.** A changed drawing joins the cast.
  claim if old @visit is some(left) and @visit is none and not left.desk.is_as_opened() {
    place < @cast.size and @cast[place].character == left.desk.character()
  }

  // **No change forgotten.** Changed or not, the character takes along what's left to undo, and is
  // no more saved than it was.
  claim if old @visit is some(left) and @visit is none and place < @cast.size {
    @cast[place].history == left.desk.history
  }

  claim @cast.size >= old @cast.size
    and every i, member in old @cast { i == place or @cast[i] == member }

  edit visit = @visit else return
  is_changed = not visit.desk.is_as_opened()
  if is_changed and visit.desk.first_fault() is some((pose_index, fault)) {
    return visit.desk.point_out(pose_index, fault)
  }

  ended = @visit.take() else return
  member = ended.outcome(@cast) else return
  index = ended.cast_index else @cast.size
  if ended.cast_index is none {
    @cast.push(member)
    @cast_indexes[@selected] = index
  } else {
    @cast[index] = member
  }

  character = @cast[index].character
  for ring_index, edit ring in @turntable.rings {
    if @cast_indexes[ring_index] != index { continue }
    if is_changed { ring = Ring.new(character, ring.count) } else { ring.rename(character.name) }
  }

  if is_changed { @turntable.fit_to(@cast.map(each => each.character)) }
}

// Records that a character has been saved as it is, under this name.
pub fn App.mark_saved(edit self, cast_index: Size, name: Str) {
  claim @turntable.rings.size == old @turntable.rings.size and every i, ring in @turntable.rings {
    spec was = (old @turntable.rings)[i]
    (ring.character.poses, ring.count, ring.watched)
      == (was.character.poses, was.count, was.watched)
  }

  edit member = @cast[cast_index]
  member.character.rename(name)
  member.history.kept = member.character.poses
  for index, edit ring in @turntable.rings {
    if @cast_indexes[index] == cast_index { ring.rename(name) }
  }
}

pub spec fn App.is_saved_or_on_desk(self, index: Int) -> Bool {
  if 0 <= index < @cast.size {
    @cast[index].history.kept == @cast[index].character.poses or @visit?.cast_index == index
  }
}

pub spec fn App.is_all_saved(self) -> Bool {
  every index in 0..@cast.size { @is_saved_or_on_desk(index) }
    and if @visit is some(visit) { not visit.desk.is_unsaved() }
}

// The indexes of those in the cast that aren't saved. The desk speaks for the one that it has.
pub fn App.unsaved_cast(self) -> List<Size> {
  claim every index in result { not @is_saved_or_on_desk(index) }
  claim every index in 0..@cast.size { @is_saved_or_on_desk(index) or result.has(index) }

  var indexes = List<Size>()
  for index, member in @cast {
    if @visit?.cast_index == index { continue }
    if member.history.kept != member.character.poses { indexes.push(index) }
  }

  indexes
}

// The characters that quitting would lose a drawing of.
pub fn App.unsaved_names(self) -> List<Text> {
  claim result.is_empty() == @is_all_saved()

  var names = @unsaved_cast().map(index => copy @cast[index].character.name)
  if @visit is some(visit) and visit.desk.is_unsaved() { names.push(visit.desk.name) }
  names
}
