// The state of the toy, and what a child can do to it.
import ./desks { Desk, Past }
import ./drawings { Character, Poses }
import ./eye
import ./paints { Looks }
import ./rings { Ring }
import ./strobe { Strobe }
import ./turns { FigureCount }
import ./turntable { Turntable, max_rings }

// `kept` is how the character came or was last saved. A new one has none until it's saved.
// `past` is frozen, since every flash and key copies the whole app.
pub data Member { character: Character, kept: Poses?, past: Frozen<Past> }

// How far leaving has got, since q found a drawing that isn't saved.
pub type Quitting = no | asking | failed(name: Text, reason: Text) | saved(names: List<Text>)

pub type App {
  pub readonly turntable: Turntable,
  pub readonly selected: Size = 0,  // the ring that the keys change
  pub readonly is_paused: Bool = false,
  pub is_showing_help: Bool = false,
  pub quitting: Quitting = :no,
  pub looks: Looks = :colored,
  pub desk: Desk? = none,
  pub readonly cast: List<Member>,      // the loaded characters, the built-in ones and the new ones
  cast_indexes: [Size; 3] = [0, 1, 2],  // which of them each ring has, or had last
  desk_index: Size = 0,                 // which is on the desk, or the cast's size for a new one
}
  claim @selected < @turntable.rings.size

  // **Only a flash turns the table.** This and the next two cover any action that's added later.
  claim every method except [flash] { @turntable.angle == old @turntable.angle }

  // **Still figures.** They only change when a child asks for other figures or rings, or draws.
  claim every method except [
    add_figures,
    swap_character,
    set_ring_count,
    leave_desk,
    keep_save,
    put_on_table,
  ] { have_same_figures(@turntable.rings, old @turntable.rings) }

  // Even then, the rings that weren't chosen stay as they are. A drawing may be on several.
  claim every method except [flash, set_ring_count, leave_desk, keep_save, put_on_table] {
    @turntable.rings.size == old @turntable.rings.size and every i, ring in @turntable.rings {
      i == old @selected or ring == (old @turntable.rings)[i]
    }
  }

  // Nothing else forgets a change, not even a save.
  claim every method except [leave_desk, put_on_table] {
    @cast.size == old @cast.size and every i, member in @cast { member.past == (old @cast)[i].past }
  }

// A figure's pose and its place on the table follow from just these.
spec fn have_same_figures(rings: [Ring], others: [Ring]) -> Bool {
  rings.size == others.size and every i, ring in rings {
    ring.character == others[i].character and ring.count == others[i].count
  }
}

// With the built-in characters, these show three illusions at once: one ring walks in place, one
// crawls backward and one splits apart.
const usual_counts = [12, 10, 6]

// Each loaded character gets a ring while there are rings left, and the outer one starts matched.
pub fn App.new(loaded: [Character]) -> App {
  claim result.turntable.strobe.step() == turns.gap(result.turntable.rings[0].count)

  cast = copy loaded + drawings.built_in()
  ring_count = if loaded.is_empty() { max_rings } else { min(loaded.size, max_rings) }
  rings = List.filled_by(ring_count, index => new_ring(cast[index], index))
  App {
    turntable: Turntable.new(Strobe {}.matched_to(rings[0].count), rings, cast),
    cast: cast.map(character => Member { character, kept: character.poses, past: Frozen.of([]) }),
  }
}

// The ring holds a whole number of sets of poses, so that they play with no hiccup.
fn new_ring(character: Character, index: Size) -> Ring {
  // The usual counts suit figures of up to 3 rows or 6 columns, and larger ones need more room.
  bulk = max(3, max(character.rows, character.columns.ceil_div(2)))
  room = usual_counts[index] * 3 / bulk
  pose_count = character.poses.size
  Ring.new(character, max(room / pose_count, 1) * pose_count)
}

pub fn App.flash(edit self) {
  claim @turntable.angle == turns.moved(old @turntable.angle, old @turntable.strobe.step())

  @turntable.flash()
}

pub fn App.ring(self) -> read Ring { @turntable.rings[@selected] }

pub fn App.select_next_ring(edit self) { @selected = (@selected + 1) % @turntable.rings.size }

pub fn App.toggle_pause(edit self) { @is_paused = not @is_paused }

pub fn App.pause(edit self) { @is_paused = true }

pub fn App.add_turn_time(edit self, tenths: i8) { @turntable.strobe.add_turn_time(tenths) }

pub fn App.add_flash_time(edit self, clicks: i8) { @turntable.strobe.add_flash_time(clicks) }

pub fn App.reverse_spin(edit self) {
  @turntable.strobe.is_clockwise = not @turntable.strobe.is_clockwise
}

pub fn App.match_ring(edit self) {
  claim eye.apparent_motion(@turntable.strobe.step(), @turntable.rings[@selected].count)
    is :in_place

  @turntable.strobe = @turntable.strobe.matched_to(@ring().count)
}

// The ring is set up again, so that its figures are still evenly spaced.
pub fn App.add_figures(edit self, more: i8) {
  count = FigureCount.of(@ring().count + more) else return
  @turntable.rings[@selected] = Ring.new(@ring().character, count)
}

pub fn App.swap_character(edit self) {
  @cast_indexes[@selected] = (@cast_indexes[@selected] + 1) % @cast.size
  @turntable.rings[@selected] = Ring.new(@cast[@cast_indexes[@selected]].character, @ring().count)
}

// Rings come and go on the inside, and the others stay as they are.
pub fn App.set_ring_count(edit self, count: Size) {
  require 1 <= count <= max_rings

  claim @turntable.rings.size == count
  claim every i in 0..min(count, old @turntable.rings.size) {
    @turntable.rings[i] == (old @turntable.rings)[i]
  }

  @selected = min(@selected, count - 1)
  @turntable.rings.truncate(count)
  for index in @turntable.rings.size..count {
    @turntable.rings.push(new_ring(@cast[@cast_indexes[index]].character, index))
  }
}

pub fn App.edit_character(edit self) {
  claim @desk is some(desk) and desk.past == @cast[@desk_index].past.value

  @desk_index = @cast_indexes[@selected]
  member = @cast[@desk_index]
  @desk =
    Desk.of(@ring().character, member.kept, @ring().pose_of(@ring().watched), member.past.value)
}

pub fn App.draw_new_character(edit self) { (@desk, @desk_index) = (Desk.blank(), @cast.size) }

// The desk stays open if it has a changed drawing that a file couldn't hold.
pub fn App.leave_desk(edit self) {
  // **Trying it.** The dials stay, and so do every ring's number of figures and the other rings.
  claim @turntable.strobe == old @turntable.strobe and @is_paused == old @is_paused
  claim @turntable.rings.size == old @turntable.rings.size and every i, ring in @turntable.rings {
    ring.count == (old @turntable.rings)[i].count
      and (@cast_indexes[i] == @desk_index or ring == (old @turntable.rings)[i])
  }

  // If the drawing is as it was opened, only a name may change. If not, its rings are set up
  // afresh.
  claim if old @desk is some(left) and @desk is none {
    every i, ring in @turntable.rings {
      if left.is_as_opened() {
        ring.character.poses == (old @turntable.rings)[i].character.poses
          and ring.watched == (old @turntable.rings)[i].watched
      } else {
        @cast_indexes[i] != @desk_index
          or (ring.character == left.character() and ring.watched == 0)
      }
    }
  }

  // **No drawing lost.** A changed drawing joins the cast, and is no more saved than it was.
  claim if old @desk is some(left) and @desk is none and not left.is_as_opened() {
    @desk_index < @cast.size
      and @cast[@desk_index].character == left.character()
      and @cast[@desk_index].kept == left.kept
  }

  // **No change forgotten.** Changed or not, the character takes along what's left to undo.
  claim if old @desk is some(left) and @desk is none and @desk_index < @cast.size {
    @cast[@desk_index].past.value == left.past
  }

  claim @cast.size >= old @cast.size
    and every i, member in old @cast { i == old @desk_index or @cast[i] == member }

  edit desk = @desk else return
  if not desk.is_as_opened() {
    if desk.first_fault() is some((pose_index, fault)) { return desk.point_out(pose_index, fault) }
    @put_on_table(Member {
      character: desk.character(),
      kept: desk.kept,
      past: Frozen.of(desk.past),
    })
  } else if @desk_index < @cast.size {
    @cast[@desk_index].past = Frozen.of(desk.past)
    @keep_save(@desk_index, desk.name, desk.kept)
  }

  @desk = none
}

// The drawing stays as it is, but it may have been saved under another name.
pub fn App.keep_save(edit self, cast_index: Size, name: Str, kept: Poses?) {
  claim @turntable.rings.size == old @turntable.rings.size and every i, ring in @turntable.rings {
    spec was = (old @turntable.rings)[i]
    (ring.character.poses, ring.count, ring.watched)
      == (was.character.poses, was.count, was.watched)
  }

  @cast[cast_index].character.rename(name)
  @cast[cast_index].kept = kept
  for index, edit ring in @turntable.rings {
    if @cast_indexes[index] == cast_index { ring.rename(name) }
  }
}

fn App.put_on_table(edit self, member: Member) {
  if @desk_index == @cast.size {
    @cast.push(member)
    @cast_indexes[@selected] = @desk_index
  } else {
    @cast[@desk_index] = member
  }

  for index, edit ring in @turntable.rings {
    if @cast_indexes[index] == @desk_index { ring = Ring.new(member.character, ring.count) }
  }

  @turntable.fit_to(@cast.map(each => each.character))
}

pub spec fn App.is_saved_or_on_desk(self, index: Int) -> Bool {
  if 0 <= index < @cast.size {
    @cast[index].kept == @cast[index].character.poses
      or (@desk is not none and index == @desk_index)
  }
}

pub spec fn App.is_all_saved(self) -> Bool {
  every index in 0..@cast.size { @is_saved_or_on_desk(index) }
    and if @desk is some(desk) { not desk.is_unsaved() }
}

// The indexes of those in the cast that aren't saved. The desk speaks for the one that it has.
pub fn App.unsaved_cast(self) -> List<Size> {
  claim every index in result { not @is_saved_or_on_desk(index) }
  claim every index in 0..@cast.size { @is_saved_or_on_desk(index) or result.has(index) }

  var indexes = List<Size>()
  for index, member in @cast {
    if @desk is not none and index == @desk_index { continue }
    if member.kept != member.character.poses { indexes.push(index) }
  }

  indexes
}

// The characters that quitting would lose a drawing of.
pub fn App.unsaved_names(self) -> List<Text> {
  claim result.is_empty() == @is_all_saved()

  var names = @unsaved_cast().map(index => copy @cast[index].character.name)
  if @desk is some(desk) and desk.is_unsaved() { names.push(desk.name) }
  names
}
