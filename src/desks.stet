// The drawing desk: one character's poses, a cursor, and the way back to how the character came.
import ./drawings { Character, Poses, max_pose_columns, max_pose_rows, max_poses }
import ./sketches { Column, Row, Sketch }

// The name of a new character, until it's saved.
pub const unnamed: Str = "unnamed"

// Versions share the poses that they have in common, since every key copies the whole desk.
pub type Sketches = List<Frozen<Sketch>> where 1 <= it.size <= max_poses

// The drawing at one moment, and where the child is in it.
pub type Version {
  pub readonly poses: Sketches,
  pub readonly pose_index: Size,
  pub readonly row: Row = 0,
  pub readonly column: Column = 0,
}
  claim @pose_index < @poses.size

// The version just before each change that can be undone, from any visit, oldest first.
pub type Past = List<Frozen<Version>>

// What a character takes along to the desk and back, besides its name and poses.
pub data History {
  kept: Poses? = none,  // as it came or was last saved. A new one has none until it's saved
  past: Frozen<Past> = Frozen.of([]),  // frozen, since every flash and key copies the whole app
}

// What a file can't hold.
pub type Fault = blank_pose | divider(Row)

// A save that failed, by Ctrl-S or on the way out.
pub data NotSaved { name: Text, reason: Text }

pub fn NotSaved.sentence(self) -> Text { "Couldn't save {@name}.txt: {@reason}." }

// What the last key led to. It only lasts until the next key, whose meaning it may change.
pub type Status =
  | drawing
  | typed_in_last_column  // so the cursor is still on what was typed
  | fault(Fault)
  | naming(typed: Text)
  | replacing(name: Text)
  | saved
  | failed(NotSaved)

pub type Desk {
  pub readonly name: Text,
  pub readonly now: Version,
  pub status: Status = :drawing,
  pub readonly history: History = History {},
  opened: Sketches,  // as this visit found it
}
  // **All the way back.** Nothing alters where undoing ends, and only undoing drops a version.
  claim every method { oldest(@history, @now) == oldest(old @history, old @now) }
  claim every method except [undo] {
    spec was = old @history.past.value
    @history.past.size >= was.size and @history.past.value[..was.size] == was
  }

  claim every method except [mark_saved] { @history.kept == old @history.kept }

  // Whatever changes the drawing can be undone in one step, back to where the cursor was.
  claim every method except [undo] {
    spec steps = old @history.past.size
    @now.poses == old @now.poses
      or (@history.past.size == steps + 1 and @history.past.value[steps].value == old @now)
  }

// The drawing once there's nothing left to undo.
spec fn oldest(history: History, now: Version) -> Sketches {
  if history.past.is_empty() { now.poses } else { history.past.value[0].poses }
}

pub fn Desk.blank() -> Desk {
  poses: Sketches = [Frozen.of(Sketch.blank())]
  Desk { name: unnamed, now: Version { poses, pose_index: 0 }, opened: poses }
}

pub fn Desk.of(character: Character, history: History, pose_index: Size) -> Desk {
  require pose_index < character.poses.size

  poses: Sketches = character.poses.map(pose => Frozen.of(Sketch.of(pose)))
  Desk { name: character.name, now: Version { poses, pose_index }, history, opened: poses }
}

pub fn Desk.pose(self) -> read Sketch { @now.poses[@now.pose_index].value }

pub fn Desk.pose_before(self) -> read Sketch {
  @now.poses[(@now.pose_index - 1).floor_mod(@now.poses.size)].value
}

pub fn Desk.is_as_opened(self) -> Bool { @now.poses == @opened }

// The cursor stops at the edges.
pub fn Desk.move_cursor(edit self, down: i8, right: i8) {
  @now.row = (@now.row + down).clamp(0, max_pose_rows - 1)
  @now.column = (@now.column + right).clamp(0, max_pose_columns - 1)
}

pub fn Desk.start_next_row(edit self) {
  if Row.of(@now.row + 1) is some(row) { (@now.row, @now.column) = (row, 0) }
}

pub fn Desk.turn_to_pose(edit self, onward: i8) {
  @now.pose_index = (@now.pose_index + onward).floor_mod(@now.poses.size)
}

pub fn Desk.type_char(edit self, char: Char) {
  var pose = copy @pose()
  end = pose.put(@now.row, @now.column, char) else return
  @redraw(pose)
  if @now.column == max_pose_columns - 1 { @status = :typed_in_last_column }
  @now.column = min(end, max_pose_columns - 1)
}

pub fn Desk.backspace(edit self) { @rub_out(max(@now.column - 1, 0)) }

// Blanks a cell of the cursor's row, and leaves the cursor there.
pub fn Desk.rub_out(edit self, column: Column) {
  var pose = copy @pose()
  pose.erase(@now.row, column, column + 1)
  @redraw(pose)
  @now.column = column
}

pub fn Desk.slide(edit self, down: i8, right: i8) {
  var pose = copy @pose()
  pose.slide(down, right)
  @redraw(pose)
}

// A key that leaves the pose as it was isn't a change, so Ctrl-Z never seems to do nothing.
// Call this before the key moves the cursor, since Ctrl-Z goes back to where that is now.
fn Desk.redraw(edit self, take pose: Sketch) {
  if pose == @pose() { return }
  @remember()
  @now.poses[@now.pose_index] = Frozen.of(pose)
}

pub fn Desk.copy_pose(edit self) {
  if @now.poses.size == max_poses { return }
  @remember()
  @now.poses.insert(@now.pose_index + 1, @now.poses[@now.pose_index])
  @now.pose_index += 1
}

pub fn Desk.delete_pose(edit self) {
  if @now.poses.size == 1 { return }
  @remember()
  _ = @now.poses.remove(@now.pose_index)
  @now.pose_index = max(@now.pose_index - 1, 0)
}

fn Desk.remember(edit self) { @history.past.edit_value(past => past.push(Frozen.of(@now))) }

pub fn Desk.undo(edit self) {
  spec was = old @history.past.value
  claim if was.last() is some(last) {
    @now == last.value and @history.past.value == was[..was.size - 1]
  }

  if @history.past.edit_value(past => past.pop()) is some(version) { @now = version.value }
}

fn fault_in(pose: Sketch) -> Fault? {
  lines = pose.lines()
  if lines.all(line => line.is_blank()) { return :blank_pose }
  :divider(try lines.find_where(line => drawings.is_divider(line)))
}

// The index of the first pose that a file can't hold, and why.
pub fn Desk.first_fault(self) -> (Size, Fault)? {
  for pose_index, pose in @now.poses {
    if fault_in(pose.value) is some(fault) { return (pose_index, fault) }
  }

  none
}

// Goes to a fault that `first_fault` found, and names it.
pub fn Desk.point_out(edit self, pose_index: Size, fault: Fault) {
  require pose_index < @now.poses.size

  (@now.pose_index, @status) = (pose_index, :fault(fault))
  if fault is :divider(row) { @now.row = row }
}

// The drawing as a file has it.
pub fn Desk.text(self) -> Text { drawings.write_poses(@now.poses.map(pose => pose.lines())) }

// The table gets what loading the file would give, so the two can't differ. The drawing must have
// no fault.
pub fn Desk.character(self) -> Character {
  Character.new(@name, drawings.read_poses(@text())) catch _ { panic("the drawing has no fault") }
}

pub fn Desk.mark_saved(edit self, name: Str) {
  claim if (old self).first_fault() is none { not @is_unsaved() }

  (@name, @status) = (name, :saved)
  @history.kept = @character().poses
}

// The only fault that a drawing can be opened with is a new one's blank pose, which is no loss.
pub fn Desk.is_unsaved(self) -> Bool {
  if @first_fault() is not none { return not @is_as_opened() }
  @history.kept != @character().poses
}
