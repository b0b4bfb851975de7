// Draws at the desk beside a plain model of its rules, and reads the screen after every key.
//
// The model is a table of cells for each pose, and knows nothing of marks or lines.
import ./children { Child }
import ./key_codes

table Key    | bytes: Str            | rows: Int | columns: Int {
  letter     | "q"                   | 0         | 0
  stroke     | "/"                   | 0         | 0
  space      | " "                   | 0         | 0
  wide       | "猫"                  | 0         | 0
  accent     | "\u{301}"             | 0         | 0
  up         | key_codes.up          | -1        | 0
  down       | key_codes.down        | 1         | 0
  left       | key_codes.left        | 0         | -1
  right      | key_codes.right       | 0         | 1
  slide_up   | key_codes.shift_up    | -1        | 0
  slide_down | key_codes.shift_down  | 1         | 0
  slide_left | key_codes.shift_left  | 0         | -1
  slide_on   | key_codes.shift_right | 0         | 1
  enter      | "\r"                  | 0         | 0
  backspace  | key_codes.backspace   | 0         | 0
  next_pose  | "\t"                  | 0         | 0
  last_pose  | key_codes.shift_tab   | 0         | 0
  add_pose   | key_codes.ctrl_n      | 0         | 0
  drop_pose  | key_codes.ctrl_d      | 0         | 0
  undo       | key_codes.ctrl_z      | 0         | 0
  try_it     | key_codes.escape      | 0         | 0
  page_up    | key_codes.page_up     | 0         | 0
}

type Presses = Int where 1 <= it <= 7
type Steps = List<(Key, Presses)> where it.size <= 24

// This stands in the second cell of a wide character.
const tail = '>'

type Cells = [[Char; 12]; 6]

const blank: Cells = [[' '; 12]; 6]

data Model {
  poses: List<Cells>,
  pose: Int = 0,
  row: Int = 0,
  column: Int = 0,
  past: List<(List<Cells>, Int, Int, Int)> = [],
  last_press: (Key, Int)? = none,  // with the column that it was pressed in
}

fn Model.blank_cell(edit self, column: Int) {
  edit cells = @poses[@pose][@row]
  if cells[column] == tail { cells[column - 1] = ' ' }
  if cells[column] == '猫' { cells[column + 1] = ' ' }
  cells[column] = ' '
}

fn Model.write(edit self, cells: [Char]) {
  if @column + cells.size > 12 { return }
  for i in 0..cells.size { @blank_cell(@column + i) }
  for i, cell in cells { @poses[@pose][@row][@column + i] = cell }
  @column = min(@column + cells.size, 11)
}

fn Model.slide(edit self, key: Key) {
  var moved = blank
  for row, cells in @poses[@pose] {
    for column, cell in cells {
      if cell == ' ' { continue }
      if not (0 <= row + key.rows < 6 and 0 <= column + key.columns < 12) { return }
      moved[row + key.rows][column + key.columns] = cell
    }
  }

  @poses[@pose] = moved
}

// Presses Esc, and opens the character again if that left the desk.
fn Model.try_it(edit self) {
  if @poses.find(blank) is some(pose) {
    @pose = pose
    return
  }

  while @poses.all(cells => cells.all(row => row[0] == ' ')) {
    for pose in 0..@poses.size {
      @pose = pose
      @slide(:slide_left)
    }
  }

  (@pose, @row, @column) = (0, 0, 0)
}

fn Model.press(edit self, key: Key) {
  before = (copy @poses, copy @pose, copy @row, copy @column)
  last_press = replace(edit @last_press, (key, @column))
  match key {
    :letter | :stroke | :space => @write(key.bytes.char_list())
    :wide => @write(['猫', tail])
    :accent | :page_up => {}
    :up | :down | :left | :right => if 0 <= @row + key.rows < 6
        and 0 <= @column + key.columns < 12 {
      (@row, @column) = (@row + key.rows, @column + key.columns)
    }
    :slide_up | :slide_down | :slide_left | :slide_on => @slide(key)
    :enter => if @row < 5 { (@row, @column) = (@row + 1, 0) }
    :backspace => {
      if last_press is not some((:letter | :stroke | :space, 11)) { @column = max(@column - 1, 0) }
      @blank_cell(@column)
    }
    :next_pose => @pose = (@pose + 1) % @poses.size
    :last_pose => @pose = (@pose + @poses.size - 1) % @poses.size
    :add_pose => if @poses.size < 24 {
      @poses.insert(@pose, @poses[@pose])
      @pose += 1
    }
    :drop_pose => if @poses.size > 1 {
      _ = @poses.remove(@pose)
      @pose = max(@pose - 1, 0)
    }
    :try_it => return @try_it()
    :undo => {
      if @past.pop() is some(was) { (@poses, @pose, @row, @column) = was }
      return
    }
  }

  if @poses != before.0 { @past.push(before) }
}

fn Model.expect_screen(self, edit child: Child) {
  var marks = List<(Int, Int, Char)>(), ghosts = List<(Int, Int, Char)>()
  for row, cells in @poses[@pose] {
    for column, cell in cells {
      ghost = @poses[(@pose + @poses.size - 1) % @poses.size][row][column]
      if cell is not ' ' | '>' { marks.push((row + 1, column + 1, cell)) }
      if cell == ' ' and ghost != ' ' {
        ghosts.push((row + 1, column + 1, if ghost is '猫' | '>' { '░' } else { ghost }))
      }
    }
  }

  expect child.marks() == marks and child.ghosts() == ghosts
  expect child.cursor() == (@row + 1, @column + 1)
  expect child.sees("pose {@pose + 1} of {@poses.size}")
}

// Opens the sparks while the toy is playing.
fn draw(steps: [(Key, Presses)]) {
  var child = Child.new(), model = Model { poses: [blank, blank, blank] }
  for pose, spark in ['+', 'x', '*'] { model.poses[pose][0][0] = spark }
  child.press("\t\t e")
  first_turntable = copy child.app.turntable
  for (key, presses) in steps {
    var turntable = copy child.app.turntable
    for _ in 0..presses {
      model.press(key)
      child.press(key.bytes)
      if key is :try_it and child.app.visit is none {
        child.press("e")
        turntable = child.app.turntable
      }
    }

    child.wait(1s)
    model.expect_screen(edit child)
    expect child.app.turntable == turntable
  }

  child.press(key_codes.ctrl_z.repeat(model.past.size) + key_codes.escape)
  expect child.app.visit is none and child.app.turntable == first_turntable
}

test "the desk agrees with the model, whatever is pressed" (steps: Steps) { draw(steps) }

test "the desk agrees with the model after each key, in each corner and with 24 poses" {
  corner: List<(Key, Presses)> = List.filled(2, (each(Key.left, :right), 7))
  poses: List<(Key, Presses)> = List.filled(each(0, 4), (:add_pose, 7))
  draw(poses + corner + [(each(Key.up, :down), 7), (:left, 1), (:wide, 1), (each(Key.all), 2)])
}

test "the desk agrees with the model at Backspace, after each key at the end of a full row" {
  draw([
    (:letter, 7),
    (:letter, each(3..=5)),
    (each(Key.all), 1),
    (:backspace, 1),
    (:backspace, 1),
    (:undo, 1),
  ])
}
