import ./eye

fn character(name: Str, pose: Str, pose_count: Int) -> Character {
  Character.new(name, drawings.read_poses("{pose}\nnext\n".repeat(pose_count)))
}

fn App.summary(self) -> Text {
  @turntable.rings.map(ring => "{ring.count} {ring.character.name}").join(", ")
}

test "with no drawings, it starts with three different illusions" {
  app = App.new([])
  expect app.summary() == "12 walker, 10 frog, 6 spark"
  expect app.turntable.rings.map(
    ring => eye.apparent_motion(app.turntable.strobe.step(), ring.count)
  ) == [:in_place, :backward, :ambiguous]
}

test "a loaded character starts out matched, with every pose used equally" {
  pose_count = each(1..=24)
  app = App.new([character("mine", each("o", "############"), pose_count)])
  expect app.turntable.rings.size == 1 and app.ring().count % pose_count == 0
  expect app.turntable.strobe.step() == turns.gap(app.ring().count)
}

test "the first three characters get a ring each, and large ones get fewer figures" {
  app = App.new([
    character("a", "#########", 2),
    character("b", "o", 3),
    character("c", "o", 2),
    character("d", "o", 2),
  ])
  expect app.summary() == "6 a, 9 b, 6 c"
}

test "a ring can take any character, loaded or built in, and keeps its number of figures" {
  var app = App.new([character("mine", "o", 2)])
  for name in ["walker", "frog", "spark", "bird", "mine"] {
    app.swap_character()
    expect app.summary() == "12 {name}"
  }
}

test "rings come and go on the inside" {
  var app = App.new([])
  app.add_figures(1)
  app.select_next_ring()
  app.swap_character()
  app.set_ring_count(1)
  expect app.summary() == "13 walker" and app.selected == 0
  app.set_ring_count(3)
  expect app.summary() == "13 walker, 9 spark, 6 spark"
}

fn App.type_text(edit self, text: Str) {
  edit visit = @visit else panic("the desk isn't open")
  for char in text.chars { visit.desk.type_char(char) }
}

test "a new character goes on the chosen ring, and comes last among those that c reaches" {
  var app = App.new([])
  app.flash()
  app.select_next_ring()
  before = copy app.turntable
  app.draw_new_character()
  app.type_text("o")
  app.leave_desk()
  expect app.summary() == "12 walker, 10 unnamed, 6 spark" and app.ring().watched == 0
  expect app.turntable.rings[0] == before.rings[0] and app.turntable.rings[2] == before.rings[2]
  for name in ["walker", "frog", "spark", "bird", "unnamed"] {
    app.swap_character()
    expect app.ring().character.name == name
  }
}

test "a drawing that's as it was opened changes nothing" {
  var app = App.new([])
  app.flash()
  before = copy app.turntable
  if each(true, false) { app.edit_character() } else { app.draw_new_character() }
  app.leave_desk()
  expect app.visit is none and app.turntable == before and app.cast == App.new([]).cast
}

test "a ring that was away comes back with the changed character" {
  var app = App.new([])
  app.set_ring_count(1)
  app.swap_character()
  app.edit_character()
  app.type_text("!")
  app.leave_desk()
  app.set_ring_count(2)
  expect app.turntable.rings[1].character.poses[0] == ["!", "", "@..@"]
}

test "a file that's listed twice is changed on just its own ring" {
  var app = App.new([character("mine", "o", 2), character("mine", "o", 2)])
  app.edit_character()
  app.type_text("x")
  app.leave_desk()
  expect app.turntable.rings.map(ring => ring.character.poses[0][0]) == ["x", "o"]
}

test "the table shrinks to the largest character, and the inner rings stand clear of the same" {
  var app = App.new([character("mine", "o#########", 1)])
  first_outer = copy app.turntable.layout.first_outer
  app.edit_character()
  app.type_text("o".pad_end(12))
  app.leave_desk()
  expect app.turntable.layout.largest == App.new([]).turntable.layout.largest
  expect app.turntable.layout.first_outer == first_outer
}
