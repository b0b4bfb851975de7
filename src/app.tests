import ./eye

fn character(name: Str, pose: Str, pose_count: Int) -> Character {
  Character.new(name, drawings.read_poses("{pose}\nnext\n".repeat(pose_count)))
}

fn App.summary(self) -> Text {
  @turntable.rings.map(ring => "{ring.count} {ring.character.name}").join(", ")
}

test "with no drawings, it starts with three different illusions" {
  app = App.new([])
  expect app.summary() == "12 walker, 10 frog, 6 spark"
  expect app.turntable.rings.map(
    ring => eye.apparent_motion(app.turntable.strobe.step(), ring.count)
  ) == [:in_place, :backward, :ambiguous]
}

test "a loaded character starts out matched, with every pose used equally" {
  pose_count = each(1..=24)
  app = App.new([character("mine", each("o", "############"), pose_count)])
  expect app.turntable.rings.size == 1 and app.ring().count % pose_count == 0
  expect app.turntable.strobe.step() == turns.gap(app.ring().count)
}

test "the first three characters get a ring each, and large ones get fewer figures" {
  app = App.new([
    character("a", "#########", 2),
    character("b", "o", 3),
    character("c", "o", 2),
    character("d", "o", 2),
  ])
  expect app.summary() == "6 a, 9 b, 6 c"
}

test "a ring can take any character, loaded or built in, and keeps its number of figures" {
  var app = App.new([character("mine", "o", 2)])
  for name in ["walker", "frog", "spark", "bird", "mine"] {
    app.swap_character()
    expect app.summary() == "12 {name}"
  }
}

test "rings come and go on the inside" {
  var app = App.new([])
  app.add_figures(1)
  app.select_next_ring()
  app.swap_character()
  app.set_ring_count(1)
  expect app.summary() == "13 walker" and app.selected == 0
  app.set_ring_count(3)
  expect app.summary() == "13 walker, 9 spark, 6 spark"
}
