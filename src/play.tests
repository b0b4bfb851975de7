// Plays the toy beside a plain model of its rules, and reads the screen after every step.
//
// The model knows nothing of gaps or predictions. It tries a flash, and looks at which figures
// land nearest.
import extra/tui { Frame }
import ./app { App }
import ./children { Child }
import ./drawings { Character }
import ./key_codes
import ./paints
import ./screens
import ./turns { whole_turn }

// Each letter is a pose, and each character is named after its poses.
const cast = ["abcd", "KLM", "vwxyz", "o", "ABCDEFGHIJKLMNOPQRSTUVWX", "pq"]

table Key      | bytes: Str {
  slower       | key_codes.left
  faster       | key_codes.right
  longer       | key_codes.up
  shorter      | key_codes.down
  much_longer  | key_codes.page_up
  much_shorter | key_codes.page_down
  reverse_spin | "r"
  match_ring   | "m"
  next_ring    | "\t"
  more         | "+"
  fewer        | "-"
  swap         | "c"
  one_ring     | "1"
  two_rings    | "2"
  three_rings  | "3"
  pause        | " "
  one_flash    | "n"
}

type Presses = Int where 1 <= it <= 6
type Step = press(Key, Presses) | wait_for_flash
type Steps = List<Step> where it.size <= 16

data ModelRing { poses: Text, count: Int, watched: Int = 0, ties: Int = 0 }

data Model {
  turn_ms: Int = 1800,
  flash_ms: Int = 150,
  direction: Int = 1,
  angle: Int = 0,
  ms_to_flash: Int? = 150,  // none while it's paused
  rings: List<ModelRing> = [],
  cast_indexes: [Int; 3] = [0, 1, 2],
  selected: Int = 0,
}

fn Model.set_ring_count(edit self, count: Int) {
  @rings.truncate(count)
  @selected = min(@selected, count - 1)
  for index in @rings.size..count {
    poses = cast[@cast_indexes[index] % cast.size]
    @rings.push(ModelRing { poses, count: max([12, 10, 6][index] / poses.size, 1) * poses.size })
  }
}

fn Model.step(self) -> Int { @direction * @flash_ms * (whole_turn / @turn_ms) }

// The figures that the next flash leaves nearest to the watched spot, each with how far clockwise
// of it. At a tie, the counterclockwise one comes first.
fn Model.nearest(self, ring: ModelRing) -> List<(Int, Int)> {
  var landings = List<(Int, Int)>()
  for figure in 0..ring.count {
    clockwise =
      (@step() + (ring.watched - figure) * (whole_turn / ring.count)).floor_mod(whole_turn)
    landings.extend([(clockwise - whole_turn, figure), (clockwise, figure)])
  }

  least = landings.map(landing => landing.0.abs()).min()
  landings.filter(landing => landing.0.abs() == least).sorted()
}

fn Model.flash(edit self) {
  for index in 0..@rings.size {
    nearest = @nearest(@rings[index])
    edit ring = @rings[index]
    if nearest.size == 2 { ring.ties += 1 }
    ring.watched = nearest[ring.ties % nearest.size].1
  }

  @angle = (@angle + @step()).floor_mod(whole_turn)
}

fn Model.press(edit self, key: Key, app: App) {
  ring = copy @rings[@selected]
  match key {
    :slower => @turn_ms = min(@turn_ms + 100, 3600)
    :faster => @turn_ms = max(@turn_ms - 100, 100)
    :longer => @flash_ms = min(@flash_ms + 5, 2000)
    :shorter => @flash_ms = max(@flash_ms - 5, 40)
    :much_longer => @flash_ms = min(@flash_ms + 50, 2000)
    :much_shorter => @flash_ms = max(@flash_ms - 50, 40)
    :reverse_spin => @direction = -@direction
    :match_ring => {
      // The toy may choose the interval, so long as the table then turns by one gap.
      @flash_ms = app.turntable.strobe.flash_ms
      @turn_ms = @flash_ms * ring.count
    }
    :next_ring => @selected = (@selected + 1) % @rings.size
    :more | :fewer => {
      count = ring.count + if key == :more { 1 } else { -1 }
      if 1 <= count <= 24 { @rings[@selected] = ModelRing { poses: ring.poses, count } }
    }
    :swap => {
      @cast_indexes[@selected] += 1
      poses = cast[@cast_indexes[@selected] % cast.size]
      @rings[@selected] = ModelRing { poses, count: ring.count }
    }
    :one_ring => @set_ring_count(1)
    :two_rings => @set_ring_count(2)
    :three_rings => @set_ring_count(3)
    :pause => @ms_to_flash = if @ms_to_flash is none { @flash_ms } else { none }
    :one_flash => {
      @ms_to_flash = none
      @flash()
    }
  }

  @ms_to_flash = @ms_to_flash.map(ms => min(ms, @flash_ms))
}

fn Model.expect_table(self, screen: Frame) {
  var figures = List<screens.Expected>()
  for ring_index, ring in @rings {
    next = @nearest(ring).map(landing => landing.1)
    for figure in 0..ring.count {
      style = match ring_index == @selected {
        true if figure == ring.watched => paints.watched
        true if next.has(figure) => paints.next
        else => paints.clay(ring_index)
      }

      figures.push(screens.Expected {
        ring_index,
        turns: F64(@angle) / F64(whole_turn) - F64(figure) / F64(ring.count),
        glyph: Char(ring.poses[figure % ring.poses.size]),
        color: style.color,
      })
    }
  }

  table = screens.part_of(screen, 1, screens.table_size)
  screens.expect_figures(table, figures)
  screens.expect_mark(table, F64(@angle) / F64(whole_turn))
}

fn Model.motion(self, ring: ModelRing) -> Text {
  [(offset, _)] = @nearest(ring) else return "ambiguous"
  if offset == 0 {
    "in place"
  } else if offset.sign() == @direction {
    "forward"
  } else {
    "backward"
  }
}

fn Model.expect_strip(self, screen: Frame) {
  strip = screens.part_of(screen, 48, (31, 22)).text()
  lines = strip.lines().map(line => line.words().list().join(" "))
  for index, ring in @rings {
    pointer = if index == @selected { "▸" } else { "" }
    expect lines[index].replace(" ", "").starts_with("{pointer}{ring.count}×{ring.poses[..1]}")
    expect lines[index].ends_with(@motion(ring))
  }

  ring = @rings[@selected]
  shown = [ring.watched] + @nearest(ring).map(landing => landing.1)
  poses = shown.map(figure => figure % ring.poses.size)
  captions = List.filled_by(poses.size, i => "{["now", "next", "or"][i]} #{poses[i] + 1}")
  below_rings = lines[@rings.size + 1..]
  expect below_rings[0].contains("ambiguous") == (shown.size == 3)
  expect below_rings[1] == captions.join(" ")
  expect below_rings[2] == poses.map(pose => ring.poses[pose..pose + 1]).join(" ")
}

fn Model.expect_screen(self, screen: Frame) {
  @expect_table(screen)
  @expect_strip(screen)

  arrow = if @direction > 0 { "↻" } else { "↺" }
  expect screen.text().contains("{arrow} one turn in {(F64(@turn_ms) / 1000.0).to_fixed(1)} s")
  expect screen.text().contains("flash every {(F64(@flash_ms) / 1000.0).to_fixed(3)} s")
}

fn play(steps: [Step]) {
  // The cast repeats, so that `c` never gets as far as the built-in characters.
  loaded = List
    .filled_by(100, i => cast[i % cast.size])
    .map(poses => Character.new(poses, poses.char_list().map(letter => ["{letter}"])))
  var child = Child.playing(loaded), model = Model {}
  model.set_ring_count(3)

  var screen = child.frame()
  model.expect_screen(screen)
  for step in steps {
    match step {
      :press(key, presses) => for _ in 0..presses {
        screen = child.frame_after(key.bytes)
        model.press(key, child.app)
      }
      :wait_for_flash => {
        child.wait(Duration.from_ms(model.ms_to_flash else 60_000) - 1ms)
        expect child.frame().runs() == screen.runs()

        child.wait(1ms)
        screen = child.frame()
        if model.ms_to_flash is not none {
          model.flash()
          model.ms_to_flash = model.flash_ms
        }
      }
    }

    expect child.app.turntable.angle == model.angle
    model.expect_screen(screen)
  }
}

test "the screen agrees with the model, whatever is pressed" (steps: Steps) { play(steps) }

test "the screen agrees with the model after each key, on each ring" {
  flashes: List<Step> = [:wait_for_flash, :wait_for_flash]
  choose: List<Step> = [:press(:next_ring, each(1..=3))]
  play(choose + flashes + [:press(each(Key.all), 1)] + flashes)
}

test "the screen agrees with the model at the ends of the dials and the counts" {
  steps = [
    each(Key.more, :fewer),
    each(Key.slower, :faster),
    each(Key.much_longer, :much_shorter),
  ].flat_map(key => List.filled(7, Step.press(key, 6)) + [:wait_for_flash])
  play(steps)
}
