// Which views main sends, and when, to a terminal that's slow or stalls.
import tasks
import extra/tui
import ./key_codes { left, page_down, right }
import ./main { Kind, name_file, run_toy }

with main

// What a terminal has been shown: each new watched pose, and how long after the start it came.
port Viewer {
  look(output: [u8], time: Duration)
}

shared type Watcher { pane: tui.Pane = tui.Pane.new(80, 24, 0), views: List<(Int, Duration)> = [] }

Watcher is Viewer {
  fn look(edit self, output: [u8], time: Duration) {
    _ = @pane.push(output)
    screen = @pane.frame(0).text()
    caption = screen.cut_text("now #").1 else return
    pose = caption.cut(' ').0.to_int() else panic("a pose has a number")
    if @views.last()?.0 != pose { @views.push((pose, time)) }
  }
}

// A line that takes output at its own speed, and takes none between the two times of its stall.
type Line { bytes_per_second: Int, stall: (Duration, Duration), start: MonotonicTime }

Line is Stdout {
  fn write(self, data: [u8]) { Stdout.write(data) }

  fn flush(self) -> Stdout.flush { Stdout.flush() }

  fn write_unbuffered(self, data: [u8], _more_ms: Int) -> Stdout.write_unbuffered {
    _ = tasks.sleep(Duration.from_ms(1000 * data.size / @bytes_per_second))
    time = Clock.monotonic() - @start
    if @stall.0 <= time < @stall.1 { _ = tasks.sleep(@stall.1 - time) }
    Stdout.write(data)
    Viewer.look(data, Clock.monotonic() - @start)
    :done
  }
}

const fast = 100_000_000

// Plays on such a line until a signal stops the toy, if q hasn't, and returns the views.
fn views_for(
  time: Duration,
  bytes_per_second: Int,
  stall: (Duration, Duration) = (0s, 0s),
) -> List<(Int, Duration)> {
  Env.vars = Map.of_pairs(Kind.colorful.variables)
  Signals.after(time, :term)
  line = Line { bytes_per_second, stall, start: Clock.monotonic() }
  with Viewer = Watcher {} {
    with Stdout = line { _ = run_toy() }
    Viewer.views
  }
}

fn expect_in_order(views: [(Int, Duration)], pose_count: Int) {
  expect views.map(view => view.0) == List.filled_by(views.size, i => i % pose_count + 1)
}

type Speed = Int where 1000 <= it <= 100_000
type Time = Int where 0 <= it <= 8000  // in milliseconds
type Times = List<Time> where it.size <= 4

// With 24 poses, a skip can't be a whole lap that looks like none. This flashes every 150 ms.
fn load_24_poses() { name_file("dots.txt", "o\nnext\n".repeat(24)) }

test "a slow terminal is shown every view, in order, and q still quits" {
  Stdin.after(15s, "q")
  views = views_for(20s, 11_520)
  expect_in_order(views, 4)
  expect views.size >= 12 and Signals.exit_signal is none
}

test "a terminal that stalls is shown every view, and then the usual beat" {
  views = views_for(5s, fast, stall: (each(1s, 900ms), 4s))
  expect_in_order(views, 4)
  expect views.count(view => view.1 >= 4s) == 7
}

test "however the terminal lags and whenever keys come, no view is skipped, and no beat is made up" (
  speed: Speed,
  stall: (Time, Time),
  presses: Times,
) {
  load_24_poses()

  // These redraw the screen, and leave the watched ring alone.
  for index, time in presses.sorted() { Stdin.after(Duration.from_ms(time), ["3", "1"][index % 2]) }

  (stall_start, stall_size) = (Duration.from_ms(stall.0), Duration.from_ms(stall.1))
  bytes_per_second = each(Int(speed), fast)
  stall_end = stall_start + stall_size

  // There's time after the stall for 30,000 bytes, which is several frames.
  time = stall_end + 2s + Duration.from_ms(30_000_000 / bytes_per_second)
  views = views_for(time, bytes_per_second, stall: (stall_start, stall_end))
  expect_in_order(views, 24)
  expect views.size >= 3

  // A view may be slow to arrive, and the flash after it late but still on the beat. Beyond those
  // two, each view takes a whole interval.
  for last in 0..views.size {
    for first in 0..last {
      expect views[last].1 - views[first].1 > 150ms * (last - first - 2)
    }
  }
}

test "n doesn't skip the view of a timed flash, however close behind it comes" {
  load_24_poses()
  (bytes_per_second, time) = each((fast, 290ms), (2000, 5s))
  Stdin.after(time + 1ms * each(0..20), "n")
  expect_in_order(views_for(time + 10s, bytes_per_second), 24)
}

test "a terminal that keeps up has a view at every beat, even with a key held down" {
  for i in 0..100 { Stdin.after(33ms * i, ["2", "3"][i % 2]) }
  views = views_for(3100ms, each(fast, 1_000_000))
  expect_in_order(views, 4)
  expect views.size == 21
  for i, (_, time) in views { expect 150ms * i <= time < 150ms * i + 30ms }
}

test "the toy plays on behind the help, though those flashes draw nothing" {
  load_24_poses()
  for time in [200ms, 1100ms] { Stdin.after(time, "?") }
  expect views_for(1300ms, fast).map(view => view.0) == [1, 2, 8, 9]
}

test "n flashes in a window that's too small, though the timed flashes there draw nothing" {
  load_24_poses()
  (Terminal.columns, Terminal.rows) = (40, 10)
  Stdin.after(200ms, "n")
  Terminal.after(500ms, 80, 24)
  Signals.after(500ms, :winch)
  expect views_for(1s, fast).map(view => view.0) == [3]
}

test "n doesn't wait for a timed flash that turned the table right round, and so drew nothing" {
  load_24_poses()
  Stdin.after(10ms, right.repeat(35) + page_down)  // a turn and a flash in every 0.1 s
  Stdin.after(1020ms, left + "n")
  expect views_for(2s, fast).map(view => view.0) == [1, 13]
}
