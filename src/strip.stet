// The side strip, which predicts the next flash for the chosen ring and explains the illusion.
import extra/term_ui as ui
import extra/tui { Frame, Style }
import ./eye { Landing }
import ./paints { Looks }
import ./rings { Figure, Ring }
import ./scene
import ./turns { Travel }
import ./turntable { Layout, Turntable }
import ./words

const min_columns = 31

// The ruler shows a piece of the ring laid out straight, with clockwise to the right.
const ruler_left = 6
const ruler_half_width = 12
const ruler_middle = ruler_left + ruler_half_width
const ruler_gap = 10
const ruler_rows = 4

// The rows for everything but the list of rings, the poses, the line on those that are left out and
// the ruler. The explanation may need six of them.
const other_rows = 11
const dividing_rows = 2

// There's room for three poses of any character, so that the strip never pushes the table aside.
fn columns_for(layout: Layout) -> Size { max(min_columns, 3 * (layout.largest.columns + 1)) }

pub fn show(turntable: Turntable, selected: Size, looks: Looks) {
  // **The right prediction.** A pose that's shown as next is the chosen ring's, and belongs to a
  // figure that's predicted for the step that the dials now give.
  claim before draw_card(_, slot, _, shown, figure, _) {
    selected < turntable.rings.size
      and shown == turntable.rings[selected]
      and if slot == 0 {
        figure == shown.watched
      } else {
        shown.next(turntable.strobe.step()).has(figure)
      }
  }

  claim before words.headline(shown, shown_step) {
    selected < turntable.rings.size
      and shown == turntable.rings[selected]
      and shown_step == turntable.strobe.step()
  }

  ring = turntable.rings[selected]
  step = turntable.strobe.step()
  left_out = words.left_out_sentence(ring)
  ui.with_size(width: :fixed(columns_for(turntable.layout)), (columns, rows) => {
    // The words matter most. Without room to spare, the ruler goes, then the dividing rows, and
    // last of all the sentence on the poses' order.
    var spare_rows = rows - turntable.rings.size - ring.character.rows - other_rows
    if left_out is not none { spare_rows -= 1 }

    for index, each_ring in turntable.rings { ring_line(each_ring, index, index == selected, step) }
    if spare_rows >= 0 { ui.label("─".repeat(columns), style: paints.faint) }
    ui.label(words.headline(ring, step), style: paints.key)
    ui.canvas(
      height: :fixed(ring.character.rows + 1),
      (edit frame) => draw_poses(edit frame, ring, step, looks),
    )
    if spare_rows + dividing_rows >= 0 {
      ui.label(words.poses_sentence(ring, step), style: paints.faint)
    }

    if left_out is some(sentence) { ui.label(sentence) }
    if spare_rows >= 0 { ui.label("") }
    if spare_rows >= ruler_rows {
      ui.canvas(
        height: :fixed(ruler_rows),
        (edit frame) => draw_ruler(edit frame, ring, step, looks),
      )
    }

    ui.text(words.explanation(ring, step))
  })
}

fn ring_line(ring: Ring, index: Size, is_selected: Bool, step: Travel) {
  style = Style { ..paints.clay(index), bold: is_selected }
  pointer = if is_selected { "▸" } else { " " }
  count = "{ring.count}".pad_start(2)
  ui.row(gap: 1, () => {
    ui.label("{pointer}{count} × {ring.character.name}", style: style, width: :fill)
    ui.label(words.motion_name(eye.apparent_motion(step, ring.count)), style: style)
  })
}

fn draw_poses(edit frame: Frame, ring: Ring, step: Travel, looks: Looks) {
  draw_card(edit frame, 0, "now", ring, ring.watched, looks.watched)
  match ring.next(step) {
    :one(figure) => draw_card(edit frame, 1, "next", ring, figure, looks.next)
    :either(clockwise, counterclockwise) => {
      draw_card(edit frame, 1, "next", ring, counterclockwise, looks.next)
      draw_card(edit frame, 2, "or", ring, clockwise, looks.next)
    }
  }
}

fn draw_card(edit frame: Frame, slot: Size, title: Str, ring: Ring, figure: Figure, style: Style) {
  width = frame.columns / 3
  pose = ring.pose_of(figure)
  caption = "{title} #{pose + 1}"
  frame.put(slot * width + (width - caption.size) / 2, 0, caption, style)

  column = slot * width + (width - ring.character.columns) / 2
  scene.draw_pose(edit frame, column, 1, ring.character.poses[pose], style)
}

// Shows the pose numbers around the eye at this flash and the next, and the jump between them.
fn draw_ruler(edit frame: Frame, ring: Ring, step: Travel, looks: Looks) {
  landings: List<Landing> = match eye.predict(step, ring.count) {
    :follows(nearest) => [nearest]
    :ambiguous(clockwise, counterclockwise) => [clockwise, counterclockwise]
  }

  jump = jump_columns(landings[0].offset, turns.gap(ring.count))
  draw_ruler_line(edit frame, 0, "now", ring, 0, 0, [0], looks.watched)
  draw_ruler_line(
    edit frame,
    2,
    "next",
    ring,
    landings[0].places,
    jump,
    landings.map(it => it.places),
    looks.next,
  )

  frame.put(0, 1, "eye", paints.faint)
  line = "─".repeat(max(jump.abs() - 1, 0))
  (start, path) = match jump {
    0 => (0, "│")
    _ if landings.size == 2 => (-jump, "┌{line}┴{line}┐")
    _ if jump > 0 => (0, "└{line}┐")
    else => (jump, "┌{line}┘")
  }

  frame.put(ruler_middle + start, 1, path, paints.plain)
}

// A slow drift mustn't be rounded to look like a match, nor a near tie to look like a tie.
fn jump_columns(offset: Travel, gap: Travel) -> Int {
  require gap > 0, 2 * offset.abs() <= gap

  claim result.sign() == offset.sign()
  claim (2 * result.abs() == ruler_gap) == (2 * offset.abs() == gap)

  if offset == 0 { return 0 }
  offset.sign() * max(offset.abs() * ruler_gap / gap, 1)
}

// The figure that's `places` from the watched one goes `shift` columns right of the middle, with
// its neighbors on each side.
fn draw_ruler_line(
  edit frame: Frame,
  row: Int,
  title: Str,
  ring: Ring,
  places: Int,
  shift: Int,
  marked: [Int],
  marked_style: Style,
) {
  frame.put(0, row, title, paints.faint)
  frame.put(ruler_left, row, "·".repeat(2 * ruler_half_width + 1), paints.faint)
  for neighbor in -1..=1 {
    column = shift - neighbor * ruler_gap
    if column.abs() >= ruler_half_width { continue }

    style = if marked.has(places + neighbor) { marked_style } else { paints.plain }
    pose = ring.pose_of(ring.figure_at(places + neighbor))
    frame.put(ruler_middle + column, row, "{pose + 1}", style)
  }
}
