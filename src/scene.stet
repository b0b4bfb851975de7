// Draws the turntable from above. This is the only place where an angle is rounded, and nothing
// that's rounded here is kept, so the same angle is always the same cell.
import math { tau }
import unicode
import extra/tui { Color, Frame, Style }
import ./drawings { Extent, Pose }
import ./paints { Looks }
import ./rings { Figure }
import ./turns { Angle }
import ./turntable { Layout, Turntable }

// Lengths here are in rows, and a row is about this many columns long.
const columns_per_row = 2.15
const rim_width = 0.55
const rim_mark_length = 2.0

// Each ring's radius, as a share of the one that the outer ring starts with.
const ring_shares = [1.0, 0.6, 0.22]

data Disc { column: F64, row: F64, radius: F64 }

// A figure that's ready to be drawn. The column and row are those of its top left corner.
data Stand { row: Int, column: Int, position: Angle, ring_index: Size, figure: Figure }

// What a figure is to the eye. One in a higher layer is drawn over any in a lower one.
table Role | layer: Int {
  other    | 0
  next     | 1
  watched  | 2
}

pub fn draw(edit frame: Frame, turntable: Turntable, selected: Size, looks: Looks) {
  // The red mark is at the table's real angle.
  claim before Disc.color_at(_, _, _, angle) { angle == turntable.angle }

  disc = fit_disc(frame, turntable.layout)
  draw_disc(edit frame, disc, turntable.angle, looks)
  for stand in layered(stands(disc, turntable), turntable, selected) {
    ring = turntable.rings[stand.ring_index]
    style = Style {
      ..figure_style(turntable, stand, selected, looks),
      background: paints.table_top,
    }

    draw_pose(
      edit frame,
      stand.column,
      stand.row,
      ring.character.poses[ring.pose_of(stand.figure)],
      style,
    )
  }
}

// What's behind the figure shows to the left and right of each line, but not through it.
pub fn draw_pose(edit frame: Frame, column: Int, row: Int, pose: Pose, style: Style) {
  for below, line in pose {
    indent = drawings.indent(line)
    var across = column + indent
    for glyph in unicode.graphemes(line[indent..]) {
      frame.put(across, row + below, glyph, style_for(glyph, style))
      across += tui.display_width(glyph)
    }
  }
}

// A look mustn't change a drawing. An underlined space would read as _, and a reversed block as its
// opposite, which for a full one is nothing at all.
fn style_for(glyph: Str, style: Style) -> Style {
  if glyph == " " { return Style { ..style, underline: false, reverse: false } }
  if glyph.chars.any(char => char is '▀'..='▟') { Style { ..style, reverse: false } } else { style }
}

// The distance from the middle of a figure to its corners.
fn reach(figure: Extent) -> F64 {
  (F64(figure.columns) / columns_per_row).hypot(F64(figure.rows)) / 2.0
}

// A huge window doesn't get a huge table, as the eye can't link small figures that are far apart.
fn fit_disc(frame: Frame, layout: Layout) -> Disc {
  column = F64(frame.columns) / 2.0
  row = F64(frame.rows) / 2.0
  roomy = 8.0 + 5.0 * reach(layout.largest)
  Disc { column, row, radius: min(roomy, min(row, column / columns_per_row)) }
}

// The outer ring keeps just inside the rim, whatever its character is. The others never move.
fn Disc.ring_radius(self, layout: Layout, ring_index: Size, figure: Extent) -> F64 {
  outer = if ring_index == 0 { figure } else { layout.first_outer }
  max(@radius - rim_width - reach(outer), 0.0) * ring_shares[ring_index]
}

fn radians(angle: Angle) -> F64 { F64(angle) / F64(turns.whole_turn) * tau }

// Each cell is two pixels, one above the other.
fn draw_disc(edit frame: Frame, disc: Disc, angle: Angle, looks: Looks) {
  for row in 0..frame.rows {
    for column in 0..frame.columns {
      upper = disc.color_at(F64(column) + 0.5, F64(row) + 0.25, angle)
      lower = disc.color_at(F64(column) + 0.5, F64(row) + 0.75, angle)
      is_mark = upper == paints.rim_mark or lower == paints.rim_mark

      // The rim is always the glyph and not the background, so that it shows without colors too.
      (glyph, color, background) = match (is_rim(upper), is_rim(lower)) {
        _ if is_mark and looks is :colorless => (paints.colorless_mark, upper, lower)
        (false, false) => (" ", upper, upper)
        (true, true) => ("█", upper, upper)
        (true, false) => ("▀", upper, lower)
        (false, true) => ("▄", lower, upper)
      }

      frame.put(column, row, glyph, Style { color, background })
    }
  }
}

fn is_rim(color: Color) -> Bool { color == paints.rim or color == paints.rim_mark }

// The rim has one mark on it, which has no neighbors to be mistaken for and so shows the real spin.
fn Disc.color_at(self, column: F64, row: F64, angle: Angle) -> Color {
  right = (column - @column) / columns_per_row
  up = @row - row
  distance = right.hypot(up)
  if distance > @radius { return paints.room }
  if distance < @radius - rim_width { return paints.table_top }

  from_mark = (right - distance * radians(angle).sin()).hypot(up - distance * radians(angle).cos())
  if from_mark < rim_mark_length / 2.0 { paints.rim_mark } else { paints.rim }
}

spec fn has_first(stands: [Stand], ring_index: Int, count: Int) -> Bool {
  every figure in 0..count {
    any stand in stands { stand.ring_index == ring_index and stand.figure == figure }
  }
}

// The figures from back to front. The order depends on where they are and not on their numbers, so
// the overlaps in a crowded, matched ring don't crawl around it.
fn stands(disc: Disc, turntable: Turntable) -> List<Stand> {
  // **One table.** Every figure of every ring is listed once, where the table's angle puts it.
  claim result.size == turntable.rings.sum(ring => ring.count)
  claim every stand in result {
    stand.ring_index < turntable.rings.size
      and stand.figure < turntable.rings[stand.ring_index].count
      and stand.position
        == turntable.rings[stand.ring_index].position(stand.figure, turntable.angle)
  }

  claim every i, ring in turntable.rings {
    every figure in 0..ring.count {
      any stand in result { stand.ring_index == i and stand.figure == figure }
    }
  }

  var stands = List<Stand>()
  for ring_index, ring in turntable.rings {
    radius = disc.ring_radius(turntable.layout, ring_index, ring.character.extent())
    for figure in 0..ring.count {
      invariant every i in 0..ring_index { has_first(stands, i, turntable.rings[i].count) }

      position = ring.position(figure, turntable.angle)
      column = disc.column + radius * radians(position).sin() * columns_per_row
      row = disc.row - radius * radians(position).cos()
      stands.push(Stand {
        row: first_cell(row, ring.character.rows),
        column: first_cell(column, ring.character.columns),
        position,
        ring_index,
        figure,
      })
    }
  }

  stands.sorted_by(stand => (stand.row, stand.ring_index, stand.position))
}

// The nudge keeps mirror-image spots, which are often exactly between two cells, on the same row.
fn first_cell(middle: F64, size: Size) -> Int {
  (middle - F64(size) / 2.0 + 0.001).round().to_int() else panic("a frame's size is finite")
}

// The order to draw them in. The sort is stable, so each layer still goes from back to front.
fn layered(stands: [Stand], turntable: Turntable, selected: Size) -> List<Stand> {
  require selected < turntable.rings.size

  claim is_permutation(result, stands)

  // **Never covered.** No other figure comes after the watched one.
  spec watched = turntable.rings[selected].watched
  claim every i, stand in result {
    if stand.ring_index == selected and stand.figure == watched {
      every later in result[i..] { later.ring_index == selected and later.figure == watched }
    }
  }

  stands.sorted_by(stand => role_of(turntable, stand, selected).layer)
}

fn role_of(turntable: Turntable, stand: Stand, selected: Size) -> Role {
  if stand.ring_index != selected { return :other }

  ring = turntable.rings[selected]
  if stand.figure == ring.watched { return :watched }
  if ring.next(turntable.strobe.step()).has(stand.figure) { :next } else { :other }
}

fn figure_style(turntable: Turntable, stand: Stand, selected: Size, looks: Looks) -> Style {
  match role_of(turntable, stand, selected) {
    :watched => looks.watched
    :next => looks.next
    :other => paints.clay(stand.ring_index)
  }
}
