// The colors, which the table, the side strip and the desk share.
import extra/tui { Color, Style }

pub const room = Color.numbered(233)
pub const table_top = Color.numbered(236)
pub const rim = Color.numbered(94)
pub const rim_mark = Color.numbered(196)
pub const colorless_mark: Str = "▒"

pub const plain = Style { color: :numbered(252), background: room }
pub const faint = Style { color: :numbered(245), background: room }
pub const key = Style { color: :numbered(215), background: room, bold: true }
pub const watched = Style { color: :numbered(226), background: room, bold: true }
pub const next = Style { color: :numbered(51), background: room }
pub const ink = Style { color: :numbered(231), background: room, bold: true }
pub const ghost = Style { color: :numbered(246), background: room, dim: true }

// What picks out the watched figure and the predicted ones. Both colorless looks are bold too,
// since an underline alone doesn't show on a drawing of underscores.
pub table Looks | watched: Style                      | next: Style {
  colored       | watched                             | next
  colorless     | Style { bold: true, reverse: true } | Style { bold: true, underline: true }
}

// Each ring has its own color of clay, from the outside in. A terminal with 16 colors shows them as
// red, green and magenta, which can't be taken for the watched figure or a predicted one.
const clay_colors: [u8; 3] = [209, 114, 219]

pub fn clay(ring_index: Size) -> Style {
  Style { color: :numbered(clay_colors[ring_index]), background: room }
}
