// The colors and lettering that the parts of the picture share.
import ./branch { Condition }
import ./font
import ./paint { backdrop }
import ./picture { Color, Picture }

pub const ink: Color = 0xeee8dc
pub const faint_ink: Color = 0x98a1a8
pub const clear_color: Color = 0x72c07a

pub table knot_color(condition: Condition) -> Color {
  :sound => 0xf0b13c
  :loose => 0xf0604d
}

pub fn heading(text: Str) -> Picture { font.lettering(text, 4, ink, backdrop) }

pub fn label(text: Str, color: Color = faint_ink) -> Picture {
  font.lettering(text, 2, color, backdrop)
}

pub fn row(parts: [Picture], gap: Size) -> Picture { picture.side_by_side(parts, gap, backdrop) }

pub fn column(parts: [Picture], gap: Size) -> Picture { picture.stacked(parts, gap, backdrop) }
