// The garden's colors. Each has the night sky behind it, so that they show on a light terminal too.
import extra/tui { Frame, Style }

fn on_night(color: u8) -> Style {
  Style { color: :numbered(color), background: :numbered(233) }
}

pub const plain = on_night(250)
pub const faint = on_night(241)
pub const bright = Style { ..on_night(229), bold: true }
pub const water = on_night(39)
pub const gush = Style { ..on_night(159), bold: true }
pub const deep_water = on_night(25)
pub const bamboo = on_night(107)
pub const wood = on_night(94)

pub fn put_centered(edit frame: Frame, column: Int, row: Int, text: Str, style: Style) {
  frame.put(column - text.char_count() / 2, row, text, style)
}
