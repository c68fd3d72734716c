// The garden's colors. Each has the night sky behind it, so that they show on a light terminal too.
import extra/tui { Frame, Style }
import ./deer { Kind, Reaction }
import ./layout { Tube }

fn on_night(color: u8) -> Style {
  Style { color: :numbered(color), background: :numbered(233) }
}

pub const plain = on_night(250)
pub const faint = on_night(241)
pub const bright = Style { ..on_night(229), bold: true }
pub const water = on_night(39)
pub const gush = Style { ..on_night(159), bold: true }
pub const deep_water = on_night(25)
pub const bamboo = on_night(107)
pub const wood = on_night(94)
pub const moss = on_night(22)
pub const leaf = on_night(71)

// The sun against the sky at dawn, from the top row down.
pub const sunrise: [Style; 3] = [sun_on(60), sun_on(132), sun_on(209)]

fn sun_on(sky: u8) -> Style { Style { color: :numbered(222), background: :numbered(sky) } }

pub table blossom(tube: Tube) -> Style {
  :upper_left  => on_night(218)
  :upper_right => on_night(141)
  :lower_left  => on_night(221)
  :lower_right => on_night(203)
}

pub table coat(kind: Kind) -> Style {
  :fawn => on_night(223)
  :buck => on_night(173)
  :doe  => on_night(180)
  :stag => on_night(145)
}

pub table mood(reaction: Reaction) -> Style {
  :ignores  => on_night(244)
  :flinches => on_night(179)
  :bolts    => Style { ..on_night(114), bold: true }
}

pub fn put_centered(edit frame: Frame, column: Int, row: Int, text: Str, style: Style) {
  frame.put(column - text.char_count() / 2, row, text, style)
}
