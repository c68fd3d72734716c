// The pictures of deer and scenery. Each is written for the left of the garden, and is mirrored on
// the right.
import extra/tui { Frame, Style }
import ./deer { Deer, Kind }
import ./layout { Point, Side }

pub const pine_bough: [Text; 3] = [
  "▄▄███▄▄   ▄▄██▄▄  ",
  "━━━┳━━━━━━━┛      ",
  " ▀▀▀▀▀            ",
]

pub table crown(kind: Kind) -> Str {
  :fawn => " ╻╻"
  :doe  => `\ /`
  :buck => "Y Y"
  :stag => "╚╦╝"
}

// From its tail to its nose, in any pose.
pub const deer_columns = 9
pub const deer_rows = 4

// How far back from its nose the middle of its crown is, when its head is up.
pub const columns_to_crown = 2

pub fn of_deer(visitor: Deer, now: Size) -> [Text; deer_rows] {
  top = crown(visitor.kind)
  body = if visitor.kind is :fawn { "▀▓▓▓▓▓" } else { "▀█████" }
  jaw = if now / 5 % 2 == 0 { "▄" } else { "█" }
  legs = match visitor.activity {
    :fleeing(_) => `//   \\  `
    :walking(_) if visitor.paces % 2 == 0 => ` /\ /\   `
    else => " ││ ││   "
  }

  match visitor.activity {
    :grazing => ["", "      {top}", "{body}▀█{jaw}", legs]
    :resting => ["", "  z  {top} ", "      ██▄", "{body}▀  "]
    :walking(_) | :frozen(_) | :fleeing(_) => ["     {top} ", "      ██▄", "{body}▀  ", legs]
  }
}

// The sprite stands on the row of `front`, with its last column there and the rest toward `side`.
pub fn draw(edit frame: Frame, rows: [Text], front: Point, side: Side, style: Style) {
  for down, row in rows {
    for back, char in row.char_list().reversed() {
      if char == ' ' { continue }
      shown = if side is :left { char } else { mirrored(char) }
      frame.put(front.column + back * side.outward, front.row - rows.size + down, "{shown}", style)
    }
  }
}

table mirrored(char: Char) -> Char {
  '/'  => '\\'
  '\\' => '/'
  '┛'  => '┗'
  '╚'  => '╝'
  '╝'  => '╚'
  else => char
}

test "a deer's ears or antlers look the same whichever way it faces" {
  var frame = Frame.new((3, 1))
  top = crown(each(Kind.all))
  draw(edit frame, [top], layout.at(0, 1), :right, Style {})
  expect frame.text().trim() == top.trim()
}
