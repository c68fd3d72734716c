// Draws a part of the picture, and reads back what's in a frame.
import extra/tui { Frame, Style }
import /src/deer { Deer }
import /src/draw_garden { shown_paces }
import /src/layout { Point, Tube, at }
import /src/night { Night }

// What one of the `draw` functions puts on an empty frame.
pub fn drawn<T>(draw: fn(edit Frame, T), subject: T) -> Frame {
  var frame = Frame.new((79, 24))
  draw(edit frame, subject)
  frame
}

// The cells that have this style, a row at a time and from the left.
pub fn cells_in(style: Style, frame: Frame) -> List<Point> {
  var cells = List<Point>()
  for row, runs in frame.runs() {
    var column = 0
    for run in runs {
      width = run.text.char_count()
      if run.style == style { cells += List.filled_by(width, i => at(column + i, row)) }
      column += width
    }
  }

  cells
}

// The part of a line that's on this tube's side of the garden.
pub fn half_of(line: Str, tube: Tube) -> Text {
  chars = line.pad_end(79).char_list()
  half = if tube.side is :left { chars[..39] } else { chars[40..] }
  half.map(char => "{char}").join("")
}

// The middle of a deer's remark. It's over its head, but a pair's move apart until there are eight
// columns from one to the other. This is a model of draw_clacks.stet, and so has its own numbers.
pub fn remark_place(visitor: Deer, tonight: Night) -> Point {
  var own = Int(shown_paces(visitor, tonight))
  if tonight.companion_of(visitor) is some(companion) {
    var other = Int(shown_paces(companion, tonight))
    away = if own > other { 1 } else { -1 }
    while (own - other).abs() < 8 { (own, other) = (own + away, other - away) }
  }

  is_leaving = tonight.bed_by(visitor.tube).is_bare()
  head = visitor.tube.path(own + if is_leaving { 6 } else { 2 })
  at(head.column, head.row - 5)
}
