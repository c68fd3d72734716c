// What the tests of several modules share.
import extra/tui { Frame, Style }
import ./deer { Deer }
import ./draw_garden { shown_paces }
import ./layout { Point, at }
import ./night { Night }

pub fn style_at(frame: Frame, column: Int, row: Int) -> Style {
  rows = frame.runs()
  rows[row].flat_map(run => List.filled(run.text.char_count(), run.style))[column]
}

// The middle of a deer's remark. It's over its head, but a pair's move apart until there are eight
// columns from one to the other.
pub fn remark_place(visitor: Deer, tonight: Night) -> Point {
  var own = Int(shown_paces(visitor, tonight))
  if tonight.companion_of(visitor) is some(companion) {
    var other = Int(shown_paces(companion, tonight))
    away = if own > other { 1 } else { -1 }
    while (own - other).abs() < 8 { (own, other) = (own + away, other - away) }
  }

  is_leaving = tonight.bed_by(visitor.tube).is_bare()
  head = visitor.tube.path(own + if is_leaving { 6 } else { 2 })
  at(head.column, head.row - 5)
}
