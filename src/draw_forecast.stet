// Draws what each deer expects, so that the player can choose a moment. Each has a lane in which
// time runs from left to right, with the present in the middle.
import extra/tui { Frame }
import ./deer { Deer, Reaction }
import ./ink { put_centered }
import ./layout { Tube, middle_column }
import ./night { Night }

const legend_row = 19
const first_column = 9
const last_column = 77

// The scale of a lane, which dawn's strips share so that a guess looks as it did in the night.
pub const ticks_per_column = 5

table arrow(tube: Tube) -> Str {
  :upper_left  => "↖"
  :upper_right => "↗"
  :lower_left  => "↙"
  :lower_right => "↘"
}

table glyph(reaction: Reaction) -> Str {
  :ignores  => "·"
  :flinches => "▂"
  :bolts    => "▆"
}

table verb(reaction: Reaction) -> Str {
  :ignores  => "ignore"
  :flinches => "flinch"
  :bolts    => "bolt"
}

pub fn draw(edit frame: Frame, tonight: Night) {
  draw_legend(edit frame)
  for tube in Tube.all { frame.put(middle_column, lane_row(tube), "│", ink.plain) }
  for i in 0..tonight.herd.size {
    draw_caption(edit frame, tonight, i)
    draw_lane(edit frame, tonight, i)
  }
}

// A deer keeps the lane of the bed that it was drawn for, wherever it goes.
fn lane_row(tube: Tube) -> Int { legend_row + 1 + Int(tube) }

// What it would do, from where it stands, if the tube by its bed clacked at that tick.
fn forecast(visitor: Deer, tick: Size) -> Reaction {
  deer.reaction_to(visitor.fright_from(visitor.tube, tick))
}

fn draw_legend(edit frame: Frame) {
  frame.put(1, legend_row, "● clack heard  ◆ expected", ink.faint)
  for i, reaction in Reaction.all {
    frame.put(52 + 10 * i, legend_row, "{glyph(reaction)} {verb(reaction)}", ink.mood(reaction))
  }
}

// The lane's verdict on the present moment goes under the bed, where the player is looking.
fn draw_caption(edit frame: Frame, tonight: Night, index: Size) {
  visitor = tonight.herd[index]
  reaction = forecast(visitor, tonight.now)
  (state, style) = if visitor.is_in_the_woods() {
    ("is away", ink.faint)
  } else {
    ("would {verb(reaction)}", ink.mood(reaction))
  }

  // A second deer's goes on the turf, since the row below the first's is for another bed's remarks.
  is_second = tonight.herd[..index].any(other => other.tube == visitor.tube)
  place = visitor.tube.path(16)
  row = if is_second { place.row } else { place.row + 1 }
  put_centered(edit frame, place.column, row, "{visitor.kind.title} {state}", style)
}

fn draw_lane(edit frame: Frame, tonight: Night, index: Size) {
  visitor = tonight.herd[index]
  row = lane_row(visitor.drawn_for)
  frame.put(1, row, "{arrow(visitor.tube)} {visitor.kind.title}", ink.coat(visitor.kind))

  for ahead in 1..=last_column - middle_column {
    reaction = forecast(visitor, tonight.now + ahead * ticks_per_column)
    frame.put(middle_column + ahead, row, glyph(reaction), ink.mood(reaction))
  }

  for back in 0..=middle_column - first_column {
    start = tonight.now - back * ticks_per_column
    if tonight.strongest_impression(index, start, ticks_per_column) is some(impression) {
      frame.put(middle_column - back, row, "●", ink.mood(impression.reaction))
    }
  }

  if visitor.ear.prediction() is some(tick) and column_of(tick, tonight.now) is some(column) {
    frame.put(column, row, "◆", ink.coat(visitor.kind))
  }
}

// Returns none for a tick that's off either end of the lane.
fn column_of(tick: Size, now: Size) -> Int? {
  column = middle_column + (tick - now).floor_div(ticks_per_column)
  if first_column <= column <= last_column { column } else { none }
}
