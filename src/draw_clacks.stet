// Draws the sound of each clack, and what each deer made of it.
import extra/tui { Frame }
import ./deer { Deer }
import ./draw_garden { shown_paces }
import ./ink { put_centered }
import ./night { Night }
import ./sounding { Clack, Impression }
import ./sprites { columns_to_crown, deer_columns, deer_rows }

// How a clack looks as it rings out, with each picture lasting `ticks_per_ring`.
const rings: [Text; 3] = ["CLACK", "( CLACK )", "(( CLACK ))"]
const ticks_per_ring = 4

const remark_ticks = 24

// Room for the longest remark, and a space.
const remark_columns = 8

pub fn draw(edit frame: Frame, tonight: Night) {
  for clack in tonight.clacks { draw_sound(edit frame, clack, tonight.now) }

  for i, visitor in tonight.herd {
    // Or else the last letter of a long remark would show at the edge of the screen.
    if visitor.is_in_the_woods() { continue }
    recent = tonight.strongest_impression(i, tonight.now + 1 - remark_ticks, remark_ticks)
    if recent is some(impression) { draw_remark(edit frame, visitor, tonight, impression) }
  }
}

fn draw_sound(edit frame: Frame, clack: Clack, now: Size) {
  ring = rings.get((now - clack.tick) / ticks_per_ring) else return
  stone = clack.tube.stone()
  put_centered(edit frame, stone.column, stone.row + 1, ring, ink.bright)
}

// A deer that ignores a clack shows why, so that the player can tell bad timing from bad aim.
fn remark(impression: Impression) -> Str {
  match impression.reaction {
    :bolts => "!!!"
    :flinches => "?!"
    :ignores if impression.was_foreseen() => "knew it"
    :ignores => "meh"
  }
}

// A remark is over its deer's head, but two that would run together are moved apart.
fn remark_paces(visitor: Deer, tonight: Night) -> Size {
  paces = shown_paces(visitor, tonight)

  // A deer that's leaving a bare bed has its head at its outer end.
  is_leaving = tonight.bed_by(visitor.tube).is_bare()
  head = paces + if is_leaving { deer_columns - 1 - columns_to_crown } else { columns_to_crown }
  other = tonight.companion_of(visitor) else return head
  gap = paces - shown_paces(other, tonight)
  head + gap.sign() * max(remark_columns - gap.abs(), 0).ceil_div(2)
}

fn draw_remark(edit frame: Frame, visitor: Deer, tonight: Night, impression: Impression) {
  head = visitor.tube.path(remark_paces(visitor, tonight))
  row_above = head.row - deer_rows - 1
  put_centered(
    edit frame,
    head.column,
    row_above,
    remark(impression),
    ink.mood(impression.reaction),
  )
}

test "a deer only says that it knew if it predicted the clack" {
  expect remark(Impression { missed_by: 6, reaction: :ignores }) == "knew it"
  expect remark(Impression { missed_by: 7, reaction: :ignores }) == "meh"
}
