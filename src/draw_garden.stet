// Draws the beds and the deer.
import extra/tui { Frame }
import ./bed { Bed }
import ./deer { Deer }
import ./ink
import ./layout { Tube, at }
import ./night { Night }
import ./sprites

// Two deer at one bed are drawn at least this many columns apart, so that both heads show.
const least_gap = 4

pub fn draw(edit frame: Frame, tonight: Night) {
  sprites.draw(edit frame, sprites.pine_bough, at(17, 4), :left, ink.moss)
  sprites.draw(edit frame, sprites.pine_bough, at(61, 4), :right, ink.moss)
  for tube in Tube.all { draw_bed(edit frame, tube, tonight.bed_by(tube)) }
  for visitor in tonight.herd.sorted_by(visitor => -shown_paces(visitor, tonight)) {
    if not visitor.is_in_the_woods() { draw_deer(edit frame, visitor, tonight) }
  }
}

// How far from its stone a deer is drawn. That's where it is, unless its companion would hide it.
pub fn shown_paces(visitor: Deer, tonight: Night) -> Size {
  other = tonight.companion_of(visitor) else return visitor.paces

  // Of two that are level, the slower is behind, so that they don't change places as they walk on.
  is_behind =
    (visitor.paces, visitor.kind.ticks_per_pace) > (other.paces, other.kind.ticks_per_pace)
  if is_behind { max(visitor.paces, other.paces + least_gap) } else { visitor.paces }
}

fn draw_bed(edit frame: Frame, tube: Tube, its_bed: Bed) {
  for paces in 1..deer.woods_paces {
    ground = tube.path(paces)
    is_soil = paces <= bed.paces_to(bed.plants_when_full)
    frame.put(ground.column, ground.row, "▀", if is_soil { ink.wood } else { ink.moss })
  }

  for number in 1..=its_bed.standing() {
    root = tube.path(bed.paces_to(number))
    frame.put(root.column, root.row - 1, "Ψ", ink.leaf)
    if its_bed.plant(number) is :whole {
      frame.put(root.column, root.row - 2, "✿", ink.blossom(tube))
    }
  }
}

fn faces_the_woods(visitor: Deer, its_bed: Bed) -> Bool {
  match visitor.activity {
    :fleeing(_) => true
    :grazing => false
    :walking(_) | :frozen(_) | :resting => its_bed.is_bare()
  }
}

fn draw_deer(edit frame: Frame, visitor: Deer, tonight: Night) {
  sprite = sprites.of_deer(visitor, tonight.now)
  (side, paces) = (visitor.tube.side, shown_paces(visitor, tonight))
  if faces_the_woods(visitor, tonight.bed_by(visitor.tube)) {
    // It turns on the spot, so its nose is where its tail was.
    nose = visitor.tube.path(paces + sprites.deer_columns - 1)
    sprites.draw(edit frame, sprite, nose, side.opposite(), ink.coat(visitor.kind))
  } else {
    sprites.draw(edit frame, sprite, visitor.tube.path(paces), side, ink.coat(visitor.kind))
  }
}
