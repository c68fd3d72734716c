import ./testing/frames { cells_in, drawn }

test "a deer faces the woods all the way out from a bare bed, and is gone before it changes beds" {
  index = each(0..4)
  var plants_by_bed: [Size; 4] = [6; 4]
  plants_by_bed[index] = 0
  var tonight =
    night.with_herd([:upper_left, :upper_right, :lower_left, :lower_right], plants_by_bed)
  (tube, stone) = (Tube.all[index], Tube.all[index].stone())
  while tonight.herd[index].tube == tube {
    tonight.step()
    visitor = tonight.herd[index]
    cells = cells_in(ink.coat(visitor.kind), drawn(draw, tonight))
    if visitor.paces >= 26 {
      expect cells.is_empty()
    } else if visitor.paces <= 17 {
      // Its head is at the outer end of the nine columns that it takes up.
      head = cells.filter(cell => cell.row == stone.row - 3)
      expect head.map(cell => (cell.column - stone.column).abs()).sorted()
        == [visitor.paces + 6, visitor.paces + 7, visitor.paces + 8]
    }
  }
}
