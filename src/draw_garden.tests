fn drawn(tonight: Night) -> Frame {
  var frame = Frame.new((79, 24))
  draw(edit frame, tonight)
  frame
}

// The columns in one row that have this deer's coat.
fn columns_of(visitor: Deer, row: Int, frame: Frame) -> List<Int> {
  styles = frame.runs()[row].flat_map(run => List.filled(run.text.char_count(), run.style))
  List
    .filled_by(styles.size, column => column)
    .filter(column => styles[column] == ink.coat(visitor.kind))
}

test "a deer faces the woods all the way out from a bare bed, and is gone before it changes beds" {
  index = each(0..4)
  var plants_by_bed: [Size; 4] = [6; 4]
  plants_by_bed[index] = 0
  var tonight =
    night.with_herd([:upper_left, :upper_right, :lower_left, :lower_right], plants_by_bed)
  (tube, stone) = (Tube.all[index], Tube.all[index].stone())
  while tonight.herd[index].tube == tube {
    tonight.step()
    (visitor, frame) = (tonight.herd[index], drawn(tonight))
    if visitor.paces >= 26 {
      expect every row in 0..24 { columns_of(visitor, row, frame).is_empty() }
    } else if visitor.paces <= 17 {
      // Its head is at the outer end of the nine columns that it takes up.
      head = columns_of(visitor, stone.row - 3, frame).map(column => (column - stone.column).abs())
      expect head.sorted() == [visitor.paces + 6, visitor.paces + 7, visitor.paces + 8]
    }
  }
}
