import ./helpers { played_until }
import ./layout { Gate }

fn drawn(tonight: Night) -> Text {
  var frame = Frame.new((79, 24))
  draw(edit frame, tonight)
  frame.text()
}

test "a deer that bolts shows it, though it ignores a far clack at that moment or just after" {
  (end, flips, index) = each(
    (368, [(210, Gate.right), (230, Gate.middle), (340, Gate.middle)], 1),
    (178, [(30, Gate.middle), (100, Gate.right), (150, Gate.middle)], 0),
  )

  tonight = played_until(end, seed: 1, flips)
  expect tonight.clacks.last_items(2).map(clack => clack.impressions[index].reaction)
    == [:bolts, :ignores]
  expect drawn(tonight).contains("!!!")
}
