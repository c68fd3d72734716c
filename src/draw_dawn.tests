test "each kind of guess is put into words" {
  expect in_words(none) == "I never heard two clacks."
  expect in_words(:roughly(64)) == "I can't find a pattern. Every 3.2 seconds, maybe?"
  expect in_words(:repeating([50])) == "A clack every 2.5 seconds."
  expect in_words(:repeating([14, 36, 50])) == "0.7, 1.8, 2.5 seconds, and again."
}

test "a long pattern is cut short, and still fits beside its deer" {
  words = in_words(:repeating(List.filled(each(7, 40), Size(250))))
  expect words == "12.5, 12.5, 12.5, 12.5, 12.5, 12.5… seconds, and again."
  expect text_column + "Fawn: “{words}”".char_count() <= 79
}

test "a strip spaces its marks by the intervals" {
  expect as_strip(:repeating([10, 30])).starts_with("●─●─────●─●─────●")
  expect as_strip(:roughly(20)).starts_with("○───○───○")
  expect as_strip(:roughly(4)) == "○".repeat(62)
}

test "a strip has room for any interval, even for clacks that came all at once" {
  expect as_strip(:repeating([each(0, 2400)])) == "●{"─".repeat(61)}"
}

test "the count is set beside the best of the earlier nights, and a tie doesn't beat it" {
  expect headline(9, none) == "9 of 24 plants survived the night"
  expect headline(9, 8) == "9 of 24 plants survived the night, your best yet"
  expect headline(9, 9) == "9 of 24 plants survived the night (your best is 9)"
}
