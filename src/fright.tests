test "fright fades with distance" {
  expect [0, 7, 14, 28, 42].map(distance => of(distance * distance, 100)) == [100, 80, 50, 20, 10]
}

test "fright grows with the miss, from 0.3 seconds up to five" {
  expect [0, 6, 7, 53, 100, 900].map(missed_by => of(0, missed_by)) == [0, 0, 1, 50, 100, 100]
}

test "early is as surprising as late, and a clack that nobody predicted is a full surprise" {
  expect miss(100, 70) == 30 and miss(100, 130) == 30
  expect of(0, miss(none, 5)) == 100
}

test "a row is as far as two columns" {
  expect distance_squared(layout.at(5, 5), layout.at(2, 7)) == 25
}
