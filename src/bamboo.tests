test "a tube that's one drop short waits, and the last drop tips it" {
  var tube = Bamboo.new(60)
  _ = tube.step(59)
  for _ in 0..1000 {
    expect tube.step(0) == Motion { spilled: 0, has_clacked: false }
  }

  expect tube.step(1).spilled == 60 and tube.is_tipped()
}

test "a gush that overfills a tube is spilled whole" {
  var tube = Bamboo.new(60)
  _ = tube.step(50)
  expect tube.step(200).spilled == 250 and tube.water == 0
}

test "the clack comes half a second after the tip, and water runs through until then" {
  var tube = Bamboo.new(60)
  _ = tube.step(60)
  for _ in 0..9 {
    expect tube.step(70) == Motion { spilled: 70, has_clacked: false }
  }

  expect tube.step(1) == Motion { spilled: 1, has_clacked: true }
  expect tube.step(1) == Motion { spilled: 0, has_clacked: false } and tube.water == 1
}
