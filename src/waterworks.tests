fn with_flipped(gates: [Gate]) -> Waterworks {
  var works = Waterworks.new()
  for gate in gates { works.flip(gate) }
  works
}

// Returns each clack, with the tick of this run in which it came.
fn Waterworks.run(edit self, ticks: Size) -> List<(Int, Tube)> {
  var clacks = List<(Int, Tube)>()
  for tick in 1..=ticks {
    for tube in @step() { clacks.push((tick, tube)) }
  }

  clacks
}

fn wet_tubes(flipped: [Gate]) -> List<Tube> {
  var works = with_flipped(flipped)
  _ = works.run(40)
  Tube.all.filter(tube => works.bamboo(tube).water > 0)
}

test "the gates can send the stream to each tube alone" {
  expect wet_tubes([]) == [:upper_left]
  expect wet_tubes([:left]) == [:lower_left]
  expect wet_tubes([:middle]) == [:upper_right]
  expect wet_tubes([:middle, :right]) == [:lower_right]
}

test "left alone, the upper tube keeps a beat, and every second spill tips the one beneath" {
  var works = Waterworks.new()

  // The first clack takes 8 cells of channel, 40 drops and a swing of 10 ticks.
  expect works.run(160)
    == [(58, :upper_left), (108, :upper_left), (122, :lower_left), (158, :upper_left)]
}

test "a tube that's left nearly full can be tripped later, within a second" {
  var works = Waterworks.new()
  expect works.run(39).is_empty()
  works.flip(:middle)
  works.flip(:right)
  expect works.run(80).is_empty() and works.bamboo(:upper_left).water == 38
  works.flip(:middle)
  expect works.run(20) == [(19, :upper_left)]
}

test "every drop is somewhere, however the gates are flipped" (moves: List<(Gate, u8)>) {
  var works = Waterworks.new(), sprung = 0
  for (gate, wait) in moves {
    works.flip(gate)
    _ = works.run(wait)
    sprung += wait
    expect works.tubes.sum(tube => tube.water)
        + works.channels.sum(cells => cells.sum())
        + works.pond
      == sprung
  }
}
