fn full_bed() -> Bed { Bed.new(6, bites_per_plant: 160) }

// A doe that has heard clacks at these ticks, and has just taken her first bite.
fn grazing_doe(clacks: [Size]) -> (Deer, Bed) {
  var doe = Deer.new(:doe, :upper_left), its_bed = full_bed()
  doe.learn(clacks)
  while doe.activity is not :grazing { doe.step(edit its_bed) }
  (doe, its_bed)
}

fn reaction_after(clacks: [Size], clacking: Tube, now: Size) -> Reaction {
  var doe = grazing_doe(clacks).0
  doe.react(clacking, now)
}

test "an undisturbed deer eats each plant from right beside it, and then goes back to the woods" {
  var visitor = Deer.new(each(Kind.all), :lower_right), its_bed = full_bed()
  for _ in 0..2000 {
    before = its_bed
    visitor.step(edit its_bed)
    if its_bed != before { expect visitor.paces == 2 * before.standing() + 1 }
  }

  expect its_bed.standing() == 0 and visitor.paces == 26
}

test "the further a clack is from the beat, early or late, the stronger the reaction" {
  expect [110, 160, 200, 240, 290].map(now => reaction_after([0, 100], :upper_left, now))
    == [:bolts, :flinches, :ignores, :flinches, :bolts]
}

test "the same surprise does less from further away" {
  expect reaction_after([0, 100], :upper_left, 300) is :bolts
  expect reaction_after([0, 100], :lower_left, 300) is :flinches
  expect reaction_after([0, 100], :lower_right, 300) is :ignores
}

test "a deer that bolts runs out of sight without eating, and comes back" {
  var (doe, its_bed) = grazing_doe([])
  before = its_bed
  _ = doe.react(:upper_left, 0)
  while doe.activity is :fleeing(_) { doe.step(edit its_bed) }
  expect doe.nose().column < 0
  while doe.paces > its_bed.edge() { doe.step(edit its_bed) }
  expect its_bed == before
  doe.step(edit its_bed)
  expect doe.activity is :grazing
}

test "a deer that flinches stops eating for a tick for each point of fright" {
  var (doe, its_bed) = grazing_doe([0, 100])
  before = its_bed
  felt = doe.fright_from(:upper_left, 240)
  _ = doe.react(:upper_left, 240)
  for _ in 0..felt { doe.step(edit its_bed) }
  expect its_bed == before
  doe.step(edit its_bed)
  expect its_bed != before
}

test "a fainter clack doesn't shorten a bolt" {
  var doe = grazing_doe([]).0
  _ = doe.react(:upper_left, 0)
  before = doe.activity
  doe.learn([0])
  _ = doe.react(each(Tube.all), 1)
  expect doe.activity == before
}

test "a deer that bolts runs a pace for each point of fright" {
  var (doe, its_bed) = grazing_doe([0, 100])
  now = each(290, 300)
  (start, felt) = (doe.paces, doe.fright_from(:upper_left, now))
  expect doe.react(:upper_left, now) is :bolts
  while doe.activity is :fleeing(_) { doe.step(edit its_bed) }
  expect doe.paces == start + felt
}

test "deer that average fewer intervals walk faster" {
  waits = Kind.all.sorted_by(kind => Deer.new(kind, :upper_left).ear.averaging_span).map(kind => {
    var visitor = Deer.new(kind, :upper_left), its_bed = full_bed(), ticks = 0
    while visitor.activity is not :grazing {
      visitor.step(edit its_bed)
      ticks += 1
    }

    ticks
  })

  expect every i in 1..waits.size { waits[i - 1] < waits[i] }
}

test "a deer is credited with a plant when it takes the last bite, and not before" {
  var (doe, its_bed) = grazing_doe([])
  for _ in 0..158 { doe.step(edit its_bed) }
  expect doe.eaten == 0 and its_bed.standing() == 6
  doe.step(edit its_bed)
  expect doe.eaten == 1 and its_bed.standing() == 5
}

test "a deer walks out from a bare bed at the pace that it walked in, once it's calm" {
  var visitor = Deer.new(each(Kind.all), :upper_left), its_bed = Bed.new(1, bites_per_plant: 1)
  var ticks_in = 0, ticks_out = 0
  while visitor.paces > 3 {
    visitor.step(edit its_bed)
    ticks_in += 1
  }

  visitor.step(edit its_bed)
  expect its_bed.is_bare() and visitor.react(:upper_right, 0) is :flinches
  while visitor.is_startled() { visitor.step(edit its_bed) }
  expect visitor.paces == 3
  while visitor.paces < 26 {
    visitor.step(edit its_bed)
    ticks_out += 1
  }

  expect ticks_out == ticks_in
}

test "a deer counts a bolt against its bed whichever tube caused it, until it takes another" {
  var doe = Deer.new(:doe, :upper_left), its_bed = Bed.new(2, bites_per_plant: 160)
  for count, tube in [Tube.upper_left, :lower_left] {
    while doe.activity is not :grazing { doe.step(edit its_bed) }
    expect doe.react(tube, 0) is :bolts and doe.bolts_here == count + 1
    while doe.is_startled() { doe.step(edit its_bed) }
  }

  doe.go_to(:upper_right)
  expect doe.bolts_here == 0 and doe.bolts_tonight == 2
}

test "neither a flinch nor a fright on the run counts against a bed" {
  var (doe, its_bed) = grazing_doe([0, 100])
  expect doe.react(:upper_left, 240) is :flinches and doe.bolts_here == 0
  expect doe.react(:upper_left, 290) is :bolts and doe.bolts_here == 1
  doe.step(edit its_bed)
  expect doe.react(:upper_left, 300) is :bolts and doe.bolts_here == 1
}
