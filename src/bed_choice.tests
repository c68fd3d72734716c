import ./night { Night, bed_after_run, bed_after_scare, scare, surprise, wait_until_grazing }

fn Night.beds_of_herd(self) -> List<Tube> { @herd.map(visitor => visitor.tube) }

test "a deer that's drawn for a bare bed chooses as it comes, and the bed's own deer still joins it" {
  var tonight = night.second_night(seed: each(0..5))
  expect tonight.beds_of_herd() == [:upper_left] and tonight.herd[0].paces == 26
  while tonight.herd.size < 2 { tonight.step() }
  expect tonight.beds_of_herd() == [:upper_left, :upper_left]
}

test "a deer that has yet to come holds its place, so a second newcomer goes elsewhere" {
  dusk = night.with_plants(Night.new(1), [6, 4, 0, 0])
  var tonight = night.with_draw(dusk, [:lower_right, :lower_left, :upper_left, :upper_right])
  while tonight.herd.size < 2 { tonight.step() }
  expect tonight.beds_of_herd() == [:upper_left, :upper_right]
}

test "a deer passes over a fuller bed that has two deer already" {
  var tonight = night.with_herd([:upper_left, :upper_left, :lower_left, :upper_right], [5, 3, 0, 0])
  while tonight.herd[2].tube is :lower_left { tonight.step() }
  expect tonight.herd[2].tube is :upper_right and tonight.herd[2].paces >= 26
  while tonight.herd[2].activity is not :grazing { tonight.step() }
  expect tonight.herd[2].paces == 7
}

test "of beds with as many plants, a deer takes the first of upper left and right, lower left and right" {
  (plants_by_bed, leaver, expected) = each(
    ([Size(0), 4, 4, 2], 0, Tube.upper_right),
    ([Size(4), 4, 4, 0], 3, Tube.upper_left),
    ([Size(0), 3, 4, 4], 0, Tube.lower_left),
    ([Size(0), 3, 3, 4], 0, Tube.lower_right),
  )

  var tonight =
    night.with_herd([:upper_left, :upper_right, :lower_left, :lower_right], plants_by_bed)
  while tonight.herd[leaver].tube == Tube.all[leaver] { tonight.step() }
  expect tonight.herd[leaver].tube == expected
}

test "if no bed has room, the other deer lie down in the woods" {
  tubes: [Tube; 4] = [:upper_left, :lower_right, :lower_left, :lower_right]
  var tonight = night.with_herd(tubes, [0, 0, 0, 2])
  for _ in 0..1000 { tonight.step() }
  expect tonight.beds_of_herd() == tubes
  expect [0, 2].all(i => tonight.herd[i].activity is :resting and tonight.herd[i].paces >= 26)
}

test "as its second run ends, a deer takes the next bed clockwise, as far out as it was" {
  (own, next) = each(
    (Tube.upper_left, Tube.upper_right),
    (:upper_right, :lower_right),
    (:lower_right, :lower_left),
    (:lower_left, :upper_left),
  )

  var tonight = night.with_herd(Tube.all, [6, 6, 6, 6])
  index = Int(own)
  expect bed_after_scare(edit tonight, index) == own
  scare(edit tonight, index)
  expect tonight.herd[index].paces == 13
  expect bed_after_run(edit tonight, index) == next
  expect tonight.herd[index].paces == 66 and tonight.herd[index].drawn_for == own
  wait_until_grazing(edit tonight, index)
  expect tonight.herd[index].nose() == next.path(13)
}

test "a deer that's scared off passes over a bare bed, and takes the next though another is fuller" {
  var tonight = night.with_herd(Tube.all, [4, 6, 5, 3])
  expect bed_after_scare(edit tonight, 0) is :upper_left
  scare(edit tonight, 0)
  night.leave_bites(edit tonight, :upper_right, 0)
  expect bed_after_run(edit tonight, 0) is :lower_right
  expect night.standing_by_bed(tonight) == [4, 0, 5, 3]
  expect tonight.herd[1].tube is :upper_right and not tonight.herd[1].is_in_the_woods()
}

test "three flinches, a bolt and a fright on the run are one bolt, so the deer walks back" {
  var tonight = night.with_herd(Tube.all, [6, 6, 6, 6])
  for _ in 0..3 {
    expect surprise(edit tonight, 0, late: 40) is :flinches
    wait_until_grazing(edit tonight, 0)
  }

  expect surprise(edit tonight, 0, late: 80) is :bolts and tonight.herd[0].activity == :fleeing(41)
  tonight.step()
  expect surprise(edit tonight, 0, late: 100) is :bolts
  expect bed_after_run(edit tonight, 0) is :upper_left and tonight.herd[0].paces > 13 + 41
}

test "if no other bed has plants, a deer walks back to its own, and its count starts again" {
  var tonight = night.with_herd(Tube.all, [3, 0, 0, 0])
  expect bed_after_scare(edit tonight, 0) is :upper_left and tonight.herd[0].bolts_here == 1
  expect bed_after_scare(edit tonight, 0) is :upper_left and tonight.herd[0].bolts_here == 0
}

test "a deer whose bed is finished during its second run takes the fullest, and not the next" {
  var tonight = night.with_herd([:upper_left, :upper_right, :lower_left, :upper_left], [1, 2, 5, 0])
  expect bed_after_scare(edit tonight, 0) is :upper_left
  wait_until_grazing(edit tonight, 3)
  scare(edit tonight, 0)
  night.leave_bites(edit tonight, :upper_left, 10)
  expect bed_after_run(edit tonight, 0) is :lower_left
    and night.standing_by_bed(tonight) == [0, 2, 5, 0]
}

test "a deer's count starts again at the bed that it takes when its own is bare" {
  var tonight = night.with_herd(Tube.all, [1, 4, 5, 3])
  expect bed_after_scare(edit tonight, 0) is :upper_left
  night.leave_bites(edit tonight, :upper_left, 10)
  while tonight.herd[0].tube is :upper_left and not tonight.is_over() { tonight.step() }
  expect tonight.herd[0].tube is :lower_left and tonight.herd[0].eaten == 1
  expect bed_after_scare(edit tonight, 0) is :lower_left and tonight.herd[0].bolts_tonight == 2
}

test "a deer's count starts again at dusk" {
  var first = night.with_herd(Tube.all, [6, 6, 6, 6])
  expect bed_after_scare(edit first, 0) is :upper_left
  var tonight = night.with_tough_plants(first.following(seed: each(0..5)))
  index = tonight.all_deer().find_where(one => one.kind == first.herd[0].kind) else panic("no deer")
  own = tonight.all_deer()[index].tube
  expect bed_after_scare(edit tonight, index) == own
}

test "a deer that's scared off passes over a bed that has two deer, or stays if no other has room" {
  (plants_by_bed, last_bed, expected) = each(
    ([Size(6), 6, 6, 6], Tube.lower_left, Tube.lower_right),
    ([Size(6), 6, 6, 0], Tube.lower_left, Tube.lower_left),
    ([Size(6), 6, 0, 0], Tube.upper_left, Tube.upper_left),
  )

  var tonight = night.with_herd([:upper_left, :upper_right, :upper_right, last_bed], plants_by_bed)
  expect bed_after_scare(edit tonight, 0) is :upper_left
  expect bed_after_scare(edit tonight, 0) == expected and tonight.herd[0].bolts_here == 0
}

test "a deer that has yet to come holds its place against one that's scared off" {
  dusk = night.with_plants(Night.new(1), [4, 6, 5, 0])
  var tonight = night.with_latecomer(night.with_draw(dusk, [
    :upper_left,
    :lower_right,
    :lower_left,
    :upper_right,
  ]))
  expect bed_after_scare(edit tonight, 0) is :upper_left
  expect bed_after_scare(edit tonight, 0) is :lower_left
  expect tonight.beds_of_herd() == [:lower_left, :upper_right, :lower_left]
}

test "of two deer whose second runs end together, the one that came first gets the last place" {
  var tonight = night.with_herd([:upper_left, :upper_left, :upper_right, :lower_left], [6, 6, 6, 6])
  for _ in 0..2 {
    for index in 0..2 { wait_until_grazing(edit tonight, index) }
    expect surprise(edit tonight, 0, late: 100) is :bolts
      and surprise(edit tonight, 1, late: 100) is :bolts
    _ = bed_after_run(edit tonight, 0)
  }

  expect tonight.beds_of_herd() == [:upper_right, :lower_right, :upper_right, :lower_left]
}
