// Fixtures that set up a night for any test: first its dusk, then its middle, its dawn and a scare.
// They're here because only this file may write a Night's fields. The tests of night.stet are in
// dusk_to_dawn.tests.
import ./deer { Reaction }

// The same dusk, but with this many plants in each bed.
pub fn with_plants(dusk: Night, plants_by_bed: [Size; 4]) -> Night {
  beds = beds_with(plants_by_bed, bites_per_plant(dusk.number))
  Night { ..dusk, beds, plants_at_dusk: plants_by_bed.sum() }
}

fn beds_with(plants_by_bed: [Size; 4], bites: Size) -> [Bed; 4] {
  var beds = [Bed.new(0, bites); 4]
  for i, count in plants_by_bed { beds[i] = Bed.new(count, bites) }
  beds
}

// The same dusk, but with plants so tough that the night runs for its whole two minutes.
pub fn with_tough_plants(dusk: Night) -> Night {
  Night { ..dusk, beds: [Bed.new(6, bites_per_plant: dawn); 4] }
}

// The same dusk, but the deer are drawn for these beds, in the order that they come.
pub fn with_draw(dusk: Night, tubes: [Tube; 4]) -> Night {
  var night = dusk
  for i, tube in tubes { night.awaited[i].tube = tube }
  night
}

// The same dusk, but the last deer doesn't come until just before dawn.
pub fn with_latecomer(dusk: Night) -> Night {
  var night = dusk
  night.awaited[3].tick = dawn - 1
  night
}

// The second night in a garden of 6, 4, 2 and 0, just as a deer that was drawn for the bare bed
// comes.
pub fn second_night(seed: Int) -> Night {
  dusk = with_plants(Night.new(seed).following(seed), [6, 4, 2, 0])
  var night = with_draw(dusk, [:lower_right, :upper_left, :lower_left, :upper_right])
  while night.herd.is_empty() { night.step() }
  night
}

// All four deer have come, drawn for the beds in order, and are at these beds. Then the beds are
// left with these plants.
pub fn with_herd(tubes: [Tube; 4], plants_by_bed: [Size; 4]) -> Night {
  var night = with_draw(with_tough_plants(Night.new(1)), Tube.all)
  while night.herd.size < 4 { night.step() }
  for i, edit visitor in night.herd {
    var moved = Deer.new(visitor.kind, visitor.drawn_for), full = Bed.new(6, bites_per_plant: 2)
    moved.go_to(tubes[i])
    moved.learn(night.clacks.filter(clack => i < clack.impressions.size).map(clack => clack.tick))
    while moved.activity is not :grazing { moved.step(edit full) }
    visitor = moved
  }

  beds = beds_with(plants_by_bed, bites: dawn)
  Night { ..night, beds, plants_at_dusk: plants_by_bed.sum() }
}

// The same night, but with these deer in place of its herd.
pub fn with_deer(tonight: Night, take herd: List<Deer>) -> Night { Night { ..tonight, herd } }

// The same night, but the deer at this place in the herd has already walked out from its bare bed.
pub fn with_head_start(tonight: Night, index: Size) -> Night {
  var night = tonight
  edit visitor = night.herd[index]
  while not visitor.is_in_the_woods() { visitor.step(edit night.beds[Int(visitor.tube)]) }
  night
}

// The same night, but this bed is full, with plants that last as long as they would on that night.
pub fn with_full_bed(tonight: Night, tube: Tube, as_on_night: Number) -> Night {
  var night = tonight
  night.beds[Int(tube)] = Bed.new(6, bites_per_plant(as_on_night))
  night
}

// Takes bites from a bed until it has this many, as if the plants that go had never been there.
pub fn leave_bites(edit tonight: Night, tube: Tube, bites: Size) {
  edit its_bed = tonight.beds[Int(tube)]
  tonight.plants_at_dusk -= its_bed.standing()
  while its_bed.bites_left > bites { its_bed.bite() }
  tonight.plants_at_dusk += its_bed.standing()
}

// How many plants each bed has.
pub fn standing_by_bed(tonight: Night) -> List<Size> {
  tonight.beds.map(each_bed => each_bed.standing())
}

// The same night at its last tick, with this many bites left in each bed.
pub fn just_before_dawn(tonight: Night, bites: [Size; 4]) -> Night {
  var night = with_tough_plants(tonight)
  while night.now < dawn - 1 { night.step() }
  for edit visitor in night.herd {
    visitor = Deer.new(visitor.kind, visitor.tube, visitor.ear.intervals)
  }

  night.beds = tonight.beds
  for i, edit its_bed in night.beds {
    while its_bed.bites_left > bites[i] { its_bed.bite() }
  }

  night
}

// The dawn that follows this dusk, but each deer heard just these intervals in the night.
pub fn after_hearing(dusk: Night, intervals: [Size]) -> Night {
  clacks = List.filled_by(intervals.size + 1, i => Size(intervals[..i].sum()))
  var herd = dusk.all_deer()
  for edit visitor in herd { visitor.learn(clacks) }
  Night { ..dusk, now: dawn, herd, awaited: [] }
}

// The deer at this place in the herd reacts as if its tube had clacked this long after it expected.
// No other deer hears that, and none learns from it.
pub fn surprise(edit tonight: Night, index: Size, late: Size) -> Reaction {
  edit visitor = tonight.herd[index]
  visitor.react(visitor.tube, (visitor.ear.prediction() else tonight.now) + late)
}

pub fn wait_until_grazing(edit tonight: Night, index: Size) {
  while tonight.herd[index].activity is not :grazing {
    expect not tonight.is_over()
    tonight.step()
  }
}

// Makes that deer bolt as soon as it's grazing, unless a real clack does so first.
pub fn scare(edit tonight: Night, index: Size) {
  while tonight.herd.get(index)?.activity is not some(:grazing | :fleeing(_)) {
    expect not tonight.is_over()
    tonight.step()
  }

  if tonight.herd[index].activity is :grazing {
    expect surprise(edit tonight, index, late: 100) is :bolts
  }
}

// Goes on until that deer's run ends, and returns the bed that it then heads for.
pub fn bed_after_run(edit tonight: Night, index: Size) -> Tube {
  own = tonight.herd[index].tube
  while tonight.herd[index].activity is :fleeing(_) {
    expect tonight.herd[index].tube == own and not tonight.is_over()
    tonight.step()
  }

  expect tonight.herd[index].activity is :walking(_)
  tonight.herd[index].tube
}

pub fn bed_after_scare(edit tonight: Night, index: Size) -> Tube {
  scare(edit tonight, index)
  bed_after_run(edit tonight, index)
}
