import ./deer { Reaction }
import ./testing/players { Player, play, play_tick }

test "four different deer come in the first 32 seconds, one to each bed" (seed: Int) {
  var night = Night.new(seed)
  for _ in 0..640 { night.step() }
  expect Tube.all.all(tube => night.herd.count(visitor => visitor.tube == tube) == 1)
  expect Kind.all.all(kind => night.herd.count(visitor => visitor.kind == kind) == 1)
}

test "a bed only loses a bite when its own deer is grazing at its edge" (
  seed: Int,
  moves: List<(Gate, u8)>,
) {
  var night = Night.new(seed)
  for (gate, wait) in moves {
    night.flip(gate)
    for _ in 0..wait {
      before = night.beds
      night.step()
      for tube in Tube.all {
        if night.bed_by(tube) == before[Int(tube)] { continue }
        expect night.herd.any(
          visitor => visitor.tube == tube
            and visitor.activity is :grazing
            and visitor.paces == before[Int(tube)].edge()
        )
      }
    }
  }
}

test "each deer has learned the intervals between all the clacks since it came" {
  seed = each(0..5)
  night = play(Night.new(seed), :at_random(20), seed)
  for i, visitor in night.herd {
    heard = night.clacks.filter(clack => clack.impressions.size > i)
    expect visitor.ear.intervals.size == heard.size - 1
    for n, interval in visitor.ear.intervals {
      expect interval == heard[n + 1].tick - heard[n].tick
    }
  }
}

test "two tubes that tip together make two clacks, and a deer hears them both" {
  player = Player.scripted([(20, :right), (80, :middle), (190, :middle)])
  night = play(Night.new(each(0..5)), player, until: 218)
  both = night.clacks.last_items(2)
  expect both.map(clack => (clack.tick, clack.tube)) == [(218, :upper_left), (218, :lower_right)]
  expect both.all(clack => clack.impressions.size == night.herd.size)
  expect night.herd[0].ear.last_clack == 218 and night.herd[0].ear.intervals.last() == 0
}

test "a deer that predicted the moment goes on grazing, even if two tubes clack in it" {
  var night = play(Night.new(4), :scripted([(191, :left), (468, :left)]), until: 484)
  expect night.herd[0].activity is :grazing and night.herd[0].ear.prediction() == 485
  night.step()
  expect night.clacks.count(clack => clack.tick == 485) == 2
  expect night.herd[0].activity is :grazing
}

test "a deer bolts at a surprise from its own tube, even if another clacks in the same moment" {
  var night = play(Night.new(4), :scripted([(235, :left), (336, :left)]), until: 358)
  expect night.herd[0].activity is :grazing and night.herd[0].ear.prediction() == 250
  night.step()
  expect night.clacks.last_items(2).map(clack => (clack.tick, clack.tube))
    == [(359, :upper_left), (359, :lower_left)]
  expect night.herd[0].tube is :lower_left and night.herd[0].activity is :fleeing(_)
}

fn beds_with(plants_by_bed: [Size; 4], bites: Size) -> [Bed; 4] {
  var beds = [Bed.new(0, bites); 4]
  for i, count in plants_by_bed { beds[i] = Bed.new(count, bites) }
  beds
}

// The same dusk, but with this many plants in each bed.
pub fn with_plants(dusk: Night, plants_by_bed: [Size; 4]) -> Night {
  beds = beds_with(plants_by_bed, bites_per_plant(dusk.number))
  Night { ..dusk, beds, plants_at_dusk: plants_by_bed.sum() }
}

// The same dusk, but with plants so tough that the night runs for its whole two minutes.
pub fn with_tough_plants(dusk: Night) -> Night {
  Night { ..dusk, beds: [Bed.new(6, bites_per_plant: dawn); 4] }
}

// How many plants each bed has.
pub fn standing_by_bed(tonight: Night) -> List<Size> {
  tonight.beds.map(each_bed => each_bed.standing())
}

test "at the next dusk the plants are whole, and a bed that's neither bare nor full has one more" {
  var night = with_plants(Night.new(1), [6, 3, 1, 0])
  night.flip(:middle)
  for _ in 0..30 { night.step() }
  for _ in 0..80 { night.beds[1].bite() }
  next = night.following(seed: 2)
  expect next.number == 2 and standing_by_bed(next) == [6, 4, 2, 0] and next.plants_at_dusk == 12
  expect every number in 1..=4 { next.beds[1].plant(number) is :whole }
  expect next.now == 0 and next.works == Night.new(1).works
  expect standing_by_bed(next.following(seed: 3)) == [6, 5, 3, 0]
}

test "one deer takes 8, 7, 6, 5 and 4 seconds to eat a plant, on nights one to five" {
  (number, seconds) = each((1, 8), (2, 7), (3, 6), (4, 5), (5, 4))
  var night = Night.new(1), grazed = 0
  for seed in 1..number { night = night.following(seed) }
  while night.herd.first()?.eaten != 1 {
    night.step()
    if night.herd.first()?.activity == :grazing { grazed += 1 }
  }

  expect grazed == 20 * seconds and night.bed_by(night.herd[0].tube).standing() == 5
}

test "a deer is surprised by a night's first clack, and then expects the rhythm that it remembers" {
  var first = play(Night.new(1), :hands_off, until: 640)
  kind = each(Kind.all)
  for edit visitor in first.herd {
    visitor = Deer.new(visitor.kind, visitor.tube)
    if visitor.kind == kind { visitor.learn(List.filled_by(10, i => Size(700 + 60 * i))) }
  }

  (night, is_same_season) = each((first.following(seed: 2), true), (Night.new(2), false))
  var herd = night.all_deer()
  early = sound_together(edit herd, [:upper_left], 400)[0]
  late = sound_together(edit herd, [:upper_left], 460)[0]
  for i, visitor in herd {
    expect early.impressions[i].missed_by == 100
    if is_same_season and visitor.kind == kind {
      expect late.impressions[i] == Impression { missed_by: 0, reaction: :ignores }
      expect visitor.ear.intervals == List.filled(10, Size(60))
    } else {
      expect late.impressions[i].missed_by == 100
    }
  }
}

test "each deer keeps the intervals of the whole season, and none between nights" (seed: Int) {
  var night = Night.new(seed), rng = random.new(seed), expected = Map<Kind, List<Size>>()
  loop {
    // Some of these nights are left before every deer has come.
    for _ in 0..rng.below(1000) { play_tick(edit night, :at_random(20), edit rng) }

    expect Kind.all.all(kind => night.all_deer().count(visitor => visitor.kind == kind) == 1)
    for i, visitor in night.all_deer() {
      heard = night.clacks.filter(clack => clack.impressions.size > i)
      edit intervals = expected.get_or_insert(visitor.kind, [])
      for n in 1..heard.size { intervals.push(heard[n].tick - heard[n - 1].tick) }
      expect visitor.ear.intervals == intervals
    }

    if night.number == 5 { return }
    night = night.following(rng.below(1000))
  }
}

test "dawn comes in the tick that the last plant goes, and then nothing moves" {
  var night = Night.new(each(0..5))
  while night.surviving_plants() > 0 {
    expect not night.is_over()
    night.step()
  }

  ended = night.now
  night.step()
  expect night.is_over() and night.now == ended and ended < dawn
}

// The same dusk, but the deer are drawn for these beds, in the order that they come.
pub fn with_draw(dusk: Night, tubes: [Tube; 4]) -> Night {
  var night = dusk
  for i, tube in tubes { night.awaited[i].tube = tube }
  night
}

// The same dusk, but the last deer doesn't come until just before dawn.
pub fn with_latecomer(dusk: Night) -> Night {
  var night = dusk
  night.awaited[3].tick = dawn - 1
  night
}

// The second night in a garden of 6, 4, 2 and 0, just as a deer that was drawn for the bare bed
// comes.
pub fn second_night(seed: Int) -> Night {
  dusk = with_plants(Night.new(seed).following(seed), [6, 4, 2, 0])
  var night = with_draw(dusk, [:lower_right, :upper_left, :lower_left, :upper_right])
  while night.herd.is_empty() { night.step() }
  night
}

// All four deer have come, drawn for the beds in order, and are at these beds. Then the beds are
// left with these plants.
pub fn with_herd(tubes: [Tube; 4], plants_by_bed: [Size; 4]) -> Night {
  var night = with_draw(with_tough_plants(Night.new(1)), Tube.all)
  while night.herd.size < 4 { night.step() }
  for i, edit visitor in night.herd {
    var moved = Deer.new(visitor.kind, visitor.drawn_for), full = Bed.new(6, bites_per_plant: 2)
    moved.go_to(tubes[i])
    moved.learn(night.clacks.filter(clack => i < clack.impressions.size).map(clack => clack.tick))
    while moved.activity is not :grazing { moved.step(edit full) }
    visitor = moved
  }

  beds = beds_with(plants_by_bed, bites: dawn)
  Night { ..night, beds, plants_at_dusk: plants_by_bed.sum() }
}

// The same night at its last tick, with this many bites left in each bed.
pub fn just_before_dawn(tonight: Night, bites: [Size; 4]) -> Night {
  var night = with_tough_plants(tonight)
  while night.now < dawn - 1 { night.step() }
  for edit visitor in night.herd {
    visitor = Deer.new(visitor.kind, visitor.tube, visitor.ear.intervals)
  }

  night.beds = tonight.beds
  for i, edit its_bed in night.beds {
    while its_bed.bites_left > bites[i] { its_bed.bite() }
  }

  night
}

// The dawn that follows this dusk, but each deer heard just these intervals in the night.
pub fn after_hearing(dusk: Night, intervals: [Size]) -> Night {
  clacks = List.filled_by(intervals.size + 1, i => Size(intervals[..i].sum()))
  var herd = dusk.all_deer()
  for edit visitor in herd { visitor.learn(clacks) }
  Night { ..dusk, now: dawn, herd, awaited: [] }
}

test "on night five, two deer finish a plant in 2 seconds, and just one is credited with it" {
  var night = with_herd([:upper_left, :upper_left, :lower_left, :lower_right], [6, 0, 6, 6])
  night.beds[0] = Bed.new(6, bites_per_plant(5))
  for _ in 1..40 { night.step() }
  expect night.beds[0].standing() == 6
  night.step()
  expect night.beds[0].bites_left == 5 * 80 and night.herd.sum(visitor => visitor.eaten) == 1
}

// The same night, but the deer at this place in the herd has already walked out from its bare bed.
pub fn with_head_start(tonight: Night, index: Size) -> Night {
  var night = tonight
  edit visitor = night.herd[index]
  while not visitor.is_in_the_woods() { visitor.step(edit night.beds[Int(visitor.tube)]) }
  night
}

// Takes bites from a bed until it has this many, as if the plants that go had never been there.
pub fn leave_bites(edit tonight: Night, tube: Tube, bites: Size) {
  edit its_bed = tonight.beds[Int(tube)]
  tonight.plants_at_dusk -= its_bed.standing()
  while its_bed.bites_left > bites { its_bed.bite() }
  tonight.plants_at_dusk += its_bed.standing()
}

// The deer at this place in the herd reacts as if its tube had clacked this long after it expected.
// No other deer hears that, and none learns from it.
pub fn surprise(edit tonight: Night, index: Size, late: Size) -> Reaction {
  edit visitor = tonight.herd[index]
  visitor.react(visitor.tube, (visitor.ear.prediction() else tonight.now) + late)
}

pub fn wait_until_grazing(edit tonight: Night, index: Size) {
  while tonight.herd[index].activity is not :grazing {
    expect not tonight.is_over()
    tonight.step()
  }
}

// Makes that deer bolt as soon as it's grazing, unless a real clack does so first.
pub fn scare(edit tonight: Night, index: Size) {
  while tonight.herd.get(index)?.activity is not some(:grazing | :fleeing(_)) {
    expect not tonight.is_over()
    tonight.step()
  }

  if tonight.herd[index].activity is :grazing {
    expect surprise(edit tonight, index, late: 100) is :bolts
  }
}

// Goes on until that deer's run ends, and returns the bed that it then heads for.
pub fn bed_after_run(edit tonight: Night, index: Size) -> Tube {
  own = tonight.herd[index].tube
  while tonight.herd[index].activity is :fleeing(_) {
    expect tonight.herd[index].tube == own and not tonight.is_over()
    tonight.step()
  }

  expect tonight.herd[index].activity is :walking(_)
  tonight.herd[index].tube
}

pub fn bed_after_scare(edit tonight: Night, index: Size) -> Tube {
  scare(edit tonight, index)
  bed_after_run(edit tonight, index)
}
