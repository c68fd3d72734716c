import ./deer { Reaction }
import ./testing/players { Player, play, play_tick }

test "four different deer come in the first 32 seconds, one to each bed" (seed: Int) {
  var night = Night.new(seed)
  for _ in 0..640 { night.step() }
  expect Tube.all.all(tube => night.herd.count(visitor => visitor.tube == tube) == 1)
  expect Kind.all.all(kind => night.herd.count(visitor => visitor.kind == kind) == 1)
}

test "a bed only loses a bite when its own deer is grazing at its edge" (
  seed: Int,
  moves: List<(Gate, u8)>,
) {
  var night = Night.new(seed)
  for (gate, wait) in moves {
    night.flip(gate)
    for _ in 0..wait {
      before = night.beds
      night.step()
      for tube in Tube.all {
        if night.bed_by(tube) == before[Int(tube)] { continue }
        expect night.herd.any(
          visitor => visitor.tube == tube
            and visitor.activity is :grazing
            and visitor.paces == before[Int(tube)].edge()
        )
      }
    }
  }
}

test "each deer has learned the intervals between all the clacks since it came" {
  seed = each(0..5)
  night = play(Night.new(seed), :at_random(20), seed)
  for i, visitor in night.herd {
    heard = night.clacks.filter(clack => clack.impressions.size > i)
    expect visitor.ear.intervals.size == heard.size - 1
    for n, interval in visitor.ear.intervals {
      expect interval == heard[n + 1].tick - heard[n].tick
    }
  }
}

test "two tubes that tip together make two clacks, and a deer hears them both" {
  player = Player.scripted([(20, :right), (80, :middle), (190, :middle)])
  night = play(Night.new(each(0..5)), player, until: 218)
  both = night.clacks.last_items(2)
  expect both.map(clack => (clack.tick, clack.tube)) == [(218, :upper_left), (218, :lower_right)]
  expect both.all(clack => clack.impressions.size == night.herd.size)
  expect night.herd[0].ear.last_clack == 218 and night.herd[0].ear.intervals.last() == 0
}

test "a deer that predicted the moment goes on grazing, even if two tubes clack in it" {
  var night = play(Night.new(4), :scripted([(191, :left), (468, :left)]), until: 484)
  expect night.herd[0].activity is :grazing and night.herd[0].ear.prediction() == 485
  night.step()
  expect night.clacks.count(clack => clack.tick == 485) == 2
  expect night.herd[0].activity is :grazing
}

test "a deer bolts at a surprise from its own tube, even if another clacks in the same moment" {
  var night = play(Night.new(4), :scripted([(235, :left), (336, :left)]), until: 358)
  expect night.herd[0].activity is :grazing and night.herd[0].ear.prediction() == 250
  night.step()
  expect night.clacks.last_items(2).map(clack => (clack.tick, clack.tube))
    == [(359, :upper_left), (359, :lower_left)]
  expect night.herd[0].tube is :lower_left and night.herd[0].activity is :fleeing(_)
}

fn beds_with(plants_by_bed: [Size; 4], bites: Size) -> [Bed; 4] {
  var beds = [Bed.new(0, bites); 4]
  for i, count in plants_by_bed { beds[i] = Bed.new(count, bites) }
  beds
}

// The same dusk, but with this many plants in each bed.
pub fn with_plants(dusk: Night, plants_by_bed: [Size; 4]) -> Night {
  beds = beds_with(plants_by_bed, bites_per_plant(dusk.number))
  Night { ..dusk, beds, plants_at_dusk: plants_by_bed.sum() }
}

// The same dusk, but with plants so tough that the night runs for its whole two minutes.
pub fn with_tough_plants(dusk: Night) -> Night {
  Night { ..dusk, beds: [Bed.new(6, bites_per_plant: dawn); 4] }
}

// How many plants each bed has.
pub fn standing_by_bed(tonight: Night) -> List<Size> {
  tonight.beds.map(each_bed => each_bed.standing())
}

test "at the next dusk the plants are whole, and a bed that's neither bare nor full has one more" {
  var night = with_plants(Night.new(1), [6, 3, 1, 0])
  night.flip(:middle)
  for _ in 0..30 { night.step() }
  for _ in 0..80 { night.beds[1].bite() }
  next = night.following(seed: 2)
  expect next.number == 2 and standing_by_bed(next) == [6, 4, 2, 0] and next.plants_at_dusk == 12
  expect every number in 1..=4 { next.beds[1].plant(number) is :whole }
  expect next.now == 0 and next.works == Night.new(1).works
  expect standing_by_bed(next.following(seed: 3)) == [6, 5, 3, 0]
}

test "one deer takes 8, 7, 6, 5 and 4 seconds to eat a plant, on nights one to five" {
  (number, seconds) = each((1, 8), (2, 7), (3, 6), (4, 5), (5, 4))
  var night = Night.new(1), grazed = 0
  for seed in 1..number { night = night.following(seed) }
  while night.herd.first()?.eaten != 1 {
    night.step()
    if night.herd.first()?.activity == :grazing { grazed += 1 }
  }

  expect grazed == 20 * seconds and night.bed_by(night.herd[0].tube).standing() == 5
}

test "a deer is surprised by a night's first clack, and then expects the rhythm that it remembers" {
  var first = play(Night.new(1), :hands_off, until: 640)
  kind = each(Kind.all)
  for edit visitor in first.herd {
    visitor = Deer.new(visitor.kind, visitor.tube)
    if visitor.kind == kind { visitor.learn(List.filled_by(10, i => Size(700 + 60 * i))) }
  }

  (night, is_same_season) = each((first.following(seed: 2), true), (Night.new(2), false))
  var herd = night.all_deer()
  early = sound_together(edit herd, [:upper_left], 400)[0]
  late = sound_together(edit herd, [:upper_left], 460)[0]
  for i, visitor in herd {
    expect early.impressions[i].missed_by == 100
    if is_same_season and visitor.kind == kind {
      expect late.impressions[i] == Impression { missed_by: 0, reaction: :ignores }
      expect visitor.ear.intervals == List.filled(10, Size(60))
    } else {
      expect late.impressions[i].missed_by == 100
    }
  }
}

test "each deer keeps the intervals of the whole season, and none between nights" (seed: Int) {
  var night = Night.new(seed), rng = random.new(seed), expected = Map<Kind, List<Size>>()
  loop {
    // Some of these nights are left before every deer has come.
    for _ in 0..rng.below(1000) { play_tick(edit night, :at_random(20), edit rng) }

    expect Kind.all.all(kind => night.all_deer().count(visitor => visitor.kind == kind) == 1)
    for i, visitor in night.all_deer() {
      heard = night.clacks.filter(clack => clack.impressions.size > i)
      edit intervals = expected.get_or_insert(visitor.kind, [])
      for n in 1..heard.size { intervals.push(heard[n].tick - heard[n - 1].tick) }
      expect visitor.ear.intervals == intervals
    }

    if night.number == 5 { return }
    night = night.following(rng.below(1000))
  }
}

test "dawn comes in the tick that the last plant goes, and then nothing moves" {
  var night = Night.new(each(0..5))
  while night.surviving_plants() > 0 {
    expect not night.is_over()
    night.step()
  }

  ended = night.now
  night.step()
  expect night.is_over() and night.now == ended and ended < dawn
}

// The same dusk, but the deer are drawn for these beds, in the order that they come.
pub fn with_draw(dusk: Night, tubes: [Tube; 4]) -> Night {
  var night = dusk
  for i, tube in tubes { night.awaited[i].tube = tube }
  night
}

// The second night in a garden of 6, 4, 2 and 0, just as a deer that was drawn for the bare bed
// comes.
pub fn second_night(seed: Int) -> Night {
  dusk = with_plants(Night.new(seed).following(seed), [6, 4, 2, 0])
  var night = with_draw(dusk, [:lower_right, :upper_left, :lower_left, :upper_right])
  while night.herd.is_empty() { night.step() }
  night
}

// All four deer have come, drawn for the beds in order, and are at these beds. Then the beds are
// left with these plants.
pub fn with_herd(tubes: [Tube; 4], plants_by_bed: [Size; 4]) -> Night {
  var night = with_draw(with_tough_plants(Night.new(1)), Tube.all)
  while night.herd.size < 4 { night.step() }
  for i, edit visitor in night.herd {
    var moved = Deer.new(visitor.kind, visitor.drawn_for), full = Bed.new(6, bites_per_plant: 2)
    moved.go_to(tubes[i])
    moved.learn(night.clacks.filter(clack => i < clack.impressions.size).map(clack => clack.tick))
    while moved.activity is not :grazing { moved.step(edit full) }
    visitor = moved
  }

  beds = beds_with(plants_by_bed, bites: dawn)
  Night { ..night, beds, plants_at_dusk: plants_by_bed.sum() }
}

// The same night at its last tick, with this many bites left in each bed.
pub fn just_before_dawn(tonight: Night, bites: [Size; 4]) -> Night {
  var night = with_tough_plants(tonight)
  while night.now < dawn - 1 { night.step() }
  for edit visitor in night.herd {
    visitor = Deer.new(visitor.kind, visitor.tube, visitor.ear.intervals)
  }

  night.beds = tonight.beds
  for i, edit its_bed in night.beds {
    while its_bed.bites_left > bites[i] { its_bed.bite() }
  }

  night
}

// The dawn that follows this dusk, but each deer heard just these intervals in the night.
pub fn after_hearing(dusk: Night, intervals: [Size]) -> Night {
  clacks = List.filled_by(intervals.size + 1, i => Size(intervals[..i].sum()))
  var herd = dusk.all_deer()
  for edit visitor in herd { visitor.learn(clacks) }
  Night { ..dusk, now: dawn, herd, awaited: [] }
}

fn Night.beds_of_herd(self) -> List<Tube> { @herd.map(visitor => visitor.tube) }

test "a deer that's drawn for a bare bed chooses as it comes, and the bed's own deer still joins it" {
  var night = second_night(seed: each(0..5))
  expect night.beds_of_herd() == [:upper_left] and night.herd[0].paces == 26
  while night.herd.size < 2 { night.step() }
  expect night.beds_of_herd() == [:upper_left, :upper_left]
}

test "a deer that has yet to come holds its place, so a second newcomer goes elsewhere" {
  dusk = with_plants(Night.new(1), [6, 4, 0, 0])
  var night = with_draw(dusk, [:lower_right, :lower_left, :upper_left, :upper_right])
  while night.herd.size < 2 { night.step() }
  expect night.beds_of_herd() == [:upper_left, :upper_right]
}

test "a deer passes over a fuller bed that has two deer already" {
  var night = with_herd([:upper_left, :upper_left, :lower_left, :upper_right], [5, 3, 0, 0])
  while night.herd[2].tube is :lower_left { night.step() }
  expect night.herd[2].tube is :upper_right and night.herd[2].paces >= 26
  while night.herd[2].activity is not :grazing { night.step() }
  expect night.herd[2].paces == 7
}

test "of beds with as many plants, a deer takes the first of upper left and right, lower left and right" {
  (plants_by_bed, leaver, expected) = each(
    ([Size(0), 4, 4, 2], 0, Tube.upper_right),
    ([Size(4), 4, 4, 0], 3, Tube.upper_left),
    ([Size(0), 3, 4, 4], 0, Tube.lower_left),
    ([Size(0), 3, 3, 4], 0, Tube.lower_right),
  )

  var night = with_herd([:upper_left, :upper_right, :lower_left, :lower_right], plants_by_bed)
  while night.herd[leaver].tube == Tube.all[leaver] { night.step() }
  expect night.herd[leaver].tube == expected
}

test "if no bed has room, the other deer lie down in the woods" {
  tubes: [Tube; 4] = [:upper_left, :lower_right, :lower_left, :lower_right]
  var night = with_herd(tubes, [0, 0, 0, 2])
  for _ in 0..1000 { night.step() }
  expect night.beds_of_herd() == tubes
  expect [0, 2].all(i => night.herd[i].activity is :resting and night.herd[i].paces >= 26)
}

test "on night five, two deer finish a plant in 2 seconds, and just one is credited with it" {
  var night = with_herd([:upper_left, :upper_left, :lower_left, :lower_right], [6, 0, 6, 6])
  night.beds[0] = Bed.new(6, bites_per_plant(5))
  for _ in 1..40 { night.step() }
  expect night.beds[0].standing() == 6
  night.step()
  expect night.beds[0].bites_left == 5 * 80 and night.herd.sum(visitor => visitor.eaten) == 1
}

// The same night, but the deer at this place in the herd has already walked out from its bare bed.
pub fn with_head_start(tonight: Night, index: Size) -> Night {
  var night = tonight
  edit visitor = night.herd[index]
  while not visitor.is_in_the_woods() { visitor.step(edit night.beds[Int(visitor.tube)]) }
  night
}

// The deer at this place in the herd reacts as if its tube had clacked this long after it expected.
// No other deer hears that, and none learns from it.
fn Night.surprise(edit self, index: Size, late: Size) -> Reaction {
  edit visitor = @herd[index]
  visitor.react(visitor.tube, (visitor.ear.prediction() else @now) + late)
}

fn Night.wait_until_grazing(edit self, index: Size) {
  while @herd[index].activity is not :grazing {
    expect not @is_over()
    @step()
  }
}

// Makes that deer bolt as soon as it's grazing, unless a real clack does so first.
fn Night.scare(edit self, index: Size) {
  while @herd.get(index)?.activity is not some(:grazing | :fleeing(_)) {
    expect not @is_over()
    @step()
  }

  if @herd[index].activity is :grazing { expect @surprise(index, late: 100) is :bolts }
}

// Goes on until that deer's run ends, and returns the bed that it then heads for.
fn Night.bed_after_run(edit self, index: Size) -> Tube {
  own = @herd[index].tube
  while @herd[index].activity is :fleeing(_) {
    expect @herd[index].tube == own and not @is_over()
    @step()
  }

  expect @herd[index].activity is :walking(_)
  @herd[index].tube
}

pub fn bed_after_scare(edit night: Night, index: Size) -> Tube {
  night.scare(index)
  night.bed_after_run(index)
}

test "as its second run ends, a deer takes the next bed clockwise, as far out as it was" {
  (own, next) = each(
    (Tube.upper_left, Tube.upper_right),
    (:upper_right, :lower_right),
    (:lower_right, :lower_left),
    (:lower_left, :upper_left),
  )

  var night = with_herd(Tube.all, [6, 6, 6, 6])
  index = Int(own)
  expect bed_after_scare(edit night, index) == own
  night.scare(index)
  expect night.herd[index].paces == 13
  expect night.bed_after_run(index) == next
  expect night.herd[index].paces == 66 and night.herd[index].drawn_for == own
  night.wait_until_grazing(index)
  expect night.herd[index].nose() == next.path(13)
}

test "a deer that's scared off passes over a bare bed, and takes the next though another is fuller" {
  var night = with_herd(Tube.all, [4, 6, 5, 3])
  expect bed_after_scare(edit night, 0) is :upper_left
  night.scare(0)
  night.leave_bites(:upper_right, 0)
  expect night.bed_after_run(0) is :lower_right
  expect standing_by_bed(night) == [4, 0, 5, 3]
  expect night.herd[1].tube is :upper_right and not night.herd[1].is_in_the_woods()
}

fn Night.leave_bites(edit self, tube: Tube, bites: Size) {
  edit its_bed = @beds[Int(tube)]
  @plants_at_dusk -= its_bed.standing()
  while its_bed.bites_left > bites { its_bed.bite() }
  @plants_at_dusk += its_bed.standing()
}

test "three flinches, a bolt and a fright on the run are one bolt, so the deer walks back" {
  var night = with_herd(Tube.all, [6, 6, 6, 6])
  for _ in 0..3 {
    expect night.surprise(0, late: 40) is :flinches
    night.wait_until_grazing(0)
  }

  expect night.surprise(0, late: 80) is :bolts and night.herd[0].activity == :fleeing(41)
  night.step()
  expect night.surprise(0, late: 100) is :bolts
  expect night.bed_after_run(0) is :upper_left and night.herd[0].paces > 13 + 41
}

test "if no other bed has plants, a deer walks back to its own, and its count starts again" {
  var night = with_herd(Tube.all, [3, 0, 0, 0])
  expect bed_after_scare(edit night, 0) is :upper_left and night.herd[0].bolts_here == 1
  expect bed_after_scare(edit night, 0) is :upper_left and night.herd[0].bolts_here == 0
}

test "a deer whose bed is finished during its second run takes the fullest, and not the next" {
  var night = with_herd([:upper_left, :upper_right, :lower_left, :upper_left], [1, 2, 5, 0])
  expect bed_after_scare(edit night, 0) is :upper_left
  night.wait_until_grazing(3)
  night.scare(0)
  night.leave_bites(:upper_left, 10)
  expect night.bed_after_run(0) is :lower_left and standing_by_bed(night) == [0, 2, 5, 0]
}

test "a deer's count starts again at the bed that it takes when its own is bare" {
  var night = with_herd(Tube.all, [1, 4, 5, 3])
  expect bed_after_scare(edit night, 0) is :upper_left
  night.leave_bites(:upper_left, 10)
  while night.herd[0].tube is :upper_left and not night.is_over() { night.step() }
  expect night.herd[0].tube is :lower_left and night.herd[0].eaten == 1
  expect bed_after_scare(edit night, 0) is :lower_left and night.herd[0].bolts_tonight == 2
}

test "a deer's count starts again at dusk" {
  var first = with_herd(Tube.all, [6, 6, 6, 6])
  expect bed_after_scare(edit first, 0) is :upper_left
  var night = with_tough_plants(first.following(seed: each(0..5)))
  index = night.all_deer().find_where(one => one.kind == first.herd[0].kind) else panic("no deer")
  own = night.all_deer()[index].tube
  expect bed_after_scare(edit night, index) == own
}

test "a deer that's scared off passes over a bed that has two deer, or stays if no other has room" {
  (plants_by_bed, last_bed, expected) = each(
    ([Size(6), 6, 6, 6], Tube.lower_left, Tube.lower_right),
    ([Size(6), 6, 6, 0], Tube.lower_left, Tube.lower_left),
    ([Size(6), 6, 0, 0], Tube.upper_left, Tube.upper_left),
  )

  var night = with_herd([:upper_left, :upper_right, :upper_right, last_bed], plants_by_bed)
  expect bed_after_scare(edit night, 0) is :upper_left
  expect bed_after_scare(edit night, 0) == expected and night.herd[0].bolts_here == 0
}

test "a deer that has yet to come holds its place against one that's scared off" {
  dusk = with_plants(Night.new(1), [4, 6, 5, 0])
  var night = with_draw(dusk, [:upper_left, :lower_right, :lower_left, :upper_right])
  night.awaited[3].tick = dawn - 1
  expect bed_after_scare(edit night, 0) is :upper_left
  expect bed_after_scare(edit night, 0) is :lower_left
  expect night.beds_of_herd() == [:lower_left, :upper_right, :lower_left]
}

test "of two deer whose second runs end together, the one that came first gets the last place" {
  var night = with_herd([:upper_left, :upper_left, :upper_right, :lower_left], [6, 6, 6, 6])
  for _ in 0..2 {
    for index in 0..2 { night.wait_until_grazing(index) }
    expect night.surprise(0, late: 100) is :bolts and night.surprise(1, late: 100) is :bolts
    _ = night.bed_after_run(0)
  }

  expect night.beds_of_herd() == [:upper_right, :lower_right, :upper_right, :lower_left]
}
