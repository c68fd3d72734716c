// The tests of src/night.stet: how a night begins and ends, and what it leaves for the next.
import random
import ./deer { Deer, Kind }
import ./layout { Tube }
import ./night { Night }
import ./sounding { Impression, sound_together }
import ./testing/players { play, play_tick }

test "four different deer come in the first 32 seconds, one to each bed" (seed: Int) {
  var tonight = Night.new(seed)
  for _ in 0..640 { tonight.step() }
  expect Tube.all.all(tube => tonight.herd.count(visitor => visitor.tube == tube) == 1)
  expect Kind.all.all(kind => tonight.herd.count(visitor => visitor.kind == kind) == 1)
}

test "dawn comes in the tick that the last plant goes, and then nothing moves" {
  var tonight = Night.new(each(0..5))
  while tonight.surviving_plants() > 0 {
    expect not tonight.is_over()
    tonight.step()
  }

  ended = tonight.now
  tonight.step()
  expect tonight.is_over() and tonight.now == ended and ended < night.dawn
}

test "at the next dusk the plants are whole, and a bed that's neither bare nor full has one more" {
  var tonight = night.with_plants(Night.new(1), [6, 3, 1, 0])
  tonight.flip(:middle)
  for _ in 0..30 { tonight.step() }
  night.leave_bites(edit tonight, :upper_right, 2 * 160 + 80)
  next = tonight.following(seed: 2)
  expect next.number == 2
    and night.standing_by_bed(next) == [6, 4, 2, 0]
    and next.plants_at_dusk == 12
  expect every number in 1..=4 { next.beds[1].plant(number) is :whole }
  expect next.now == 0 and next.works == Night.new(1).works
  expect night.standing_by_bed(next.following(seed: 3)) == [6, 5, 3, 0]
}

test "a deer is surprised by a night's first clack, and then expects the rhythm that it remembers" {
  all_come = play(Night.new(1), :hands_off, until: 640)
  kind = each(Kind.all)
  var veterans = all_come.herd
  for edit visitor in veterans {
    visitor = Deer.new(visitor.kind, visitor.tube)
    if visitor.kind == kind { visitor.learn(List.filled_by(10, i => Size(700 + 60 * i))) }
  }

  first = night.with_deer(all_come, veterans)
  (tonight, is_same_season) = each((first.following(seed: 2), true), (Night.new(2), false))
  var herd = tonight.all_deer()
  early = sound_together(edit herd, [:upper_left], 400)[0]
  late = sound_together(edit herd, [:upper_left], 460)[0]
  for i, visitor in herd {
    expect early.impressions[i].missed_by == 100
    if is_same_season and visitor.kind == kind {
      expect late.impressions[i] == Impression { missed_by: 0, reaction: :ignores }
      expect visitor.ear.intervals == List.filled(10, Size(60))
    } else {
      expect late.impressions[i].missed_by == 100
    }
  }
}

test "each deer keeps the intervals of the whole season, and none between nights" (seed: Int) {
  var tonight = Night.new(seed), rng = random.new(seed), expected = Map<Kind, List<Size>>()
  loop {
    // Some of these nights are left before every deer has come.
    for _ in 0..rng.below(1000) { play_tick(edit tonight, :at_random(20), edit rng) }

    expect Kind.all.all(kind => tonight.all_deer().count(visitor => visitor.kind == kind) == 1)
    for i, visitor in tonight.all_deer() {
      heard = tonight.clacks.filter(clack => clack.impressions.size > i)
      edit intervals = expected.get_or_insert(visitor.kind, [])
      for n in 1..heard.size { intervals.push(heard[n].tick - heard[n - 1].tick) }
      expect visitor.ear.intervals == intervals
    }

    if tonight.number == 5 { return }
    tonight = tonight.following(rng.below(1000))
  }
}
