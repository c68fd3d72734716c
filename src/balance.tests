// How each simulated player fares. README.md quotes these figures.
import random
import ./layout { Gate, Tube }
import ./night { Night, with_tough_plants }
import ./sounding { Impression }
import ./testing/players { Player, play }
import ./ticks

fn saved_in(nights: Size, player: Player) -> Int {
  List.filled_by(nights, seed => play(Night.new(seed), player, seed).surviving_plants()).sum()
}

// Plays a season to its last dawn.
fn play_season(seed: Int, player: Player) -> Night {
  var tonight = play(Night.new(seed), player, seed)
  while tonight.surviving_plants() > 0 and tonight.number < 5 {
    next_seed = seed + 1000 * tonight.number
    tonight = play(tonight.following(next_seed), player, next_seed)
  }

  tonight
}

fn wins_in(seasons: Size, player: Player) -> Int {
  List.filled_by(seasons, seed => play_season(seed, player).surviving_plants()).count(n => n > 0)
}

test "if the gates are left alone, the deer get used to it and eat everything" {
  (seed, player) = (each(0..5), Player.aiming_at(each(Tube.all)))
  expect play(Night.new(seed), player).surviving_plants() == 0
  tonight = play(with_tough_plants(Night.new(seed)), player)
  late = tonight.clacks.filter(clack => clack.tick > night.dawn / 2)
  expect late.size >= 10
  for clack in late {
    expect clack.impressions == List.filled(4, Impression { missed_by: 0, reaction: :ignores })
  }
}

test "the water's own rhythm doesn't keep working because a deer also heard it last night" {
  (seed, player) = (each(0..10), Player.aiming_at(each(Tube.all)))
  first = play(with_tough_plants(Night.new(seed)), player)
  second = play(with_tough_plants(first.following(seed)), player)
  late = second.clacks.filter(clack => clack.tick > night.dawn / 2)
  expect late.size >= 10
  for clack in late {
    expect clack.impressions == List.filled(4, Impression { missed_by: 0, reaction: :ignores })
  }
}

test "if I flip for a while and then let go, no clack disturbs a deer 25 seconds later" {
  set_time_limit(120s)
  seed = each(0..60)
  var tonight = Night.new(seed), rng = random.new(seed)
  (lets_go, spell) = (rng.between(640, 1400), rng.between(5, 80))

  // The player does this on every night of a season, so the deer may have heard it all before.
  for number in 1..=5 {
    tonight =
      with_tough_plants(if number == 1 { tonight } else { tonight.following(rng.below(1000)) })
    while not tonight.is_over() {
      // Half of these players flip at random, and half have a rhythm of their own to unlearn.
      turn = if seed % 2 == 0 { rng.below(3 * spell) } else { tonight.now % (3 * spell) }
      if tonight.now < lets_go and turn % spell == 0 { tonight.flip(Gate.all[turn / spell]) }
      tonight.step()
    }

    late = tonight.clacks.filter(clack => clack.tick > lets_go + 25 * ticks.per_second)
    expect late.size >= 4
    for clack in late {
      expect clack.impressions == List.filled(4, Impression { missed_by: 0, reaction: :ignores })
    }
  }
}

test "priming the tubes and choosing the moment saves over three quarters of the plants" {
  set_time_limit(120s)
  expect saved_in(10, :cunning) > 180
  expect saved_in(100, :cunning) > 1800
}

test "flipping gates at random, or feeding the tubes in turn, saves under half" {
  spell = each(5, 20, 40, 60, 100)
  expect saved_in(10, :at_random(spell)) < 120
  expect saved_in(10, :in_turn(spell)) < 120
}

test "drumming up to four keys can save over half, but stays two plants short of choosing the moment" {
  set_time_limit(120s)

  // These are among the best that slow/drummers.stet finds, and the first is the very best.
  (keys, spell) = each(("ASS", 28), ("ADSA", 8), ("ASSA", 7), ("ASD", 2), ("SDA", 22))
  expect 1200 < saved_in(100, :drumming(keys, spell)) < 1600
}

test "leisurely drumming saves just under half" {
  expect 1100 < saved_in(100, :drumming("SDA", 50)) < 1200
}

test "drumming a longer pattern can come within two plants of choosing the moment" {
  set_time_limit(120s)

  // These are the best that a random search found, among patterns of up to twelve keys.
  (keys, spell, saved) = each(("DSAAADAS", 9, 1694), ("ADDSSSSADAA", 5, 1754))
  expect saved_in(100, :drumming(keys, spell)) == saved
}

test "choosing the moment wins nearly every season" {
  set_time_limit(120s)
  expect wins_in(100, :cunning) >= 95
}

test "flipping gates at random, or feeding the tubes in turn, hardly ever wins a season" {
  set_time_limit(120s)
  spell = each(5, 20, 40, 60, 100)
  player = each(Player.at_random(spell), :in_turn(spell))
  expect wins_in(100, player) == if player is :in_turn(100) { 3 } else { 0 }
}

test "ordinary drumming can win a season, but no more than six times in ten" {
  set_time_limit(120s)

  // The first two save the most on a single night. The last is the best that slow/drummers.stet
  // finds.
  (keys, spell) =
    each(("DSAAADAS", 9), ("ADDSSSSADAA", 5), ("SDSAAD", 16), ("ADSDS", 5), ("DDA", 37), ("DS", 55))
  expect 20 <= wins_in(100, :drumming(keys, spell)) <= 60
}

test "the best drumming that's been found wins about two seasons in three" {
  set_time_limit(120s)

  // These won the most in a random search of patterns of up to twelve keys.
  (keys, spell, wins) = each(("ASSAAADDDDAD", 15, 67), ("DAASSSSASSA", 3, 62), ("SSDDDA", 5, 59))
  expect wins_in(100, :drumming(keys, spell)) == wins
}
