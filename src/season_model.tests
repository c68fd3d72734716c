// Whole seasons, checked at every tick against a plain model of the rules. The model looks like
// src/bed_choice.stet, but mustn't call it, or one slip would change both.
import random
import ./layout { Tube }
import ./night { Night, standing_by_bed }
import ./testing/players { Player, play_tick }

test "all through a season, plants are accounted for, and deer move on only as the rules allow" (
  seed: Int,
) {
  var tonight = Night.new(seed), rng = random.new(seed)
  var bolts = [0; 4]  // each deer's, since it took its present bed
  spell = rng.between(5, 60)
  while tonight.surviving_plants() > 0 and not (tonight.is_over() and tonight.number == 5) {
    if tonight.is_over() {
      (tonight, bolts) = (tonight.following(rng.below(1000)), [0; 4])
    }

    beds_before = tonight.beds
    places = tonight.herd.map(visitor => (visitor.tube, visitor.paces, visitor.activity))
    play_tick(edit tonight, :at_random(spell), edit rng)
    expect tonight.plants_at_dusk == tonight.surviving_plants() + tonight.herd.sum(one => one.eaten)
    expect every i in 0..4 { tonight.beds[i].bites_left <= beds_before[i].bites_left }
    expect Tube.all.all(tube => tonight.herd.count(visitor => visitor.tube == tube) <= 2)
    for i, (tube, paces, activity) in places {
      visitor = tonight.herd[i]
      if visitor.activity is :fleeing(_) and activity is not :fleeing(_) { bolts[i] += 1 }
      if visitor.tube == tube { continue }
      expect tonight.bed_by(tube).is_bare() or (bolts[i] >= 2 and activity is :fleeing(1))
      expect not visitor.is_startled()
      expect visitor.paces >= 26 and (visitor.paces - paces).abs() <= 1
      bolts[i] = 0
    }
  }
}

// Where the rules send a deer that's calm and in the woods. `places` has every deer's bed.
fn modeled_bed(own: Tube, bolts: Int, places: [Tube], plants_by_bed: [Size]) -> Tube {
  open =
    Tube.all.filter(tube => plants_by_bed[Int(tube)] > 0 and places.count(one => one == tube) < 2)
  if plants_by_bed[Int(own)] == 0 {
    return open.sorted_by(tube => -plants_by_bed[Int(tube)]).first() else own
  }

  if bolts < 2 { return own }
  ring: List<Tube> = [:upper_left, :upper_right, :lower_right, :lower_left]
  start = ring.find(own) else panic("not in the ring")
  (ring + ring)[start + 1..start + 4].first_where(tube => open.has(tube)) else own
}

// Plays a season, and checks each deer's bed and ear at every tick against a plain model's. Returns
// how many times a deer gave up a bed that had plants.
fn check_season_against_model(seed: Int, is_cunning: Bool) -> Int {
  var tonight = Night.new(seed), rng = random.new(seed), given_up = 0
  spell = rng.between(5, 60)
  player: Player = if is_cunning { :cunning } else { :at_random(spell) }
  loop {
    var places = tonight.all_deer().map(one => one.tube), bolts = [0; 4], was_fleeing = [false; 4]
    var ears = tonight.all_deer().map(one => one.ear)  // These only hear, and never go anywhere.
    while not tonight.is_over() {
      (come, heard, plants_by_bed) =
        (tonight.herd.size, tonight.clacks.size, standing_by_bed(tonight))
      play_tick(edit tonight, player, edit rng)

      // A deer that comes chooses before any other moves or eats.
      if tonight.herd.size > come {
        places[come] = modeled_bed(places[come], 0, places, plants_by_bed)
      }

      for i, visitor in tonight.herd {
        is_fleeing = visitor.activity is :fleeing(_)
        if is_fleeing and not was_fleeing[i] { bolts[i] += 1 }
        if was_fleeing[i] and not is_fleeing { expect visitor.paces >= 26 }
        was_fleeing[i] = is_fleeing
        if visitor.paces >= 26 and not visitor.is_startled() {
          own = places[i]
          places[i] = modeled_bed(own, bolts[i], places, standing_by_bed(tonight))
          if places[i] != own and not tonight.bed_by(own).is_bare() { given_up += 1 }
          if places[i] != own or bolts[i] == 2 { bolts[i] = 0 }
        }

        for clack in tonight.clacks[heard..] { ears[i].hear(clack.tick) }
        expect visitor.tube == places[i]
        expect visitor.ear.intervals == ears[i].intervals
        expect visitor.ear.prediction() == ears[i].prediction()
      }
    }

    if tonight.surviving_plants() == 0 or tonight.number == 5 { return given_up }
    tonight = tonight.following(rng.below(1000))
  }
}

test "all through a season, each deer has the bed and the memory that a plain model gives it" (
  seed: Int,
  is_cunning: Bool,
) {
  set_time_limit(120s)
  _ = check_season_against_model(seed, is_cunning)
}

test "a player who chooses the moment keeps the deer moving from bed to bed" {
  expect check_season_against_model(seed: each(0..5), is_cunning: true) >= 10
}
