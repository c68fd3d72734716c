// Tries every player who presses up to four keys in turn without looking, one key at a time and
// from 0.05 to 6 seconds apart. It fails if any saves two thirds of the plants on an average first
// night, or wins two thirds of its seasons.
//
//     stet run slow/drummers.stet
import /src/layout { Gate }
import /src/night { Night }
import /src/season

const nights = 100
const seasons = 100

// A drummer who saves under ten plants a night in this many isn't given the rest.
const trial_nights = 10

// Nor is one who wins under a third of this many seasons.
const trial_seasons = 9

fn drum(edit tonight: Night, keys: [Gate], spell: Size) {
  while not tonight.is_over() {
    tonight.step()
    if tonight.now % spell == 0 { tonight.flip(keys[(tonight.now / spell - 1) % keys.size]) }
  }
}

fn saved(seed: Int, keys: [Gate], spell: Size) -> Size {
  var tonight = Night.new(seed)
  drum(edit tonight, keys, spell)
  tonight.surviving_plants()
}

fn saved_in(count: Size, keys: [Gate], spell: Size) -> Int {
  List.filled_by(count, seed => saved(seed, keys, spell)).sum()
}

fn wins(seed: Int, keys: [Gate], spell: Size) -> Bool {
  var tonight = Night.new(seed)
  loop {
    drum(edit tonight, keys, spell)
    if season.outcome(tonight) is some(outcome) { return outcome is :won }
    tonight = tonight.following(seed + 1000 * tonight.number)
  }
}

fn wins_in(count: Size, keys: [Gate], spell: Size) -> Int {
  List.filled_by(count, seed => wins(seed, keys, spell)).count(has_won => has_won)
}

fn main() -> u8 {
  var most_saved = 0, most_won = 0
  for length in 1..=4 {
    for number in 0..3.pow(length) {
      keys = List.filled_by(length, i => Gate.all[number / 3.pow(i) % 3])
      for spell in 1..=120 {
        player = "{keys}, a flip every {spell} ticks"
        if saved_in(trial_nights, keys, spell) >= 10 * trial_nights {
          total = saved_in(nights, keys, spell)
          if total > most_saved { Console.print("{player}: {total} plants in {nights} nights") }
          most_saved = max(most_saved, total)
        }

        if 3 * wins_in(trial_seasons, keys, spell) >= trial_seasons {
          total = wins_in(seasons, keys, spell)
          if total > most_won { Console.print("{player}: {total} wins in {seasons} seasons") }
          most_won = max(most_won, total)
        }
      }
    }
  }

  saves_too_many = 3 * most_saved >= 2 * nights * Night.new(0).plants_at_dusk
  if saves_too_many or 3 * most_won >= 2 * seasons { 1 } else { 0 }
}
