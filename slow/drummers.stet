// Tries every player who presses up to four keys in turn without looking, one key at a time and
// from 0.05 to 6 seconds apart. It fails if any saves two thirds of the plants on average.
//
//     stet run slow/drummers.stet
import /src/layout { Gate }
import /src/night { Night }

const nights = 100

// A drummer who saves under ten plants a night in this many isn't given the rest.
const trial_nights = 10

fn saved(seed: Int, keys: [Gate], spell: Size) -> Size {
  var tonight = Night.new(seed)
  while not tonight.is_over() {
    tonight.step()
    if tonight.now % spell == 0 { tonight.flip(keys[(tonight.now / spell - 1) % keys.size]) }
  }

  tonight.surviving_plants()
}

fn saved_in(count: Size, keys: [Gate], spell: Size) -> Int {
  List.filled_by(count, seed => saved(seed, keys, spell)).sum()
}

fn main() -> u8 {
  var best = 0
  for length in 1..=4 {
    for number in 0..3.pow(length) {
      keys = List.filled_by(length, i => Gate.all[number / 3.pow(i) % 3])
      for spell in 1..=120 {
        if saved_in(trial_nights, keys, spell) < 10 * trial_nights { continue }
        total = saved_in(nights, keys, spell)
        if total <= best { continue }
        best = total
        Console.print("{keys}, a flip every {spell} ticks: {total} plants in {nights} nights")
      }
    }
  }

  if 3 * best < 2 * nights * Night.new(0).plants_at_dusk { 0 } else { 1 }
}
