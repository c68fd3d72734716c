import ./layout { Gate }
import ./night { Night }

test "a bed only loses a bite when its own deer is grazing at its edge" (
  seed: Int,
  moves: List<(Gate, u8)>,
) {
  var tonight = Night.new(seed)
  for (gate, wait) in moves {
    tonight.flip(gate)
    for _ in 0..wait {
      before = tonight.beds
      tonight.step()
      for tube in Tube.all {
        if tonight.bed_by(tube) == before[Int(tube)] { continue }
        expect tonight.herd.any(
          visitor => visitor.tube == tube
            and visitor.activity is :grazing
            and visitor.paces == before[Int(tube)].edge()
        )
      }
    }
  }
}

test "one deer takes 8, 7, 6, 5 and 4 seconds to eat a plant, on nights one to five" {
  (number, seconds) = each((1, 8), (2, 7), (3, 6), (4, 5), (5, 4))
  var tonight = Night.new(1), grazed = 0
  for seed in 1..number { tonight = tonight.following(seed) }
  while tonight.herd.first()?.eaten != 1 {
    tonight.step()
    if tonight.herd.first()?.activity == :grazing { grazed += 1 }
  }

  expect grazed == 20 * seconds and tonight.bed_by(tonight.herd[0].tube).standing() == 5
}

test "on night five, two deer finish a plant in 2 seconds, and just one is credited with it" {
  pair = night.with_herd([:upper_left, :upper_left, :lower_left, :lower_right], [6, 0, 6, 6])
  var tonight = night.with_full_bed(pair, :upper_left, as_on_night: 5)
  for _ in 1..40 { tonight.step() }
  expect tonight.beds[0].standing() == 6
  tonight.step()
  expect tonight.beds[0].bites_left == 5 * 80 and tonight.herd.sum(visitor => visitor.eaten) == 1
}
