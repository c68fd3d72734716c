import random

test "there's no prediction until two clacks have been heard" {
  var ear = Ear.new(3)
  expect ear.prediction() is none
  ear.hear(100)
  expect ear.prediction() is none
  ear.hear(160)
  expect ear.prediction() == 220
}

test "a pattern is known once it's been heard twice, and is given from where it goes on" {
  expect guess([70, 70], 3) == :repeating([70])
  expect guess([70, 4, 66, 70, 4], 3) == :roughly(46)
  expect guess([70, 4, 66, 70, 4, 66], 3) == :repeating([70, 4, 66])
  expect guess([70, 4, 66, 70, 4, 66, 70], 3) == :repeating([4, 66, 70])
}

test "a steady run inside a longer pattern doesn't hide the pattern" {
  expect guess([90, 20, 20, 20, 90, 20, 20, 20], 1) == :repeating([90, 20, 20, 20])
}

test "with no pattern, the guess is the average of as many intervals as its span" {
  expect guess([200, 20, 80], 1) == :roughly(80)
  expect guess([200, 20, 80], 2) == :roughly(50)
  expect guess([200, 20, 80], 9) == :roughly(100)
}

test "a beat that wavers by up to 0.3 seconds is still a beat" {
  expect guess([60, 66], 2) == :repeating([66])
  expect guess([60, 67], 2) == :roughly(63)
}

test "two clacks at once can be part of a pattern" {
  expect guess([0, 80, 0, 80], 2) == :repeating([0, 80])
}

test "a rhythm that follows an irregular spell is learned within four rounds" {
  for seed in 0..300 {
    var rng = random.new(seed)
    var heard = List.filled_by(rng.below(30), _ => Size(rng.below(200)))
    pattern = List.filled_by(rng.between(1, 8), _ => Size(rng.below(200)))
    for round in 0..8 {
      for interval in pattern {
        if round >= 4 {
          expect guess(heard, 3) is some(guessed)
            and (guessed.next_interval() - interval).abs() <= 6
        }

        heard.push(interval)
      }
    }
  }
}

test "a steady run that twice ended in a pause is expected to again, until it goes on" {
  twice: List<Size> = [90, 20, 20, 20, 90, 20, 20, 20]
  expect guess(twice, 1)?.next_interval() == 90
  expect guess(twice + [20], 1) == :repeating([20])
}

// How many of tonight's clacks it fails to foresee, from the one that ends interval `from`.
fn surprises(earlier_intervals: [Size], tonight: [Size], from: Size) -> Size {
  var ear = Ear.new(3, earlier_intervals), now = 0, count = 0
  ear.hear(now)
  for i, interval in tonight {
    now += interval
    if i >= from and not (ear.prediction() is some(tick) and (tick - now).abs() <= 6) { count += 1 }
    ear.hear(now)
  }

  count
}

test "a rhythm that's kept up from last night surprises a deer once at most, wherever it comes in" {
  pattern: List<Size> = each([14, 36, 50], [30, 90], [20, 60, 35, 110])
  (left_off, came_in) = (each(0..pattern.size), each(0..pattern.size))
  last_night = List.filled_by(20 * pattern.size + left_off, i => pattern[i % pattern.size])
  tonight = List.filled_by(20 * pattern.size, i => pattern[(came_in + i) % pattern.size])
  expect surprises(last_night, tonight, from: 2 * pattern.size) <= 1
}

test "a deer that its memory hasn't misled expects last night's pattern over tonight's shorter one" {
  twice: List<Size> = [90, 20, 20, 20, 90, 20, 20, 20]
  expect surprises(twice, twice, from: 0) == 0
}

test "a deer goes by the whole season until that costs it a clack that tonight alone foretold" (
  seed: Int,
  is_kept_up: Bool,
) {
  // With only three lengths of interval, patterns of all kinds come and go.
  var rng = random.new(seed), now = 0, was_misled = false
  var all = List.filled_by(40, _ => Size(20 + 30 * rng.below(3)))
  dusk = rng.below(30)

  // It mostly takes one rhythm, which skips a beat between the nights, to mislead a deer.
  if is_kept_up {
    period = rng.between(2, 5)
    all = List.filled_by(40, i => all[(i + if i < dusk { 0 } else { 1 }) % period])
  }

  var ear = Ear.new(4, all[..dusk])
  ear.hear(now)
  for i in dusk..40 {
    (usual, fresh) = (guess(all[..i], 4), guess(all[dusk..i], 4))
    has_pattern = fresh is some(:repeating(_))
    expected = if was_misled and has_pattern { fresh } else { usual }
    expect ear.prediction() == expected.map(guessed => now + guessed.next_interval())
    expect ear.best_guess() == expected
    if has_pattern and fresh?.next_interval() == all[i] and usual?.next_interval() != all[i] {
      was_misled = true
    }

    now += all[i]
    ear.hear(now)
  }
}
