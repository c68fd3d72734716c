import random

test "there's no prediction until two clacks have been heard" {
  var ear = Ear.new(3)
  expect ear.prediction() is none
  ear.hear(100)
  expect ear.prediction() is none
  ear.hear(160)
  expect ear.prediction() == 220
}

test "a pattern is known once it's been heard twice, and is given from where it goes on" {
  expect guess([70, 70], 3) == :repeating([70])
  expect guess([70, 4, 66, 70, 4], 3) == :roughly(46)
  expect guess([70, 4, 66, 70, 4, 66], 3) == :repeating([70, 4, 66])
  expect guess([70, 4, 66, 70, 4, 66, 70], 3) == :repeating([4, 66, 70])
}

test "a steady run inside a longer pattern doesn't hide the pattern" {
  expect guess([90, 20, 20, 20, 90, 20, 20, 20], 1) == :repeating([90, 20, 20, 20])
}

test "with no pattern, a longer memory averages more intervals" {
  expect guess([200, 20, 80], 1) == :roughly(80)
  expect guess([200, 20, 80], 2) == :roughly(50)
  expect guess([200, 20, 80], 9) == :roughly(100)
}

test "a beat that wavers by up to 0.3 seconds is still a beat" {
  expect guess([60, 66], 2) == :repeating([66])
  expect guess([60, 67], 2) == :roughly(63)
}

test "two clacks at once can be part of a pattern" {
  expect guess([0, 80, 0, 80], 2) == :repeating([0, 80])
}

test "a rhythm that follows an irregular spell is learned within four rounds" {
  for seed in 0..300 {
    var rng = random.new(seed)
    var heard = List.filled_by(rng.below(30), _ => Size(rng.below(200)))
    pattern = List.filled_by(rng.between(1, 8), _ => Size(rng.below(200)))
    for round in 0..8 {
      for interval in pattern {
        if round >= 4 {
          expect guess(heard, 3) is some(guessed)
            and (guessed.next_interval() - interval).abs() <= 6
        }

        heard.push(interval)
      }
    }
  }
}

test "a steady run that twice ended in a pause is expected to again, until it goes on" {
  twice: List<Size> = [90, 20, 20, 20, 90, 20, 20, 20]
  expect guess(twice, 1)?.next_interval() == 90
  expect guess(twice + [20], 1) == :repeating([20])
}
