// How much a clack frightens a deer.
import ./layout { Point }
import ./rhythm { slack }

pub type Percent = Int where 0 <= it <= 100

// A clack that's this many ticks early or late is as surprising as one can be.
const utter_miss = 100

// At this many columns from the stone, a clack is half as frightening as right beside it.
const half_distance = 14

// A cell of the screen is about twice as tall as it's wide.
pub fn distance_squared(from: Point, to: Point) -> Size {
  (across, down) = (to.column - from.column, 2 * (to.row - from.row))
  across * across + down * down
}

// How many ticks a clack is from the time that was predicted.
pub fn miss(prediction: Size?, now: Size) -> Size {
  if prediction is some(predicted) { (now - predicted).abs() } else { utter_miss }
}

fn surprise(missed_by: Size) -> Percent {
  100 * (missed_by.clamp(slack, utter_miss) - slack) / (utter_miss - slack)
}

fn loudness(squared_distance: Size) -> Percent {
  100 * half_distance * half_distance / (half_distance * half_distance + squared_distance)
}

pub fn of(squared_distance: Size, missed_by: Size) -> Percent {
  claim if missed_by <= slack { result == 0 }
  claim if missed_by >= utter_miss and squared_distance <= half_distance * half_distance {
    result >= 50
  }

  loudness(squared_distance) * surprise(missed_by) / 100
}

pub proof fn nearer_is_no_less_frightening(near: Size, far: Size, missed_by: Size) {
  require near <= far

  claim of(near, missed_by) >= of(far, missed_by)
}

pub proof fn wider_miss_is_no_less_frightening(squared_distance: Size, narrow: Size, wide: Size) {
  require narrow <= wide

  claim of(squared_distance, wide) >= of(squared_distance, narrow)
}
