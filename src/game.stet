// A sitting at the game: the night of the season that's being played, and whether it's running.
import random
import ./layout { Gate, Tube }
import ./night { Night }
import ./promised
import ./season { Count, Score }

// The opening is the sitting's first dusk, which has the instructions over it.
pub type Phase = opening | dusk | playing | paused | dawn

pub type Game {
  pub readonly phase: Phase = :opening,
  pub readonly tonight: Night,
  pub readonly counts: List<Count> = [],  // one for each of this season's dawns
  pub readonly best: Score? = none,       // of the seasons that have ended
  rng: random.Rng,
}
  claim (@phase is :dawn) == @tonight.is_over()

pub fn Game.new(seed: Int) -> Game { Game { tonight: Night.new(seed), rng: random.new(seed) } }

// Leaves the report at dawn for the next dusk, which begins a new season if this one has ended.
pub fn Game.go_on(edit self) {
  claim if old @phase is not :dawn { identical(self, old self) }
  claim if old @phase is :dawn {
    @phase is :dusk
      and @tonight.now == 0
      and if season.outcome(old @tonight) is none {
        @tonight.number == old @tonight.number + 1 and every tube: Tube {
          survivors = (old @tonight).bed_by(tube).standing()
          @tonight.bed_by(tube).standing() == survivors + if 1 <= survivors <= 5 { 1 } else { 0 }
        }
      } else {
        @tonight.number == 1 and @tonight.plants_at_dusk == promised.plants_at_first_dusk
      }
  }

  if @phase is not :dawn { return }
  seed = @rng.below(Int.max_value())
  if season.outcome(@tonight) is none {
    @tonight = @tonight.following(seed)
  } else {
    @tonight = Night.new(seed)
    @counts.clear()
  }

  @phase = :dusk
}

// Begins the night, pauses it or resumes it.
pub fn Game.toggle(edit self) {
  claim identical(@tonight, old @tonight)

  @phase = match @phase {
    :opening | :dusk | :paused => :playing
    :playing => :paused
    :dawn => :dawn
  }
}

pub fn Game.flip(edit self, gate: Gate) {
  claim if old @phase is not :playing { identical(self, old self) }

  // During play, that gate always turns, and no other does.
  claim every other: Gate {
    (@tonight.works.open_side(other) != (old @tonight.works).open_side(other))
      == (old @phase is :playing and other == gate)
  }

  if @phase is :playing { @tonight.flip(gate) }
}

// Moves on by one tick.
pub fn Game.step(edit self) {
  claim if old @phase is :playing {
    @tonight.now == old @tonight.now + 1
  } else {
    identical(self, old self)
  }

  if @phase is not :playing { return }
  @tonight.step()
  if not @tonight.is_over() { return }
  @phase = :dawn
  @counts.push(season.count(@tonight))
  if season.outcome(@tonight) is none { return }
  score = season.score(@tonight)
  @best = season.better(@best else score, score)
}

test "dawn comes after two minutes of play, if any plants are left" {
  var game = Game.new(1)
  game.toggle()
  for tick in 1..2400 {
    game.step()
    if tick % 50 == 0 { game.flip(Gate.all[tick / 50 % 3]) }
  }

  expect game.phase is :playing
  game.step()
  game.toggle()
  expect game.phase is :dawn
}

test "each night has its deer drawn afresh" {
  var game = Game.new(1), herds = Set<Text>()
  for _ in 0..4 {
    game.toggle()
    while game.phase is :playing { game.step() }
    herds.add("{game.tonight.herd.map(visitor => (visitor.kind, visitor.drawn_for))}")
    game.go_on()
  }

  expect herds.size == 4
}
