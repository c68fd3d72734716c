// A sitting at the game: the night that's being played, and whether it's running.
import ./layout { Gate }
import ./night { Night }

pub type Phase = dusk | playing | paused | dawn

pub type Game { pub readonly phase: Phase = :dusk, pub readonly tonight: Night }
  claim (@phase is :dawn) == @tonight.is_over()

pub fn Game.new(seed: Int) -> Game { Game { tonight: Night.new(seed) } }

// Begins the night, pauses it or resumes it.
pub fn Game.toggle(edit self) {
  claim identical(@tonight, old @tonight)

  @phase = match @phase {
    :dusk | :paused => :playing
    :playing => :paused
    :dawn => :dawn
  }
}

pub fn Game.flip(edit self, gate: Gate) {
  claim if old @phase is not :playing { identical(self, old self) }

  if @phase is :playing { @tonight.flip(gate) }
}

// Moves on by one tick.
pub fn Game.step(edit self) {
  claim if old @phase is :playing {
    @tonight.now == old @tonight.now + 1
  } else {
    identical(self, old self)
  }

  if @phase is not :playing { return }
  @tonight.step()
  if @tonight.is_over() { @phase = :dawn }
}

test "dawn comes after two minutes of play" {
  var game = Game.new(1)
  game.toggle()
  for _ in 1..2400 { game.step() }
  expect game.phase is :playing
  game.step()
  game.toggle()
  expect game.phase is :dawn
}
