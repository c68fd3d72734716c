// Simulated players, and the loop in which one plays a night.
import random { Rng }
import /src/deer
import /src/game { Game }
import /src/layout { Gate, Tube }
import /src/night { Night }

pub type Player =
  | hands_off
  | aiming_at(Tube)                    // sends the stream to this tube, and leaves it there
  | in_turn(ticks: Size)               // sends it to each tube in turn, for this long
  | at_random(ticks: Size)             // flips any gate, this far apart on average
  | drumming(keys: Text, ticks: Size)  // presses these keys in turn, over and over
  | scripted(List<(Int, Gate)>)        // flips each of these gates at its own tick
  | cunning                            // keeps the tubes nearly full, and chooses each moment

// Plays on until this tick, or until dawn if that's sooner. The seed is for random flips.
pub fn play(start: Night, player: Player, seed: Int = 0, until: Size = night.dawn) -> Night {
  var tonight = start, rng = random.new(seed)
  while tonight.now < until and not tonight.is_over() { play_tick(edit tonight, player, edit rng) }
  tonight
}

// For a test that looks at the night as it goes.
pub fn play_tick(edit tonight: Night, player: Player, edit rng: Rng) {
  for gate in player.flips(tonight, edit rng) { tonight.flip(gate) }
  tonight.step()
}

// The same, for a night that's being played in a game.
pub fn play_game_tick(edit sitting: Game, player: Player, edit rng: Rng) {
  for gate in player.flips(sitting.tonight, edit rng) { sitting.flip(gate) }
  sitting.step()
}

// The gates that it flips before the next tick.
fn Player.flips(self, tonight: Night, edit rng: Rng) -> List<Gate> {
  now = tonight.now
  match self {
    :hands_off => []
    :aiming_at(tube) => flips_to_reach(tube, tonight)
    :in_turn(spell) => flips_to_reach(Tube.all[now / spell % 4], tonight)
    :at_random(spell) => if rng.below(spell) == 0 { [Gate.all[rng.below(3)]] } else { [] }
    :drumming(keys, spell) => if now > 0 and now % spell == 0 {
      [gate_for(keys[(now / spell - 1) % keys.size])]
    } else {
      []
    }
    :scripted(script) => script.filter(((tick, _)) => tick == now).map(((_, gate)) => gate)
    :cunning => if now % 10 == 0 { flips_to_reach(cunning_choice(tonight), tonight) } else { [] }
  }
}

fn gate_for(key: u8) -> Gate { Gate.all["ASD".find(key) else panic("not a gate's key")] }

// The gates that have to turn for the stream to go to this tube.
fn flips_to_reach(tube: Tube, tonight: Night) -> List<Gate> {
  outer_gate: Gate = if tube.side is :left { :left } else { :right }
  outer_side = if tube is :upper_left | :upper_right { tube.side } else { tube.side.opposite() }
  var gates = List<Gate>()
  if tonight.works.open_side(:middle) != tube.side { gates.push(:middle) }
  if tonight.works.open_side(outer_gate) != outer_side { gates.push(outer_gate) }
  gates
}

// Trips the tube that would make the nearest deer bolt, or else tops up the emptiest.
fn cunning_choice(tonight: Night) -> Tube {
  nearest_first = tonight.herd.sorted_by(one => one.paces - tonight.bed_by(one.tube).edge())
  for visitor in nearest_first {
    tube = tonight.works.bamboo(visitor.tube)
    lacking = tube.capacity - tube.water
    if lacking <= 40
        and tonight.bed_by(visitor.tube).standing() > 0
        and visitor.fright_from(visitor.tube, tonight.now + lacking + 20) >= deer.bolting_fright {
      return visitor.tube
    }
  }

  Tube.all.max_by(tube => tube.capacity - tonight.works.bamboo(tube).water) else panic("no tubes")
}
