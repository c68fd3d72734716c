// The water's way from the spring to the pond, through gates, channels and tubes.
import ./bamboo { Bamboo }
import ./layout { Channel, Gate, Outlet, Side, Tube }

// The drops in each cell of a channel, from its source down.
pub type Cells = List<Size> where it.size > 0

pub type Waterworks {
  pub readonly gates: [Side; 3],
  pub readonly tubes: List<Bamboo>,
  pub readonly channels: List<Cells>,
  pub readonly pond: Size = 0,
}
  claim @tubes.size == Tube.all.size and @channels.size == Channel.all.size
  claim every tube: Tube { @tubes[Int(tube)].capacity == tube.capacity }

pub fn Waterworks.new() -> Waterworks {
  claim result.all_water() == 0

  Waterworks {
    gates: [:left, :left, :right],
    tubes: Tube.all.map(tube => Bamboo.new(tube.capacity)),
    channels: Channel.all.map(channel => dry_cells(channel)),
  }
}

fn dry_cells(channel: Channel) -> Cells { List.filled(channel.length(), Size(0)) }

pub fn Waterworks.open_side(self, gate: Gate) -> Side { @gates[Int(gate)] }
pub fn Waterworks.bamboo(self, tube: Tube) -> Bamboo { @tubes[Int(tube)] }
pub fn Waterworks.cells(self, channel: Channel) -> [Size] { @channels[Int(channel)] }

pub spec fn Waterworks.all_water(self) -> Int {
  @tubes.sum(tube => tube.water) + @channels.sum(cells => cells.sum()) + @pond
}

pub fn Waterworks.flip(edit self, gate: Gate) {
  claim every other: Gate {
    (@open_side(other) != (old self).open_side(other)) == (other == gate)
  }

  claim @tubes == old @tubes and @channels == old @channels and @pond == old @pond

  @gates[Int(gate)] = @open_side(gate).opposite()
}

// The drops that reach an outlet in the next tick.
fn Waterworks.arriving(self, outlet: Outlet) -> Size {
  Channel.all.sum(channel => {
    cells = @cells(channel)
    if channel.outlet == outlet { cells[cells.size - 1] } else { 0 }
  })
}

spec fn Waterworks.at_end_of(self, channel: Channel) -> Int { @cells(channel).last() else 0 }

// What `arriving` should give. The claims have their own version, so that a slip there breaks them.
spec fn Waterworks.reaching(self, outlet: Outlet) -> Int {
  Channel.all.sum(channel => if channel.outlet == outlet { @at_end_of(channel) } else { 0 })
}

spec fn Waterworks.offered(self, tube: Tube) -> Int { @bamboo(tube).water + @reaching(:tube(tube)) }

// Moves a channel's water down by one cell, which pushes the last cell's water out.
fn flow(edit cells: Cells, entering: Size) {
  claim cells == [entering] + (old cells)[..cells.size - 1]
  claim cells.sum() == old cells.sum() + entering - (old cells)[cells.size - 1]

  cells.insert(0, entering)
  _ = cells.pop()
}

// Moves on by one tick, and returns the tubes that clacked.
pub fn Waterworks.step(edit self) -> List<Tube> {
  // The spring's one drop is all that's added, and nothing is lost.
  claim @all_water() == old @all_water() + 1

  // Water that reaches a gate leaves by its open side, and none by the other.
  claim every channel: Channel {
    if channel.source is :gate(gate, side) {
      @cells(channel)[0]
        == if side == (old self).open_side(gate) { (old self).reaching(:gate(gate)) } else { 0 }
    }
  }

  // Only the player moves a gate.
  claim @gates == old @gates

  // Whatever a tube held or was given, and doesn't hold now, is at the top of its channel.
  claim every channel: Channel {
    if channel.source is :tube(tube) {
      @cells(channel)[0] == (old self).offered(tube) - @bamboo(tube).water
    }
  }

  // Water in a channel stays in it, and moves down a cell.
  claim every channel: Channel {
    @cells(channel)[1..] == (old self).cells(channel)[..(old self).cells(channel).size - 1]
  }

  claim every tube: Tube {
    if not (old self).bamboo(tube).is_tipped() {
      @bamboo(tube).is_tipped() == ((old self).offered(tube) >= tube.capacity)
    }
  }

  // A tip begins a full swing, which nothing delays, and the tube clacks once at the end of it.
  claim every tube: Tube {
    @bamboo(tube).ticks_to_clack
      == if (old self).bamboo(tube).is_tipped() {
        (old self).bamboo(tube).ticks_to_clack - 1
      } else if @bamboo(tube).is_tipped() {
        bamboo.swing_ticks
      } else {
        0
      }
  }

  claim every tube: Tube {
    result.count(clacked => clacked == tube)
      == if (old self).bamboo(tube).ticks_to_clack == 1 { 1 } else { 0 }
  }

  before = self
  var spills: [Size; 4] = [0; 4], clacked = List<Tube>()
  for tube in Tube.all {
    motion = @tubes[Int(tube)].step(before.arriving(:tube(tube)))
    spills[Int(tube)] = motion.spilled
    if motion.has_clacked { clacked.push(tube) }
  }

  for channel in Channel.all {
    entering = match channel.source {
      :spring => 1
      :gate(gate, side) => if @open_side(gate) == side { before.arriving(:gate(gate)) } else { 0 }
      :tube(tube) => spills[Int(tube)]
    }

    flow(edit @channels[Int(channel)], entering)
  }

  @pond += before.arriving(:pond)
  clacked
}
