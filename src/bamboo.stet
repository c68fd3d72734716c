// One bamboo tube, which fills, tips, and falls back on its stone with a clack. Water is measured
// in drops.

// The time from a tip to its clack.
pub const swing_ticks = 10

pub type Bamboo {
  pub readonly capacity: Size,
  pub readonly water: Size = 0,
  pub readonly ticks_to_clack: Size = 0,  // 0 while the tube is at rest
}
  claim @water < @capacity
  claim @ticks_to_clack == 0 or @water == 0

// What a tube did in one tick.
pub data Motion { spilled: Size, has_clacked: Bool }

pub fn Bamboo.new(capacity: Size) -> Bamboo {
  require capacity > 0

  Bamboo { capacity }
}

pub fn Bamboo.is_tipped(self) -> Bool { @ticks_to_clack > 0 }

// Moves on by one tick, in which `poured` drops reach the tube's mouth.
pub fn Bamboo.step(edit self, poured: Size) -> Motion {
  // A tube at rest tips exactly when its water reaches capacity, and spills nothing before then.
  claim if not old @is_tipped() {
    if old @water + poured >= @capacity {
      @ticks_to_clack == swing_ticks and @water == 0
    } else {
      not @is_tipped() and result.spilled == 0
    }
  }

  // Nothing delays a swing, and the only clack is at its end.
  claim if old @is_tipped() { @ticks_to_clack == old @ticks_to_clack - 1 }
  claim result.has_clacked == (old @is_tipped() and not @is_tipped())

  claim @water + result.spilled == old @water + poured
  claim @capacity == old @capacity

  if @is_tipped() {
    @ticks_to_clack -= 1
    return Motion { spilled: poured, has_clacked: @ticks_to_clack == 0 }
  }

  @water += poured
  if @water < @capacity { return Motion { spilled: 0, has_clacked: false } }

  @ticks_to_clack = swing_ticks
  Motion { spilled: replace(edit @water, 0), has_clacked: false }
}
