// One night in the garden, from dusk to dawn, and what it leaves for the next.
import random
import ./arrival { Arrival }
import ./bed { Bed }
import ./bed_choice { places_taken }
import ./deer { Deer, Kind }
import ./grazing
import ./layout { Gate, Tube }
import ./promised
import ./sounding { Clack, Impression, sound_together, ticks_heard_by }
import ./ticks
import ./waterworks { Waterworks }

pub const dawn = 120 * ticks.per_second

// Which night of the season it is.
pub const per_season = 5
pub type Number = Int where 1 <= it <= per_season

// How long one deer takes to eat a plant.
pub table seconds_per_plant(number: Number) -> Size {
  1    => 8
  2    => 7
  3    => 6
  4    => 5
  else => 4
}

fn bites_per_plant(number: Number) -> Size { seconds_per_plant(number) * ticks.per_second }

// Each deer comes at some moment in its own spell of this length.
const arrival_spell = 8 * ticks.per_second

pub type Night {
  pub readonly number: Number,
  pub readonly plants_at_dusk: Size,
  pub readonly now: Size = 0,
  pub readonly works: Waterworks,
  pub readonly beds: [Bed; 4],
  pub readonly herd: List<Deer> = [],
  pub readonly clacks: List<Clack> = [],
  awaited: List<Arrival>,  // the deer that have yet to come, with the soonest first
}
  claim @now <= dawn
  // The spring has given a drop for each tick, and every one of them is still somewhere.
  claim @works.all_water() == @now
  // Each of dusk's plants is either standing or credited to one deer.
  claim @plants_at_dusk == @beds.sum(each_bed => each_bed.standing()) + @herd.sum(one => one.eaten)
  claim every visitor in @herd { visitor.paces >= @beds[Int(visitor.tube)].edge() }
  // No bed has more than two deer, even counting those that have yet to come.
  claim every tube: Tube {
    places_taken(tube, @herd, @awaited) <= promised.most_deer_per_bed
  }
  // A second bolt only stands against a bed until it ends.
  claim every visitor in @herd {
    visitor.bolts_here < promised.bolts_per_bed or visitor.activity is :fleeing(_)
  }
  // Each deer has heard every clack since it came, and no others.
  claim every clack in @clacks { clack.impressions.size <= @herd.size }
  claim every i, visitor in @herd { visitor.ear.heard == ticks_heard_by(i, @clacks) }

// The first night of a season.
pub fn Night.new(seed: Int) -> Night {
  claim result.number == 1
    and result.now == 0
    and result.plants_at_dusk == promised.plants_at_first_dusk

  at_dusk(1, [Bed.new(bed.plants_when_full, bites_per_plant(1)); 4], veterans: [], seed)
}

// The night after this one, in the same garden and with the same deer.
pub fn Night.following(self, seed: Int) -> Night {
  require @number < per_season

  claim result.number == @number + 1 and result.now == 0
  claim result.plants_at_dusk == result.surviving_plants()
  claim every visitor in result.all_deer() { visitor.bolts_here == 0 }

  // A bed with one to five plants grows one more. Each is whole, and takes 7, 6, 5 or 4 seconds.
  claim every tube: Tube {
    survivors = @bed_by(tube).standing()
    grown = if 1 <= survivors <= 5 { survivors + 1 } else { survivors }
    result.bed_by(tube).bites_per_plant == (8 - @number) * ticks.per_second
      and result.bed_by(tube).bites_left == grown * result.bed_by(tube).bites_per_plant
  }

  number = @number + 1
  var beds = @beds
  for edit each_bed in beds { each_bed = each_bed.regrown(bites_per_plant(number)) }
  at_dusk(number, beds, veterans: @all_deer(), seed)
}

// The seed decides which deer is drawn for which bed, and when it comes. `veterans` are the deer
// as the night before left them.
fn at_dusk(number: Number, beds: [Bed; 4], veterans: [Deer], seed: Int) -> Night {
  claim every tube: Tube { places_taken(tube, result.herd, result.awaited) == 1 }

  var rng = random.new(seed), kinds = Kind.all, tubes = Tube.all
  rng.shuffle(edit kinds)
  rng.shuffle(edit tubes)
  times = List.filled_by(kinds.size, i => Size(i * arrival_spell + rng.between(1, arrival_spell)))
  awaited = List.filled_by(kinds.size, i => Arrival {
    tick: times[i],
    kind: kinds[i],
    tube: tubes[i],
    earlier_intervals: veterans.first_where(one => one.kind == kinds[i])?.ear.intervals else [],
  })

  // A shuffle has each tube once, which is why each bed starts with one deer.
  prove awaited.map(arrival => arrival.tube) == tubes
  prove every tube: Tube { tubes.count(drawn => drawn == tube) == 1 }

  plants_at_dusk = beds.sum(each_bed => each_bed.standing())
  Night { number, plants_at_dusk, works: Waterworks.new(), beds, awaited }
}

// Dawn comes at once when the last plant goes.
pub fn Night.is_over(self) -> Bool {
  claim result == (@now == promised.ticks_per_night or @surviving_plants() == 0)

  @now == dawn or @beds.all(each_bed => each_bed.is_bare())
}

pub fn Night.bed_by(self, tube: Tube) -> Bed { @beds[Int(tube)] }

// The herd, followed by the deer that have yet to come.
pub fn Night.all_deer(self) -> List<Deer> {
  (copy @herd) + @awaited.map(arrival => arrival.visitor())
}

// The other deer at this one's bed, if one has come.
pub fn Night.companion_of(self, visitor: Deer) -> read Deer? {
  @herd.first_where(other => other.tube == visitor.tube and other.kind != visitor.kind)
}

pub fn Night.flip(edit self, gate: Gate) {
  claim identical(self, Night { ..old self, works: @works })
  claim @works.tubes == old @works.tubes and @works.channels == old @works.channels

  @works.flip(gate)
}

pub fn Night.surviving_plants(self) -> Size {
  // Every plant that has a bite left counts, in every bed, and no other does.
  claim result == Tube.all.sum(tube => {
    range_list(0, bed.plants_when_full)
      .count(inner => @bed_by(tube).bites_left > inner * @bed_by(tube).bites_per_plant)
  })

  @beds.sum(each_bed => each_bed.standing())
}

// The strongest reaction that the deer at this place in the herd had to a clack in `span` ticks
// from `start`. Of equals, it's the latest.
pub fn Night.strongest_impression(self, index: Size, start: Int, span: Size) -> Impression? {
  var strongest: Impression? = none
  for clack in @clacks {
    if not start <= clack.tick < start + span { continue }
    impression = clack.impressions.get(index) else continue
    if strongest is some(earlier) and Int(earlier.reaction) > Int(impression.reaction) { continue }
    strongest = impression
  }

  strongest
}

// Moves on by one tick, in four stages: a deer may come, tubes clack, the herd walks and grazes,
// and deer in the woods choose beds. The claims go in that order, after those on the clock.
pub fn Night.step(edit self) {
  // The clock: time moves on until dawn, and only the player moves a gate.
  claim if old @is_over() { identical(self, old self) } else { @now == old @now + 1 }
  claim @number == old @number and @plants_at_dusk == old @plants_at_dusk
  claim @works.gates == old @works.gates

  // Coming: a deer brings no bolts with it.
  claim every visitor in @herd[old @herd.size..] {
    visitor.bolts_here <= if visitor.activity is :fleeing(_) { 1 } else { 0 }
  }

  // Clacks: the log keeps the earlier ones, and gains one for each tube whose swing ends now.
  claim (old @clacks).is_prefix_of(@clacks)
  claim every tube: Tube {
    old @is_over()
      or @clacks[old @clacks.size..].count(clack => clack.tube == tube)
        == if (old @works).bamboo(tube).ticks_to_clack == 1 { 1 } else { 0 }
  }

  claim every clack in @clacks[old @clacks.size..] {
    clack.tick == @now
      and clack.impressions.size == @herd.size
      and clack.was_judged_by(old @herd)
      and clack.is_heeded_by(@herd)
  }

  // Clacks: however many there are, they can't startle a deer that foresaw the moment. Nothing else
  // changes what a deer remembers or expects, wherever it goes.
  claim every i, visitor in old @herd {
    if visitor.foresees(@now) { visitor.is_startled() or not @herd[i].is_startled() }
  }

  claim every i, visitor in old @herd {
    @clacks.size > old @clacks.size or identical(@herd[i].ear, visitor.ear)
  }

  // Grazing: nothing grows back, and a bed only loses a bite to a deer at its outermost plant.
  claim every tube: Tube {
    grazing.has_not_grown((old self).bed_by(tube), @bed_by(tube))
  }

  claim every tube: Tube {
    @bed_by(tube) == (old self).bed_by(tube) or any visitor in @herd {
      grazing.is_at_the_edge(visitor, tube, (old self).bed_by(tube))
    }
  }

  // Choosing beds: a deer only moves when it may, and keeps a true count of its bolts.
  claim every i, visitor in old @herd {
    @herd[i].tube == visitor.tube or bed_choice.may_leave(visitor, @herd[i], @bed_by(visitor.tube))
  }

  claim every i, visitor in old @herd {
    bed_choice.has_kept_count(visitor, @herd[i], @bed_by(visitor.tube))
  }

  if @is_over() { return }
  @now += 1
  if @awaited.first()?.tick == @now {
    @herd.push(@awaited.remove(0).visitor())
    bed_choice.choose_for_one(edit @herd, @herd.size - 1, @awaited, @beds)
  }

  // The proof follows the limit of two deer to a bed through each stage. The newcomer kept to it.
  spec before = @herd
  prove every tube: Tube {
    places_taken(tube, @herd, @awaited) <= promised.most_deer_per_bed
  }

  // Clacks come before bites, so that one in the nick of time still saves a plant.
  @clacks += sound_together(edit @herd, @works.step(), @now)
  grazing.walk_and_graze(edit @herd, edit @beds)

  // Neither of those stages takes a deer to another bed, so the limit still holds.
  prove every tube: Tube {
    places_taken(tube, @herd, @awaited) == places_taken(tube, before, @awaited)
  }

  spec stepped = @herd
  bed_choice.choose_for_herd(edit @herd, @awaited, @beds)

  // A deer that took a bite is short of the woods, so it chose nothing, and is still at its plant.
  prove every i, visitor in stepped {
    if visitor.activity is :grazing and visitor.paces < promised.woods_paces {
      @herd[i].activity is :grazing
        and @herd[i].tube == visitor.tube
        and @herd[i].paces == visitor.paces
    }
  }
}
