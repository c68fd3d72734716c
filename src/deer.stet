// One deer, which walks from the woods to its bed, grazes there, and reacts to clacks. When that
// bed is bare, it walks back to the woods, and when it's been scared off twice, it tries another.
import ./bed { Bed }
import ./fright { Percent }
import ./layout { Point, Tube }
import ./promised
import ./rhythm { Beat, Ear }

// `averaging_span` is how many intervals it averages when it hears no pattern.
pub table Kind | title: Str | averaging_span: Size | ticks_per_pace: Size {
  fawn         | "Fawn"     | 1                    | 9
  buck         | "Buck"     | 2                    | 10
  doe          | "Doe"      | 4                    | 11
  stag         | "Stag"     | 8                    | 12
}

// How far the edge of the woods is from a tube's stone.
pub const woods_paces = 26

pub const flinching_fright = 10
pub const bolting_fright = 40

// After this many bolts from one bed, a deer tries another.
const bolts_per_bed = 2

// From the mildest to the strongest.
pub type Reaction = ignores | flinches | bolts

pub fn reaction_to(felt: Percent) -> Reaction {
  if felt >= bolting_fright {
    :bolts
  } else if felt >= flinching_fright {
    :flinches
  } else {
    :ignores
  }
}

pub type Activity =
  | walking(ticks: Size)
  | grazing
  | frozen(ticks: Size)
  | fleeing(paces: Size)
  | resting  // in the woods, as no bed has room

pub type Deer {
  pub readonly kind: Kind,
  pub readonly drawn_for: Tube,  // the one beside the bed that it was given at dusk
  pub readonly tube: Tube,       // the one beside its present bed
  pub readonly ear: Ear,
  pub readonly paces: Size = woods_paces,  // from that tube's stone
  pub readonly activity: Activity = :walking(0),
  pub readonly bolts_tonight: Size = 0,  // a bolt is counted each time that it starts fleeing
  pub readonly bolts_here: Size = 0,     // how many of those count against its present bed
  pub readonly eaten: Size = 0,          // how many plants it has taken the last bite of
}
  // Every run ends out of sight.
  claim if @activity is :fleeing(left) { @paces + left >= woods_paces }

// `earlier_intervals` are those that it heard on earlier nights.
pub fn Deer.new(kind: Kind, tube: Tube, earlier_intervals: [Size] = []) -> Deer {
  claim result.bolts_tonight == 0 and result.bolts_here == 0

  Deer { kind, drawn_for: tube, tube, ear: Ear.new(kind.averaging_span, earlier_intervals) }
}

pub fn Deer.nose(self) -> Point { @tube.path(@paces) }

pub fn Deer.is_in_the_woods(self) -> Bool {
  // Then its nose is off the screen, and the rest of it is further out.
  claim result == not (0 <= @nose().column < promised.screen_columns)

  @paces >= woods_paces
}

pub fn Deer.is_startled(self) -> Bool { @activity is :frozen(_) | :fleeing(_) }

pub fn Deer.is_scared_off(self) -> Bool { @bolts_here >= bolts_per_bed }

// It's fleeing, and its next step isn't the last of that run.
pub spec fn Deer.will_keep_fleeing(self) -> Bool { @activity is :fleeing(paces) and paces > 1 }

// This is 1 if the deer started running between these two moments, and otherwise 0.
pub spec fn bolts_between(before: Deer, after: Deer) -> Int {
  if before.activity is not :fleeing(_) and after.activity is :fleeing(_) { 1 } else { 0 }
}

// Between these two moments, it came to the end of its second bolt from one bed.
pub spec fn ends_second_bolt(before: Deer, after: Deer) -> Bool {
  before.bolts_here >= promised.bolts_per_bed
    and before.activity is :fleeing(_)
    and not after.is_startled()
}

// The square of the distance on the screen from its nose to a tube's stone, where a row is as far
// as two columns.
spec fn Deer.squared_distance_to(self, tube: Tube) -> Int {
  across = @nose().column - tube.stone().column
  down = @nose().row - tube.stone().row
  across * across + 4 * down * down
}

// It expects a clack within 0.3 seconds of this tick.
pub spec fn Deer.foresees(self, now: Int) -> Bool {
  @ear.prediction() is some(predicted) and (now - predicted).abs() <= promised.slack
}

// The fright that it would get if this tube clacked at this tick.
pub fn Deer.fright_from(self, clacking: Tube, now: Size) -> Percent {
  // A clack within 0.3 seconds of its prediction is no fright at all.
  claim if @foresees(now) { result == 0 }

  // Nor does any clack disturb it from across the garden.
  claim if @squared_distance_to(clacking) > 42 * 42 { reaction_to(result) is :ignores }

  fright.of(fright.distance_squared(@nose(), clacking.stone()), fright.miss(@ear.prediction(), now))
}

// One clack, as it strikes one deer.
pub data Encounter { listener: Deer, clacking: Tube, now: Size }

// A clack that's at least as near, and at least as far from the predicted time, frightens a deer at
// least as much. Nothing else counts, since the two deer may differ in any other way.
pub proof fn nearer_and_less_expected_is_no_less_frightening(worse: Encounter, milder: Encounter) {
  require worse.listener.squared_distance_to(worse.clacking)
    <= milder.listener.squared_distance_to(milder.clacking)
  require if worse.listener.ear.prediction() is some(predicted) {
    milder.listener.ear.prediction() is some(other)
      and (worse.now - predicted).abs() >= (milder.now - other).abs()
  }

  spec more = worse.listener.fright_from(worse.clacking, worse.now)
  spec less = milder.listener.fright_from(milder.clacking, milder.now)
  claim more >= less
  claim if reaction_to(less) is :bolts { reaction_to(more) is :bolts }
  claim if reaction_to(more) is :ignores { reaction_to(less) is :ignores }

  near = fright.distance_squared(worse.listener.nose(), worse.clacking.stone())
  far = fright.distance_squared(milder.listener.nose(), milder.clacking.stone())
  wide = fright.miss(worse.listener.ear.prediction(), worse.now)
  narrow = fright.miss(milder.listener.ear.prediction(), milder.now)
  fright.nearer_is_no_less_frightening(near, far, wide)
  if narrow <= wide { fright.wider_miss_is_no_less_frightening(far, narrow, wide) }
}

// Reacts to a clack. Its prediction stands until it learns from that clack.
pub fn Deer.react(edit self, clacking: Tube, now: Size) -> Reaction {
  claim result == reaction_to((old self).fright_from(clacking, now))
  claim identical(self, Deer {
    ..old self,
    activity: @activity,
    bolts_tonight: @bolts_tonight,
    bolts_here: @bolts_here,
  })

  // It counts a bolt just when it starts running, both for dawn and against its bed.
  claim @bolts_tonight - old @bolts_tonight
    == if old @activity is not :fleeing(_) and @activity is :fleeing(_) { 1 } else { 0 }
  claim @bolts_here - old @bolts_here == @bolts_tonight - old @bolts_tonight

  // It does as that reaction says, for as long as this fright or what's left of an earlier one.
  spec fright_felt = (old self).fright_from(clacking, now)
  claim match result {
    :ignores => @activity == old @activity
    :flinches => if old @activity is :fleeing(_) {
      @activity == old @activity
    } else {
      @activity is :frozen(ticks)
        and ticks >= fright_felt
        and (ticks == fright_felt or @activity == old @activity)
    }
    :bolts => @activity is :fleeing(paces)
      and paces >= fright_felt
      and (paces == fright_felt or @activity == old @activity)
  }

  claim if old @activity is :fleeing(before) { @activity is :fleeing(after) and after >= before }
  claim if old @activity is :frozen(before) and @activity is :frozen(after) { after >= before }

  // Whatever it heard before, two rounds of a rhythm are enough, unless they end a longer pattern.
  // Then a clack that keeps time to 0.2 seconds is ignored, and one within 0.3 can't make it bolt.
  claim every beat: Beat {
    if (old @ear).is_on_the_beat(beat, now)
        and not beat.is_in_longer_pattern((old @ear).trusted()) {
      result is :ignores or (result is :flinches and beat.waver > promised.steady_waver)
    }
  }

  // No history keeps a rhythm working for good.
  claim every beat: Beat {
    if (old @ear).is_on_the_beat(beat, now) and beat.has_outlasted_the_rest((old @ear).trusted()) {
      result is :ignores or (result is :flinches and beat.waver > promised.steady_waver)
    }
  }

  // No deer is past scaring: anywhere in its bed, five seconds' surprise from its own tube works.
  claim if clacking == @tube
      and @paces <= bed.paces_to(bed.plants_when_full) + 1
      and not ((old @ear).prediction() is some(predicted)
        and (now - predicted).abs() < promised.utter_miss) {
    @activity is :fleeing(_)
  }

  felt = @fright_from(clacking, now)
  reaction = reaction_to(felt)
  if reaction is :bolts and @activity is not :fleeing(_) {
    @bolts_tonight += 1
    @bolts_here += 1
  }

  // Each point of fright is a tick of standing still, or a pace of running. A second clack never
  // cuts short what the first one began.
  @activity = match (reaction, @activity) {
    (:ignores, _) | (:flinches, :fleeing(_)) => @activity
    (:flinches, :frozen(ticks)) => :frozen(max(ticks, felt))
    (:flinches, _) => :frozen(felt)
    (:bolts, :fleeing(paces)) => :fleeing(max(paces, felt))
    (:bolts, _) => :fleeing(felt)
  }

  reaction
}

// Learns from clacks at these ticks.
pub fn Deer.learn(edit self, clacks: [Size]) {
  claim @ear.heard == old @ear.heard + clacks and @ear.earlier_count == old @ear.earlier_count
  claim identical(self, Deer { ..old self, ear: @ear })

  for tick in clacks { @ear.hear(tick) }
}

// Moves on by one tick.
pub fn Deer.step(edit self, edit its_bed: Bed) {
  // It takes one bite at most, and only if it has reached the plants and isn't frightened.
  claim its_bed == old its_bed
    or (its_bed.bites_left == old its_bed.bites_left - 1
      and old @paces <= (old its_bed).edge()
      and not old @is_startled()
      and @activity is :grazing
      and @paces == old @paces)

  claim its_bed.bites_per_plant == old its_bed.bites_per_plant
  claim its_bed.standing() <= (old its_bed).standing()

  // It's credited with a plant just when that bite is the plant's last.
  claim @eaten - old @eaten == (old its_bed).standing() - its_bed.standing()

  claim if old @is_startled() { @activity is not :grazing } else { not @is_startled() }
  claim if old @will_keep_fleeing() { @activity is :fleeing(_) }
  claim if old @activity is :fleeing(_) { @activity is :fleeing(_) or @is_in_the_woods() }

  // It never walks on past a plant.
  claim if old @paces >= (old its_bed).edge() { @paces >= its_bed.edge() }

  match @activity {
    :frozen(ticks) => @activity = if ticks > 1 { :frozen(ticks - 1) } else { :walking(0) }
    :fleeing(paces) => {
      @paces += 1
      @activity = if paces > 1 { :fleeing(paces - 1) } else { :walking(0) }
    }
    :walking(_) | :grazing | :resting => match @errand(its_bed) {
      :wait => {}
      :walk_out => @walk(outward: 1)
      :walk_in => @walk(outward: -1)
      :graze => @graze(edit its_bed)
    }
  }
}

// What a deer does when it isn't startled. It waits in the woods until `go_to` gives it a bed.
type Errand = wait | walk_out | walk_in | graze

fn Deer.errand(self, its_bed: Bed) -> Errand {
  if its_bed.is_bare() {
    if @is_in_the_woods() { :wait } else { :walk_out }
  } else {
    if @paces > its_bed.edge() { :walk_in } else { :graze }
  }
}

fn Deer.walk(edit self, outward: Int) {
  if @activity is :walking(ticks) {
    if ticks + 1 == @kind.ticks_per_pace { @paces += outward }
    @activity = :walking((ticks + 1) % @kind.ticks_per_pace)
  } else {
    @activity = :walking(0)  // It takes a tick to set off.
  }
}

fn Deer.graze(edit self, edit its_bed: Bed) {
  @activity = :grazing
  before = its_bed.standing()
  its_bed.bite()
  if its_bed.standing() < before { @eaten += 1 }
}

// Starts in toward the bed by this tube, or lies down if there's none to go to. Its earlier bolts
// don't count against that bed, even if it's the same one.
pub fn Deer.go_to(edit self, choice: Tube?) {
  proved require @is_in_the_woods() and not @is_startled()

  @tube = choice else @tube
  @bolts_here = 0
  @activity = if choice is none { :resting } else { :walking(0) }
}
