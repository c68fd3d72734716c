// How the clacks of one tick reach the herd, and the record of what each deer made of them.
import ./deer { Deer, Reaction, bolts_between }
import ./fright
import ./layout { Tube }
import ./rhythm

// What one deer made of a clack.
pub data Impression { missed_by: Size, reaction: Reaction }

pub fn Impression.was_foreseen(self) -> Bool { @missed_by <= rhythm.slack }

// `impressions` is in the herd's order, and leaves out the deer that hadn't come yet.
pub data Clack { tick: Size, tube: Tube, impressions: List<Impression> }

// Each of these deer took it where it stood, and with the prediction that it had. Given the herd as
// it was before the tick, this says that it makes no difference which of two tubes is heard first.
pub spec fn Clack.was_judged_by(self, herd: [Deer]) -> Bool {
  every i, visitor in herd {
    @impressions[i].reaction == deer.reaction_to(visitor.fright_from(@tube, @tick))
  }
}

// A deer that it made bolt is running, whatever other tubes clacked, and one that it startled
// hasn't had the bite that it was about to take.
pub spec fn Clack.is_heeded_by(self, herd: [Deer]) -> Bool {
  every i, impression in @impressions {
    (impression.reaction is not :bolts or herd[i].activity is :fleeing(_))
      and (impression.reaction is :ignores or herd[i].activity is not :grazing)
  }
}

// The times of the clacks that sounded once the deer at this place in the herd had come.
pub spec fn ticks_heard_by(index: Int, clacks: [Clack]) -> [Size] {
  clacks.filter(clack => index < clack.impressions.size).map(clack => clack.tick)
}

// None of these clacks comes before another, so the deer react to them all before they learn from
// any.
pub fn sound_together(edit herd: List<Deer>, tubes: [Tube], now: Size) -> List<Clack> {
  claim result.map(clack => clack.tube) == tubes
  claim herd.size == old herd.size
  claim every clack in result { clack.tick == now and clack.impressions.size == herd.size }
  claim every i, visitor in herd {
    visitor.ear.heard == (old herd)[i].ear.heard + result.map(clack => clack.tick)
      and visitor.tube == (old herd)[i].tube
      and visitor.paces == (old herd)[i].paces
      and visitor.eaten == (old herd)[i].eaten
  }

  claim every clack in result {
    every i, impression in clack.impressions {
      impression.reaction == deer.reaction_to((old herd)[i].fright_from(clack.tube, now))
        and (impression.reaction is :ignores or herd[i].is_startled())
        and (impression.reaction is not :bolts or herd[i].will_keep_fleeing())
    }
  }

  claim every i, visitor in old herd {
    if visitor.foresees(now) { herd[i].is_startled() == visitor.is_startled() }
  }

  claim every i, visitor in herd { has_counted_its_bolt((old herd)[i], visitor) }
  claim if tubes.is_empty() {
    every i, visitor in herd { identical(visitor.ear, (old herd)[i].ear) }
  }

  var clacks = List<Clack>()
  for tube in tubes { clacks.push(sound(edit herd, tube, now)) }

  for edit visitor in herd { visitor.learn(clacks.map(clack => clack.tick)) }
  clacks
}

// However many clacks a deer hears at once, they can only start one run, and can't end any.
spec fn has_counted_its_bolt(before: Deer, after: Deer) -> Bool {
  after.bolts_tonight == before.bolts_tonight + bolts_between(before, after)
    and after.bolts_here == before.bolts_here + bolts_between(before, after)
    and (if before.activity is :fleeing(_) { after.activity is :fleeing(_) })
    and (if bolts_between(before, after) == 1 or before.will_keep_fleeing() {
      after.will_keep_fleeing()
    })
}

fn sound(edit herd: List<Deer>, tube: Tube, now: Size) -> Clack {
  claim result.tick == now and result.tube == tube
  claim herd.size == old herd.size and result.impressions.size == herd.size
  claim every i, visitor in herd {
    identical(visitor.ear, (old herd)[i].ear)
      and visitor.tube == (old herd)[i].tube
      and visitor.paces == (old herd)[i].paces
      and visitor.eaten == (old herd)[i].eaten
  }

  // Each deer reacts from where it stands, to this tube, by what it had predicted.
  claim every i, impression in result.impressions {
    impression.reaction == deer.reaction_to((old herd)[i].fright_from(tube, now))
  }

  claim every i, visitor in herd {
    visitor.is_startled()
      == (result.impressions[i].reaction is not :ignores or (old herd)[i].is_startled())
  }

  claim every i, visitor in herd {
    if result.impressions[i].reaction is :bolts or (old herd)[i].will_keep_fleeing() {
      visitor.will_keep_fleeing()
    }
  }

  claim every i, visitor in herd { has_counted_its_bolt((old herd)[i], visitor) }

  var impressions = List<Impression>()
  for edit visitor in herd {
    missed_by = fright.miss(visitor.ear.prediction(), now)
    impressions.push(Impression { missed_by, reaction: visitor.react(tube, now) })
  }

  Clack { tick: now, tube, impressions }
}
