// How the herd walks and eats in one tick, and what that does to the beds.
import ./bed { Bed }
import ./deer { Deer, bolts_between }
import ./layout { Tube }
import ./promised

// The deer step in the order that they came, so of two at a plant, only one can take its last bite.
pub fn walk_and_graze(edit herd: List<Deer>, edit beds: [Bed; 4]) {
  proved require every visitor in herd { visitor.paces >= beds[Int(visitor.tube)].edge() }

  claim herd.size == old herd.size
  claim every i, visitor in herd { has_stepped((old herd)[i], visitor) }
  claim every visitor in herd { visitor.paces >= beds[Int(visitor.tube)].edge() }
  claim beds.sum(each_bed => each_bed.standing()) + herd.sum(one => one.eaten)
    == (old beds).sum(each_bed => each_bed.standing()) + (old herd).sum(one => one.eaten)
  claim every i in 0..4 { has_not_grown((old beds)[i], beds[i]) }

  claim every i in 0..4 {
    beds[i] == (old beds)[i]
      or any visitor in herd { is_at_the_edge(visitor, Tube.all[i], (old beds)[i]) }
  }

  for done, edit visitor in herd {
    invariant every i in 0..4 {
      beds[i] == (old beds)[i]
        or any n in 0..done { is_at_the_edge(herd[n], Tube.all[i], (old beds)[i]) }
    }

    visitor.step(edit beds[Int(visitor.tube)])
  }
}

// What any step leaves true of a deer, wherever it is.
spec fn has_stepped(before: Deer, after: Deer) -> Bool {
  after.tube == before.tube
    and identical(after.ear, before.ear)
    and after.bolts_tonight == before.bolts_tonight
    and after.bolts_here == before.bolts_here
    and bolts_between(before, after) == 0
    and (if before.activity is :fleeing(_) {
      after.activity is :fleeing(_)
        or (after.paces >= promised.woods_paces and not after.is_startled())
    })
    and (if before.is_startled() {
      after.activity is not :grazing
    } else {
      not after.is_startled()
    })
    and if before.will_keep_fleeing() { after.activity is :fleeing(_) }
}

pub spec fn has_not_grown(before: Bed, after: Bed) -> Bool {
  after.bites_left <= before.bites_left and after.bites_per_plant == before.bites_per_plant
}

// It's grazing at the outermost plant of this bed, which is the one by this tube.
pub spec fn is_at_the_edge(visitor: Deer, tube: Tube, its_bed: Bed) -> Bool {
  visitor.tube == tube and visitor.activity is :grazing and visitor.paces == its_bed.edge()
}
