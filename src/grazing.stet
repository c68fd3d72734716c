// How the herd walks and eats in one tick, and what that does to the beds.
import ./bed { Bed }
import ./deer { Deer, bolts_between }
import ./promised

// The deer step in the order that they came, so of two at a plant, only one can take its last bite.
pub fn walk_and_graze(edit herd: List<Deer>, edit beds: [Bed; 4]) {
  proved require every visitor in herd { visitor.paces >= beds[Int(visitor.tube)].edge() }

  claim herd.size == old herd.size
  claim every i, visitor in herd { has_stepped((old herd)[i], visitor) }
  claim every visitor in herd { visitor.paces >= beds[Int(visitor.tube)].edge() }
  claim beds.sum(each_bed => each_bed.standing()) + herd.sum(one => one.eaten)
    == (old beds).sum(each_bed => each_bed.standing()) + (old herd).sum(one => one.eaten)
  claim every i in 0..4 {
    beds[i].bites_left <= (old beds)[i].bites_left
      and beds[i].bites_per_plant == (old beds)[i].bites_per_plant
  }

  claim every i in 0..4 {
    beds[i] == (old beds)[i] or any visitor in herd {
      Int(visitor.tube) == i
        and visitor.activity is :grazing
        and visitor.paces == (old beds)[i].edge()
    }
  }

  for done, edit visitor in herd {
    invariant every i in 0..4 {
      beds[i] == (old beds)[i] or any n in 0..done {
        Int(herd[n].tube) == i
          and herd[n].activity is :grazing
          and herd[n].paces == (old beds)[i].edge()
      }
    }

    visitor.step(edit beds[Int(visitor.tube)])
  }
}

// What any step leaves true of a deer, wherever it is.
spec fn has_stepped(before: Deer, after: Deer) -> Bool {
  after.tube == before.tube
    and identical(after.ear, before.ear)
    and after.bolts_tonight == before.bolts_tonight
    and after.bolts_here == before.bolts_here
    and bolts_between(before, after) == 0
    and (if before.activity is :fleeing(_) {
      after.activity is :fleeing(_)
        or (after.paces >= promised.woods_paces and not after.is_startled())
    })
    and (if before.is_startled() {
      after.activity is not :grazing
    } else {
      not after.is_startled()
    })
    and if before.will_keep_fleeing() { after.activity is :fleeing(_) }
}
