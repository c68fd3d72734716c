// Which bed a deer takes when its own is bare, or when it's been scared off twice.
import ./arrival { Arrival }
import ./bed { Bed }
import ./deer { Deer, bolts_between, ends_second_bolt }
import ./layout { Tube }
import ./promised

const most_deer_per_bed = 2

// The deer choose in the order that they came, so two can't take the same place.
pub fn choose_for_herd(edit herd: List<Deer>, awaited: [Arrival], beds: [Bed; 4]) {
  claim herd.size == old herd.size
  claim every i, visitor in herd { has_only_chosen((old herd)[i], visitor, beds) }
  claim herd.sum(one => one.eaten) == (old herd).sum(one => one.eaten)
  claim every tube: Tube {
    places_taken(tube, herd, awaited)
      <= max(places_taken(tube, old herd, awaited), promised.most_deer_per_bed)
  }

  for index in 0..herd.size {
    invariant every i in index..herd.size { identical(herd[i], (old herd)[i]) }

    choose_for_one(edit herd, index, awaited, beds)
  }
}

// The deer at this place in the herd tries another bed, if its own is bare or it's been scared off.
// It only does so when it's calm and in the woods, as it is at the end of any run.
pub fn choose_for_one(edit herd: List<Deer>, index: Size, awaited: [Arrival], beds: [Bed; 4]) {
  require index < herd.size

  claim herd.size == old herd.size
  claim every i, other in herd { i == index or identical(other, (old herd)[i]) }
  claim has_only_chosen((old herd)[index], herd[index], beds)
  claim if is_free_to_choose((old herd)[index], beds) {
    own = (old herd)[index].tube
    if beds[Int(own)].bites_left > 0 {
      herd[index].tube == next_bed(own, old herd, awaited, beds)
        and herd[index].activity is :walking(_)
    } else if best_bed(old herd, awaited, beds) is some(chosen) {
      herd[index].tube == chosen and herd[index].activity is :walking(_)
    } else {
      herd[index].activity is :resting
    }
  }

  claim herd.sum(one => one.eaten) == (old herd).sum(one => one.eaten)
  claim every tube: Tube {
    places_taken(tube, herd, awaited)
      <= max(places_taken(tube, old herd, awaited), promised.most_deer_per_bed)
  }

  visitor = herd[index]
  if visitor.is_startled() or not visitor.is_in_the_woods() { return }
  if beds[Int(visitor.tube)].is_bare() {
    choice = best_bed(herd, awaited, beds)
    herd[index].go_to(choice)
  } else if visitor.is_scared_off() {
    choice = next_bed(visitor.tube, herd, awaited, beds)
    herd[index].go_to(choice)
  }
}

spec fn is_free_to_choose(visitor: Deer, beds: [Bed; 4]) -> Bool {
  (beds[Int(visitor.tube)].bites_left == 0 or visitor.bolts_here >= promised.bolts_per_bed)
    and visitor.paces >= promised.woods_paces
    and not visitor.is_startled()
}

// It's the same deer, except that if it was free to choose, its count has started again, and it may
// have a new bed or have lain down.
spec fn has_only_chosen(before: Deer, after: Deer, beds: [Bed; 4]) -> Bool {
  after.paces == before.paces
    and after.eaten == before.eaten
    and after.bolts_tonight == before.bolts_tonight
    and identical(after.ear, before.ear)
    and if is_free_to_choose(before, beds) {
      after.activity is :walking(_) | :resting and after.bolts_here == 0
    } else {
      after.tube == before.tube
        and after.activity == before.activity
        and after.bolts_here == before.bolts_here
    }
}

// Over a whole tick, a deer only leaves its bed out of sight, and only if that's bare or its second
// bolt from there has just ended.
pub spec fn may_leave(before: Deer, after: Deer, its_bed: Bed) -> Bool {
  after.is_in_the_woods() and (its_bed.is_bare() or ends_second_bolt(before, after))
}

// Over a whole tick, each bolt counts once for dawn, and once against the deer's bed if that has
// plants. The count against its bed starts again at another bed, and as a second bolt ends.
pub spec fn has_kept_count(before: Deer, after: Deer, its_bed: Bed) -> Bool {
  after.bolts_tonight == before.bolts_tonight + bolts_between(before, after)
    and if after.tube != before.tube or ends_second_bolt(before, after) {
      after.bolts_here == 0
    } else {
      its_bed.is_bare() or after.bolts_here == before.bolts_here + bolts_between(before, after)
    }
}

// The bed with the most plants, of those that have room. Of equals, it's the first.
fn best_bed(herd: [Deer], awaited: [Arrival], beds: [Bed; 4]) -> Tube? {
  claim if result is some(chosen) { has_room(chosen, herd, awaited, beds) }
  claim every other: Tube {
    if has_room(other, herd, awaited, beds) {
      result is some(chosen) and {
        lead = beds[Int(chosen)].standing() - beds[Int(other)].standing()
        lead > 0 or (lead == 0 and Int(chosen) <= Int(other))
      }
    }
  }

  var best: Tube? = none, most_plants = 0
  for tube in Tube.all {
    plants = beds[Int(tube)].standing()
    if plants > most_plants and can_take_a_deer(tube, herd, awaited, beds) {
      (best, most_plants) = (tube, plants)
    }
  }

  best
}

// The next bed clockwise that has room, or the same one if no other has.
fn next_bed(own: Tube, herd: [Deer], awaited: [Arrival], beds: [Bed; 4]) -> Tube {
  claim result == own or has_room(result, herd, awaited, beds)
  claim every other: Tube {
    if other != own and has_room(other, herd, awaited, beds) {
      0 < turns_between(own, result) <= turns_between(own, other)
    }
  }

  var tube = own
  for _ in 1..Tube.all.size {
    tube = layout.clockwise_from(tube)
    if can_take_a_deer(tube, herd, awaited, beds) { return tube }
  }

  own
}

// How many quarter turns clockwise it is from one bed to another.
spec fn turns_between(from: Tube, to: Tube) -> Int { (corner(to) - corner(from) + 4) % 4 }

// The claims' own version of the order in `layout.clockwise_from`.
spec fn corner(tube: Tube) -> Int {
  match tube {
    :upper_left => 0
    :upper_right => 1
    :lower_right => 2
    :lower_left => 3
  }
}

// A bed has room if it has plants and fewer than two deer.
fn can_take_a_deer(tube: Tube, herd: [Deer], awaited: [Arrival], beds: [Bed; 4]) -> Bool {
  not beds[Int(tube)].is_bare() and deer_for(tube, herd, awaited) < most_deer_per_bed
}

// A deer that has yet to come counts for the bed that it was drawn for.
fn deer_for(tube: Tube, herd: [Deer], awaited: [Arrival]) -> Size {
  herd.count(visitor => visitor.tube == tube) + awaited.count(arrival => arrival.tube == tube)
}

// What `can_take_a_deer` should give. The claims have their own version, so that a slip there
// breaks them.
spec fn has_room(tube: Tube, herd: [Deer], awaited: [Arrival], beds: [Bed; 4]) -> Bool {
  beds[Int(tube)].bites_left > 0 and places_taken(tube, herd, awaited) < promised.most_deer_per_bed
}

// What `deer_for` should give, kept apart from it for the same reason.
pub spec fn places_taken(tube: Tube, herd: [Deer], awaited: [Arrival]) -> Int {
  herd.count(visitor => visitor.tube == tube) + awaited.count(arrival => arrival.tube == tube)
}
