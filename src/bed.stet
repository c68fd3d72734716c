// A row of plants beside a tube's stone. Deer eat it from the outer end.

pub const plants_when_full = 6

// A grazing deer takes a bite each tick.
pub type Bed { pub readonly bites_per_plant: Size, pub readonly bites_left: Size }
  where bites_per_plant > 0
  claim @bites_left <= plants_when_full * @bites_per_plant

pub fn Bed.new(whole_plants: Size, bites_per_plant: Size) -> Bed {
  require whole_plants <= plants_when_full, bites_per_plant > 0

  claim result.standing() == whole_plants

  Bed { bites_per_plant, bites_left: whole_plants * bites_per_plant }
}

pub type Plant = whole | nibbled | eaten

// Plants are numbered from the stone outward, starting at 1.
pub fn Bed.plant(self, number: Size) -> Plant {
  if @bites_left >= number * @bites_per_plant { return :whole }
  if @bites_left > (number - 1) * @bites_per_plant { :nibbled } else { :eaten }
}

pub fn Bed.standing(self) -> Size {
  claim result <= plants_when_full
  claim every number in 1..=plants_when_full {
    (number <= result) == (@plant(number) is not :eaten)
  }

  @bites_left.ceil_div(@bites_per_plant)
}

pub fn Bed.is_bare(self) -> Bool { @bites_left == 0 }

// The same bed at the next dusk, when its plants take this many bites.
pub fn Bed.regrown(self, bites_per_plant: Size) -> Bed {
  Bed.new(if @is_bare() { 0 } else { min(@standing() + 1, plants_when_full) }, bites_per_plant)
}

// How far a plant is from the stone. A pace is one column.
pub fn paces_to(number: Size) -> Size { 2 * number }

// How far from the stone a deer stands to eat the outermost plant.
pub fn Bed.edge(self) -> Size { paces_to(@standing()) + 1 }

pub fn Bed.bite(edit self) {
  require @bites_left > 0

  @bites_left -= 1
}

test "a plant stands until its last bite" {
  var bed = Bed.new(6, bites_per_plant: 160)
  for _ in 1..160 { bed.bite() }
  expect bed.standing() == 6 and bed.plant(6) is :nibbled and bed.edge() == 13
  bed.bite()
  expect bed.standing() == 5 and bed.plant(6) is :eaten and bed.plant(5) is :whole
}
