// A row of plants beside a tube's stone. Deer eat it from the outer end.

pub const plants = 6

// A grazing deer takes a bite each tick.
pub const bites_per_plant = 160

pub type Bed { pub readonly bites_left: Size = plants * bites_per_plant }
  claim @bites_left <= plants * bites_per_plant

pub fn Bed.new() -> Bed { Bed {} }

pub type Plant = whole | nibbled | eaten

// Plants are numbered from the stone outward, starting at 1.
pub fn Bed.plant(self, number: Size) -> Plant {
  if @bites_left >= number * bites_per_plant { return :whole }
  if @bites_left > (number - 1) * bites_per_plant { :nibbled } else { :eaten }
}

pub fn Bed.standing(self) -> Size {
  claim result <= plants
  claim every number in 1..=plants { (number <= result) == (@plant(number) is not :eaten) }

  @bites_left.ceil_div(bites_per_plant)
}

// How far a plant is from the stone. A pace is one column.
pub fn paces_to(number: Size) -> Size { 2 * number }

// How far from the stone a deer stands to eat the outermost plant.
pub fn Bed.edge(self) -> Size { paces_to(@standing()) + 1 }

pub fn Bed.bite(edit self) {
  require @bites_left > 0

  @bites_left -= 1
}

test "a plant stands until its last bite" {
  var bed = Bed.new()
  for _ in 1..bites_per_plant { bed.bite() }
  expect bed.standing() == 6 and bed.plant(6) is :nibbled and bed.edge() == 13
  bed.bite()
  expect bed.standing() == 5 and bed.plant(6) is :eaten and bed.plant(5) is :whole
}
