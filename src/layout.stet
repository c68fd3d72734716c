// The plan of the garden. The rules and the picture both work from it, so water goes where its
// channel is drawn, and a deer is as far from a tube as it looks.

// The size of the whole picture. The garden is the same on both sides of its middle column.
pub const columns = 79
pub const rows = 24
pub const middle_column = columns / 2

// A cell of the screen.
pub data Point { column: Int, row: Int }

pub fn at(column: Int, row: Int) -> Point { Point { column, row } }

// `outward` is the direction of a step away from the middle of the garden.
pub table Side | outward: Int {
  left         | -1
  right        | 1
}

pub fn Side.opposite(self) -> Side {
  if self is :left { :right } else { :left }
}

pub table Gate | place: Point {
  left         | at(35, 4)
  middle       | at(middle_column, 3)
  right        | at(43, 4)
}

// `mouth` is where the open end is when the tube is level. It's a row higher at rest, and a row
// lower when tipped. The spring gives a drop each tick, so a capacity is also a time to fill.
pub table Tube | side: Side | capacity: Size | mouth: Point {
  upper_left   | :left      | 40             | at(33, 7)
  upper_right  | :right     | 50             | at(45, 7)
  lower_left   | :left      | 100            | at(33, 14)
  lower_right  | :right     | 110            | at(45, 14)
}

// The next tube clockwise around the garden.
pub table clockwise_from(tube: Tube) -> Tube {
  :upper_left  => :upper_right
  :upper_right => :lower_right
  :lower_right => :lower_left
  :lower_left  => :upper_left
}

// The stone that the tube's closed end strikes, which is where its clack comes from.
pub fn Tube.stone(self) -> Point { at(@mouth.column + 8 * @side.outward, @mouth.row + 2) }

// A place on the path that leads out from the stone, through the tube's bed and into the woods.
pub fn Tube.path(self, paces: Size) -> Point {
  at(@stone().column + paces * @side.outward, @stone().row)
}

pub const spring = at(middle_column, 1)
pub const pond = at(middle_column, 19)

pub type Source = spring | gate(Gate, Side) | tube(Tube)
pub type Outlet = gate(Gate) | tube(Tube) | pond

pub table Channel   | source: Source         | outlet: Outlet {
  from_spring       | :spring                | :gate(:middle)
  to_left_gate      | :gate(:middle, :left)  | :gate(:left)
  to_right_gate     | :gate(:middle, :right) | :gate(:right)
  to_upper_left     | :gate(:left, :left)    | :tube(:upper_left)
  to_lower_left     | :gate(:left, :right)   | :tube(:lower_left)
  to_lower_right    | :gate(:right, :left)   | :tube(:lower_right)
  to_upper_right    | :gate(:right, :right)  | :tube(:upper_right)
  under_upper_left  | :tube(:upper_left)     | :tube(:lower_left)
  under_upper_right | :tube(:upper_right)    | :tube(:lower_right)
  under_lower_left  | :tube(:lower_left)     | :pond
  under_lower_right | :tube(:lower_right)    | :pond
}

table bends(channel: Channel) -> List<Point> {
  :from_spring                            => []
  :to_left_gate                           => [at(35, 3)]
  :to_right_gate                          => [at(43, 3)]
  :to_upper_left                          => [at(33, 4)]
  :to_lower_left                          => [at(37, 4), at(37, 11), at(33, 11)]
  :to_lower_right                         => [at(41, 4), at(41, 11), at(45, 11)]
  :to_upper_right                         => [at(45, 4)]
  :under_upper_left or :under_upper_right => []
  :under_lower_left                       => [at(33, 17), at(middle_column, 17)]
  :under_lower_right                      => [at(45, 17), at(middle_column, 17)]
}

fn Source.place(self) -> Point {
  match self {
    :spring => spring
    :gate(gate, _) => gate.place
    :tube(tube) => at(tube.mouth.column, tube.mouth.row + 1)
  }
}

fn Outlet.place(self) -> Point {
  match self {
    :gate(gate) => gate.place
    :tube(tube) => at(tube.mouth.column, tube.mouth.row - 1)
    :pond => pond
  }
}

// Every cell from the channel's source to its outlet, including those two.
pub fn Channel.route(self) -> List<Point> {
  var here = @source.place()
  var route: List<Point> = [here]
  for goal in bends(self) + [@outlet.place()] {
    while here != goal {
      here.column += (goal.column - here.column).sign()
      here.row += (goal.row - here.row).sign()
      route.push(here)
    }
  }

  route
}

// The number of cells between the source and the outlet.
pub fn Channel.length(self) -> Size { @route().size - 2 }
