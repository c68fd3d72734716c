test "a channel is unbroken, and never runs uphill" {
  route = each(Channel.all).route()
  expect route.size >= 3
  for i in 1..route.size {
    step = (route[i].column - route[i - 1].column, route[i].row - route[i - 1].row)
    expect [(-1, 0), (1, 0), (0, 1)].has(step)
  }
}

test "a tube has one channel for its spill, which begins straight under its mouth" {
  tube = each(Tube.all)
  channels = Channel.all.filter(channel => channel.source == :tube(tube))
  expect channels.size == 1
  expect channels[0].route()[1] == at(tube.mouth.column, tube.mouth.row + 2)
}

test "each side of a gate has one channel, which sets off toward that side" {
  (gate, side) = (each(Gate.all), each(Side.all))
  channels = Channel.all.filter(channel => channel.source == :gate(gate, side))
  expect channels.size == 1
  across = if side is :left { -1 } else { 1 }
  expect channels[0].route()[1] == at(gate.place.column + across, gate.place.row)
}

test "channels only meet if they lead to the same place" {
  (first, second) = (each(Channel.all), each(Channel.all))
  cells = first.route()[1..=first.length()]
  if second.route().any(cell => cells.has(cell)) { expect first.outlet == second.outlet }
}
