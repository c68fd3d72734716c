// Draws the waterworks: the spring, the channels, the gates, the tubes and the pond.
import extra/tui { Frame }
import ./bamboo { Bamboo, swing_ticks }
import ./ink { put_centered }
import ./layout { Channel, Gate, Point, Side, Tube }
import ./waterworks { Waterworks }

pub table gate_key(gate: Gate) -> Char {
  :left   => 'A'
  :middle => 'S'
  :right  => 'D'
}

pub fn draw(edit frame: Frame, works: Waterworks) {
  put_centered(edit frame, layout.spring.column, layout.spring.row, "▗▟█ █▙▖", ink.faint)
  frame.put(layout.spring.column, layout.spring.row, "≈", ink.gush)
  draw_channels(edit frame, works)
  draw_pond(edit frame, works.pond)
  for gate in Gate.all { draw_gate(edit frame, gate, works.open_side(gate)) }
  for tube in Tube.all { draw_tube(edit frame, tube, works.bamboo(tube)) }
}

fn draw_gate(edit frame: Frame, gate: Gate, open_side: Side) {
  label = if open_side is :left { "◂{gate_key(gate)} " } else { " {gate_key(gate)}▸" }
  put_centered(edit frame, gate.place.column, gate.place.row, label, ink.bright)
}

// One cell of the screen that channels pass through, and the neighbors that they join it to.
type Joint {
  up: Bool = false,
  down: Bool = false,
  left: Bool = false,
  right: Bool = false,
  water: Size = 0,
}

// The glyphs for a dry joint and a wet one.
table joint_glyphs(up: Bool, down: Bool, left: Bool, right: Bool) -> (Str, Str) {
  _     | _     | false | false => ("│", "┃")
  false | false | _     | _     => ("─", "━")
  _     | _     | true  | true  => ("┬", "┳")
  true  | true  | true  | false => ("┤", "┫")
  true  | true  | false | true  => ("├", "┣")
  true  | false | true  | false => ("╯", "┛")
  true  | false | false | true  => ("╰", "┗")
  false | true  | true  | false => ("╮", "┓")
  false | true  | false | true  => ("╭", "┏")
}

fn joints(works: Waterworks) -> Map<Point, Joint> {
  var found = Map<Point, Joint>()
  for channel in Channel.all {
    route = channel.route()
    for i, water in works.cells(channel) {
      (from, here, to) = (route[i], route[i + 1], route[i + 2])
      edit joint = found.get_or_insert(here, Joint {})
      joint.water += water
      if from.row < here.row { joint.up = true }
      if to.row > here.row { joint.down = true }
      if min(from.column, to.column) < here.column { joint.left = true }
      if max(from.column, to.column) > here.column { joint.right = true }
    }
  }

  found
}

// Any more than this in one cell can only be a spill.
const stream_drops = 2

fn draw_channels(edit frame: Frame, works: Waterworks) {
  for place, joint in joints(works) {
    (dry, wet) = joint_glyphs(joint.up, joint.down, joint.left, joint.right)
    if joint.water > stream_drops {
      frame.put(place.column, place.row, "█", ink.gush)
    } else if joint.water > 0 {
      frame.put(place.column, place.row, wet, ink.water)
    } else {
      frame.put(place.column, place.row, dry, ink.faint)
    }
  }
}

// The ripples move whenever water comes in.
fn draw_pond(edit frame: Frame, water: Size) {
  for offset in -9..=9 {
    ripple = if (offset.abs() - water / 3).floor_mod(4) == 0 { "≈" } else { "~" }
    frame.put(layout.pond.column + offset, layout.pond.row, ripple, ink.deep_water)
  }
}

const tube_columns = 10
const nearly_full_percent = 75

// 1 if the mouth is up, 0 if the tube is level, and -1 if the mouth is down.
fn tilt(tube: Bamboo) -> Int {
  if not tube.is_tipped() { 1 } else if tube.ticks_to_clack <= swing_ticks / 3 { 0 } else { -1 }
}

fn draw_tube(edit frame: Frame, tube: Tube, state: Bamboo) {
  stone = tube.stone()
  inward = -tube.side.outward
  post = stone.column + 4 * inward
  frame.put(stone.column, stone.row, "●", ink.plain)
  frame.put(post, stone.row - 1, "║", ink.wood)
  frame.put(post, stone.row, "╨", ink.wood)

  // The water fills it from the closed end, and it slopes by half a row every two columns.
  for along in 0..tube_columns {
    column = stone.column + along * inward
    style = if along < state.water * tube_columns / state.capacity { ink.water } else { ink.bamboo }
    half_rows = 2 * tube.mouth.row - tilt(state) * (along / 2 - 2)
    if half_rows % 2 == 0 {
      frame.put(column, half_rows / 2, "█", style)
    } else {
      frame.put(column, half_rows / 2, "▄", style)
      frame.put(column, half_rows / 2 + 1, "▀", style)
    }
  }

  if not state.is_tipped() {
    percent = state.water * 100 / state.capacity
    style = if percent >= nearly_full_percent { ink.bright } else { ink.plain }
    put_centered(edit frame, post, tube.mouth.row - 2, "{percent}%", style)
  }
}
