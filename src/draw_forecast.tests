import random
import ./layout { at }
import ./testing/frames { cells_in, drawn }
import ./testing/players { play, play_tick }

// The column for a tick, at four columns to a second.
fn place(tick: Size, tonight: Night) -> Int { 39 + (tick - tonight.now).floor_div(5) }

test "a lane has the clacks that were heard, the one that's expected, and the good moments" {
  // Left alone, the upper left tube clacks at 58, 108, 158…
  // The stag has heard 708, 722, 758, 808 and 822, and expects 858.
  tonight = play(Night.new(1), :hands_off, until: 830)
  lines = drawn(draw, tonight).text().lines()
  expect lines[20]
    == " ↖ Stag       ●  ●      ●         ●  ● │▂···◆····▂▂▂▂▂▂▂▂▆▆▆▆▆▆▆▆▆▆▆▆▆▆▆▆▆▆▆▆▆"
  expect lines[10].starts_with(" Stag would flinch")
}

test "a deer's lane is empty until it comes" {
  expect drawn(draw, Night.new(1)).text().lines().last_items(4).all(lane => lane.trim() == "│")
}

test "a caption says so when its deer has fled out of sight" {
  var tonight = Night.new(1)
  while not tonight.herd.any(visitor => visitor.nose().column < 0) { tonight.step() }
  expect drawn(draw, tonight).text().lines()[10].contains("Stag is away")
}

test "a caption says what the deer then does when its tube clacks" {
  var tonight = Night.new(each(0..8)), checked = 0
  for _ in 0..900 {
    before = tonight
    tonight.step()
    clack = tonight.clacks.last() else continue
    if clack.tick < tonight.now { continue }
    for i, visitor in before.herd {
      if visitor.tube != clack.tube { continue }
      expect forecast(visitor, clack.tick) == clack.impressions[i].reaction
      checked += 1
    }
  }

  expect checked >= 5
}

test "each lane has just the clacks that its own deer heard, and its own prediction" {
  var tonight = Night.new(each(0..4)), differing = 0
  for _ in 0..700 {
    tonight.step()
    if tonight.now % 30 == 0 { tonight.flip(layout.Gate.all[tonight.now / 30 % 3]) }
    if tonight.now % 10 != 0 { continue }
    lines = drawn(draw, tonight).text().lines()
    for visitor in tonight.herd {
      lane = lines[20 + Int(visitor.drawn_for)].char_list()
      heard = if visitor.ear.last_clack is none { 0 } else { visitor.ear.intervals.size + 1 }
      clacks = tonight.clacks.last_items(heard).map(clack => place(clack.tick, tonight))
      expected = visitor.ear.prediction().map(tick => place(tick, tonight))
      if visitor.ear.prediction() != tonight.herd[0].ear.prediction() { differing += 1 }
      for column in 9..=77 {
        expect (lane[column] == '◆') == (expected == column)
        expect (lane[column] == '●') == (expected != column and clacks.has(column))
      }
    }
  }

  expect differing > 0
}

test "the mark for a clack that made a deer bolt keeps its color when another shares its column" {
  tonight =
    play(Night.new(1), :scripted([(210, :right), (230, :middle), (340, :middle)]), until: 368)
  expect tonight.herd[1].tube is :upper_left and tonight.herd[1].activity is :fleeing(_)
  expect cells_in(ink.mood(:bolts), drawn(draw, tonight)).has(at(39, 20))
}

test "each mark has the color of its deer's strongest reaction to the clacks in that column" (
  seed: Int,
) {
  var tonight = Night.new(seed), rng = random.new(seed)
  while tonight.now < 900 {
    play_tick(edit tonight, :at_random(20), edit rng)
    if tonight.now % 49 != 0 { continue }
    frame = drawn(draw, tonight)
    lines = frame.text().lines()
    for i, visitor in tonight.herd {
      row = 20 + Int(visitor.drawn_for)
      for column, char in lines[row].char_list() {
        if char != '●' { continue }
        felt = tonight.clacks
          .filter(clack => place(clack.tick, tonight) == column)
          .filter_map(clack => clack.impressions.get(i)?.reaction)
        strongest = [Reaction.bolts, :flinches].first_where(reaction => felt.has(reaction))
        expect cells_in(ink.mood(strongest else :ignores), frame).has(at(column, row))
      }
    }
  }
}

test "a deer's lane stays in its row when it moves on, and its arrow and forecast follow it" {
  var tonight = night.with_herd([:upper_left, :upper_left, :lower_left, :upper_right], [5, 3, 0, 0])
  (row, name) = (20 + Int(tonight.herd[2].drawn_for), tonight.herd[2].kind.title)
  expect drawn(draw, tonight).text().lines()[row].starts_with(" ↙ {name}")
  while tonight.herd[2].activity is not :grazing or tonight.herd[2].tube is :lower_left {
    tonight.step()
  }

  lines = drawn(draw, tonight).text().lines()
  expect lines[row].starts_with(" ↗ {name}") and lines[row].ends_with("▆")
}

test "two deer at one bed have a lane each, and both point to it" {
  var tonight = night.second_night(seed: 1)
  while tonight.herd.size < 2 { tonight.step() }
  lines = drawn(draw, tonight).text().lines()
  expect lines[23].starts_with(" ↖ {tonight.herd[0].kind.title}")
  expect lines[20].starts_with(" ↖ {tonight.herd[1].kind.title}")
}
