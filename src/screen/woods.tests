// Deer that go to the woods, where they aren't seen, and come back at another bed.
import random
import extra/tui { Frame }
import /src/deer { Kind }
import /src/game { Game, playing }
import /src/ink
import /src/layout { Point, Tube, at }
import /src/night { Night }
import /src/testing/frames { cells_in, half_of }
import /src/testing/players { Player, play, play_game_tick }
import /src/view { picture }

// The rows above the lanes and their legend.
const garden_rows = 19

fn coat_in_garden(kind: Kind, frame: Frame) -> List<Point> {
  cells_in(ink.coat(kind), frame).filter(cell => cell.row < garden_rows)
}

fn is_said_to_be_away(kind: Kind, frame: Frame) -> Bool {
  frame.text().contains("{kind.title} is away")
}

// Checks the whole picture against where the rules have each deer.
fn expect_deer_in_their_places(tonight: Night) {
  frame = picture(playing(tonight))
  for visitor in tonight.herd {
    cells = coat_in_garden(visitor.kind, frame)
    is_away = is_said_to_be_away(visitor.kind, frame)
    expect is_away == (visitor.paces >= 26)
    if is_away { expect cells == [] }

    // It's nine columns long and four rows tall. A companion in front may move it four further out.
    is_in_front = tonight.companion_of(visitor).map(other => other.paces > visitor.paces) else true
    furthest = visitor.paces + if is_in_front { 8 } else { 12 }
    stone = visitor.tube.stone()
    for cell in cells {
      expect visitor.paces <= (cell.column - stone.column) * visitor.tube.side.outward <= furthest
      expect 1 <= stone.row - cell.row <= 4
    }

    if is_in_front and not is_away { expect not cells.is_empty() }
  }
}

test "all through a season, a deer is seen only where it is, and not at all while it's away" (
  seed: Int,
  is_idle: Bool,
) {
  set_time_limit(120s)
  var game = Game.new(seed), rng = random.new(seed)
  spell = rng.between(5, 60)
  player: Player = if is_idle { :hands_off } else { :at_random(spell) }
  while game.best is none {
    game.go_on()
    game.toggle()
    while game.phase is :playing {
      if rng.below(25) == 0 { expect_deer_in_their_places(game.tonight) }
      play_game_tick(edit game, player, edit rng)
    }
  }
}

test "a deer that leaves a bare bed and lies down isn't seen from when it's away until dawn" {
  set_time_limit(120s)

  // The opposite corner has the last two plants, and two deer. The fourth deer has a bare bed too.
  (index, bare) = (each(0..4), each(0..4))
  var tubes = [Tube.all[3 - bare]; 4], plants_by_bed: [Size; 4] = [0; 4]
  tubes[index] = Tube.all[bare]
  tubes[3 - index] = Tube.all[(bare + 2) % 4]
  plants_by_bed[3 - bare] = 2
  var tonight = night.with_herd(tubes, plants_by_bed)
  kind = tonight.herd[index].kind
  while not is_said_to_be_away(kind, picture(playing(tonight))) { tonight.step() }
  while not tonight.is_over() {
    frame = picture(playing(tonight))
    expect is_said_to_be_away(kind, frame)
    expect coat_in_garden(kind, frame) == []
    expect not frame.text().contains("z")
    tonight.step()
  }

  expect tonight.herd[index].activity is :resting and tonight.herd[index].tube == Tube.all[bare]
}

test "of a deer that lies down as it comes, only its caption and its lane appear" {
  dusk = night.with_plants(Night.new(1).following(each(0..5)), [0, 0, 0, 3])
  var tonight = night.with_draw(dusk, [:lower_left, :upper_right, :lower_right, :upper_left])
  kind = tonight.all_deer()[1].kind
  while tonight.herd.size < 2 {
    expect not picture(playing(tonight)).text().contains(kind.title)
    tonight.step()
  }

  expect tonight.herd[1].activity is :resting
  while not tonight.is_over() {
    frame = picture(playing(tonight))
    text = frame.text()
    expect half_of(text.lines()[10], :upper_right).contains("{kind.title} is away")
    expect text.lines()[21].starts_with(" ↗ {kind.title}")
    expect coat_in_garden(kind, frame) == [] and not text.contains("z")
    tonight.step()
  }
}

test "of two deer that leave one bed, the one that has lain down isn't drawn through the other" {
  both = night.with_herd([:upper_left, :upper_left, :lower_right, :lower_right], [0, 0, 0, 2])
  var tonight = night.with_head_start(both, index: 0)
  while tonight.herd[1].paces < 15 { tonight.step() }
  expect tonight.herd[0].activity is :resting
  walking = picture(playing(tonight)).text()
  expect walking.lines()[5..=8].map(line => line.char_list()[..12].map(c => "{c}").join("")) == [
    "   ╚╦╝      ",
    "  ▄██       ",
    "    ▀█████▀ ",
    "     ││ ││  ",
  ]

  expect walking.contains("Fawn is away") and walking.contains("Stag would")

  while tonight.herd[1].activity is not :resting { tonight.step() }
  frame = picture(playing(tonight))
  for kind in [Kind.fawn, :stag] {
    expect is_said_to_be_away(kind, frame) and coat_in_garden(kind, frame) == []
  }
}

test "a deer at the edge of the woods flinches in its lane, and isn't seen in the garden" {
  start = night.with_herd([:upper_left, :lower_right, :lower_left, :lower_right], [0, 0, 0, 2])
  var tonight = play(start, :hands_off, until: 900)
  var activities = List<deer.Activity>()
  while tonight.now < 1100 {
    // This holds the upper left tube back until five seconds after the fawn expects a clack.
    if tonight.now is 900 | 997 { tonight.flip(:left) }
    prediction = tonight.herd[0].ear.prediction()
    tonight.step()
    frame = picture(playing(tonight))
    expect tonight.herd[0].paces == 26 and is_said_to_be_away(:fawn, frame)
    expect coat_in_garden(:fawn, frame) == [] and not frame.text().lines()[4].contains("?!")
    if tonight.now is 1049 | 1050 | 1100 { activities.push(tonight.herd[0].activity) }
    if tonight.now != 1050 { continue }
    expect prediction == 950 and tonight.clacks.last()?.tube == :upper_left
    lane = 20 + Int(tonight.herd[0].drawn_for)
    expect frame.text().lines()[lane].char_list()[39] == '●'
    expect cells_in(ink.mood(:flinches), frame).has(at(39, lane))
  }

  expect activities is [:resting, :frozen(_), :resting]
}

test "a deer's arrow, caption and forecast go to the next bed as its second run ends, in its own lane" {
  var tonight = night.with_herd(Tube.all, [6, 6, 6, 6])
  expect night.bed_after_scare(edit tonight, 0) is :upper_left

  // This holds the upper left tube back until five seconds after the fawn expects a clack.
  tonight = play(tonight, :scripted([(1200, :left), (1297, :left)]), until: 1349)
  expect tonight.herd[0].activity is :grazing and tonight.herd[0].paces == 13
  expect tonight.herd[0].ear.prediction() == 1250
  tonight.step()
  var prediction = tonight.herd[0].ear.prediction()
  while tonight.herd[0].activity is :fleeing(_) {
    text = picture(playing(tonight)).text()
    expect text.lines()[20].starts_with(" ↖ Fawn")
    expect half_of(text.lines()[10], :upper_left).contains("Fawn")
    prediction = tonight.herd[0].ear.prediction()
    tonight.step()
  }

  expect tonight.herd[0].paces == 66 and tonight.herd[0].ear.prediction() == prediction
  moved = picture(playing(tonight)).text()
  expect moved.lines()[20].starts_with(" ↗ Fawn") and moved.count("Fawn") == 2
  expect half_of(moved.lines()[10], :upper_right).contains("Fawn is away")

  // Only the upper right tube could cause the bolt that its lane then forecasts.
  while tonight.herd[0].paces > 13 { tonight.step() }
  expect_deer_in_their_places(tonight)
  expect picture(playing(tonight)).text().lines()[20].ends_with("▆")
}
