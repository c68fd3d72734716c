import random
import ./game { playing }
import ./layout { Point, Tube, at }
import ./deer { Kind }
import ./night { Night }
import ./sprites
import ./testing/frames { cells_in, half_of }
import ./testing/players { Player, play, play_game_tick, play_tick }
import ./testing/screens { Screen }

test "a window that's too small says so, and the water waits until it's larger" {
  var screen = Screen.in_play()
  screen.session.resize(each((78, 24), (80, 23)))
  expect screen.text().contains("needs 79 columns")
  screen.wait(20)
  screen.session.resize((120, 40))
  expect screen.text().contains("◂S")
  screen.wait(28)
  expect screen.text().contains("50%")
}

test "deer face the beds from both sides, and the plants that are drawn are those still standing" {
  var screen = Screen.in_play()
  expect screen.text().count("✿") == 24
  for _ in 0..1000 { screen.game.step() }
  expect screen.game.tonight.surviving_plants() < 24
  expect screen.text().count("Ψ") == screen.game.tonight.surviving_plants()
  expect screen.text().contains("││   Ψ") and screen.text().contains("Ψ   ││")
}

test "a deer's nose and its tube's stone are drawn where fright is measured between them" {
  index = each(0..4)
  var screen = Screen.in_play()
  while screen.game.tonight.herd.get(index)?.activity != :grazing { screen.game.step() }
  visitor = screen.game.tonight.herd[index]
  (nose, stone) = (visitor.nose(), visitor.tube.stone())
  expect screen.char_at(stone.column, stone.row) == '●'
  expect nose.row == stone.row and (nose.column - stone.column).abs() == visitor.paces

  // Its muzzle is over that spot, and the next column toward the stone has the plant.
  expect screen.char_at(nose.column, nose.row - 2) is '▄' | '█'
  expect screen.char_at(nose.column + (stone.column - nose.column).sign(), nose.row - 1) == 'Ψ'
}

test "a pause stops the water and the gates, and the night goes on from where it was" {
  var screen = Screen.in_play()
  screen.wait(28)
  before = screen.text()
  screen.press(" s")
  screen.wait(50)
  expect screen.text().contains("Paused")
  screen.press(" ")
  expect screen.text() == before
  screen.wait(1)
  expect screen.game.tonight.now == 29
}

test "the top line counts the plants, and the moon tells the time" {
  var screen = Screen.in_play()
  expect screen.text().starts_with(" 24 of 24 plants        dusk ☾···················· dawn")
  for _ in 0..1200 { screen.game.step() }
  left = screen.text().count("Ψ")
  expect screen.text().starts_with(" {left} of 24 plants")
  expect screen.text().contains("dusk ··········☾·········· dawn")
}

test "after a night of leaving the gates alone, nothing is left and every deer knows the rhythm" {
  var screen = Screen.in_play()
  while screen.game.tonight.beds.sum(each_bed => each_bed.bites_left) > 1 { screen.game.step() }
  expect not screen.text().contains("survived")
  screen.wait(1)
  report = screen.text()
  expect screen.game.tonight.now < night.dawn and report.contains("·☾ dawn")
  expect report.contains("0 of 24 plants survived")
  eaten = report.split_text("Ate ").list()[1..].filter_map(rest => rest.words().first()?.to_int())
  expect eaten.size == 4 and eaten.sum() == 24
  expect report.contains("The season was lost.") and report.contains(" Night 1: 0 of 24\n")

  // The short interval is due next.
  expect screen.game.tonight.clacks.last_items(3).map(clack => clack.tick) == [1622, 1658, 1708]
  for name in ["Fawn", "Buck", "Doe", "Stag"] {
    expect report.contains("{name}: “0.7, 1.8, 2.5 seconds, and again.”")
  }
}

test "Enter, and no other key, leaves the report of a lost season, for a new one" {
  var screen = Screen.in_play()
  screen.wait(5)
  screen.press("\r")
  expect screen.game.tonight.now == 5
  for _ in 0..night.dawn { screen.game.step() }
  screen.press(" asd")
  screen.wait(5)
  expect screen.text().contains("survived")
  screen.press("\r")
  expect screen.text().contains("Night 1 of 5") and screen.text().count("✿") == 24
  expect screen.text().contains("eats a plant in 8 seconds")
  expect screen.game.tonight.all_deer().all(visitor => visitor.ear.intervals.is_empty())
  screen.press(" ")
  expect screen.text() == Screen.in_play().text()
  screen.wait(28)
  expect screen.text().contains("50%")
}

test "whatever keys are pressed, the plants that are drawn are those that dawn counts" {
  var screen = Screen.in_play(), rng = random.new(each(0..6))
  while screen.game.phase is :playing {
    screen.press(["a", "s", "d", "x", "\r", "  "][rng.below(6)])
    ticks_left = night.dawn - screen.game.tonight.now
    for _ in 0..rng.below(min(40, ticks_left)) { screen.game.step() }
    standing = screen.text().count("Ψ")
    expect standing == screen.game.tonight.surviving_plants()
    expect screen.text().starts_with(" {standing} of 24 plants")
    screen.wait(1)
  }

  expect screen.text().contains(" {screen.game.tonight.surviving_plants()} of 24 plants survived")
}

test "dawn gives its verdict on the night, and none on a season that goes on" {
  var screen = Screen.in_play(), rng = random.new(0)
  for _ in 0..night.dawn { screen.game.step() }
  screen.press("\r")
  screen.press(" ")
  while screen.game.phase is :playing {
    play_game_tick(edit screen.game, :drumming("SDA", 50), edit rng)
  }

  saved = screen.game.tonight.surviving_plants()
  expect 8 <= saved <= 14 and screen.text().contains("You caught them out now and then.")
  expect screen.text().contains(" {saved} of 24 plants survived the night\n")
  expect not screen.text().contains("season")
}

// Some nights of random flipping in a garden with two bare beds, so that deer share the others.
// This calls `check` with each picture in which two deer are at one bed, and the nearer of them
// first.
fn watch_pairs(seed: Int, check: fn(Night, Size, Size, List<Text>)) {
  var plants_by_bed: [Size; 4] = [6, 6, 0, 0], rng = random.new(seed), pairs = 0
  rng.shuffle(edit plants_by_bed)
  var tonight = night.with_plants(Night.new(seed), plants_by_bed)
  while tonight.now < 1200 and not tonight.is_over() {
    play_tick(edit tonight, :at_random(40), edit rng)
    if tonight.now % 5 != 0 or tonight.is_over() { continue }
    text = picture(playing(tonight)).text()
    for near, one in tonight.herd {
      for far, other in tonight.herd {
        is_nearer = (one.paces, Int(one.kind)) < (other.paces, Int(other.kind))
        if one.tube != other.tube or not is_nearer { continue }
        check(tonight, near, far, text.lines().map(line => half_of(line, one.tube)))
        pairs += 1
      }
    }
  }

  expect pairs >= 20
}

test "two deer at one bed both show their heads, and each has its own caption" {
  watch_pairs(each(0..12), (tonight, near, far, lines) => {
    row = tonight.herd[near].tube.stone().row
    for i in [near, far] {
      visitor = tonight.herd[i]
      reaction = deer.reaction_to(visitor.fright_from(visitor.tube, tonight.now))
      verb = ["ignore", "flinch", "bolt"][Int(reaction)]
      state = if visitor.paces >= 26 { "is away" } else { "would {verb}" }
      expect lines[row..=row + 1].any(line => line.contains("{visitor.kind.title} {state}"))

      // Further out, its head could be off the screen. One that's running past may cross the
      // other's.
      if visitor.paces > 13 or tonight.herd[near].activity is :fleeing(_) { continue }
      crown = sprites.crown(visitor.kind).trim()
      expect lines[row - 4..=row - 3].any(line => line.contains(crown))
    }
  })
}

test "two deer at one bed each show their own remark, in the order that they stand" {
  watch_pairs(each(0..12), (tonight, near, far, lines) => {
    // Further out, part of its remark could be off the screen.
    tube = tonight.herd[near].tube
    if tonight.herd[far].paces > if tonight.bed_by(tube).is_bare() { 12 } else { 16 } { return }
    remarks = (if tube.side is :left { [far, near] } else { [near, far] }).filter_map(i => {
      impression = try tonight.strongest_impression(i, tonight.now - 23, 24)
      match impression.reaction {
        :bolts => "!!!"
        :flinches => "?!"
        :ignores => if impression.missed_by <= 6 { "knew it" } else { "meh" }
      }
    })

    expect lines[tube.stone().row - 5].words().list().join(" ").contains(remarks.join(" "))
  })
}

test "dawn counts out of that dusk's plants, and Enter shows the next garden until Space" {
  var screen = Screen.in_play()
  screen.end_night_with([6 * 160, 2 * 160 + 80, 160, 0])
  expect screen.text().contains("10 of 24 plants survived")
  screen.press("\r")
  dusk = screen.text()
  lines = dusk.lines()
  expect [(7, Tube.upper_left), (7, :upper_right), (14, :lower_left), (14, :lower_right)].map(
    ((row, tube)) => half_of(lines[row], tube).count("✿")
  ) == [6, 4, 2, 0]
  expect dusk.starts_with(" 12 of 12 plants") and dusk.contains("Night 2 of 5")
  expect dusk.contains("eats a plant in 7 seconds") and dusk.contains("Press Space to begin")

  screen.press("asd\r")
  screen.wait(50)
  expect screen.text() == dusk
  screen.press(" ")
  screen.wait(28)
  expect screen.text().contains("50%") and not screen.text().contains("Press Space")
  screen.end_night_with([5 * 140, 4 * 140, 0, 0])
  expect screen.text().contains("9 of 12 plants survived")
}

test "the screen shows which night it is, at dusk, in play, in a pause and at dawn" {
  var screen = Screen.at_opening()
  for number in 1..=5 {
    for key in ["", " ", " ", " "] {
      screen.press(key)
      expect screen.text().contains("Night {number} of 5")
    }

    screen.end_night_with([1, 0, 0, 0])
    expect screen.text().contains("survived") and screen.text().contains("Night {number} of 5")
    screen.press("\r")
  }

  expect screen.text().contains("Night 1 of 5") and screen.text().count("✿") == 24
}

test "a season's last dawn says how it went, with each night's count and the best season" {
  var screen = Screen.at_opening()
  screen.play_season([24, 23, 20, 14, 13])
  expect screen.text().lines()[4..8].map(line => line.trim()) == [
    "13 of 15 plants survived the night. The season was won.",
    "The deer will tell their fawns about this garden.",
    "Night 1: 24 of 24 · 2: 23 of 24 · 3: 20 of 24 · 4: 14 of 21 · 5: 13 of 15",
    "Your best season was won with 13 plants.",
  ]

  screen.press("\r")
  screen.play_season([1, 0])
  expect screen.text().lines()[4..8].map(line => line.trim()) == [
    "0 of 2 plants survived the night. The season was lost.",
    "The deer got used to it.",
    "Night 1: 1 of 24 · 2: 0 of 2",
    "Your best season was won with 13 plants.",
  ]
}

test "the best season has the most nights survived, and then the most plants" {
  var screen = Screen.at_opening()
  seasons: List<(List<Size>, Str)> = [
    ([20, 20, 0], "lost on night 3"),
    ([4, 3, 2, 1, 0], "lost on night 5"),
    ([12, 11, 10, 9, 8], "won with 8 plants"),
    ([24, 0], "won with 8 plants"),
    ([9, 9, 9, 9, 9], "won with 9 plants"),
    ([24, 24, 24, 24, 1], "won with 9 plants"),
  ]

  for (counts, best) in seasons {
    screen.play_season(counts)
    expect screen.text().contains("Your best season was {best}.")
    screen.press("\r")
  }
}

// The rows above the lanes and their legend.
const garden_rows = 19

fn coat_in_garden(kind: Kind, frame: Frame) -> List<Point> {
  cells_in(ink.coat(kind), frame).filter(cell => cell.row < garden_rows)
}

fn is_said_to_be_away(kind: Kind, frame: Frame) -> Bool {
  frame.text().contains("{kind.title} is away")
}

test "a deer that leaves a bare bed and lies down isn't seen from when it's away until dawn" {
  set_time_limit(120s)

  // The opposite corner has the last two plants, and two deer. The fourth deer has a bare bed too.
  (index, bare) = (each(0..4), each(0..4))
  var tubes = [Tube.all[3 - bare]; 4], plants_by_bed: [Size; 4] = [0; 4]
  tubes[index] = Tube.all[bare]
  tubes[3 - index] = Tube.all[(bare + 2) % 4]
  plants_by_bed[3 - bare] = 2
  var tonight = night.with_herd(tubes, plants_by_bed)
  kind = tonight.herd[index].kind
  while not is_said_to_be_away(kind, picture(playing(tonight))) { tonight.step() }
  while not tonight.is_over() {
    frame = picture(playing(tonight))
    expect is_said_to_be_away(kind, frame)
    expect coat_in_garden(kind, frame) == []
    expect not frame.text().contains("z")
    tonight.step()
  }

  expect tonight.herd[index].activity is :resting and tonight.herd[index].tube == Tube.all[bare]
}

// Checks the whole picture against where the rules have each deer.
fn expect_deer_in_their_places(tonight: Night) {
  frame = picture(playing(tonight))
  for visitor in tonight.herd {
    cells = coat_in_garden(visitor.kind, frame)
    is_away = is_said_to_be_away(visitor.kind, frame)
    expect is_away == (visitor.paces >= 26)
    if is_away { expect cells == [] }

    // It's nine columns long and four rows tall. A companion in front may move it four further out.
    is_in_front = tonight.companion_of(visitor).map(other => other.paces > visitor.paces) else true
    furthest = visitor.paces + if is_in_front { 8 } else { 12 }
    stone = visitor.tube.stone()
    for cell in cells {
      expect visitor.paces <= (cell.column - stone.column) * visitor.tube.side.outward <= furthest
      expect 1 <= stone.row - cell.row <= 4
    }

    if is_in_front and not is_away { expect not cells.is_empty() }
  }
}

test "all through a season, a deer is seen only where it is, and not at all while it's away" (
  seed: Int,
  is_idle: Bool,
) {
  set_time_limit(120s)
  var game = Game.new(seed), rng = random.new(seed)
  spell = rng.between(5, 60)
  player: Player = if is_idle { :hands_off } else { :at_random(spell) }
  while game.best is none {
    game.go_on()
    game.toggle()
    while game.phase is :playing {
      if rng.below(25) == 0 { expect_deer_in_their_places(game.tonight) }
      play_game_tick(edit game, player, edit rng)
    }
  }
}

test "of a deer that lies down as it comes, only its caption and its lane appear" {
  dusk = night.with_plants(Night.new(1).following(each(0..5)), [0, 0, 0, 3])
  var tonight = night.with_draw(dusk, [:lower_left, :upper_right, :lower_right, :upper_left])
  kind = tonight.all_deer()[1].kind
  while tonight.herd.size < 2 {
    expect not picture(playing(tonight)).text().contains(kind.title)
    tonight.step()
  }

  expect tonight.herd[1].activity is :resting
  while not tonight.is_over() {
    frame = picture(playing(tonight))
    text = frame.text()
    expect half_of(text.lines()[10], :upper_right).contains("{kind.title} is away")
    expect text.lines()[21].starts_with(" ↗ {kind.title}")
    expect coat_in_garden(kind, frame) == [] and not text.contains("z")
    tonight.step()
  }
}

test "of two deer that leave one bed, the one that has lain down isn't drawn through the other" {
  both = night.with_herd([:upper_left, :upper_left, :lower_right, :lower_right], [0, 0, 0, 2])
  var tonight = night.with_head_start(both, index: 0)
  while tonight.herd[1].paces < 15 { tonight.step() }
  expect tonight.herd[0].activity is :resting
  walking = picture(playing(tonight)).text()
  expect walking.lines()[5..=8].map(line => line.char_list()[..12].map(c => "{c}").join("")) == [
    "   ╚╦╝      ",
    "  ▄██       ",
    "    ▀█████▀ ",
    "     ││ ││  ",
  ]

  expect walking.contains("Fawn is away") and walking.contains("Stag would")

  while tonight.herd[1].activity is not :resting { tonight.step() }
  frame = picture(playing(tonight))
  for kind in [Kind.fawn, :stag] {
    expect is_said_to_be_away(kind, frame) and coat_in_garden(kind, frame) == []
  }
}

test "a deer at the edge of the woods flinches in its lane, and isn't seen in the garden" {
  start = night.with_herd([:upper_left, :lower_right, :lower_left, :lower_right], [0, 0, 0, 2])
  var tonight = play(start, :hands_off, until: 900)
  var activities = List<deer.Activity>()
  while tonight.now < 1100 {
    // This holds the upper left tube back until five seconds after the fawn expects a clack.
    if tonight.now is 900 | 997 { tonight.flip(:left) }
    prediction = tonight.herd[0].ear.prediction()
    tonight.step()
    frame = picture(playing(tonight))
    expect tonight.herd[0].paces == 26 and is_said_to_be_away(:fawn, frame)
    expect coat_in_garden(:fawn, frame) == [] and not frame.text().lines()[4].contains("?!")
    if tonight.now is 1049 | 1050 | 1100 { activities.push(tonight.herd[0].activity) }
    if tonight.now != 1050 { continue }
    expect prediction == 950 and tonight.clacks.last()?.tube == :upper_left
    lane = 20 + Int(tonight.herd[0].drawn_for)
    expect frame.text().lines()[lane].char_list()[39] == '●'
    expect cells_in(ink.mood(:flinches), frame).has(at(39, lane))
  }

  expect activities is [:resting, :frozen(_), :resting]
}

test "a deer that's lying in the woods when the last plant goes lies down in its portrait" {
  tonight = night.with_herd([:lower_right, :upper_left, :lower_right, :lower_left], [0, 0, 0, 1])
  var game = playing(tonight)
  while game.phase is :playing { game.step() }
  expect game.tonight.surviving_plants() == 0 and game.tonight.herd[1].activity is :resting
  expect picture(game).text().lines()[13..16] == [
    "    z  ╚╦╝    Stag: “2.5, 0.7, 1.8 seconds, and again.”",
    "        ██▄   ●─────────●─●───────●─────────●─●───────●─────────●─●───────●─",
    "  ▀█████▀     Ate 0 plants, bolted 0 times, and saw 44 of 50 clacks coming.",
  ]
}

test "the same keys at the same moments give the same season, whether or not it's drawn" {
  set_time_limit(120s)
  var screen = Screen.at_opening(), unseen = Game.new(1), has_lain_down = false
  while unseen.best is none {
    screen.press("\r")
    screen.press(" ")
    unseen.go_on()
    unseen.toggle()
    while unseen.phase is :playing {
      if unseen.tonight.now % 50 == 49 {
        gate = Gate.all[unseen.tonight.now / 50 % 3]
        screen.press("{gate_key(gate)}")
        unseen.flip(gate)
      }

      screen.wait(1)
      unseen.step()
      if unseen.tonight.herd.any(visitor => visitor.activity is :resting) { has_lain_down = true }
    }

    expect screen.game.tonight.clacks == unseen.tonight.clacks
    expect screen.text() == Screen { ..Screen.at_opening(), game: unseen }.text()
  }

  expect has_lain_down
  expect unseen.counts.map(count => count.survivors) == [9, 4, 2, 0]
}

test "a deer's arrow, caption and forecast go to the next bed as its second run ends, in its own lane" {
  var tonight = night.with_herd(Tube.all, [6, 6, 6, 6])
  expect night.bed_after_scare(edit tonight, 0) is :upper_left

  // This holds the upper left tube back until five seconds after the fawn expects a clack.
  tonight = play(tonight, :scripted([(1200, :left), (1297, :left)]), until: 1349)
  expect tonight.herd[0].activity is :grazing and tonight.herd[0].paces == 13
  expect tonight.herd[0].ear.prediction() == 1250
  tonight.step()
  var prediction = tonight.herd[0].ear.prediction()
  while tonight.herd[0].activity is :fleeing(_) {
    text = picture(playing(tonight)).text()
    expect text.lines()[20].starts_with(" ↖ Fawn")
    expect half_of(text.lines()[10], :upper_left).contains("Fawn")
    prediction = tonight.herd[0].ear.prediction()
    tonight.step()
  }

  expect tonight.herd[0].paces == 66 and tonight.herd[0].ear.prediction() == prediction
  moved = picture(playing(tonight)).text()
  expect moved.lines()[20].starts_with(" ↗ Fawn") and moved.count("Fawn") == 2
  expect half_of(moved.lines()[10], :upper_right).contains("Fawn is away")

  // Only the upper right tube could cause the bolt that its lane then forecasts.
  while tonight.herd[0].paces > 13 { tonight.step() }
  expect_deer_in_their_places(tonight)
  expect picture(playing(tonight)).text().lines()[20].ends_with("▆")
}

test "a deer that bolts four times moves on twice, and dawn counts all four" {
  var tonight = night.with_herd(Tube.all, [6, 6, 6, 6])
  for expected in [Tube.upper_left, :upper_right, :upper_right, :lower_right] {
    expect night.bed_after_scare(edit tonight, 0) == expected
  }

  var game = playing(tonight)
  while game.phase is :playing { game.step() }
  expect game.tonight.herd[1..].all(other => other.bolts_tonight < 2)
  report = picture(game).text()
  expect report.lines()[9].contains("Fawn: ") and report.lines()[11].contains("bolted 4 times")
}

test "dawn's verdict on a night that began with 24 plants goes by how many survived" {
  (survivors, verdict) = each(
    (1, "The deer thank you for the music, and for dinner."),
    (7, "The deer thank you for the music, and for dinner."),
    (8, "You caught them out now and then."),
    (14, "You caught them out now and then."),
    (15, "It was a nervous night in the woods."),
    (19, "It was a nervous night in the woods."),
    (20, "The deer will tell their fawns about this garden."),
  )

  var screen = Screen.at_opening()
  screen.play_season([survivors])
  expect screen.text().lines()[5..7].map(line => line.trim())
    == ["{survivors} of 24 plants survived the night", verdict]
}

test "dawn's verdict on a later night goes by the share of that dusk's plants" {
  (survivors, verdict) = each(
    (3, "The deer thank you for the music, and for dinner."),
    (4, "You caught them out now and then."),
  )

  var screen = Screen.in_play()
  screen.end_night_with([6 * 160, 4 * 160, 160, 0])
  screen.press("\r")
  screen.play_season([survivors])
  expect screen.text().lines()[5..7].map(line => line.trim())
    == ["{survivors} of 13 plants survived the night", verdict]
}

test "a season that one plant survives was won with 1 plant, in the singular" {
  var screen = Screen.at_opening()
  screen.play_season([1, 1, 1, 1, 1])
  expect screen.text().lines()[7].trim() == "Your best season was won with 1 plant."
}

test "the first bite takes a plant's flower, but it keeps its stem and still counts" {
  var screen = Screen.in_play()
  while not screen.game.tonight.herd.any(visitor => visitor.activity is :grazing) {
    expect screen.text().count("✿") == 24
    screen.wait(1)
  }

  text = screen.text()
  expect text.count("✿") == 23 and text.count("Ψ") == 24 and text.starts_with(" 24 of 24 plants")
}

test "the top line ends with what the keys do, at the start, at dusk, in play, in a pause and at dawn" {
  var screen = Screen.at_opening()
  for _ in 1..=5 {
    for (key, help) in [("", "begin"), (" ", "pause"), (" ", "go on"), (" ", "pause")] {
      screen.press(key)
      expect screen.text().lines()[0].ends_with("Space {help}  Q quit")
    }

    screen.end_night_with([1, 0, 0, 0])
    expect screen.text().lines()[0].ends_with("Enter go on  Q quit")
    screen.press("\r")
  }

  expect screen.text().lines()[0].ends_with("Space begin  Q quit")
}

test "a larger window has the same picture in its middle, with only blanks around it" {
  var screen = Screen.at_opening()
  screen.session.resize((79, 24))
  var expected = Frame.new((120, 40))
  for row, line in screen.text().lines() { expected.put(20, 8 + row, line, ink.plain) }
  screen.session.resize((120, 40))
  expect screen.text().contains("Press Space to begin") and screen.text() == expected.text()
}
