// The plants, and the deer that stand at them, alone or in pairs.
import random
import /src/deer
import /src/game { playing }
import /src/night { Night }
import /src/sprites
import /src/testing/frames { half_of }
import /src/testing/players { play_tick }
import /src/testing/screens { Screen }
import /src/view { picture }

test "deer face the beds from both sides, and the plants that are drawn are those still standing" {
  var screen = Screen.in_play()
  expect screen.text().count("✿") == 24
  for _ in 0..1000 { screen.game.step() }
  expect screen.game.tonight.surviving_plants() < 24
  expect screen.text().count("Ψ") == screen.game.tonight.surviving_plants()
  expect screen.text().contains("││   Ψ") and screen.text().contains("Ψ   ││")
}

test "the first bite takes a plant's flower, but it keeps its stem and still counts" {
  var screen = Screen.in_play()
  while not screen.game.tonight.herd.any(visitor => visitor.activity is :grazing) {
    expect screen.text().count("✿") == 24
    screen.wait(1)
  }

  text = screen.text()
  expect text.count("✿") == 23 and text.count("Ψ") == 24 and text.starts_with(" 24 of 24 plants")
}

test "whatever keys are pressed, the plants that are drawn are those that dawn counts" {
  var screen = Screen.in_play(), rng = random.new(each(0..6))
  while screen.game.phase is :playing {
    screen.press(["a", "s", "d", "x", "\r", "  "][rng.below(6)])
    ticks_left = night.dawn - screen.game.tonight.now
    for _ in 0..rng.below(min(40, ticks_left)) { screen.game.step() }
    standing = screen.text().count("Ψ")
    expect standing == screen.game.tonight.surviving_plants()
    expect screen.text().starts_with(" {standing} of 24 plants")
    screen.wait(1)
  }

  expect screen.text().contains(" {screen.game.tonight.surviving_plants()} of 24 plants survived")
}

test "a deer's nose and its tube's stone are drawn where fright is measured between them" {
  index = each(0..4)
  var screen = Screen.in_play()
  while screen.game.tonight.herd.get(index)?.activity != :grazing { screen.game.step() }
  visitor = screen.game.tonight.herd[index]
  (nose, stone) = (visitor.nose(), visitor.tube.stone())
  expect screen.char_at(stone.column, stone.row) == '●'
  expect nose.row == stone.row and (nose.column - stone.column).abs() == visitor.paces

  // Its muzzle is over that spot, and the next column toward the stone has the plant.
  expect screen.char_at(nose.column, nose.row - 2) is '▄' | '█'
  expect screen.char_at(nose.column + (stone.column - nose.column).sign(), nose.row - 1) == 'Ψ'
}

// Some nights of random flipping in a garden with two bare beds, so that deer share the others.
// This calls `check` with each picture in which two deer are at one bed, and the nearer of them
// first.
fn watch_pairs(seed: Int, check: fn(Night, Size, Size, List<Text>)) {
  var plants_by_bed: [Size; 4] = [6, 6, 0, 0], rng = random.new(seed), pairs = 0
  rng.shuffle(edit plants_by_bed)
  var tonight = night.with_plants(Night.new(seed), plants_by_bed)
  while tonight.now < 1200 and not tonight.is_over() {
    play_tick(edit tonight, :at_random(40), edit rng)
    if tonight.now % 5 != 0 or tonight.is_over() { continue }
    text = picture(playing(tonight)).text()
    for near, one in tonight.herd {
      for far, other in tonight.herd {
        is_nearer = (one.paces, Int(one.kind)) < (other.paces, Int(other.kind))
        if one.tube != other.tube or not is_nearer { continue }
        check(tonight, near, far, text.lines().map(line => half_of(line, one.tube)))
        pairs += 1
      }
    }
  }

  expect pairs >= 20
}

test "two deer at one bed both show their heads, and each has its own caption" {
  watch_pairs(each(0..12), (tonight, near, far, lines) => {
    row = tonight.herd[near].tube.stone().row
    for i in [near, far] {
      visitor = tonight.herd[i]
      reaction = deer.reaction_to(visitor.fright_from(visitor.tube, tonight.now))
      verb = ["ignore", "flinch", "bolt"][Int(reaction)]
      state = if visitor.paces >= 26 { "is away" } else { "would {verb}" }
      expect lines[row..=row + 1].any(line => line.contains("{visitor.kind.title} {state}"))

      // Further out, its head could be off the screen. One that's running past may cross the
      // other's.
      if visitor.paces > 13 or tonight.herd[near].activity is :fleeing(_) { continue }
      crown = sprites.crown(visitor.kind).trim()
      expect lines[row - 4..=row - 3].any(line => line.contains(crown))
    }
  })
}

test "two deer at one bed each show their own remark, in the order that they stand" {
  watch_pairs(each(0..12), (tonight, near, far, lines) => {
    // Further out, part of its remark could be off the screen.
    tube = tonight.herd[near].tube
    if tonight.herd[far].paces > if tonight.bed_by(tube).is_bare() { 12 } else { 16 } { return }
    remarks = (if tube.side is :left { [far, near] } else { [near, far] }).filter_map(i => {
      impression = try tonight.strongest_impression(i, tonight.now - 23, 24)
      match impression.reaction {
        :bolts => "!!!"
        :flinches => "?!"
        :ignores => if impression.missed_by <= 6 { "knew it" } else { "meh" }
      }
    })

    expect lines[tube.stone().row - 5].words().list().join(" ").contains(remarks.join(" "))
  })
}
