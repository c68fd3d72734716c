import random
import ./game { playing }
import ./layout { Tube }
import ./night { Night }
import ./testing/frames { half_of }
import ./testing/players { play_game_tick }
import ./testing/screens { Screen }

test "a window that's too small says so, and the water waits until it's larger" {
  var screen = Screen.in_play()
  screen.session.resize(each((78, 24), (80, 23)))
  expect screen.text().contains("needs 79 columns")
  screen.wait(20)
  screen.session.resize((120, 40))
  expect screen.text().contains("◂S")
  screen.wait(28)
  expect screen.text().contains("50%")
}

test "a pause stops the water and the gates, and the night goes on from where it was" {
  var screen = Screen.in_play()
  screen.wait(28)
  before = screen.text()
  screen.press(" s")
  screen.wait(50)
  expect screen.text().contains("Paused")
  screen.press(" ")
  expect screen.text() == before
  screen.wait(1)
  expect screen.game.tonight.now == 29
}

test "the top line counts the plants, and the moon tells the time" {
  var screen = Screen.in_play()
  expect screen.text().starts_with(" 24 of 24 plants        dusk ☾···················· dawn")
  for _ in 0..1200 { screen.game.step() }
  left = screen.text().count("Ψ")
  expect screen.text().starts_with(" {left} of 24 plants")
  expect screen.text().contains("dusk ··········☾·········· dawn")
}

test "after a night of leaving the gates alone, nothing is left and every deer knows the rhythm" {
  var screen = Screen.in_play()
  while screen.game.tonight.beds.sum(each_bed => each_bed.bites_left) > 1 { screen.game.step() }
  expect not screen.text().contains("survived")
  screen.wait(1)
  report = screen.text()
  expect screen.game.tonight.now < night.dawn and report.contains("·☾ dawn")
  expect report.contains("0 of 24 plants survived")
  eaten = report.split_text("Ate ").list()[1..].filter_map(rest => rest.words().first()?.to_int())
  expect eaten.size == 4 and eaten.sum() == 24
  expect report.contains("The season was lost.") and report.contains(" Night 1: 0 of 24\n")

  // The short interval is due next.
  expect screen.game.tonight.clacks.last_items(3).map(clack => clack.tick) == [1622, 1658, 1708]
  for name in ["Fawn", "Buck", "Doe", "Stag"] {
    expect report.contains("{name}: “0.7, 1.8, 2.5 seconds, and again.”")
  }
}

test "Enter, and no other key, leaves the report of a lost season, for a new one" {
  var screen = Screen.in_play()
  screen.wait(5)
  screen.press("\r")
  expect screen.game.tonight.now == 5
  for _ in 0..night.dawn { screen.game.step() }
  screen.press(" asd")
  screen.wait(5)
  expect screen.text().contains("survived")
  screen.press("\r")
  expect screen.text().contains("Night 1 of 5") and screen.text().count("✿") == 24
  expect screen.text().contains("eats a plant in 8 seconds")
  expect screen.game.tonight.all_deer().all(visitor => visitor.ear.intervals.is_empty())
  screen.press(" ")
  expect screen.text() == Screen.in_play().text()
  screen.wait(28)
  expect screen.text().contains("50%")
}

test "dawn gives its verdict on the night, and none on a season that goes on" {
  var screen = Screen.in_play(), rng = random.new(0)
  for _ in 0..night.dawn { screen.game.step() }
  screen.press("\r")
  screen.press(" ")
  while screen.game.phase is :playing {
    play_game_tick(edit screen.game, :drumming("SDA", 50), edit rng)
  }

  saved = screen.game.tonight.surviving_plants()
  expect 8 <= saved <= 14 and screen.text().contains("You caught them out now and then.")
  expect screen.text().contains(" {saved} of 24 plants survived the night\n")
  expect not screen.text().contains("season")
}

test "dawn counts out of that dusk's plants, and Enter shows the next garden until Space" {
  var screen = Screen.in_play()
  screen.end_night_with([6 * 160, 2 * 160 + 80, 160, 0])
  expect screen.text().contains("10 of 24 plants survived")
  screen.press("\r")
  dusk = screen.text()
  lines = dusk.lines()
  expect [(7, Tube.upper_left), (7, :upper_right), (14, :lower_left), (14, :lower_right)].map(
    ((row, tube)) => half_of(lines[row], tube).count("✿")
  ) == [6, 4, 2, 0]
  expect dusk.starts_with(" 12 of 12 plants") and dusk.contains("Night 2 of 5")
  expect dusk.contains("eats a plant in 7 seconds") and dusk.contains("Press Space to begin")

  screen.press("asd\r")
  screen.wait(50)
  expect screen.text() == dusk
  screen.press(" ")
  screen.wait(28)
  expect screen.text().contains("50%") and not screen.text().contains("Press Space")
  screen.end_night_with([5 * 140, 4 * 140, 0, 0])
  expect screen.text().contains("9 of 12 plants survived")
}

test "the screen shows which night it is, at dusk, in play, in a pause and at dawn" {
  var screen = Screen.at_opening()
  for number in 1..=5 {
    for key in ["", " ", " ", " "] {
      screen.press(key)
      expect screen.text().contains("Night {number} of 5")
    }

    screen.end_night_with([1, 0, 0, 0])
    expect screen.text().contains("survived") and screen.text().contains("Night {number} of 5")
    screen.press("\r")
  }

  expect screen.text().contains("Night 1 of 5") and screen.text().count("✿") == 24
}

test "a season's last dawn says how it went, with each night's count and the best season" {
  var screen = Screen.at_opening()
  screen.play_season([24, 23, 20, 14, 13])
  expect screen.text().lines()[4..8].map(line => line.trim()) == [
    "13 of 15 plants survived the night. The season was won.",
    "The deer will tell their fawns about this garden.",
    "Night 1: 24 of 24 · 2: 23 of 24 · 3: 20 of 24 · 4: 14 of 21 · 5: 13 of 15",
    "Your best season was won with 13 plants.",
  ]

  screen.press("\r")
  screen.play_season([1, 0])
  expect screen.text().lines()[4..8].map(line => line.trim()) == [
    "0 of 2 plants survived the night. The season was lost.",
    "The deer got used to it.",
    "Night 1: 1 of 24 · 2: 0 of 2",
    "Your best season was won with 13 plants.",
  ]
}

test "the best season has the most nights survived, and then the most plants" {
  var screen = Screen.at_opening()
  seasons: List<(List<Size>, Str)> = [
    ([20, 20, 0], "lost on night 3"),
    ([4, 3, 2, 1, 0], "lost on night 5"),
    ([12, 11, 10, 9, 8], "won with 8 plants"),
    ([24, 0], "won with 8 plants"),
    ([9, 9, 9, 9, 9], "won with 9 plants"),
    ([24, 24, 24, 24, 1], "won with 9 plants"),
  ]

  for (counts, best) in seasons {
    screen.play_season(counts)
    expect screen.text().contains("Your best season was {best}.")
    screen.press("\r")
  }
}

test "a deer that's lying in the woods when the last plant goes lies down in its portrait" {
  tonight = night.with_herd([:lower_right, :upper_left, :lower_right, :lower_left], [0, 0, 0, 1])
  var game = playing(tonight)
  while game.phase is :playing { game.step() }
  expect game.tonight.surviving_plants() == 0 and game.tonight.herd[1].activity is :resting
  expect picture(game).text().lines()[13..16] == [
    "    z  ╚╦╝    Stag: “2.5, 0.7, 1.8 seconds, and again.”",
    "        ██▄   ●─────────●─●───────●─────────●─●───────●─────────●─●───────●─",
    "  ▀█████▀     Ate 0 plants, bolted 0 times, and saw 44 of 50 clacks coming.",
  ]
}

test "the same keys at the same moments give the same season, whether or not it's drawn" {
  set_time_limit(120s)
  var screen = Screen.at_opening(), unseen = Game.new(1), has_lain_down = false
  while unseen.best is none {
    screen.press("\r")
    screen.press(" ")
    unseen.go_on()
    unseen.toggle()
    while unseen.phase is :playing {
      if unseen.tonight.now % 50 == 49 {
        gate = Gate.all[unseen.tonight.now / 50 % 3]
        screen.press("{gate_key(gate)}")
        unseen.flip(gate)
      }

      screen.wait(1)
      unseen.step()
      if unseen.tonight.herd.any(visitor => visitor.activity is :resting) { has_lain_down = true }
    }

    expect screen.game.tonight.clacks == unseen.tonight.clacks
    expect screen.text() == Screen { ..Screen.at_opening(), game: unseen }.text()
  }

  expect has_lain_down
  expect unseen.counts.map(count => count.survivors) == [9, 4, 2, 0]
}

test "a deer that bolts four times moves on twice, and dawn counts all four" {
  var tonight = night.with_herd(Tube.all, [6, 6, 6, 6])
  for expected in [Tube.upper_left, :upper_right, :upper_right, :lower_right] {
    expect night.bed_after_scare(edit tonight, 0) == expected
  }

  var game = playing(tonight)
  while game.phase is :playing { game.step() }
  expect game.tonight.herd[1..].all(other => other.bolts_tonight < 2)
  report = picture(game).text()
  expect report.lines()[9].contains("Fawn: ") and report.lines()[11].contains("bolted 4 times")
}

test "dawn's verdict on a night that began with 24 plants goes by how many survived" {
  (survivors, verdict) = each(
    (1, "The deer thank you for the music, and for dinner."),
    (7, "The deer thank you for the music, and for dinner."),
    (8, "You caught them out now and then."),
    (14, "You caught them out now and then."),
    (15, "It was a nervous night in the woods."),
    (19, "It was a nervous night in the woods."),
    (20, "The deer will tell their fawns about this garden."),
  )

  var screen = Screen.at_opening()
  screen.play_season([survivors])
  expect screen.text().lines()[5..7].map(line => line.trim())
    == ["{survivors} of 24 plants survived the night", verdict]
}

test "dawn's verdict on a later night goes by the share of that dusk's plants" {
  (survivors, verdict) = each(
    (3, "The deer thank you for the music, and for dinner."),
    (4, "You caught them out now and then."),
  )

  var screen = Screen.in_play()
  screen.end_night_with([6 * 160, 4 * 160, 160, 0])
  screen.press("\r")
  screen.play_season([survivors])
  expect screen.text().lines()[5..7].map(line => line.trim())
    == ["{survivors} of 13 plants survived the night", verdict]
}

test "a season that one plant survives was won with 1 plant, in the singular" {
  var screen = Screen.at_opening()
  screen.play_season([1, 1, 1, 1, 1])
  expect screen.text().lines()[7].trim() == "Your best season was won with 1 plant."
}

test "the top line ends with what the keys do, at the start, at dusk, in play, in a pause and at dawn" {
  var screen = Screen.at_opening()
  for _ in 1..=5 {
    for (key, help) in [("", "begin"), (" ", "pause"), (" ", "go on"), (" ", "pause")] {
      screen.press(key)
      expect screen.text().lines()[0].ends_with("Space {help}  Q quit")
    }

    screen.end_night_with([1, 0, 0, 0])
    expect screen.text().lines()[0].ends_with("Enter go on  Q quit")
    screen.press("\r")
  }

  expect screen.text().lines()[0].ends_with("Space begin  Q quit")
}

test "a larger window has the same picture in its middle, with only blanks around it" {
  var screen = Screen.at_opening()
  screen.session.resize((79, 24))
  var expected = Frame.new((120, 40))
  for row, line in screen.text().lines() { expected.put(20, 8 + row, line, ink.plain) }
  screen.session.resize((120, 40))
  expect screen.text().contains("Press Space to begin") and screen.text() == expected.text()
}
