// The report at dawn: its count, its verdict and what it says of each deer.
import random
import /src/game { playing }
import /src/layout { Tube }
import /src/night { Night }
import /src/testing/frames { half_of }
import /src/testing/players { play_game_tick }
import /src/testing/screens { Screen }
import /src/view { picture }

test "after a night of leaving the gates alone, nothing is left and every deer knows the rhythm" {
  var screen = Screen.in_play()
  while screen.game.tonight.beds.sum(each_bed => each_bed.bites_left) > 1 { screen.game.step() }
  expect not screen.text().contains("survived")
  screen.wait(1)
  report = screen.text()
  expect screen.game.tonight.now < night.dawn and report.contains("·☾ dawn")
  expect report.contains("0 of 24 plants survived")
  eaten = report.split_text("Ate ").list()[1..].filter_map(rest => rest.words().first()?.to_int())
  expect eaten.size == 4 and eaten.sum() == 24
  expect report.contains("The season was lost.") and report.contains(" Night 1: 0 of 24\n")

  // The short interval is due next.
  expect screen.game.tonight.clacks.last_items(3).map(clack => clack.tick) == [1622, 1658, 1708]
  for name in ["Fawn", "Buck", "Doe", "Stag"] {
    expect report.contains("{name}: “0.7, 1.8, 2.5 seconds, and again.”")
  }
}

test "dawn counts out of that dusk's plants, and Enter shows the next garden until Space" {
  var screen = Screen.in_play()
  screen.end_night_with([6 * 160, 2 * 160 + 80, 160, 0])
  expect screen.text().contains("10 of 24 plants survived")
  screen.press("\r")
  dusk = screen.text()
  lines = dusk.lines()
  expect [(7, Tube.upper_left), (7, :upper_right), (14, :lower_left), (14, :lower_right)].map(
    ((row, tube)) => half_of(lines[row], tube).count("✿")
  ) == [6, 4, 2, 0]
  expect dusk.starts_with(" 12 of 12 plants") and dusk.contains("Night 2 of 5")
  expect dusk.contains("eats a plant in 7 seconds") and dusk.contains("Press Space to begin")

  screen.press("asd\r")
  screen.wait(50)
  expect screen.text() == dusk
  screen.press(" ")
  screen.wait(28)
  expect screen.text().contains("50%") and not screen.text().contains("Press Space")
  screen.end_night_with([5 * 140, 4 * 140, 0, 0])
  expect screen.text().contains("9 of 12 plants survived")
}

test "dawn gives its verdict on the night, and none on a season that goes on" {
  var screen = Screen.in_play(), rng = random.new(0)
  for _ in 0..night.dawn { screen.game.step() }
  screen.press("\r")
  screen.press(" ")
  while screen.game.phase is :playing {
    play_game_tick(edit screen.game, :drumming("SDA", 50), edit rng)
  }

  saved = screen.game.tonight.surviving_plants()
  expect 8 <= saved <= 14 and screen.text().contains("You caught them out now and then.")
  expect screen.text().contains(" {saved} of 24 plants survived the night\n")
  expect not screen.text().contains("season")
}

test "dawn's verdict on a night that began with 24 plants goes by how many survived" {
  (survivors, verdict) = each(
    (1, "The deer thank you for the music, and for dinner."),
    (7, "The deer thank you for the music, and for dinner."),
    (8, "You caught them out now and then."),
    (14, "You caught them out now and then."),
    (15, "It was a nervous night in the woods."),
    (19, "It was a nervous night in the woods."),
    (20, "The deer will tell their fawns about this garden."),
  )

  var screen = Screen.at_opening()
  screen.play_season([survivors])
  expect screen.text().lines()[5..7].map(line => line.trim())
    == ["{survivors} of 24 plants survived the night", verdict]
}

test "dawn's verdict on a later night goes by the share of that dusk's plants" {
  (survivors, verdict) = each(
    (3, "The deer thank you for the music, and for dinner."),
    (4, "You caught them out now and then."),
  )

  var screen = Screen.in_play()
  screen.end_night_with([6 * 160, 4 * 160, 160, 0])
  screen.press("\r")
  screen.play_season([survivors])
  expect screen.text().lines()[5..7].map(line => line.trim())
    == ["{survivors} of 13 plants survived the night", verdict]
}

test "a deer that's lying in the woods when the last plant goes lies down in its portrait" {
  tonight = night.with_herd([:lower_right, :upper_left, :lower_right, :lower_left], [0, 0, 0, 1])
  var game = playing(tonight)
  while game.phase is :playing { game.step() }
  expect game.tonight.surviving_plants() == 0 and game.tonight.herd[1].activity is :resting
  expect picture(game).text().lines()[13..16] == [
    "    z  ╚╦╝    Stag: “2.5, 0.7, 1.8 seconds, and again.”",
    "        ██▄   ●─────────●─●───────●─────────●─●───────●─────────●─●───────●─",
    "  ▀█████▀     Ate 0 plants, bolted 0 times, and saw 44 of 50 clacks coming.",
  ]
}

test "a deer that bolts four times moves on twice, and dawn counts all four" {
  var tonight = night.with_herd(Tube.all, [6, 6, 6, 6])
  for expected in [Tube.upper_left, :upper_right, :upper_right, :lower_right] {
    expect night.bed_after_scare(edit tonight, 0) == expected
  }

  var game = playing(tonight)
  while game.phase is :playing { game.step() }
  expect game.tonight.herd[1..].all(other => other.bolts_tonight < 2)
  report = picture(game).text()
  expect report.lines()[9].contains("Fawn: ") and report.lines()[11].contains("bolted 4 times")
}
