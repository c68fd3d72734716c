// What a season's last dawn adds, and how the next season begins.
import /src/night { Night }
import /src/testing/screens { Screen }

test "a season's last dawn says how it went, with each night's count and the best season" {
  var screen = Screen.at_opening()
  screen.play_season([24, 23, 20, 14, 13])
  expect screen.text().lines()[4..8].map(line => line.trim()) == [
    "13 of 15 plants survived the night. The season was won.",
    "The deer will tell their fawns about this garden.",
    "Night 1: 24 of 24 · 2: 23 of 24 · 3: 20 of 24 · 4: 14 of 21 · 5: 13 of 15",
    "Your best season was won with 13 plants.",
  ]

  screen.press("\r")
  screen.play_season([1, 0])
  expect screen.text().lines()[4..8].map(line => line.trim()) == [
    "0 of 2 plants survived the night. The season was lost.",
    "The deer got used to it.",
    "Night 1: 1 of 24 · 2: 0 of 2",
    "Your best season was won with 13 plants.",
  ]
}

test "the best season has the most nights survived, and then the most plants" {
  var screen = Screen.at_opening()
  seasons: List<(List<Size>, Str)> = [
    ([20, 20, 0], "lost on night 3"),
    ([4, 3, 2, 1, 0], "lost on night 5"),
    ([12, 11, 10, 9, 8], "won with 8 plants"),
    ([24, 0], "won with 8 plants"),
    ([9, 9, 9, 9, 9], "won with 9 plants"),
    ([24, 24, 24, 24, 1], "won with 9 plants"),
  ]

  for (counts, best) in seasons {
    screen.play_season(counts)
    expect screen.text().contains("Your best season was {best}.")
    screen.press("\r")
  }
}

test "a season that one plant survives was won with 1 plant, in the singular" {
  var screen = Screen.at_opening()
  screen.play_season([1, 1, 1, 1, 1])
  expect screen.text().lines()[7].trim() == "Your best season was won with 1 plant."
}

test "Enter, and no other key, leaves the report of a lost season, for a new one" {
  var screen = Screen.in_play()
  screen.wait(5)
  screen.press("\r")
  expect screen.game.tonight.now == 5
  for _ in 0..night.dawn { screen.game.step() }
  screen.press(" asd")
  screen.wait(5)
  expect screen.text().contains("survived")
  screen.press("\r")
  expect screen.text().contains("Night 1 of 5") and screen.text().count("✿") == 24
  expect screen.text().contains("eats a plant in 8 seconds")
  expect screen.game.tonight.all_deer().all(visitor => visitor.ear.intervals.is_empty())
  screen.press(" ")
  expect screen.text() == Screen.in_play().text()
  screen.wait(28)
  expect screen.text().contains("50%")
}
